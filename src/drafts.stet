// Joins the pages that the search proposes into albums, and drops those that can't be among the
// best. A low score isn't enough for that, since a draft's small photo may be what keeps a favorite
// on another page from being the smallest.
import ./measure { Count }
import ./nesting { Run }
import ./safety { Safety, capped, joint, spares_favorites }
import ./sketches { Canvas, Sketch }

// One or more pages in a row. `outdone_by` counts the drafts of the same photos and pages that are
// at least as good both in score and in safety.
pub data Draft {
  score: F64,
  safety: Safety,
  last: Frozen<Sketch>,
  earlier: Earlier = :nothing,
  outdone_by: Size = 0,
}

pub type Earlier = nothing | pages(Frozen<Draft>)

pub fn Draft.of_page(sketch: Frozen<Sketch>, canvas: Canvas) -> Draft {
  rating = canvas.rate(sketch)
  Draft { score: rating.score, safety: rating.smallest.safety(), last: sketch }
}

// Says that there's a draft that nothing outdoes, and that's at least this safe.
pub spec fn has_leader(drafts: [Frozen<Draft>], level: Safety) -> Bool {
  any draft in drafts { draft.outdone_by == 0 and draft.safety >= level }
}

// The drafts of the same photos and pages that may be part of one of the best layouts, from the
// highest score down.
pub type Contenders { pub readonly drafts: List<Frozen<Draft>> }
  claim every draft in @drafts { has_leader(@drafts, draft.safety) }

pub fn Contenders.new(take drafts: List<Draft>, wanted: Count) -> Contenders {
  claim every draft in old drafts { has_leader(result.drafts, draft.safety) }

  drafts.sort_by(draft => -draft.score)
  var kept = List<Frozen<Draft>>(), safeties = List<Safety>()
  for draft in take drafts {
    invariant every level in safeties { has_leader(kept, level) }
    invariant every other in kept { has_leader(kept, other.safety) }

    outdone_by = safeties.partition_point(other => other >= draft.safety)
    if outdone_by >= wanted { continue }
    safeties.insert(outdone_by, draft.safety)
    kept.push(Frozen.of(Draft { ..draft, outdone_by }))
  }

  Contenders { drafts: kept }
}

// The ways to fill the album's first pages, by how many photos they place.
pub type Beginnings = Map<Size, Contenders>

// The ways to fill one page, for each run of photos that it might get.
pub type Candidates = List<(Run, Contenders)>

// A page that would spare every favorite gains nothing by being safer still. Such pages are made
// equally safe, so that only the best few of them are left to join.
pub fn without_needless_safety(pages: [Candidates], wanted: Count) -> List<Candidates> {
  var worst: Safety = 0
  for candidates in pages {
    for (_, contenders) in candidates {
      for draft in contenders.drafts { worst = min(worst, draft.safety) }
    }
  }

  pages.map(
    candidates => candidates.map(((run, contenders)) => (run, contenders.capped(worst, wanted)))
  )
}

fn Contenders.capped(self, worst: Safety, wanted: Count) -> Contenders {
  drafts = @drafts.map(draft => Draft { ..draft.value, safety: capped(draft.safety, worst) })
  Contenders(drafts, wanted)
}

spec fn has_beginning(beginnings: Beginnings, end: Size, level: Safety) -> Bool {
  beginnings.get(end) is some(found) and has_leader(found.drafts, level)
}

spec fn has_draft(drafts: [Draft], level: Safety) -> Bool {
  any draft in drafts { draft.safety >= level }
}

fn add_pairs(edit drafts: List<Draft>, beginnings: Contenders, pages: Contenders, wanted: Count) {
  claim every level: Safety {
    if has_draft(old drafts, level) { has_draft(drafts, level) }
  }

  claim every beginning in beginnings.drafts {
    every page in pages.drafts {
      if beginning.outdone_by == 0 and page.outdone_by == 0 {
        has_draft(drafts, joint(beginning.safety, page.safety))
      }
    }
  }

  for beginning in beginnings.drafts {
    for page in pages.drafts {
      // A pair is outdone by every other pair of parts that are each as good as its own.
      if (beginning.outdone_by + 1) * (page.outdone_by + 1) > wanted { continue }
      drafts.push(Draft {
        score: beginning.score + page.score,
        safety: joint(beginning.safety, page.safety),
        last: page.last,
        earlier: :pages(beginning),
      })
    }
  }
}

// Says that one of the candidates takes one of the beginnings on to `end`, at least this safely.
spec fn can_extend(
  so_far: Beginnings,
  candidates: [(Run, Contenders)],
  end: Size,
  level: Safety,
) -> Bool {
  any candidate in candidates {
    (run, pages) = candidate
    run.end == end
      and so_far.get(run.start) is some(beginnings)
      and any beginning in beginnings.drafts {
        any page in pages.drafts { joint(beginning.safety, page.safety) >= level }
      }
  }
}

fn add_page(so_far: Beginnings, candidates: Candidates, wanted: Count) -> Beginnings {
  claim every end: Size {
    every level: Safety {
      if can_extend(so_far, candidates, end, level) { has_beginning(result, end, level) }
    }
  }

  var longer = Map<Size, List<Draft>>()
  for index, (run, pages) in candidates {
    invariant every end: Size {
      every level: Safety {
        if can_extend(so_far, candidates[..index], end, level) {
          longer.get(end) is some(drafts) and has_draft(drafts, level)
        }
      }
    }

    beginnings = so_far[run.start]
    add_pairs(edit longer.get_or_insert(run.end, []), beginnings, pages, wanted)
  }

  Map.of_pairs(longer.map((end, drafts) => (end, Contenders(drafts, wanted))))
}

// Says that some choice of a draft for each page places `end` photos, and is at least this safe.
pub spec fn can_reach(
  first_page: Beginnings,
  later_pages: [Candidates],
  end: Size,
  level: Safety,
) -> Bool {
  decreases later_pages.size

  candidates = later_pages.last() else return has_beginning(first_page, end, level)
  any candidate in candidates {
    (run, pages) = candidate
    run.end == end and any before: Safety {
      can_reach(first_page, later_pages[..later_pages.size - 1], run.start, before)
        and any page in pages.drafts { joint(before, page.safety) >= level }
    }
  }
}

// Returns up to `wanted` drafts of the whole album, the best first.
pub fn best_albums(
  first_page: Beginnings,
  later_pages: [Candidates],
  photo_count: Size,
  wanted: Count,
) -> List<Frozen<Draft>> {
  claim result.size <= wanted
  claim if can_reach(first_page, later_pages, photo_count, 1) {
    result.size > 0 and result[0].safety >= 1
  }

  var so_far = first_page
  for index, candidates in later_pages {
    invariant every end: Size {
      every level: Safety {
        if can_reach(first_page, later_pages[..index], end, level) {
          has_beginning(so_far, end, level)
        }
      }
    }

    so_far = add_page(so_far, candidates, wanted)
  }

  // They're in order of score already.
  whole = so_far[photo_count].drafts.sorted_by(draft => not spares_favorites(draft.safety))
  whole.first_items(wanted)
}
