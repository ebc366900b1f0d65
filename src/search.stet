// Finds the best layouts of the whole album.
import parallel
import ./album { Album }
import ./breaks { Breaks }
import ./drafts { Contenders, Draft }
import ./geometry { Flow }
import ./grids { GridFinder }
import ./layouts { Layout, PagePlan, Plan }
import ./nesting { Nester, Run }
import ./measure { Count }
import ./photos { Photo }
import ./sharing
import ./sketches { Canvas }

fn nest_runs(
  runs: [Run],
  story: [Photo],
  canvas: Canvas,
  finder: GridFinder,
  wanted: Count,
) -> drafts.Candidates {
  var nester = Nester(story, canvas)
  runs.map(run => {
    var pages = nester.pages(run, wanted).map(sketch => Draft.of_page(sketch, canvas))
    pages.append(finder.missed(story[run.start..run.end], pages))
    (run, Contenders(pages, wanted))
  })
}

// Returns the contenders for each run of photos that each page might get.
fn candidates_by_page(
  runs: [List<Run>],
  story: [Photo],
  book: Album,
  wanted: Count,
) -> List<drafts.Candidates> {
  // A run is only nested for the first page that might get it.
  var seen = Set<Run>()
  batches = runs.map(of_page => of_page.filter(run => seen.add(run)))
  canvas = Canvas(story, book)
  finder = GridFinder(story, canvas)
  nested = parallel.map(batches, batch => nest_runs(batch, story, canvas, finder, wanted))
  by_run = Map.of_pairs(drafts.without_needless_safety(nested, wanted).flat_map(batch => batch))
  runs.map(of_page => of_page.map(run => (run, by_run[run])))
}

fn plan_of(whole: Frozen<Draft>) -> Plan {
  var pages = List<PagePlan>(), draft = whole
  loop {
    pages.push(PagePlan { count: draft.last.outline.count, nest: draft.last.nest() })
    :pages(earlier) = draft.earlier else break
    draft = earlier
  }

  score = sketches.quality(whole.score, pages.size) * F64(layouts.perfect_score)
  Plan {
    pages: pages.reversed(),
    score: score.round().to_int() else panic("a quality is at most 1"),
  }
}

// Returns up to `wanted` layouts, the best first.
pub fn best_layouts(story: [Photo], breaks: Breaks, book: Album, wanted: Count) -> List<Layout> {
  require book.page_count <= story.size, book.has_room()
  require breaks.photo_count() == story.size, breaks.allows(book.page_count)
  claim every layout in result { layout.lays_out(story, book) and layout.keeps_off_fold(book) }
  claim every layout in result { layout.has_full_pages(book) }
  claim every layout in result { layout.obeys(breaks.directions) }
  claim layouts.is_ranked(result) and result.size <= wanted
  claim every flow: Flow {
    if breaks.directions.is_empty()
        and book.fits_strip(flow, story.size.ceil_div(book.page_count)) {
      not result.is_empty()
    }
  }

  claim every flow: Flow {
    every most: Size {
      if not breaks.directions.is_empty()
          and book.fits_strip(flow, most)
          and breaks.can_be_obeyed(book.page_count, most) {
        not result.is_empty()
      }
    }
  }

  proposal = sharing.propose(story, breaks, book)
  var found = List<Layout>()
  for plan in best_plans(proposal.runs, story, book, wanted) {
    invariant every layout in found { layout.has_full_pages(book) }

    if plan.solve(story, book) is some(layout) { found.push(layout) }
  }

  if found.is_empty() and last_resort(proposal.fallback, story, book) is some(layout) {
    found.push(layout)
  }

  layouts.rank(edit found)
  if not found.all(layout => layout.check_obeys(breaks.directions)) {
    panic("only pages that obey the directions are proposed")
  }

  found
}

// Rounding can hide every layout from the search, if a photo has to be a speck beside the gaps.
fn last_resort(starts: [Size], story: [Photo], book: Album) -> Layout? {
  Plan.of_strips(:row, starts).solve(story, book)
    else Plan.of_strips(:column, starts).solve(story, book)
}

fn best_plans(runs: [List<Run>], story: [Photo], book: Album, wanted: Count) -> List<Plan> {
  claim result.size <= wanted

  candidates = candidates_by_page(runs, story, book, wanted)
  first_page = Map.of(candidates[0], ((run, pages)) => (run.end, pages))
  drafts.best_albums(first_page, candidates[1..], story.size, wanted).map(plan_of)
}
