// Shares the story out over the pages, and finds the best layouts of the whole album.
import parallel
import ./album { Album }
import ./geometry { Direction }
import ./layouts { Layout, PagePlan, Plan }
import ./nesting { Nester, Run }
import ./measure { Count }
import ./photos { Photo }
import ./sketches { Canvas, Rating, Sketch }

// How many photos a page break may move from where an even share would put it.
const break_leeway = 3

// One or more pages in a row. `outdone_by` counts the drafts of the same photos and pages that are
// at least as good both in score and in safety.
data Draft {
  rating: Rating,
  last: Frozen<Sketch>,
  earlier: Earlier = :nothing,
  outdone_by: Size = 0,
}

type Earlier = nothing | pages(Frozen<Draft>)
type Drafts = List<Frozen<Draft>>

// Drops the drafts that can't be part of one of the `wanted` best layouts. A low score isn't enough
// for that, since a draft's small photo may be what keeps a favorite from being the smallest.
fn contenders(take drafts: List<Draft>, wanted: Count) -> Drafts {
  drafts.sort_by(draft => -draft.rating.score)
  var kept: Drafts = [], safeties = List<F64>()
  for draft in take drafts {
    safety = draft.rating.smallest.safety()
    outdone_by = safeties.partition_point(other => other >= safety)
    if outdone_by >= wanted { continue }
    safeties.insert(outdone_by, safety)
    kept.push(Frozen.of(Draft { ..draft, outdone_by }))
  }

  kept
}

// Returns how many photos may come before a page, so that every page has at least one.
fn starts(page: Int, page_count: Int, photo_count: Size) -> List<Size> {
  even = photo_count * page / page_count
  if page == 0 or page == page_count { return [even] }

  lowest = max(even - break_leeway, page)
  highest = min(even + break_leeway, photo_count - (page_count - page))
  List.filled_by(highest - lowest + 1, index => lowest + index)
}

// Returns the contenders for each run of photos that a page might get.
fn page_options(
  page: Int,
  story: [Photo],
  book: Album,
  canvas: Canvas,
  wanted: Count,
) -> List<(Run, Drafts)> {
  var nester = Nester(story, canvas), options = List<(Run, Drafts)>()
  for start in starts(page, book.page_count, story.size) {
    for end in starts(page + 1, book.page_count, story.size) {
      if end <= start { continue }
      run = Run { start, end }
      drafts = nester.pages(run, wanted).map(last => Draft { rating: canvas.rate(last), last })
      options.push((run, contenders(drafts, wanted)))
    }
  }

  options
}

// Both maps hold drafts by how many photos they've placed.
fn add_page(
  so_far: Map<Size, Drafts>,
  options: [(Run, Drafts)],
  wanted: Count,
) -> Map<Size, Drafts> {
  var longer = Map<Size, List<Draft>>()
  for (run, pages) in options {
    beginnings = so_far.get(run.start) else continue
    edit drafts = longer.get_or_insert(run.end, [])
    for beginning in beginnings {
      for page in pages {
        // A pair is outdone by every other pair of parts that are each as good as its own.
        if (beginning.outdone_by + 1) * (page.outdone_by + 1) > wanted { continue }
        rating = beginning.rating.plus(page.rating)
        drafts.push(Draft { rating, last: page.last, earlier: :pages(beginning) })
      }
    }
  }

  Map.of_pairs(longer.map((end, drafts) => (end, contenders(drafts, wanted))))
}

fn plan_of(whole: Frozen<Draft>) -> Plan {
  var pages = List<PagePlan>(), draft = whole
  loop {
    pages.push(PagePlan { count: draft.last.outline.count, nest: draft.last.nest() })
    :pages(earlier) = draft.earlier else break
    draft = earlier
  }

  score = whole.rating.quality(pages.size) * F64(layouts.perfect_score)
  Plan {
    pages: pages.reversed(),
    score: score.round().to_int() else panic("a quality is at most 1"),
  }
}

// Returns up to `wanted` layouts, the best first.
pub fn best_layouts(story: [Photo], book: Album, wanted: Count) -> List<Layout> {
  require book.page_count <= story.size, book.has_room()
  claim every layout in result { layout.lays_out(story, book) and layout.keeps_off_fold(book) }
  claim layouts.is_ranked(result) and result.size <= wanted
  claim every direction: Direction {
    if book.fits_strip(direction, story.size.ceil_div(book.page_count)) { not result.is_empty() }
  }

  var found = List<Layout>()
  for plan in best_plans(story, book, wanted) {
    if plan.solve(story, book) is some(layout) { found.push(layout) }
  }

  if found.is_empty() and last_resort(story, book) is some(layout) { found.push(layout) }

  layouts.rank(edit found)
  found
}

// Rounding can hide every layout from the search, if a photo has to be a speck beside the gaps.
fn last_resort(story: [Photo], book: Album) -> Layout? {
  rows = Plan.of_strips(:row, story.size, book)
  columns = Plan.of_strips(:column, story.size, book)
  rows.solve(story, book) else columns.solve(story, book)
}

fn best_plans(story: [Photo], book: Album, wanted: Count) -> List<Plan> {
  claim result.size <= wanted

  canvas = Canvas(story, book)
  options =
    parallel.filled_by(book.page_count, page => page_options(page, story, book, canvas, wanted))
  var so_far = Map.of(options[0], ((run, drafts)) => (run.end, drafts))
  for page in options[1..] { so_far = add_page(so_far, page, wanted) }

  whole = so_far[story.size].sorted_by(
    draft => (draft.rating.smallest.is_favorite(), -draft.rating.score)
  )
  whole.first_items(wanted).map(plan_of)
}
