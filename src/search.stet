// Shares the story out over the pages, and finds the best layouts of the whole album.
import parallel
import ./album { Album }
import ./drafts { Contenders, Draft }
import ./geometry { Direction }
import ./layouts { Layout, PagePlan, Plan }
import ./nesting { Nester, Run }
import ./measure { Count }
import ./photos { Photo }
import ./sketches { Canvas }

// How many photos a page break may move from where an even share would put it.
const break_leeway = 3

// Returns how many photos may come before a page, so that every page has at least one.
fn starts(page: Int, page_count: Int, photo_count: Size) -> List<Size> {
  even = photo_count * page / page_count
  if page == 0 or page == page_count { return [even] }

  lowest = max(even - break_leeway, page)
  highest = min(even + break_leeway, photo_count - (page_count - page))
  List.filled_by(highest - lowest + 1, index => lowest + index)
}

// Returns the contenders for each run of photos that a page might get.
fn page_options(
  page: Int,
  story: [Photo],
  book: Album,
  canvas: Canvas,
  wanted: Count,
) -> List<(Run, Contenders)> {
  var nester = Nester(story, canvas), options = List<(Run, Contenders)>()
  for start in starts(page, book.page_count, story.size) {
    for end in starts(page + 1, book.page_count, story.size) {
      if end <= start { continue }
      run = Run { start, end }
      pages = nester.pages(run, wanted).map(sketch => Draft.of_page(sketch, canvas))
      options.push((run, Contenders(pages, wanted)))
    }
  }

  options
}

fn album_options(story: [Photo], book: Album, wanted: Count) -> List<drafts.Options> {
  canvas = Canvas(story, book)
  proposed =
    parallel.filled_by(book.page_count, page => page_options(page, story, book, canvas, wanted))
  drafts.without_needless_safety(proposed, wanted)
}

fn plan_of(whole: Frozen<Draft>) -> Plan {
  var pages = List<PagePlan>(), draft = whole
  loop {
    pages.push(PagePlan { count: draft.last.outline.count, nest: draft.last.nest() })
    :pages(earlier) = draft.earlier else break
    draft = earlier
  }

  score = sketches.quality(whole.score, pages.size) * F64(layouts.perfect_score)
  Plan {
    pages: pages.reversed(),
    score: score.round().to_int() else panic("a quality is at most 1"),
  }
}

// Returns up to `wanted` layouts, the best first.
pub fn best_layouts(story: [Photo], book: Album, wanted: Count) -> List<Layout> {
  require book.page_count <= story.size, book.has_room()
  claim every layout in result { layout.lays_out(story, book) and layout.keeps_off_fold(book) }
  claim layouts.is_ranked(result) and result.size <= wanted
  claim every direction: Direction {
    if book.fits_strip(direction, story.size.ceil_div(book.page_count)) { not result.is_empty() }
  }

  var found = List<Layout>()
  for plan in best_plans(story, book, wanted) {
    if plan.solve(story, book) is some(layout) { found.push(layout) }
  }

  if found.is_empty() and last_resort(story, book) is some(layout) { found.push(layout) }

  layouts.rank(edit found)
  found
}

// Rounding can hide every layout from the search, if a photo has to be a speck beside the gaps.
fn last_resort(story: [Photo], book: Album) -> Layout? {
  rows = Plan.of_strips(:row, story.size, book)
  columns = Plan.of_strips(:column, story.size, book)
  rows.solve(story, book) else columns.solve(story, book)
}

fn best_plans(story: [Photo], book: Album, wanted: Count) -> List<Plan> {
  claim result.size <= wanted

  options = album_options(story, book, wanted)
  first_page = Map.of(options[0], ((run, pages)) => (run.end, pages))
  drafts.best_albums(first_page, options[1..], story.size, wanted).map(plan_of)
}
