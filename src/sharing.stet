// Shares the story over the pages, before any page is nested. Without directions, the page breaks
// stay near an even share. With them, they stay near a guide: the sharing that looks best of those
// that obey.
import ./album { Album }
import ./breaks { Breaks }
import ./directions
import ./geometry { Flow }
import ./measure { Count }
import ./nesting { Run }
import ./photos { Photo }
import ./sketches { Canvas, Outline }

pub data Proposal {
  runs: List<List<Run>>,  // The runs of photos that each page might get.
  fallback: List<Size>,   // The sharing to use if none of those makes a layout.
}

// Says that a sharing's pages could all be single rows, or all be single columns.
pub spec fn fits_in_strips(starts: [Size], book: Album) -> Bool {
  (every page in 1..starts.size { book.fits_strip(:row, starts[page] - starts[page - 1]) })
    or every page in 1..starts.size { book.fits_strip(:column, starts[page] - starts[page - 1]) }
}

pub fn propose(story: [Photo], breaks: Breaks, book: Album) -> Proposal {
  require book.page_count <= story.size, book.has_room(), breaks.photo_count() == story.size
  claim every flow: Flow {
    if breaks.directions.is_empty()
        and book.fits_strip(flow, story.size.ceil_div(book.page_count)) {
      fits_in_strips(result.fallback, book)
    }
  }

  claim every flow: Flow {
    every most: Size {
      if not breaks.directions.is_empty()
          and book.fits_strip(flow, most)
          and breaks.can_be_obeyed(book.page_count, most) {
        fits_in_strips(result.fallback, book)
      }
    }
  }

  if breaks.directions.is_empty() {
    Proposal {
      runs: runs_near_even(book.page_count, story.size),
      fallback: even_sharing(book.page_count, story.size),
    }
  } else {
    guide = guide_for(story, breaks, book)
    Proposal { runs: runs_near(guide, breaks), fallback: guide }
  }
}

// Gives the photos that are left over to the first pages, so 11 on 4 pages are 3, 3, 3 and 2.
fn even_sharing(page_count: Count, photo_count: Size) -> List<Size> {
  claim directions.has_pages(result, page_count, photo_count.ceil_div(page_count))

  (share, extra) = (photo_count / page_count, photo_count % page_count)
  List.filled_by(page_count + 1, page => page * share + min(page, extra))
}

// Without directions, how many photos a page break may move from where an even share would put it.
const even_leeway = 3

// Returns the places where a page might start, so that every page has at least one photo. Unlike
// `even_sharing`, it rounds each break down, so 11 photos on 4 pages vary around 2, 3, 3 and 3.
// Making either follow the other would change which layouts are printed.
fn starts_near_even(page: Int, page_count: Int, photo_count: Size) -> List<Size> {
  even = photo_count * page / page_count
  if page == 0 or page == page_count { return [even] }

  lowest = max(even - even_leeway, page)
  highest = min(even + even_leeway, photo_count - (page_count - page))
  List.filled_by(highest - lowest + 1, index => lowest + index)
}

fn runs_near_even(page_count: Count, photo_count: Size) -> List<List<Run>> {
  List.filled_by(page_count, page => {
    ends = starts_near_even(page + 1, page_count, photo_count)
    starts_near_even(page, page_count, photo_count).flat_map(start => {
      ends.filter(end => start < end).map(end => Run { start, end })
    })
  })
}

// Prefers a sharing whose pages could each be one row or column, since that's sure to fit.
fn guide_for(story: [Photo], breaks: Breaks, book: Album) -> List<Size> {
  require book.has_room(), breaks.photo_count() == story.size
  claim every flow: Flow {
    every most: Size {
      if book.fits_strip(flow, most) and breaks.can_be_obeyed(book.page_count, most) {
        fits_in_strips(result, book)
      }
    }
  }

  guesser = Guesser(story, Canvas(story, book))
  best_guess(breaks, book.page_count, book.longest_strip(story.size), guesser)
    else best_guess(breaks, book.page_count, story.size, guesser)
    else panic("the page count is allowed")
}

// Has each photo's outline, from which a page's score is guessed.
type Guesser { canvas: Canvas, outlines: List<Outline> }

fn Guesser.new(story: [Photo], canvas: Canvas) -> Guesser {
  Guesser { canvas, outlines: story.map(photo => canvas.outline_of(photo)) }
}

// The best way that's known to fill some pages up to a place, and where the last of them starts.
data Route { score: F64, last_start: Size }

// There's a route, or none, for each place in the story.
type Routes = List<Route?>

spec fn reaches(routes: Routes, place: Int) -> Bool { routes.get(place) is some(some(_)) }

// Says that no route's last page has more than `most` photos.
spec fn are_within(routes: Routes, most: Int) -> Bool {
  every end, route in routes {
    if route is some(found) { end - found.last_start <= most }
  }
}

// Says that one more page, of no more than `most` photos, may take one of the routes on to `end`.
spec fn can_arrive(before: Routes, end: Size, pages: Int, breaks: Breaks, most: Int) -> Bool {
  end < breaks.at.size and breaks.can_start(end, pages) and any start in 0..end {
    reaches(before, start)
      and end - start <= most
      and every place in start + 1..end { not breaks.at[place].is_demanded() }
  }
}

fn best_route(before: Routes, from: Size, end: Size, guesser: Guesser) -> Route? {
  claim if result is none {
    every start in from..end { not reaches(before, start) }
  }

  claim if result is some(route) {
    from <= route.last_start < end and reaches(before, route.last_start)
  }

  // These aren't differences of running totals, in which a tiny photo's area would round to 0.
  var best: Route? = none, weight = 0.0, reach = 0.0
  for start in reverse from..end {
    weight += guesser.outlines[start].weight
    reach += guesser.outlines[start].max_area()
    earlier = before[start] else continue
    score = earlier.score + guesser.canvas.guess(weight, reach)
    if best is some(to_beat) and to_beat.score >= score { continue }
    best = Route { score, last_start: start }
  }

  best
}

// Returns the routes that have one more page than `before`, which makes `pages` in all.
fn add_page(before: Routes, pages: Count, breaks: Breaks, most: Size, guesser: Guesser) -> Routes {
  claim result.size == breaks.at.size and are_within(result, most)
  claim every end in 0..result.size {
    if can_arrive(before, end, pages, breaks, most) { result[end] is not none }
  }

  first_reached = before.find_where(route => route is not none) else 0

  // A page that ends later seldom gains by starting earlier, and not trying that saves much time.
  var routes: Routes = [], earliest: Size = 0, last_chosen: Size? = none
  for end, kind in breaks.at {
    invariant earliest == 0 or (earliest < end and breaks.at[earliest].is_demanded())
    invariant if last_chosen is some(start) { start < end and reaches(before, start) }

    from = max(last_chosen else first_reached, max(earliest, end - most))
    route = if breaks.can_start(end, pages) { best_route(before, from, end, guesser) } else { none }
    if route is some(chosen) { last_chosen = chosen.last_start }
    if kind.is_demanded() { earliest = end }
    routes.push(route)
  }

  routes
}

// Returns the sharing with the best guessed score, of those that obey the directions with no more
// than `most` photos on a page.
fn best_guess(breaks: Breaks, page_count: Count, most: Size, guesser: Guesser) -> List<Size>? {
  claim if breaks.can_be_obeyed(page_count, most) { result is not none }
  claim if result is some(starts) { directions.has_pages(starts, page_count, most) }

  var all: List<Routes> = [List.filled(breaks.at.size, none)]
  all[0][0] = Route { score: 0.0, last_start: 0 }
  for page in 0..page_count {
    invariant all.size == page + 1 and every routes in all { are_within(routes, most) }
    invariant every starts: List<Size> {
      if directions.are_obeyed(breaks.directions, starts, breaks.photo_count())
          and directions.has_pages(starts, page_count, most) {
        reaches(all[page], starts[page])
      }
    }

    all.push(add_page(all[page], page + 1, breaks, most, guesser))
  }

  if all[page_count][breaks.photo_count()] is none { return none }

  var starts: List<Size> = List.filled(page_count + 1, breaks.photo_count())
  for page in reverse 0..page_count {
    invariant starts.size == page_count + 1
    invariant every later in page..page_count { starts[later + 1] - starts[later] <= most }

    route = all[page + 1][starts[page + 1]] else panic("a route extends an earlier one")
    starts[page] = route.last_start
  }

  starts
}

// A story of up to this many photos is quick enough to search more widely.
const short_story = 50

// Returns how many of the places where a break is allowed it may move by, if the pages on its two
// sides have `nearby` photos in all. The most is enough for a scene to gain or lose a page. Crowded
// pages are slow to nest and easier to guess, and those that only the directions have crowded get
// the least, so that they don't slow the album down.
fn leeway(nearby: Int, photo_count: Size, page_count: Int) -> Int {
  if nearby <= 16 { return 8 }
  is_uneven = photo_count > short_story and nearby > max(4 * photo_count / page_count, 24)
  if is_uneven { 1 } else { 3 }
}

// Returns the places where a page might start, if the guide is only roughly right.
fn starts_near(guide: [Size], page: Size, breaks: Breaks) -> List<Size> {
  if page == guide.size - 1 { return [guide[page]] }

  most_moves = leeway(guide[page + 1] - guide[page - 1], breaks.photo_count(), guide.size - 1)
  var starts: List<Size> = [guide[page]]
  for step in [-1, 1] {
    var place = guide[page] + step, moves = most_moves
    while 0 < place < breaks.photo_count() and moves > 0 {
      if breaks.at[place] is not :forbidden { moves -= 1 }
      if breaks.can_start(place, page) { starts.push(place) }
      place += step
    }
  }

  starts.sorted()
}

// For each photo, returns how many its page may hold, which is a few more than in the guide. A page
// goes by the largest allowance on it. Six more is enough to try every sharing of six photos.
fn allowances(guide: [Size], photo_count: Size) -> List<Int> {
  extra = if photo_count <= short_story { 6 } else { 3 }
  var most = List<Int>()
  for page in 1..guide.size {
    count = guide[page] - guide[page - 1]
    most.grow_by(count, count + extra)
  }

  most
}

// Returns the runs of photos that each page might get, given a sharing that obeys the directions.
// Each run is part of some such sharing, and so is any chain of them.
fn runs_near(guide: [Size], breaks: Breaks) -> List<List<Run>> {
  allowed = allowances(guide, breaks.photo_count())
  var pages = List<List<Run>>(), starts: List<Size> = [0]
  for page in 1..guide.size {
    ends = starts_near(guide, page, breaks)
    var runs = List<Run>()
    for start in starts {
      for end in ends {
        if end <= start or breaks.at[start + 1..end].any(kind => kind.is_demanded()) { continue }
        if allowed[start..end].any(most => end - start <= most) { runs.push(Run { start, end }) }
      }
    }

    starts = ends.filter(end => runs.any(run => run.end == end))
    pages.push(runs)
  }

  // Runs that lead nowhere aren't worth nesting.
  for page in reverse 1..pages.size {
    next_starts = Set.of(pages[page].map(run => run.start))
    pages[page - 1].retain(run => next_starts.has(run.end))
  }

  pages
}
