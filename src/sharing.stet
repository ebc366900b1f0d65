// Shares the story over the pages as the directions allow, before any page is nested.
import ./breaks { Breaks }
import ./measure { Count }
import ./nesting { Run }
import ./photos { Photo }
import ./sketches { Canvas, Outline }

// Has each photo's outline, from which a page's score is guessed.
pub type Guesser { canvas: Canvas, outlines: List<Outline> }

pub fn Guesser.new(story: [Photo], canvas: Canvas) -> Guesser {
  Guesser { canvas, outlines: story.map(photo => canvas.outline_of(photo)) }
}

// The best way that's known to fill some pages up to a place, and where the last of them starts.
data Route { score: F64, last_start: Size }

// There's a route, or none, for each place in the story.
type Routes = List<Route?>

fn best_route(before: Routes, from: Size, end: Size, guesser: Guesser) -> Route? {
  // These aren't differences of running totals, in which a tiny photo's area would round to 0.
  var best: Route? = none, weight = 0.0, reach = 0.0
  for start in reverse from..end {
    weight += guesser.outlines[start].weight
    reach += guesser.outlines[start].max_area()
    earlier = before[start] else continue
    score = earlier.score + guesser.canvas.guess(weight, reach)
    if best is some(to_beat) and to_beat.score >= score { continue }
    best = Route { score, last_start: start }
  }

  best
}

// Returns the sharing with the best guessed score, of those that obey the directions with no more
// than `most` photos on a page.
pub fn best_guess(breaks: Breaks, page_count: Count, most: Size, guesser: Guesser) -> List<Size>? {
  photo_count = breaks.photo_count()
  earliest = breaks.earliest_starts()
  var all: List<Routes> = [List.filled(photo_count + 1, none)]
  all[0][0] = Route { score: 0.0, last_start: 0 }
  for pages in 1..=page_count {
    // A page that ends later seldom gains by starting earlier, and not trying that saves much time.
    var routes: Routes = List.filled(photo_count + 1, none), from: Size = 0
    for end in pages..=photo_count {
      if not breaks.can_start(end, pages) { continue }
      from = max(from, max(earliest[end], end - most))
      routes[end] = best_route(all[pages - 1], from, end, guesser)
      if routes[end] is some(route) { from = route.last_start }
    }

    all.push(routes)
  }

  var starts: List<Size> = [photo_count], place = photo_count
  for pages in reverse 1..=page_count {
    place = (try all[pages][place]).last_start
    starts.push(place)
  }

  starts.reversed()
}

// A story of up to this many photos is quick enough to search more widely.
const short_story = 50

// Returns how many of the places where a break is allowed it may move by, if the pages on its two
// sides have `nearby` photos in all. The most is enough for a scene to gain or lose a page. Crowded
// pages are slow to nest and easier to guess, and those that only the directions have crowded get
// the least, so that they don't slow the album down.
fn leeway(nearby: Int, photo_count: Size, page_count: Int) -> Int {
  if nearby <= 16 { return 8 }
  is_uneven = photo_count > short_story and nearby > max(4 * photo_count / page_count, 24)
  if is_uneven { 1 } else { 3 }
}

// Returns the places where a page might start, if the guide is only roughly right.
fn starts_near(guide: [Size], page: Size, breaks: Breaks) -> List<Size> {
  if page == guide.size - 1 { return [guide[page]] }

  most_moves = leeway(guide[page + 1] - guide[page - 1], breaks.photo_count(), guide.size - 1)
  var starts: List<Size> = [guide[page]]
  for step in [-1, 1] {
    var place = guide[page] + step, moves = most_moves
    while 0 < place < breaks.photo_count() and moves > 0 {
      if breaks.at[place] is not :forbidden { moves -= 1 }
      if breaks.can_start(place, page) { starts.push(place) }
      place += step
    }
  }

  starts.sorted()
}

// For each photo, returns how many its page may hold, which is a few more than in the guide. A page
// goes by the largest allowance on it. Six more is enough to try every sharing of six photos.
fn allowances(guide: [Size], photo_count: Size) -> List<Int> {
  extra = if photo_count <= short_story { 6 } else { 3 }
  var most = List<Int>()
  for page in 1..guide.size {
    count = guide[page] - guide[page - 1]
    most.grow_by(count, count + extra)
  }

  most
}

// Returns the runs of photos that each page might get, given a sharing that obeys the directions.
// Each run is part of some such sharing, and so is any chain of them.
pub fn runs_near(guide: [Size], breaks: Breaks) -> List<List<Run>> {
  earliest = breaks.earliest_starts()
  allowed = allowances(guide, breaks.photo_count())
  var pages = List<List<Run>>(), starts: List<Size> = [0]
  for page in 1..guide.size {
    ends = starts_near(guide, page, breaks)
    var runs = List<Run>()
    for start in starts {
      for end in ends {
        if earliest[end] <= start < end and allowed[start..end].any(most => end - start <= most) {
          runs.push(Run { start, end })
        }
      }
    }

    starts = ends.filter(end => runs.any(run => run.end == end))
    pages.push(runs)
  }

  // Runs that lead nowhere aren't worth nesting.
  for page in reverse 1..pages.size {
    next_starts = Set.of(pages[page].map(run => run.start))
    pages[page - 1].retain(run => next_starts.has(run.end))
  }

  pages
}
