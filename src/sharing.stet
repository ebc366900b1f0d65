// Shares the story over the pages as the directions allow, before any page is nested.
import ./breaks { Breaks }
import ./measure { Count }
import ./nesting { Run }
import ./photos { Photo }
import ./sketches { Canvas }

// The running totals from which a run's score is guessed, for each place in the story.
pub type Guesser { canvas: Canvas, weights: List<F64>, reaches: List<F64> }

pub fn Guesser.new(story: [Photo], canvas: Canvas) -> Guesser {
  var weights: List<F64> = [0.0], reaches: List<F64> = [0.0]
  for index, photo in story {
    outline = canvas.outline_of(photo)
    weights.push(weights[index] + outline.weight)
    reaches.push(reaches[index] + outline.max_area())
  }

  Guesser { canvas, weights, reaches }
}

fn Guesser.score(self, start: Size, end: Size) -> F64 {
  @canvas.guess(@weights[end] - @weights[start], @reaches[end] - @reaches[start])
}

// The best way that's known to fill some pages up to a place, and where the last of them starts.
data Route { score: F64, last_start: Size }

// There's a route, or none, for each place in the story.
type Routes = List<Route?>

fn best_route(before: Routes, from: Size, end: Size, guesser: Guesser) -> Route? {
  var best: Route? = none
  for start in from..end {
    earlier = before[start] else continue
    score = earlier.score + guesser.score(start, end)
    if best is some(to_beat) and to_beat.score >= score { continue }
    best = Route { score, last_start: start }
  }

  best
}

// Returns the sharing with the best guessed score, of those that obey the directions with no more
// than `most` photos on a page.
pub fn best_guess(breaks: Breaks, page_count: Count, most: Size, guesser: Guesser) -> List<Size>? {
  photo_count = breaks.photo_count()
  earliest = breaks.earliest_starts()
  var all: List<Routes> = [List.filled(photo_count + 1, none)]
  all[0][0] = Route { score: 0.0, last_start: 0 }
  for pages in 1..=page_count {
    // A page that ends later seldom gains by starting earlier, and not trying that saves much time.
    var routes: Routes = List.filled(photo_count + 1, none), from: Size = 0
    for end in pages..=photo_count {
      if not breaks.can_start(end, pages) { continue }
      from = max(from, max(earliest[end], end - most))
      routes[end] = best_route(all[pages - 1], from, end, guesser)
      if routes[end] is some(route) { from = route.last_start }
    }

    all.push(routes)
  }

  var starts: List<Size> = [photo_count], place = photo_count
  for pages in reverse 1..=page_count {
    place = (try all[pages][place]).last_start
    starts.push(place)
  }

  starts.reversed()
}

// How many of the places where a break is allowed it may move by. The first is enough for a scene
// to gain or lose a page. Crowded pages are slow to nest, and their scores are easier to guess.
const leeway = 8
const crowded_leeway = 3
const crowded_above = 8

// How many more photos a page may get than the guide put on a page with one of them. A short story
// can afford more, which is enough to try every sharing of six photos.
const growth = 3
const short_story_growth = 6
const short_story = 50

// Returns the places where a page might start, if the guide is only roughly right.
fn starts_near(guide: [Size], page: Size, breaks: Breaks) -> List<Size> {
  if page == guide.size - 1 { return [guide[page]] }

  is_crowded = guide[page + 1] - guide[page - 1] > 2 * crowded_above
  var starts: List<Size> = [guide[page]]
  for step in [-1, 1] {
    var place = guide[page] + step, moves = if is_crowded { crowded_leeway } else { leeway }
    while 0 < place < breaks.photo_count() and moves > 0 {
      if breaks.at[place] is not :forbidden { moves -= 1 }
      if breaks.can_start(place, page) { starts.push(place) }
      place += step
    }
  }

  starts.sorted()
}

// For each photo, returns the most photos that it justifies on its page.
fn allowances(guide: [Size], photo_count: Size) -> List<Int> {
  extra = if photo_count <= short_story { short_story_growth } else { growth }
  var most = List<Int>()
  for page in 1..guide.size {
    count = guide[page] - guide[page - 1]
    most.grow_by(count, count + extra)
  }

  most
}

// Returns the runs of photos that each page might get, given a sharing that obeys the directions.
// Each run is part of some such sharing, and so is any chain of them.
pub fn runs_near(guide: [Size], breaks: Breaks) -> List<List<Run>> {
  earliest = breaks.earliest_starts()
  allowed = allowances(guide, breaks.photo_count())
  var pages = List<List<Run>>(), starts: List<Size> = [0]
  for page in 1..guide.size {
    ends = starts_near(guide, page, breaks)
    var runs = List<Run>()
    for start in starts {
      for end in ends {
        if earliest[end] <= start < end and allowed[start..end].any(most => end - start <= most) {
          runs.push(Run { start, end })
        }
      }
    }

    starts = ends.filter(end => runs.any(run => run.end == end))
    pages.push(runs)
  }

  // Runs that lead nowhere aren't worth nesting.
  for page in reverse 1..pages.size {
    next_starts = Set.of(pages[page].map(run => run.start))
    pages[page - 1].retain(run => next_starts.has(run.end))
  }

  pages
}
