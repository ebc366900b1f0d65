// Shares the story over the pages as the directions allow, before any page is nested.
import ./breaks { Breaks }
import ./measure { Count }
import ./photos { Photo }
import ./sketches { Canvas }

// The running totals from which a run's score is guessed, for each place in the story.
pub type Guesser { canvas: Canvas, weights: List<F64>, reaches: List<F64> }

pub fn Guesser.new(story: [Photo], canvas: Canvas) -> Guesser {
  var weights: List<F64> = [0.0], reaches: List<F64> = [0.0]
  for index, photo in story {
    outline = canvas.outline_of(photo)
    weights.push(weights[index] + outline.weight)
    reaches.push(reaches[index] + outline.max_area())
  }

  Guesser { canvas, weights, reaches }
}

fn Guesser.score(self, start: Size, end: Size) -> F64 {
  @canvas.guess(@weights[end] - @weights[start], @reaches[end] - @reaches[start])
}

// The best way that's known to fill some pages up to a place, and where the last of them starts.
data Route { score: F64, last_start: Size }

// There's a route, or none, for each place in the story.
type Routes = List<Route?>

fn best_route(before: Routes, from: Size, end: Size, guesser: Guesser) -> Route? {
  var best: Route? = none
  for start in from..end {
    earlier = before[start] else continue
    score = earlier.score + guesser.score(start, end)
    if best is some(to_beat) and to_beat.score >= score { continue }
    best = Route { score, last_start: start }
  }

  best
}

// Returns the sharing with the best guessed score, of those that obey the directions with no more
// than `most` photos on a page.
pub fn best_guess(breaks: Breaks, page_count: Count, most: Size, guesser: Guesser) -> List<Size>? {
  photo_count = breaks.photo_count()
  earliest = breaks.earliest_starts()
  var all: List<Routes> = [List.filled(photo_count + 1, none)]
  all[0][0] = Route { score: 0.0, last_start: 0 }
  for pages in 1..=page_count {
    // A page that ends later seldom gains by starting earlier, and not trying that saves much time.
    var routes: Routes = List.filled(photo_count + 1, none), from: Size = 0
    for end in pages..=photo_count {
      if not breaks.can_start(end, pages) { continue }
      from = max(from, max(earliest[end], end - most))
      routes[end] = best_route(all[pages - 1], from, end, guesser)
      if routes[end] is some(route) { from = route.last_start }
    }

    all.push(routes)
  }

  var starts: List<Size> = [photo_count], place = photo_count
  for pages in reverse 1..=page_count {
    place = (try all[pages][place]).last_start
    starts.push(place)
  }

  starts.reversed()
}
