// The plain grids of a contact sheet. Nesting can miss them, since it keeps few blocks of each
// shape, and judges them as if there were no gaps.
//
// A grid is proposed for a run of photos if all of these hold:
// - The list has no favorite, on any page. Grids are judged by score alone, which is only enough
//   without favorites. The smallest picture is that of the whole album, so with one, an uneven page
//   may be the better choice because its small photo spares a favorite far away.
// - The run's photos have one shape and no limits, so that all of them can be the same size.
// - It beats every nesting of the run. One that only ties may be among those already.
import ./drafts { Draft }
import ./geometry { Flow }
import ./measure { Count }
import ./photos { Photo }
import ./sketches { Canvas, Sketch }

// Two scores that are closer than this may be equal but for rounding.
const score_tolerance = 1e-9

pub type GridFinder { canvas: Canvas, has_favorite: Bool }

pub fn GridFinder.new(story: [Photo], canvas: Canvas) -> GridFinder {
  GridFinder { canvas, has_favorite: story.any(photo => photo.is_favorite) }
}

// Returns the grids to propose for a run, besides the pages that nesting found for it.
pub fn GridFinder.missed(self, run: [Photo], nested: [Draft]) -> List<Draft> {
  if @has_favorite or not are_alike(run) { return [] }

  every_grid(run, @canvas)
    .map(sketch => Draft.of_page(sketch, @canvas))
    .filter(grid => nested.all(page => grid.score > page.score + score_tolerance))
}

// Says whether the photos have one shape and no limits.
fn are_alike(run: [Photo]) -> Bool {
  first = run[0].proportions
  run.all(photo => {
    (width, height) = (i128(photo.proportions.width.units), i128(photo.proportions.height.units))
    photo.limit is none and width * first.height.units == height * first.width.units
  })
}

// Returns a row or a column that has the same block so many times.
fn repeated(block: Frozen<Sketch>, count: Count, flow: Flow, canvas: Canvas) -> Frozen<Sketch> {
  if count == 1 { return block }

  first = repeated(block, count / 2, flow, canvas)
  second = repeated(block, count - count / 2, flow, canvas)
  outline = canvas.join(flow, first.outline, second.outline)
  Frozen.of(Sketch { outline, parts: :pair(flow, first, second) })
}

// Returns every grid of equal rows of these like photos that fits on a page.
fn every_grid(run: [Photo], canvas: Canvas) -> List<Frozen<Sketch>> {
  photo = Frozen.of(Sketch { outline: canvas.outline_of(run[0]), parts: :photo })
  var grids = List<Frozen<Sketch>>()
  for rows in 1..=run.size {
    if run.size % rows != 0 { continue }
    grid = repeated(repeated(photo, run.size / rows, :row, canvas), rows, :column, canvas)
    if grid.outline.fits() { grids.push(grid) }
  }

  grids
}
