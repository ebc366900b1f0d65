// The plain grids of a contact sheet. Nesting can miss them, since it keeps few blocks of each
// shape, and judges them as if there were no gaps.
import ./geometry { Direction }
import ./measure { Count }
import ./photos { Photo }
import ./sketches { Canvas, Sketch }

// Says whether the photos have one shape and no limits.
fn are_alike(run: [Photo]) -> Bool {
  first = run[0].proportions
  run.all(photo => {
    (width, height) = (i128(photo.proportions.width.units), i128(photo.proportions.height.units))
    photo.limit is none and width * first.height.units == height * first.width.units
  })
}

// Returns a row or a column that has the same block so many times.
fn repeated(
  block: Frozen<Sketch>,
  count: Count,
  direction: Direction,
  canvas: Canvas,
) -> Frozen<Sketch> {
  if count == 1 { return block }

  first = repeated(block, count / 2, direction, canvas)
  second = repeated(block, count - count / 2, direction, canvas)
  outline = canvas.join(direction, first.outline, second.outline)
  Frozen.of(Sketch { outline, parts: :pair(direction, first, second) })
}

// Returns every grid of equal rows that fits on a page, if the photos are alike.
pub fn of(run: [Photo], canvas: Canvas) -> List<Frozen<Sketch>> {
  if not are_alike(run) { return [] }

  photo = Frozen.of(Sketch { outline: canvas.outline_of(run[0]), parts: :photo })
  var grids = List<Frozen<Sketch>>()
  for rows in 1..=run.size {
    if run.size % rows != 0 { continue }
    grid = repeated(repeated(photo, run.size / rows, :row, canvas), rows, :column, canvas)
    if grid.outline.fits() { grids.push(grid) }
  }

  grids
}
