// Looks for good ways to nest a run of photos on one page. It builds each run's blocks from those
// of shorter runs, and keeps the best block of each shape, since only the page knows which it
// needs.
import ./geometry { Flow }
import ./measure { Count }
import ./photos { Photo }
import ./sketches { Canvas, Outline, Sketch }

// Every block of up to this many photos is kept, so a page of one more is searched in full.
const keep_all_up_to = 5

// How many of a page's blocks are rated in full. Six photos can be nested in 394 ways.
const shortlist_size = 400

// A run of up to this many photos is cut at every place, and a longer one into even strips.
const cut_anywhere_up_to = 20

// Shapes count as alike if the logarithms of their slopes round to the same number of steps from
// the frame's. Those that are further from it than `max_steps` are all alike.
const shape_step = 0.08
const max_steps = 50

type Blocks = List<Frozen<Sketch>>

// The photos from `start` up to, but not including, `end`.
pub data Run { start: Size, end: Size } where start < end

pub type Nester { story: [Photo], canvas: Canvas, known: Map<Run, Frozen<Blocks>> }

pub fn Nester.new(story: [Photo], canvas: Canvas) -> Nester {
  Nester { story, canvas, known: Map() }
}

// Stands for all the rows, or all the columns, of one of `firsts` and one of `seconds`.
data Cut { flow: Flow, firsts: Frozen<Blocks>, seconds: Frozen<Blocks> }

fn each_join(cuts: [Cut], canvas: Canvas, visit: fn(Sketch)) {
  for cut in cuts {
    for first in cut.firsts.value {
      // A row that starts with a row is the same as one that's cut earlier.
      if first.outline.flow == cut.flow { continue }
      for second in cut.seconds.value {
        outline = canvas.join(cut.flow, first.outline, second.outline)
        if outline.fits() {
          visit(Sketch { outline, parts: :pair(cut.flow, first, second) })
        }
      }
    }
  }
}

// Blocks of one kind can stand in for each other as parts of a page.
data Kind { flow: Flow?, steps: Int, favorite_is_smallest: Bool }

fn Kind.of(outline: Outline, canvas: Canvas) -> Kind {
  steps = ((outline.slope * canvas.height / canvas.width).ln() / shape_step).round()
  Kind {
    flow: outline.flow,
    steps: steps.to_int_clamped(-max_steps, max_steps),
    favorite_is_smallest: outline.smallest.is_favorite(),
  }
}

// Also keeps the row and the column whose ordinary photo has the smallest share. However poor they
// are, they may be all that keeps a favorite on another page from being the smallest.
fn best_of_each_kind(cuts: [Cut], canvas: Canvas) -> Frozen<Blocks> {
  var blocks: Blocks = [], best = Map<Kind, (F64, Sketch)>()
  var safest_row = Shortlist { size: 1 }, safest_column = Shortlist { size: 1 }
  each_join(cuts, canvas, sketch => {
    outline = sketch.outline
    if outline.count <= keep_all_up_to { return blocks.push(Frozen.of(sketch)) }

    kind = Kind.of(outline, canvas)
    if not kind.favorite_is_smallest {
      edit safest = if outline.flow == :row { safest_row } else { safest_column }
      safest.offer(-outline.smallest.other, sketch)
    }

    merit = canvas.estimate(outline, min(outline.max_area(), canvas.share(outline.weight)))
    if best.get(kind) is some((to_beat, _)) and to_beat >= merit { return }
    best[kind] = (merit, sketch)
  })

  for _, (_, sketch) in best { blocks.push(Frozen.of(sketch)) }
  for sketch in safest_row.finish() + safest_column.finish() { blocks.push_unique(sketch) }
  Frozen.of(blocks)
}

fn Nester.blocks(edit self, run: Run) -> Frozen<Blocks> {
  if @known.get(run) is some(known) { return known }

  blocks = if run.end - run.start == 1 {
    alone: Blocks = [
      Frozen.of(Sketch { outline: @canvas.outline_of(@story[run.start]), parts: :photo }),
    ]
    Frozen.of(alone)
  } else {
    best_of_each_kind(@cuts(run), @canvas)
  }

  @known[run] = blocks
  blocks
}

fn Nester.cuts(edit self, run: Run) -> List<Cut> {
  count = run.end - run.start
  var cuts = List<Cut>()
  for flow in Flow.all {
    if count <= cut_anywhere_up_to {
      for at in run.start + 1..run.end {
        firsts = @blocks(Run { ..run, end: at })
        cuts.push(Cut { flow, firsts, seconds: @blocks(Run { ..run, start: at }) })
      }
    } else {
      for strips in 2..=count.isqrt() + 1 { cuts.push(@cut_into_strips(run, flow, strips)) }
      cuts.push(@cut_into_strips(run, flow, count))
    }
  }

  cuts
}

// Joins the strips from the last one back, and returns the cut after the first.
fn Nester.cut_into_strips(edit self, run: Run, flow: Flow, strips: Int) -> Cut {
  var seconds = @blocks(run.strip(strips - 1, strips))
  for index in reverse 1..strips - 1 {
    cut = Cut { flow, firsts: @blocks(run.strip(index, strips)), seconds }
    seconds = best_of_each_kind([cut], @canvas)
  }

  Cut { flow, firsts: @blocks(run.strip(0, strips)), seconds }
}

fn Run.strip(self, index: Int, strips: Int) -> Run {
  count = @end - @start
  Run { start: @start + count * index / strips, end: @start + count * (index + 1) / strips }
}

// Keeps the sketches with the highest estimates.
type Shortlist { size: Count, entries: List<(F64, Sketch)> = [], to_beat: F64 = -F64.infinity() }

fn Shortlist.offer(edit self, estimate: F64, sketch: Sketch) {
  if estimate > @to_beat { @entries.push((estimate, sketch)) }
  if @entries.size / 2 >= @size { @trim() }
}

fn Shortlist.trim(edit self) {
  @entries.sort_by(entry => -entry.0)
  if @entries.get(@size) is some((estimate, _)) { @to_beat = estimate }
  @entries.truncate(@size)
}

fn Shortlist.finish(edit self) -> Blocks {
  @trim()
  @entries.map(entry => Frozen.of(entry.1))
}

// Returns promising ways to fill a page with the run, all different. Those in which a favorite
// seems to be the smallest are chosen apart from the rest, so that they can't crowd them out, and
// so are those with the smallest ordinary photos.
pub fn Nester.pages(edit self, run: Run, wanted: Count) -> List<Frozen<Sketch>> {
  if run.end - run.start == 1 { return @blocks(run).value }

  var sparing = Shortlist { size: max(wanted, shortlist_size) }
  var slighting = Shortlist { size: sparing.size }, safest = Shortlist { size: wanted }
  each_join(@cuts(run), @canvas, sketch => {
    (smallest, area) = (sketch.outline.smallest, sketch.outline.max_area())
    estimate = @canvas.estimate(sketch.outline, area)
    if smallest.is_favorite() { return slighting.offer(estimate, sketch) }
    sparing.offer(estimate, sketch)
    safest.offer(-smallest.other * area, sketch)
  })

  var pages = sparing.finish()
  for sketch in safest.finish() { pages.push_unique(sketch) }
  pages + slighting.finish()
}
