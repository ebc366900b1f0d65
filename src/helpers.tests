import ./album { Album }
import ./breaks { Breaks }
import ./directions { Direction }
import ./geometry { Flow, Rect }
import ./layouts { Layout }
import ./measure { Count, Number, Sides }
import ./photos { Photo }
import ./search
import ./sketches { Canvas, Sketch }
import ./solver { Nest }

// Returns x, y, the width and the height, which must not need rounding.
pub fn numbers(rect: Rect) -> List<Number> {
  [rect.x, rect.y, rect.size.width, rect.size.height].map(length => {
    division = length.div_rem_floor(rect.size.scale) else panic("a scale is positive")
    expect division.remainder.is_zero()
    Number.units(division.quotient.to_int() else panic("it's small"))
  })
}

// A photo to generate. With so few shapes, ties and exact fits are common.
pub data Sample { width: Side, height: Side, is_favorite: Bool, limit: Limit? }
pub type Side = Int where 1 <= it <= 5
pub type Limit = Int where 1 <= it <= 400

pub fn story_of(samples: [Sample]) -> List<Photo> {
  List.filled_by(samples.size, index => {
    sample = samples[index]
    Photo {
      number: index + 1,
      proportions: Sides { width: Number(sample.width), height: Number(sample.height) },
      is_favorite: sample.is_favorite,
      limit: if sample.limit is some(limit) { Number(limit) } else { none },
    }
  })
}

// Lists each way to nest that many photos once. A row that starts with a row would be a repeat.
pub fn every_nest(count: Size) -> List<Nest> {
  if count == 1 { return [:photo] }
  var nests = List<Nest>()
  for cut in 1..count {
    for first in every_nest(cut) {
      for flow in Flow.all {
        if first is :pair(inner, _, _, _) and inner == flow { continue }
        for second in every_nest(count - cut) { nests.push(:pair(flow, cut, first, second)) }
      }
    }
  }

  nests
}

// These are the large Schröder numbers, which count the ways to slice a rectangle.
expect [1, 2, 3, 4, 5, 6].map(count => every_nest(count).size) == [1, 2, 6, 22, 90, 394]

pub fn sketch_of(nest: Nest, run: [Photo], canvas: Canvas) -> Frozen<Sketch> {
  Frozen.of(match nest {
    :photo => Sketch { outline: canvas.outline_of(run[0]), parts: :photo }
    :pair(flow, count, first, second) => {
      (a, b) = (sketch_of(first, run[..count], canvas), sketch_of(second, run[count..], canvas))
      Sketch { outline: canvas.join(flow, a.outline, b.outline), parts: :pair(flow, a, b) }
    }
  })
}

pub fn undirected(story: [Photo], book: Album, wanted: Count) -> List<Layout> {
  search.best_layouts(story, Breaks([], story.size), book, wanted)
}

// A direction to generate. Its numbers are wrapped around to fit the story.
pub data Wish { kind: directions.Kind, start: u8, extra: Extra }
pub type Extra = Int where 0 <= it <= 4
pub type Wishes = List<Wish> where it.size <= 4

pub fn directions_of(wishes: [Wish], photo_count: Size) -> List<Direction> {
  in_order = wishes.sorted_by(wish => Int(wish.start) % photo_count)
  List.filled_by(wishes.size, index => {
    wish = in_order[index]
    start = Int(wish.start) % photo_count
    extra = if wish.kind is :together | :own_page { wish.extra % (photo_count - start) } else { 0 }
    Direction { line_number: start + index + 1, kind: wish.kind, start, end: start + 1 + extra }
  })
}

// Goes by each photo's page number, so as to share nothing with the code.
pub fn obeys(page_sizes: [Size], directions: [Direction]) -> Bool {
  var page_of = List<Int>()
  for index, size in page_sizes { page_of.grow_by(size, index + 1) }
  directions.all(direction => {
    page = page_of[direction.start]
    is_first = not page_of[..direction.start].has(page)
    are_together = page_of[direction.start..direction.end].all(other => other == page)
    match direction.kind {
      :new_page => is_first
      :new_spread => is_first and page % 2 == 1
      :together => are_together
      :own_page => are_together and page_sizes[page - 1] == direction.end - direction.start
    }
  })
}

// Lists the sizes of the pages, for each way to share out that many photos.
pub fn every_sharing(photo_count: Size) -> List<List<Size>> {
  if photo_count == 0 { return [[]] }
  var sharings = List<List<Size>>()
  for last in 1..=photo_count {
    for earlier in every_sharing(photo_count - last) { sharings.push(earlier + [last]) }
  }

  sharings
}
