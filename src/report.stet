// Writes the layouts out for the photographer.
import big { Integer }
import unicode
import ./album { Album }
import ./drawing
import ./geometry { Extent }
import ./layouts { Layout }
import ./measure { Number, Positive, Sides }
import ./solver { Page, Picture }

part proofs/report

pub type Decimals = u8

const one: Number = 1

// Writes length / scale exactly, as in "12 1/3", unless it's asked to round.
fn length_text(length: Integer, scale: Integer, decimals: Decimals?) -> Text {
  require not length.negative

  if decimals is some(places) { return steps_text(to_steps(length, scale, places), places) }

  denominator = scale.mul_int(one.units)
  division = length.div_rem_floor(denominator) else panic("a scale is positive")
  if division.remainder.is_zero() { return "{division.quotient}" }

  common = division.remainder.magnitude.gcd(denominator.magnitude).to_integer()
  fraction = "{divide(division.remainder, common)}/{divide(denominator, common)}"
  if division.quotient.is_zero() { fraction } else { "{division.quotient} {fraction}" }
}

// Counts length / scale in steps of the last decimal place.
fn to_steps(length: Integer, scale: Integer, places: Size, rounding: Round = :half_up) -> Integer {
  claim if rounding is :half_up and length.value() >= 0 and scale.value() > 0 {
    is_nearest(result.value(), length.value(), scale.value(), places)
  }

  divide(length.mul(Integer.from_int(10).pow(places)), scale.mul_int(one.units), rounding)
}

fn steps_within(bound: Positive, places: Size) -> Integer {
  claim result.value() == most_steps(bound, places) and result.value() >= 0

  to_steps(Integer.from_int(bound.units), Integer.from_int(1), places, :floor)
}

fn steps_text(steps: Integer, places: Size) -> Text {
  digits = steps.decimal().pad_start(places + 1, '0')
  point = digits.size - places
  if places == 0 { digits } else { "{digits[..point]}.{digits[point..]}" }
}

fn divide(a: Integer, b: Integer, rounding: Round = :half_up) -> Integer {
  a.div_rounded(b, rounding) else panic("b is positive")
}

fn lesser(a: Integer, b: Integer) -> Integer {
  claim result.value() == min(a.value(), b.value())

  if a.compare(b) <= 0 { a } else { b }
}

// Compares a number of steps with length / scale. The result counts in parts of a step, of which
// there are `scale * one.units`.
spec fn excess(steps: Int, length: Int, scale: Int, places: Size) -> Int {
  opaque
  steps * scale * one.units - length * big.power(10, places)
}

// Says that it's the nearest number of steps to length / scale, with a half going upward.
spec fn is_nearest(steps: Int, length: Int, scale: Int, places: Size) -> Bool {
  -scale * one.units < 2 * excess(steps, length, scale, places) <= scale * one.units
}

spec fn most_steps(bound: Positive, places: Size) -> Int {
  opaque
  bound.units * big.power(10, places) / one.units
}

spec fn is_within(steps: Int, bound: Positive?, places: Size) -> Bool {
  most = bound else return true
  steps <= most_steps(most, places)
}

// Says that an edge is at the nearest step. It may only fall short where it can go no further.
spec fn is_rounded(steps: Int, edge: Int, scale: Int, places: Size, has_room: Bool) -> Bool {
  is_nearest(steps, edge, scale, places)
    or (not has_room and excess(steps, edge, scale, places) < 0)
}

type Axis = across | down

// Says that, across the page or down it, a printed start and length keep a picture on its page and
// within its limit, and that nothing else keeps its two edges from their nearest steps.
spec fn rounds_span(
  span: (Integer, Integer),
  axis: Axis,
  picture: Picture,
  paper: Sides,
  places: Size,
) -> Bool {
  (rect, limit) = (picture.rect, picture.photo.limit)
  (from, to, side) = match axis {
    :across => (rect.left(), rect.right(), paper.width)
    :down => (rect.top(), rect.bottom(), paper.height)
  }

  (start, length) = (span.0.value(), span.1.value())
  end = start + length
  can_grow = is_within(end + 1, side, places) and is_within(length + 1, limit, places)
  0 <= start <= end
    and is_within(end, side, places)
    and is_within(length, limit, places)
    and is_rounded(start, from, rect.scale(), places, is_within(start + 1, side, places))
    and is_rounded(end, to, rect.scale(), places, can_grow)
}

// An edge at exact / scale, and the number of steps that it's printed as.
pub spec data Edge { exact: Int, scale: Int, steps: Int }

// Edges that are a whole number of steps apart are just as far apart at their nearest steps. So
// those that line up still do, and a gap that the places can express stays exact.
pub proof fn nearest_keeps_distance(a: Edge, b: Edge, apart: Int, places: Size) {
  require is_nearest(a.steps, a.exact, a.scale, places)
  require is_nearest(b.steps, b.exact, b.scale, places)
  require excess(apart, b.exact * a.scale - a.exact * b.scale, a.scale * b.scale, places) == 0
  claim b.steps - a.steps == apart
}

// Returns x and the width, or y and the height, in steps. It's the two edges that are rounded,
// since a rounded start and a rounded length needn't add up to the same edge as a neighbor's.
fn rounded_span(axis: Axis, picture: Picture, paper: Sides, places: Size) -> (Integer, Integer) {
  require not picture.rect.x.negative, not picture.rect.y.negative
  claim rounds_span(result, axis, picture, paper, places)

  (rect, size) = (picture.rect, picture.rect.size)
  (from, length, side) = match axis {
    :across => (rect.x, size.width, paper.width)
    :down => (rect.y, size.height, paper.height)
  }

  last = steps_within(side, places)
  (near, far) = (to_steps(from, size.scale, places), to_steps(from.add(length), size.scale, places))
  prove 0 <= near.value() <= far.value()
  proof fewer_steps_fall_short(near.value(), from.value(), rect.scale(), places)
  proof fewer_steps_fall_short(far.value(), from.value() + length.value(), rect.scale(), places)
  (start, end) = (lesser(near, last), lesser(far, last))
  limit = picture.photo.limit else return (start, end.sub(start))
  (start, lesser(end.sub(start), steps_within(limit, places)))
}

fn rect_texts(picture: Picture, paper: Sides, decimals: Decimals?) -> List<Text> {
  if decimals is some(places) {
    (x, width) = rounded_span(:across, picture, paper, places)
    (y, height) = rounded_span(:down, picture, paper, places)
    return [x, y, width, height].map(steps => steps_text(steps, places))
  }

  (rect, size) = (picture.rect, picture.rect.size)
  [rect.x, rect.y, size.width, size.height].map(length => length_text(length, size.scale, none))
}

fn rectangle_table(page: Page, book: Album, decimals: Decimals?) -> Text {
  var rows: List<List<Text>> = [["photo", "x", "y", "width", "height"]]
  for picture in page.pictures {
    var row: List<Text> = ["{picture.photo.label()} {picture.photo.name}".trim_end()]
    row.append(rect_texts(picture, book.page, decimals))
    rows.push(row)
  }

  numbers: unicode.Align = if decimals is none { :left } else { :right }
  unicode.format_table(rows, [:left, numbers, numbers, numbers, numbers])
}

// Measures from the photos to each edge of the page.
fn margin_line(page: Page, book: Album, decimals: Decimals?) -> Text {
  (paper, bounds) = (Extent.of(book.page), page.bounds)
  scale = bounds.size.scale
  margins: List<(Str, Integer)> = [
    ("left", bounds.x),
    ("right", paper.width.mul(scale).sub(bounds.x).sub(bounds.size.width)),
    ("top", bounds.y),
    ("bottom", paper.height.mul(scale).sub(bounds.y).sub(bounds.size.height)),
  ]
  parts = margins.map(((edge, length)) => "{edge} {length_text(length, scale, decimals)}")
  "Leftover margin: {parts.join(", ")}\n"
}

table side_note(side: album.Side) -> Str {
  :single => ""
  :left   => ", left of the fold"
  :right  => ", right of the fold"
}

fn heading(layout: Layout, place: Int) -> Text {
  percent = 100.0 * F64(layout.score) / F64(layouts.perfect_score)
  warning = if layout.favorite_is_smallest {
    ", but a favorite is the smallest picture"
  } else {
    ""
  }

  "=== Layout {place}: score {percent.to_fixed(1)}{warning} ===\n"
}

pub fn describe(ranked: [Layout], book: Album, decimals: Decimals?) -> Text {
  var paragraphs = List<Text>()
  for place, layout in ranked {
    paragraphs.push(heading(layout, place + 1))
    for index, page in layout.pages {
      if book.side(index) is not :right {
        paragraphs.push(drawing.draw(layout.pages[index..].first_items(2), book))
      }

      title = "Page {index + 1}{side_note(book.side(index))}\n"
      rectangles = rectangle_table(page, book, decimals)
      paragraphs.push(title + rectangles + margin_line(page, book, decimals))
    }
  }

  paragraphs.join("\n")
}
