// Writes the layouts out for the photographer.
import big { Integer }
import unicode
import ./album { Album }
import ./drawing
import ./geometry { Extent }
import ./layouts { Layout }
import ./measure { Number, Positive, Sides }
import ./solver { Page, Picture }

pub type Decimals = u8

const one: Number = 1

// Writes length / scale exactly, as in "12 1/3", unless it's asked to round.
fn length_text(length: Integer, scale: Integer, decimals: Decimals?) -> Text {
  require not length.negative

  if decimals is some(places) { return steps_text(to_steps(length, scale, places), places) }

  denominator = scale.mul_int(one.units)
  division = length.div_rem_floor(denominator) else panic("a scale is positive")
  if division.remainder.is_zero() { return "{division.quotient}" }

  common = division.remainder.magnitude.gcd(denominator.magnitude).to_integer()
  fraction = "{divide(division.remainder, common)}/{divide(denominator, common)}"
  if division.quotient.is_zero() { fraction } else { "{division.quotient} {fraction}" }
}

// Counts length / scale in steps of the last decimal place.
fn to_steps(length: Integer, scale: Integer, places: Size, rounding: Round = :half_up) -> Integer {
  divide(length.mul(Integer.from_int(10).pow(places)), scale.mul_int(one.units), rounding)
}

fn steps_within(bound: Positive, places: Size) -> Integer {
  to_steps(Integer.from_int(bound.units), Integer.from_int(1), places, :floor)
}

fn steps_text(steps: Integer, places: Size) -> Text {
  digits = steps.decimal().pad_start(places + 1, '0')
  point = digits.size - places
  if places == 0 { digits } else { "{digits[..point]}.{digits[point..]}" }
}

fn divide(a: Integer, b: Integer, rounding: Round = :half_up) -> Integer {
  a.div_rounded(b, rounding) else panic("b is positive")
}

fn lesser(a: Integer, b: Integer) -> Integer {
  if a.compare(b) <= 0 { a } else { b }
}

// Returns x, y, the width and the height, in steps. Each is the nearest that keeps the photo on its
// page and within its limit.
fn rounded_rect(picture: Picture, paper: Sides, places: Size) -> List<Integer> {
  (rect, size) = (picture.rect, picture.rect.size)
  (right, bottom) = (steps_within(paper.width, places), steps_within(paper.height, places))
  x = lesser(to_steps(rect.x, size.scale, places), right)
  y = lesser(to_steps(rect.y, size.scale, places), bottom)
  width = lesser(to_steps(size.width, size.scale, places), right.sub(x))
  height = lesser(to_steps(size.height, size.scale, places), bottom.sub(y))
  limit = picture.photo.limit else return [x, y, width, height]
  longest = steps_within(limit, places)
  [x, y, lesser(width, longest), lesser(height, longest)]
}

fn rect_texts(picture: Picture, paper: Sides, decimals: Decimals?) -> List<Text> {
  if decimals is some(places) {
    return rounded_rect(picture, paper, places).map(steps => steps_text(steps, places))
  }

  (rect, size) = (picture.rect, picture.rect.size)
  [rect.x, rect.y, size.width, size.height].map(length => length_text(length, size.scale, none))
}

fn rectangle_table(page: Page, book: Album, decimals: Decimals?) -> Text {
  var rows: List<List<Text>> = [["photo", "x", "y", "width", "height"]]
  for picture in page.pictures {
    var row: List<Text> = ["{picture.photo.label()} {picture.photo.name}".trim_end()]
    row.append(rect_texts(picture, book.page, decimals))
    rows.push(row)
  }

  numbers: unicode.Align = if decimals is none { :left } else { :right }
  unicode.format_table(rows, [:left, numbers, numbers, numbers, numbers])
}

// Measures from the photos to each edge of the page.
fn margin_line(page: Page, book: Album, decimals: Decimals?) -> Text {
  (paper, bounds) = (Extent.of(book.page), page.bounds)
  scale = bounds.size.scale
  margins: List<(Str, Integer)> = [
    ("left", bounds.x),
    ("right", paper.width.mul(scale).sub(bounds.x).sub(bounds.size.width)),
    ("top", bounds.y),
    ("bottom", paper.height.mul(scale).sub(bounds.y).sub(bounds.size.height)),
  ]
  parts = margins.map(((edge, length)) => "{edge} {length_text(length, scale, decimals)}")
  "Leftover margin: {parts.join(", ")}\n"
}

table side_note(side: album.Side) -> Str {
  :single => ""
  :left   => ", left of the fold"
  :right  => ", right of the fold"
}

fn heading(layout: Layout, place: Int) -> Text {
  percent = 100.0 * F64(layout.score) / F64(layouts.perfect_score)
  warning = if layout.favorite_is_smallest {
    ", but a favorite is the smallest picture"
  } else {
    ""
  }

  "=== Layout {place}: score {percent.to_fixed(1)}{warning} ===\n"
}

pub fn describe(ranked: [Layout], book: Album, decimals: Decimals?) -> Text {
  var paragraphs = List<Text>()
  for place, layout in ranked {
    paragraphs.push(heading(layout, place + 1))
    for index, page in layout.pages {
      if book.side(index) is not :right {
        paragraphs.push(drawing.draw(layout.pages[index..].first_items(2), book))
      }

      title = "Page {index + 1}{side_note(book.side(index))}\n"
      rectangles = rectangle_table(page, book, decimals)
      paragraphs.push(title + rectangles + margin_line(page, book, decimals))
    }
  }

  paragraphs.join("\n")
}
