// Writes the layouts out for the photographer.
import big { Integer }
import unicode
import ./album { Album }
import ./drawing
import ./geometry { Extent }
import ./layouts { Layout }
import ./measure { Number }
import ./solver { Page }

pub type Decimals = u8

// Writes length / scale exactly, as in "12 1/3", unless it's asked to round.
fn length_text(length: Integer, scale: Integer, decimals: Decimals?) -> Text {
  require not length.negative

  one: Number = 1
  denominator = scale.mul_int(one.units)
  if decimals is some(places) { return rounded_text(length, denominator, places) }

  division = length.div_rem_floor(denominator) else panic("a scale is positive")
  if division.remainder.is_zero() { return "{division.quotient}" }

  common = division.remainder.magnitude.gcd(denominator.magnitude).to_integer()
  fraction = "{divide(division.remainder, common)}/{divide(denominator, common)}"
  if division.quotient.is_zero() { fraction } else { "{division.quotient} {fraction}" }
}

fn rounded_text(numerator: Integer, denominator: Integer, places: Size) -> Text {
  shifted = divide(numerator.mul(Integer.from_int(10).pow(places)), denominator)
  digits = shifted.decimal().pad_start(places + 1, '0')
  point = digits.size - places
  if places == 0 { digits } else { "{digits[..point]}.{digits[point..]}" }
}

fn divide(a: Integer, b: Integer) -> Integer {
  a.div_rounded(b, :half_up) else panic("b is positive")
}

fn rectangle_table(page: Page, decimals: Decimals?) -> Text {
  var rows: List<List<Text>> = [["photo", "x", "y", "width", "height"]]
  for picture in page.pictures {
    (photo, rect) = (picture.photo, picture.rect)
    var row: List<Text> = ["{photo.label()} {photo.name}".trim_end()]
    for length in [rect.x, rect.y, rect.size.width, rect.size.height] {
      row.push(length_text(length, rect.size.scale, decimals))
    }

    rows.push(row)
  }

  numbers: unicode.Align = if decimals is none { :left } else { :right }
  unicode.format_table(rows, [:left, numbers, numbers, numbers, numbers])
}

// Measures from the photos to each edge of the page.
fn margin_line(page: Page, book: Album, decimals: Decimals?) -> Text {
  (paper, bounds) = (Extent.of(book.page), page.bounds)
  scale = bounds.size.scale
  margins: List<(Str, Integer)> = [
    ("left", bounds.x),
    ("right", paper.width.mul(scale).sub(bounds.x).sub(bounds.size.width)),
    ("top", bounds.y),
    ("bottom", paper.height.mul(scale).sub(bounds.y).sub(bounds.size.height)),
  ]
  parts = margins.map(((edge, length)) => "{edge} {length_text(length, scale, decimals)}")
  "Leftover margin: {parts.join(", ")}\n"
}

table side_note(side: album.Side) -> Str {
  :single => ""
  :left   => ", left of the fold"
  :right  => ", right of the fold"
}

fn heading(layout: Layout, place: Int) -> Text {
  percent = 100.0 * F64(layout.score) / F64(layouts.perfect_score)
  warning = if layout.favorite_is_smallest {
    ", but a favorite is the smallest picture"
  } else {
    ""
  }

  "=== Layout {place}: score {percent.to_fixed(1)}{warning} ===\n"
}

pub fn describe(ranked: [Layout], book: Album, decimals: Decimals?) -> Text {
  var paragraphs = List<Text>()
  for place, layout in ranked {
    paragraphs.push(heading(layout, place + 1))
    for index, page in layout.pages {
      if book.side(index) is not :right {
        paragraphs.push(drawing.draw(layout.pages[index..].first_items(2), book))
      }

      title = "Page {index + 1}{side_note(book.side(index))}\n"
      paragraphs.push(title + rectangle_table(page, decimals) + margin_line(page, book, decimals))
    }
  }

  paragraphs.join("\n")
}
