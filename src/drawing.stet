// Draws a page, or two facing pages, in text.
import ./album { Album }
import ./geometry { Rect }
import ./solver { Page }

// Two pages, their edges and the fold fit in 80 columns, unless a page has more photos than that
// leaves room for.
const page_columns = 38
const page_rows = 22
const photos_that_fit = 16

// A character is about twice as tall as it's wide.
const character_height = 2.0

// A page's width or its height, and how many cells it's drawn in.
data Axis { length: F64, cells: Size }

fn Axis.new(length: F64, cell_length: F64) -> Axis {
  cells = (length / cell_length).round().to_int() else panic("a drawing is small")
  Axis { length, cells: max(cells, 1) }
}

// Returns the first and last cells of a photo, given where it starts and where the next would. All
// gaps are drawn with the same number of cells, and the photos share any part of a cell left over.
fn Axis.span(self, start: F64, next_start: F64, gap: F64) -> (Int, Int) {
  zoom = F64(@cells) / @length
  gap_cells = (gap * zoom).floor()
  shift = (gap * zoom - gap_cells) / 2.0
  first = (start * zoom - shift).round()
  end = (next_start * zoom - shift).round() - gap_cells
  (first.to_int_clamped(0, @cells), end.to_int_clamped(0, @cells) - 1)
}

type Sheet { across: Axis, down: Axis, rows: List<List<Char>> }

fn Sheet.new(book: Album, photo_count: Size) -> Sheet {
  (width, height) = (F64(book.page.width.units), F64(book.page.height.units))
  zoom = max(F64(photo_count) / F64(photos_that_fit), 1.0).sqrt()
  cell_width = max(width / F64(page_columns), height / F64(page_rows) / character_height) / zoom
  (across, down) = (Axis(width, cell_width), Axis(height, cell_width * character_height))
  Sheet { across, down, rows: List.filled(down.cells, List.filled(across.cells, Char(' '))) }
}

fn Sheet.write(edit self, row: Int, column: Int, text: Str) {
  for offset, character in text.char_list() { @rows[row][column + offset] = character }
}

// Returns false if the box is too small to show its label.
fn Sheet.draw_box(edit self, rect: Rect, label: Str, gap: Int) -> Bool {
  size = rect.size
  scaled_gap = size.scale.mul_int(gap)
  next_x = size.approximate(rect.x.add(size.width).add(scaled_gap))
  next_y = size.approximate(rect.y.add(size.height).add(scaled_gap))
  (left, right) = @across.span(size.approximate(rect.x), next_x, F64(gap))
  (top, bottom) = @down.span(size.approximate(rect.y), next_y, F64(gap))
  if right <= left or bottom < top { return false }

  inside = right - left - 1
  if top == bottom {
    @write(top, left, "[{" ".repeat(inside)}]")
  } else {
    @write(top, left, "┌{"─".repeat(inside)}┐")
    for row in top + 1..bottom { @write(row, left, "│{" ".repeat(inside)}│") }
    @write(bottom, left, "└{"─".repeat(inside)}┘")
  }

  if label.size > inside { return false }

  @write((top + bottom) / 2, left + 1 + (inside - label.size) / 2, label)
  true
}

// Draws the pages side by side, with the fold between them.
pub fn draw(pages: [Page], book: Album) -> Text {
  most_photos = pages.map(page => page.pictures.size).max() else panic("there's a page to draw")
  var sheets = List.filled(pages.size, Sheet(book, most_photos)), unlabeled = List<Text>()
  for index, page in pages {
    for picture in page.pictures {
      label = picture.photo.label()
      if not sheets[index].draw_box(picture.rect, label, book.gap.units) { unlabeled.push(label) }
    }
  }

  edges = sheets.map(sheet => "═".repeat(sheet.across.cells))
  var drawing = "╔{edges.join("╤")}╗\n"
  for row in 0..sheets[0].down.cells {
    lines = sheets.map(sheet => sheet.rows[row].map(character => "{character}").join(""))
    drawing.add("║{lines.join("┊")}║\n")
  }

  drawing.add("╚{edges.join("╧")}╝\n")
  if not unlabeled.is_empty() {
    drawing.add("Too small to show here: {unlabeled.join(", ")}\n")
  }

  drawing
}
