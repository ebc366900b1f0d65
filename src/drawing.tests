import ./helpers { Sample, story_of }
import ./measure { Number, Sides }
import ./photos

fn best_drawn(list: Str, book: Album) -> Text {
  draw(helpers.undirected(photos.read_list(list).story, book, 1)[0].pages, book)
}

test "a spread shows its fold, its favorites, its gaps and its margins" {
  book = Album { page: Sides { width: 38, height: 10 }, page_count: 2, gap: 2 }
  expect best_drawn("17:10\n17:10\n3:1 favorite", book) == """
    ╔══════════════════════════════════════╤══════════════════════════════════════╗
    ║ ┌───────────────┐  ┌───────────────┐ ┊     ┌────────────────────────────┐   ║
    ║ │               │  │               │ ┊     │                            │   ║
    ║ │       1       │  │       2       │ ┊     │             3*             │   ║
    ║ │               │  │               │ ┊     │                            │   ║
    ║ └───────────────┘  └───────────────┘ ┊     └────────────────────────────┘   ║
    ╚══════════════════════════════════════╧══════════════════════════════════════╝

    """
}

test "a photo that's too small to draw is named below" {
  book = Album { page: Sides { width: 300, height: 200 }, page_count: 2, gap: 2 }
  expect best_drawn("3:2\n3:2 max=1", book).ends_with("╝\nToo small to show here: 2\n")
}

type Some = List<Sample> where 2 <= it.size <= 12

test "each photo's label is shown once and in place, on any page" (
  samples: Some,
  page: Sides,
  gap: u8,
) {
  story = story_of(samples)
  book = Album { page, page_count: 2, gap: Number(gap) }
  if not book.has_room() { return }

  for layout in helpers.undirected(story, book, 2) {
    expect_boxes_in_place(layout.pages, book)
    text = draw(layout.pages, book).bytes
      .map(byte => if byte.is_digit() or byte == '*' { byte } else { ' ' })
    labels = text.words().map(word => word.utf8_lossy())
    expect labels.sorted() == story.map(photo => photo.label()).sorted()
  }
}

// The cells of one page, without its border.
type Grid = List<List<Char>>

// A box as it's drawn. Its right and bottom are the first cells past it.
data Drawn { left: Int, top: Int, right: Int, bottom: Int, label: Text }

fn grid_of(drawing: Str, page: Size) -> Grid {
  drawing.lines().filter(line => line.starts_with("║")).map(line => {
    line.trim_prefix("║").trim_suffix("║").split_text("┊").list()[page].char_list()
  })
}

fn text_of(cells: [Char]) -> Text { cells.map(cell => "{cell}").join("") }

// Follows a box's outline from its top left corner, and expects it to be unbroken.
fn trace_box(grid: Grid, top: Size, left: Size) -> Drawn {
  is_flat = grid[top][left] == '['
  last = grid[top][left..].find(if is_flat { ']' } else { '┐' }) else panic("it has a right side")
  below = grid[top..].find_where(row => is_flat or row[left] == '└') else panic("it has a bottom")
  rows = grid[top..=top + below].map(row => row[left..=left + last])
  if not is_flat {
    expect text_of(rows[below]) == "└{"─".repeat(last - 1)}┘"
    expect rows[1..below].all(row => row[0] == '│' and row[last] == '│')
  }

  // A box of two rows has its label in its top edge.
  label = text_of(rows.flat_map(row => row[1..last].filter(cell => cell != '─' and cell != ' ')))
  Drawn { left, top, right: left + last + 1, bottom: top + below + 1, label }
}

fn boxes_in(grid: Grid) -> List<Drawn> {
  var boxes = List<Drawn>()
  for top, row in grid {
    for left, cell in row {
      if cell is '┌' | '[' { boxes.push(trace_box(grid, top, left)) }
    }
  }

  boxes
}

// Returns the left, top, right and bottom edges, in cells.
fn edges_on(grid: Grid, rect: Rect, paper: Sides) -> List<F64> {
  size = rect.size
  across = F64(grid[0].size) / F64(paper.width.units)
  down = F64(grid.size) / F64(paper.height.units)
  (left, top) = (size.approximate(rect.x) * across, size.approximate(rect.y) * down)
  [
    left,
    top,
    left + size.approximate(size.width) * across,
    top + size.approximate(size.height) * down,
  ]
}

fn Drawn.is_near(self, edges: [F64]) -> Bool {
  own = [@left, @top, @right, @bottom]
  [0, 1, 2, 3].all(side => (F64(own[side]) - edges[side]).abs() <= 1.000_001)
}

fn expect_boxes_in_place(pages: [Page], book: Album) {
  drawing = draw(pages, book)
  for index, page in pages {
    grid = grid_of(drawing, index)
    var boxes = boxes_in(grid)
    for picture in page.pictures {
      (label, edges) = (picture.photo.label(), edges_on(grid, picture.rect, book.page))
      if boxes.find_where(box => box.label == label) is some(at) {
        expect boxes.remove(at).is_near(edges)
      } else {
        // It's too small for its label and two sides, if each edge may be a cell out.
        expect edges[2] - edges[0] < F64(label.size + 4) or edges[3] - edges[1] < 2.000_001
      }
    }

    all_edges = page.pictures.map(picture => edges_on(grid, picture.rect, book.page))
    expect boxes.all(box => box.label == "" and all_edges.any(edges => box.is_near(edges)))
  }
}

type Length = Int where 100 <= it <= 400
type Space = Int where 0 <= it <= 40
data Format { width: Length, height: Length, gap: Space, margin: Space, is_spread: Bool }

test "each box is whole, and within a cell of its photo's edges" (samples: Some, format: Format) {
  book = Album {
    page: Sides { width: Number(format.width), height: Number(format.height) },
    page_count: if format.is_spread { 2 } else { 1 },
    gap: Number(format.gap),
    margin: Number(format.margin),
  }

  for layout in helpers.undirected(story_of(samples), book, 2) {
    expect_boxes_in_place(layout.pages, book)
  }
}

test "a crowded page is drawn larger, with its boxes in place" {
  book = Album { page: Sides { width: 300, height: 200 }, page_count: 1, gap: 3 }
  pages =
    helpers.undirected(photos.read_list("3:2\n2:3\n1:1 *\n".repeat(8)).story, book, 1)[0].pages
  expect_boxes_in_place(pages, book)
  expect grid_of(draw(pages, book), 0)[0].size > page_columns
}
