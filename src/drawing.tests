import ./helpers { Sample, story_of }
import ./measure { Number, Sides }
import ./search
import ./photos

fn best_drawn(list: Str, book: Album) -> Text {
  draw(search.best_layouts(photos.read_list(list), book, 1)[0].pages, book)
}

test "a spread shows its fold, its favorites, its gaps and its margins" {
  book = Album { page: Sides { width: 38, height: 10 }, page_count: 2, gap: 2 }
  expect best_drawn("17:10\n17:10\n3:1 favorite", book) == """
    ╔══════════════════════════════════════╤══════════════════════════════════════╗
    ║ ┌───────────────┐  ┌───────────────┐ ┊     ┌────────────────────────────┐   ║
    ║ │               │  │               │ ┊     │                            │   ║
    ║ │       1       │  │       2       │ ┊     │             3*             │   ║
    ║ │               │  │               │ ┊     │                            │   ║
    ║ └───────────────┘  └───────────────┘ ┊     └────────────────────────────┘   ║
    ╚══════════════════════════════════════╧══════════════════════════════════════╝

    """
}

test "a photo that's too small to draw is named below" {
  book = Album { page: Sides { width: 300, height: 200 }, page_count: 2, gap: 2 }
  expect best_drawn("3:2\n3:2 max=1", book).ends_with("╝\nToo small to show here: 2\n")
}

type Some = List<Sample> where 2 <= it.size <= 12

test "each photo's label is shown once, on any page" (samples: Some, page: Sides, gap: u8) {
  story = story_of(samples)
  book = Album { page, page_count: 2, gap: Number(gap) }
  if not book.has_room() { return }

  for layout in search.best_layouts(story, book, 2) {
    text = draw(layout.pages, book).bytes
      .map(byte => if byte.is_digit() or byte == '*' { byte } else { ' ' })
    labels = text.words().map(word => word.utf8_lossy())
    expect labels.sorted() == story.map(photo => photo.label()).sorted()
  }
}
