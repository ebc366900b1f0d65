import ./helpers { Sample, every_nest, sketch_of, story_of }
import ./layouts { PagePlan, Plan }
import ./measure { Sides }

test "a sketch agrees with the exact solver" (samples: [Sample; 4], gap: u8) {
  story = story_of(samples)
  book = Album { page: Sides { width: 300, height: 200 }, page_count: 1, gap: measure.Number(gap) }
  canvas = Canvas(story, book)
  for nest in every_nest(story.size) {
    sketch = sketch_of(nest, story, canvas)
    expect sketch.nest() == nest

    solved = solver.solve(nest, story, book.frame(:single), book.gap)
    expect sketch.outline.fits() == (solved is not none)
    page = solved else continue

    areas = page.pictures.map(picture => area_of(picture.rect.size))
    smallest = canvas.rate(sketch).smallest
    expect is_close(sketch.outline.max_area(), area_of(page.bounds.size))
    expect areas.min() is some(least) and is_close(min(smallest.favorite, smallest.other), least)

    layout = Plan { pages: [PagePlan { count: story.size, nest }], score: 0 }.solve(story, book)
    expect layout?.favorite_is_smallest == not safety.spares_favorites(smallest.safety())
  }
}

fn area_of(size: geometry.Extent) -> F64 {
  size.approximate(size.width) * size.approximate(size.height)
}

fn is_close(a: F64, b: F64) -> Bool { (a / b - 1.0).abs() < 1e-9 }

fn score_of_row(list: Str, page: Sides) -> F64 {
  story = photos.read_list(list).story
  canvas = Canvas(story, Album { page, page_count: 1, gap: 0 })
  canvas.rate(sketch_of(:pair(:row, 1, :photo, :photo), story, canvas)).score
}

test "a full page with ideal shares scores 0, and others less" {
  page = Sides { width: 350, height: 100 }
  expect score_of_row("5:2 favorite\n1:1", page).abs() < 1e-9
  expect score_of_row("5:2\n1:1 favorite", page) < score_of_row("5:2\n1:1", page) < -0.01
  expect score_of_row("5:2 favorite\n1:1 max=99", page) < -0.01
}
