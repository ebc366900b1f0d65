import ./album { Album }
import ./helpers { Sample, every_nest, sketch_of, story_of }
import ./measure { Sides }

const square = Album { page: Sides { width: 300, height: 300 }, page_count: 1, gap: 6 }

test "six photos are tried once in each nesting that fits" (samples: [Sample; 6]) {
  story = story_of(samples)
  canvas = Canvas(story, square)
  var nester = Nester(story, canvas)
  found = nester.pages(Run { start: 0, end: 6 }, 1).map(sketch => "{sketch.nest()}")
  fitting = every_nest(6).filter(nest => sketch_of(nest, story, canvas).outline.fits())
  expect found.sorted() == fitting.map(nest => "{nest}").sorted()
}

test "no nesting of a fuller page is proposed twice" (samples: [Sample; 7]) {
  story = story_of(samples)
  var nester = Nester(story, Canvas(story, square))
  found = nester.pages(Run { start: 0, end: 7 }, 2000).map(sketch => "{sketch.nest()}")
  expect Set.of(found).size == found.size
}

test "square photos find their grid on a square page" {
  across = each(2, 3, 4, 5, 7)
  story = photos.read_list("1:1\n".repeat(across * across)).story
  canvas = Canvas(story, square)
  var nester = Nester(story, canvas)
  pages = nester.pages(Run { start: 0, end: story.size }, 1)
  best = pages.max_by(sketch => canvas.rate(sketch).score) else panic("a grid fits")

  side = (canvas.width - canvas.gap * F64(across - 1)) / F64(across)
  expect (canvas.rate(best).smallest.other.sqrt() / side - 1.0).abs() < 1e-9
  expect Set.of(pages.map(sketch => "{sketch.nest()}")).size == pages.size
}

test "a long run can be a single row" {
  story = photos.read_list("1:1\n".repeat(30)).story
  canvas = Canvas(story, Album { page: Sides { width: 329, height: 10 }, page_count: 1, gap: 1 })
  var nester = Nester(story, canvas)
  pages = nester.pages(Run { start: 0, end: 30 }, 1)
  expect pages.any(sketch => sketch.outline.slope == 30.0)
}
