import ./album { Album }
import ./measure { Sides }

fn grid_count(list: Str, gap: measure.Spacing) -> Size {
  story = photos.read_list(list).story
  book = Album { page: Sides { width: 300, height: 300 }, page_count: 1, gap }
  of(story, Canvas(story, book)).size
}

test "there's a grid for each number of equal rows whose gaps leave room" {
  twelve = "3:2\n6000x4000\n0.3:0.2\n".repeat(4)
  expect [grid_count(twelve, 5), grid_count(twelve, 60), grid_count(twelve, 100)] == [6, 2, 0]
}

test "there's none if a photo has a limit or another shape" {
  expect grid_count("3:2\n{each("3:2 max=900", "2:3", "3.000001:2")}", 5) == 0
}
