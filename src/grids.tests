import ./album { Album }
import ./measure { Sides, Spacing }

// Returns the grids for a run, in a story that goes on with the `later` photos.
fn grids_of(run: Str, gap: Spacing = 5, later: Str = "", nested: [Draft] = []) -> List<Draft> {
  story = photos.read_list("{run}\n{later}").story
  book = Album { page: Sides { width: 300, height: 300 }, page_count: 1, gap }
  GridFinder(story, Canvas(story, book)).missed(photos.read_list(run).story, nested)
}

test "there's a grid for each number of equal rows whose gaps leave room" {
  twelve = "3:2\n6000x4000\n0.3:0.2\n".repeat(4)
  expect [grids_of(twelve, 5).size, grids_of(twelve, 60).size, grids_of(twelve, 100).size]
    == [6, 2, 0]
}

test "there's none if a photo has a limit or another shape" {
  expect grids_of("3:2\n{each("3:2 max=900", "2:3", "3.000001:2")}").is_empty()
}

test "there's none if the story has a favorite, even outside the run" {
  expect grids_of("3:2\n3:2", later: "2:3 max=90").size == 2
  expect grids_of("3:2\n3:2", later: "2:3 favorite").is_empty()
}

test "there's none that only ties with a page that was found" {
  expect grids_of("3:2\n3:2", nested: grids_of("3:2\n3:2")).is_empty()
}
