import ./album { Album }
import ./helpers { numbers }
import ./layouts { Plan }
import ./measure { Number, Sides }
import ./photos

// Lays out a column on each page. Pages are parted by `|`, and their photos by commas.
fn columns(list: Str, score: Size = 0) -> Layout {
  var starts: List<Size> = [0]
  for index, page in list.split('|').list() { starts.push(starts[index] + page.count(",") + 1) }

  story = photos.read_list(list.replace("|", "\n").replace(",", "\n")).story
  book = Album { page: Sides { width: 300, height: 300 }, page_count: starts.size - 1, gap: 10 }
  Plan { ..Plan.of_strips(:column, starts), score }.solve(story, book) else panic("they fit")
}

fn heights(list: Str, step: Spacing) -> List<Number> {
  level_layout(columns(list), step).pages.map(page => numbers(page.bounds)[3])
}

test "the taller block is leveled, on either side, if the step is small enough" {
  expect heights("1:1 max=210|1:1 max=200", 10) == [200, 200]
  expect heights("1:1 max=200|1:1 max=210", 10) == [200, 200]
  expect heights("1:1 max=200|1:1 max=210", each(0, 9.999999)) == [200, 210]
}

test "only pages that face each other are leveled" {
  expect heights("1:1", 999) == [300]
  expect heights("1:1 max=100|1:1 max=200|1:1 max=201|1:1 max=202|1:1 max=203", 5)
    == [100, 200, 201, 201, 203]
}

test "a spread is left alone if leveling would leave a photo no room" {
  expect heights("1:1,1:1|1:1 max=10", 300) == [300, 10]
  expect heights("1:1,1:1|1:1 max=10.0004", 300) == [10.0004, 10.0004]
}

fn ranking(found: [Layout], step: Spacing) -> List<(Size, Bool)> {
  level(found, step).map(layout => (layout.score, layout.favorite_is_smallest))
}

test "a layout drops in rank if leveling makes its favorite the smallest" {
  found = [columns("1:1 * max=210|1:1 max=200", 9), columns("1:1 *|1:1 max=200", 1)]
  expect ranking(found, 9) == [(9, false), (1, false)]
  expect ranking(found, 10) == [(1, false), (9, true)]
}

test "a layout rises in rank if leveling spares its favorite" {
  found = [columns("1:1 *|1:1 max=200", 1), columns("5:4 * max=250|1:1 max=230", 9)]
  expect ranking(found, 29) == [(1, false), (9, true)]
  expect ranking(found, 30) == [(9, false), (1, false)]
}
