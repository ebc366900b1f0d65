import ./helpers { Wishes, directions_of, every_sharing, numbers }
import ./measure { Sides }

const spread = Album { page: Sides { width: 100, height: 100 }, page_count: 2, gap: 8 }

// Lays out two photos, with a page for each.
fn facing(list: Str, score: Size = 0) -> Layout {
  alone = PagePlan { count: 1, nest: :photo }
  plan = Plan { pages: [alone, alone], score }
  plan.solve(photos.read_list(list).story, spread) else panic("one photo always fits")
}

test "photos that fill facing pages are one gap apart" {
  pages = facing("1:1\n3:2").pages
  expect pages.map(page => numbers(page.bounds)) == [[0, 2, 96, 96], [4, 18, 96, 64]]
}

test "the smallest picture is found by area, on any page" {
  expect facing("1:1\n3:2 favorite").favorite_is_smallest
  expect not facing("1:1 favorite\n3:2").favorite_is_smallest
  expect not facing("1:1 favorite max=49\n4:1").favorite_is_smallest
  expect not facing("1:1\n3:2").favorite_is_smallest
}

test "a favorite that ties for smallest is the smallest" {
  expect facing("1:1 favorite max=48\n4:1").favorite_is_smallest
  expect not facing("1:1 favorite max=48.000001\n4:1").favorite_is_smallest
}

test "no score makes up for a favorite being the smallest" {
  (small, large) = ("1:1\n3:2 favorite", "1:1 favorite\n3:2")
  var layouts: List<Layout> = [
    facing(small, 98),
    facing(large, 1),
    facing(small, 99),
    facing(large, 2),
  ]
  rank(edit layouts)
  expect layouts.map(layout => layout.score) == [2, 1, 99, 98]
}

test "strips have the pages of their sharing" {
  plan = Plan.of_strips(each(Flow.all), [0, 3, 6, 9, 11])
  expect plan.pages.map(page => page.count) == [3, 3, 3, 2]
}

test "a layout passes the check just when it obeys the directions" (wishes: Wishes) {
  story = photos.read_list("1:1\n".repeat(5)).story
  directions = directions_of(wishes, story.size)
  for sizes in every_sharing(story.size) {
    pages = sizes.map(count => PagePlan { count, nest: Nest.strip(:row, count) })
    layout = Plan { pages, score: 0 }.solve(story, Album { ..spread, page_count: sizes.size })
    expect layout?.check_obeys(directions) == helpers.obeys(sizes, directions)
  }
}
