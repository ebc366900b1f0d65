import ./album { Album }
import ./directions { Direction }
import ./helpers { Sample, Wishes, directions_of, every_sharing, obeys, story_of }
import ./measure { Sides }

test "a page break is within three photos of an even share, and leaves each page a photo" {
  expect starts_near_even(1, 2, 20) == [7, 8, 9, 10, 11, 12, 13]
  expect List.filled_by(4, page => starts_near_even(page, 3, 4)) == [[0], [1, 2], [2, 3], [4]]
}

test "the fallback gives the extra photos to the first pages, but the search rounds down" {
  expect even_sharing(4, 11) == [0, 3, 6, 9, 11]
  expect even_sharing(2, 21) == [0, 11, 21]
  expect starts_near_even(1, 2, 21) == [7, 8, 9, 10, 11, 12, 13]
}

type Few = List<Sample> where 1 <= it.size <= 9

fn guess_sizes(
  story: [Photo],
  directions: [Direction],
  page_count: Count,
  most: Size,
) -> List<Size>? {
  book = Album { page: Sides { width: 300, height: 300 }, page_count, gap: 4 }
  guesser = Guesser(story, Canvas(story, book))
  starts = try best_guess(Breaks(directions, story.size), page_count, most, guesser)
  List.filled_by(page_count, page => starts[page + 1] - starts[page])
}

test "a sharing is found whenever one obeys with few enough photos on a page" (
  samples: Few,
  wishes: Wishes,
) {
  story = story_of(samples)
  directions = directions_of(wishes, story.size)
  obeying = every_sharing(story.size).filter(sizes => obeys(sizes, directions))
  if obeying.is_empty() { return }

  for page_count in 1..=story.size {
    for most in 1..=story.size {
      fitting =
        obeying.filter(sizes => sizes.size == page_count and sizes.all(size => size <= most))
      match guess_sizes(story, directions, page_count, most) {
        some(sizes) => expect fitting.has(sizes)
        none => expect fitting.is_empty()
      }
    }
  }
}

fn new_page(start: Size) -> Direction {
  Direction { line_number: start + 1, kind: :new_page, start, end: start + 1 }
}

test "unequal scenes get pages by their sizes" {
  story = photos.read_list("3:2\n".repeat(47)).story
  expect guess_sizes(story, [new_page(1), new_page(2), new_page(42)], 11, 47)
    == [1, 1, 5, 5, 5, 5, 5, 5, 5, 5, 5]
}

test "a scene of favorites gets more of the pages, and one of small photos gets fewer" {
  (first, sizes) = each(("3:2 favorite", [3, 3, 3, 3, 6, 6]), ("3:2 max=40", [12, 3, 3, 2, 2, 2]))
  story = photos.read_list("{first}\n".repeat(12) + "3:2\n".repeat(12)).story
  expect guess_sizes(story, [new_page(12)], 6, 24)?.sorted() == sizes.sorted()
}

// Returns the page sizes of each chain of runs from `start` on.
fn every_chain(pages: [List<Run>], start: Size) -> List<List<Size>> {
  runs = pages.first() else return [[]]
  runs.filter(run => run.start == start).flat_map(run => {
    size: List<Size> = [run.end - run.start]
    every_chain(pages[1..], run.end).map(later => size + later)
  })
}

type UpToSix = Int where 1 <= it <= 6

test "six photos are tried in every sharing that obeys, whatever the guide" (
  photo_count: UpToSix,
  wishes: Wishes,
) {
  directions = directions_of(wishes, photo_count)
  obeying = every_sharing(photo_count).filter(sizes => obeys(sizes, directions))
  for sizes in obeying {
    guide: List<Size> = List.filled_by(sizes.size + 1, page => sizes[..page].sum())
    chains = every_chain(runs_near(guide, Breaks(directions, photo_count)), 0)
    expect chains.sorted() == obeying.filter(other => other.size == sizes.size).sorted()
  }
}

test "a scene may gain or lose a page" {
  pages = runs_near([0, 5, 10, 15, 20], Breaks([new_page(10)], 20))
  expect pages.map(runs => runs.any(run => run.end == 10)) == [true, true, true, false]
}

test "a speck on a page of its own doesn't upset the sharing of the rest" {
  story = photos.read_list("3:2\n3:2 max=0.000001\n" + "3:2\n".repeat(20)).story
  expect guess_sizes(story, [new_page(1), new_page(2)], 6, 22) == [1, 1, 5, 5, 5, 5]
}

test "a break moves less far between crowded pages, and least if the others are sparse" {
  expect [leeway(10, 100, 20), leeway(60, 90, 3), leeway(60, 100, 20)] == [8, 3, 1]
}
