import ./directions { Direction }
import ./helpers {
  Sample, Wishes, directions_of, every_nest, every_sharing, obeys, story_of, undirected,
}
import ./measure { Number, Sides }
import ./solver { Page }

type Few = List<Sample> where 1 <= it.size <= 5
type Many = List<Sample> where 1 <= it.size <= 24
type Pages = Int where 1 <= it <= 4
type Gap = Int where 0 <= it <= 60

fn album_of(story: [Photo], pages: Pages, gap: Gap) -> Album {
  Album {
    page: Sides { width: 300, height: 200 },
    page_count: min(pages, story.size),
    gap: Number(gap),
  }
}

// Lists every way to share out and nest the photos.
fn every_plan(photo_count: Size, page_count: Int) -> List<List<PagePlan>> {
  if page_count == 0 {
    return if photo_count == 0 { [[]] } else { [] }
  }

  var plans = List<List<PagePlan>>()
  for count in 1..=photo_count - (page_count - 1) {
    for earlier in every_plan(photo_count - count, page_count - 1) {
      for nest in every_nest(count) { plans.push(earlier + [PagePlan { count, nest }]) }
    }
  }

  plans
}

fn area_of(rect: geometry.Rect) -> F64 {
  rect.size.approximate(rect.size.width) * rect.size.approximate(rect.size.height)
}

fn slights_a_favorite(page: Page) -> Bool {
  others = page.pictures.filter(picture => not picture.photo.is_favorite)
  not others.is_empty() and page.pictures.any(picture => {
    picture.photo.is_favorite
      and others.all(other => picture.rect.size.compare_area(other.rect.size) <= 0)
  })
}

// The score as NOTES.md gives it, worked out from the finished rectangles.
fn plain_score(layout: Layout, book: Album) -> F64 {
  frame = area_of(book.frame(book.side(0)))
  pages = F64(book.page_count)
  pictures = layout.pages.flat_map(page => page.pictures)
  weights = pictures.map(picture => if picture.photo.is_favorite { 2.5 } else { 1.0 })
  var sizes = 1.0, fill = 1.0
  for index, picture in pictures {
    share = weights[index] / weights.sum()
    sizes *= (area_of(picture.rect) / (share * frame * pages)).pow(share)
  }

  for page in layout.pages {
    factor = if slights_a_favorite(page) { 0.7 } else { 1.0 }
    fill *= (factor * area_of(page.bounds) / frame).pow(1.0 / pages)
  }

  (sizes * fill).sqrt()
}

fn expect_best_of_all(story: [Photo], book: Album, directions: [Direction] = []) {
  all = every_plan(story.size, book.page_count)
    .filter(plan => obeys(plan.map(page => page.count), directions))
    .filter_map(plan => Plan { pages: plan, score: 0 }.solve(story, book))
    .map(layout => (layout.favorite_is_smallest, plain_score(layout, book)))
    .sorted_by(((is_smallest, score)) => (is_smallest, -score))

  found = best_layouts(story, Breaks(directions, story.size), book, 4)
  expect found.size == min(all.size, 4)
  for index, layout in found {
    expect layout.favorite_is_smallest == all[index].0
    expect (F64(layout.score) / F64(layouts.perfect_score) - all[index].1).abs() < 1e-9
  }
}

test "a few photos get the best of all layouts" (samples: Few, pages: Pages, gap: Gap) {
  story = story_of(samples)
  expect_best_of_all(story, album_of(story, pages, gap))
}

// No page can get more than four photos, so brute force is quick and the search skips nothing.
type Longer = List<Sample> where 6 <= it.size <= 9
type Spare = Int where 1 <= it <= 3

test "a longer album gets the best of all layouts" (samples: Longer, spare: Spare, gap: Gap) {
  story = story_of(samples)
  expect_best_of_all(story, Album { ..album_of(story, 1, gap), page_count: story.size - spare })
}

// Returns the left, top, right and bottom edges, with a gap added to the last two. Equal fractions
// round to equal floats.
fn edges(rect: geometry.Rect, gap: Number) -> List<F64> {
  size = rect.size
  extra = size.scale.mul_int(gap.units)
  [rect.x, rect.y, rect.x.add(size.width).add(extra), rect.y.add(size.height).add(extra)].map(
    edge => size.approximate(edge)
  )
}

// Each side of each picture has to be on the outline, or face a neighbor from exactly a gap away.
fn has_even_gaps(page: Page, gap: Number) -> Bool {
  outline = edges(page.bounds, gap)
  all = page.pictures.map(picture => edges(picture.rect, gap))
  all.all(own => [0, 1, 2, 3].all(side => {
    (low, high) = if side % 2 == 0 { (1, 3) } else { (0, 2) }
    own[side] == outline[side]
      or all.any(
        other => other[(side + 2) % 4] == own[side]
          and other[low] < own[high]
          and own[low] < other[high]
      )
  }))
}

test "edges line up, with exactly a gap between neighbors" (samples: Many, pages: Pages, gap: Gap) {
  story = story_of(samples)
  book = album_of(story, pages, gap)
  found = undirected(story, book, 2)
  expect found.all(layout => layout.pages.all(page => has_even_gaps(page, book.gap)))

  // If the gaps of a single row fit, then the search finds a layout without its last resort.
  if story.size * gap < 300 { expect found.any(layout => layout.score > 0) }
}

test "a worse page is chosen if it keeps a favorite on another from being the smallest" {
  story = photos.read_list("1:1 favorite max=70\n" + "3:2\n".repeat(7)).story
  found = undirected(story, album_of(story, 3, 4), 1)
  expect found.map(layout => layout.favorite_is_smallest) == [false]
}

test "a crowded page keeps a poor nesting whose tiny photo spares a favorite on another" {
  (list, gap) = each(
    ("16:9 * max=10,4:5 *,1:1 *,1:1 *,16:9 *,4:5 *,1:1 *,3:2 *,16:9,4:5", 0),
    ("3:2 * max=5,1:1 *,16:9 *,4:5 *,4:5 *,1:1 *,4:5 *,1:1 *,16:9,2:3", 5),
    ("2:3 * max=2,2:3 *,3:2 *,2:3 *,3:2 *,2:3 *,3:2 *,3:2 *,2:3 *,3:2", 3),
  )
  story = photos.read_list(list.replace(",", "\n")).story
  book = Album { page: Sides { width: 300, height: 300 }, page_count: 2, gap: Number(gap) }
  expect undirected(story, book, 1).map(layout => layout.favorite_is_smallest) == [false]
}

test "of the pages that would spare every favorite, only the best are joined" (
  samples: Longer,
  gap: Gap,
) {
  story = story_of(samples)
  book = album_of(story, 3, gap)
  proposal = sharing.propose(story, Breaks([], story.size), book)
  runs = candidates_by_page(proposal.runs, story, book, 2).flat_map(candidates => candidates)
  favorites = runs.flat_map(((_, pages)) => pages.drafts).filter(page => page.safety < 0)
  for (_, pages) in runs {
    expect pages.drafts.count(page => favorites.all(other => page.safety > -other.safety)) <= 2
  }
}

test "nothing is found if the gap is wider than the page" {
  story = photos.read_list("3:2\n3:2").story
  expect undirected(story, Album { ..album_of(story, 1, 0), gap: 300 }, 3).is_empty()
}

test "a column is found even if its photos are too small for floats to tell from the gaps" {
  story = photos.read_list("3:2 max=0.000001\n3:2").story
  book = Album { page: Sides { width: 3000, height: 9000 }, page_count: 1, gap: 5000 }
  expect undirected(story, book, 3).size == 1
}

type UpToSix = List<Sample> where 1 <= it.size <= 6

test "six photos get the best of all the layouts that obey" (
  samples: UpToSix,
  wishes: Wishes,
  pages: Pages,
  gap: Gap,
) {
  story = story_of(samples)
  directions = directions_of(wishes, story.size)
  breaks = Breaks(directions, story.size) catch _ { return }
  book = Album { ..album_of(story, 1, gap), page_count: breaks.nearest_allowed(pages) }
  expect_best_of_all(story, book, directions)
}

fn page_sizes(layout: Layout) -> List<Size> { layout.pages.map(page => page.pictures.size) }

test "longer albums obey the directions" (samples: Many, wishes: Wishes, pages: Pages) {
  story = story_of(samples)
  directions = directions_of(wishes, story.size)
  breaks = Breaks(directions, story.size) catch _ { return }
  book = Album { ..album_of(story, 1, 4), page_count: breaks.nearest_allowed(2 * pages) }
  found = best_layouts(story, breaks, book, 5)
  expect not found.is_empty()
  expect found.all(layout => layout.score > 0 and obeys(page_sizes(layout), directions))
}

test "a layout is found whenever the directions can be obeyed in rows or columns" (
  samples: Longer,
  wishes: Wishes,
  pages: Pages,
) {
  // Specks hide most layouts from the search, which leaves them to the last resort.
  are_specks = each(false, true)
  story = story_of(samples)
    .map(photo => if are_specks { Photo { ..photo, limit: 0.000001 } } else { photo })
  directions = directions_of(wishes, story.size)
  breaks = Breaks(directions, story.size) catch _ { return }
  page = each(Sides { width: 18000, height: 3000 }, Sides { width: 3000, height: 15000 })
  book = Album { page, page_count: breaks.nearest_allowed(pages + 1), gap: 5000 }
  most = if page.width > page.height { 4 } else { 3 }
  can_fit = every_sharing(story.size).any(sizes => {
    sizes.size == book.page_count and sizes.all(size => size <= most) and obeys(sizes, directions)
  })

  found = best_layouts(story, breaks, book, 1)
  expect found.size == if can_fit { 1 } else { 0 }
  expect found.all(layout => obeys(page_sizes(layout), directions))
}

test "a group that's too long for a row or a column gets a grid" {
  story = photos.read_list("1:1\n".repeat(5)).story
  breaks = Breaks([Direction { line_number: 1, kind: :together, start: 0, end: 4 }], 5)
  book = Album { page: Sides { width: 300, height: 300 }, page_count: 2, gap: 150 }
  expect best_layouts(story, breaks, book, 1).map(page_sizes) == [[4, 1]]
}
