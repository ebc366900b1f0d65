// Whole layouts with exact rectangles, and the order that they rank in.
import ./album { Album }
import ./directions { Direction }
import ./geometry { Flow, Rect }
import ./photos { Photo }
import ./solver { Nest, Page, Picture }

// A page takes the next `count` photos of the story.
pub data PagePlan { count: Size, nest: Nest }

pub const perfect_score = 1_000_000_000_000

// What the search proposes. A higher score is better.
pub data Plan { pages: List<PagePlan>, score: Size }

// Makes each page of a sharing a single row or column. It isn't given a score.
pub fn Plan.of_strips(flow: Flow, starts: [Size]) -> Plan {
  pages = List.filled_by(starts.size - 1, index => {
    count = starts[index + 1] - starts[index]
    PagePlan { count, nest: Nest.strip(flow, count) }
  })

  Plan { pages, score: 0 }
}

pub spec fn Plan.has_strips_that_fit(self, flow: Flow, book: Album) -> Bool {
  every page in @pages {
    page.nest.is_strip(flow) and book.fits_strip(flow, page.count)
  }
}

pub type Layout {
  pub readonly pages: List<Page>,
  pub readonly score: Size,
  pub readonly favorite_is_smallest: Bool,
}
  claim @favorite_is_smallest == has_smallest_favorite(@pages.flat_map(page => page.pictures))

pub fn Layout.new(take pages: List<Page>, score: Size) -> Layout {
  pictures = pages.flat_map(page => page.pictures)
  Layout { pages, score, favorite_is_smallest: favorite_is_smallest(pictures) }
}

// Says that there's a favorite than which no picture has less area.
pub spec fn has_smallest_favorite(pictures: [Picture]) -> Bool {
  any picture in pictures {
    picture.photo.is_favorite
      and every other in pictures { picture.rect.size.has_no_more_area(other.rect.size) }
  }
}

fn favorite_is_smallest(pictures: [Picture]) -> Bool {
  claim result == has_smallest_favorite(pictures)

  pictures.any(picture => {
    picture.photo.is_favorite
      and pictures.all(other => picture.rect.size.compare_area(other.rect.size) <= 0)
  })
}

// Says that a page's pictures have even gaps, and are clear of each other, the margins and the
// fold.
pub spec fn is_tidy(page: Page, book: Album, side: album.Side) -> Bool {
  page.gap() == book.gap
    and book.has_place_for(page.bounds, side)
    and solver.are_tiled(page.pictures, page.bounds, book.gap)
    and solver.are_apart(page.pictures, book.gap)
    and every picture in page.pictures { book.has_place_for(picture.rect, side) }
}

// Says that a page's pictures are centered in the place that the margins and the fold leave.
pub spec fn is_centered(page: Page, book: Album, side: album.Side) -> Bool {
  any frame: Rect {
    book.has_place_for(frame, side)
      and book.is_used_up_by(frame, side)
      and frame.shares_center(page.bounds)
  }
}

// Says that they also can't be enlarged without running out of that place or past a limit.
pub spec fn is_full_size(page: Page, book: Album, side: album.Side) -> Bool {
  any frame: Rect {
    book.has_place_for(frame, side)
      and book.is_used_up_by(frame, side)
      and page.makes_most_of(frame)
  }
}

fn solve_page(nest: Nest, run: [Photo], book: Album, side: album.Side) -> Page? {
  claim if result is some(page) { page.pictures.map(picture => picture.photo) == run }
  claim if result is some(page) { is_tidy(page, book, side) and is_full_size(page, book, side) }
  claim if result is some(page) { is_centered(page, book, side) }
  claim every flow: Flow {
    if nest.is_strip(flow)
        and book.fits_strip(flow, run.size)
        and (side is :single) == (book.page_count == 1) {
      result is not none
    }
  }

  frame = book.frame(side)
  page = try solver.solve(nest, run, frame, book.gap)
  prove every picture in page.pictures { book.has_place_for(picture.rect, side) } by {
    album.contents_have_place(book, side, frame, picture.rect)
  }

  page
}

pub spec fn photos_on(pages: [Page]) -> [Photo] {
  pages.flat_map(page => page.pictures.map(picture => picture.photo))
}

// Says that the album's pages show every photo once, in story order, and are tidy and centered.
pub spec fn Layout.lays_out(self, story: [Photo], book: Album) -> Bool {
  photos_on(@pages) == story
    and @pages.size == book.page_count
    and every index in 0..@pages.size { is_tidy(@pages[index], book, book.side(index)) }
    and every index in 0..@pages.size { is_centered(@pages[index], book, book.side(index)) }
}

pub spec fn Layout.has_full_pages(self, book: Album) -> Bool {
  every index in 0..@pages.size { is_full_size(@pages[index], book, book.side(index)) }
}

// Says that when the album lies open at pages 1 and 2, or 3 and 4, and so on, every picture stops
// at least half a gap short of the fold. It goes by the page's number, so as to check `Album.side`.
pub spec fn Layout.keeps_off_fold(self, book: Album) -> Bool {
  @pages.size == 1 or every number in 1..=@pages.size {
    every picture in @pages[number - 1].pictures {
      rect = picture.rect
      to_fold = if number % 2 == 1 {
        book.page.width.units * rect.scale() - rect.right()
      } else {
        rect.left()
      }

      2 * to_fold >= book.gap.units * rect.scale()
    }
  }
}

// Says that `starts` has how many pictures come before each page, and then how many in all.
pub spec fn Layout.has_starts(self, starts: [Size]) -> Bool {
  starts.size == @pages.size + 1 and every index in 0..starts.size {
    starts[index] == @pages[..index].sum(page => page.pictures.size)
  }
}

pub fn Layout.starts(self) -> List<Size> {
  claim @has_starts(result)

  var starts: List<Size> = [0]
  for index, page in @pages { starts.push(starts[index] + page.pictures.size) }
  starts
}

// Says that the layout's page breaks obey every direction.
pub spec fn Layout.obeys(self, directions: [Direction]) -> Bool {
  any starts: [Size] {
    @has_starts(starts) and every direction in directions { direction.is_obeyed_by(starts) }
  }
}

// Works out at run time what `obeys` says.
pub fn Layout.check_obeys(self, directions: [Direction]) -> Bool {
  claim result == every direction in directions { direction.is_obeyed_by(@starts()) }
  claim result == @obeys(directions)

  starts = @starts()
  directions.all(direction => direction.check_obeyed_by(starts))
}

// Returns none if the gaps leave no room for one of the photos.
pub fn Plan.solve(self, story: [Photo], book: Album) -> Layout? {
  require @pages.size == book.page_count, @pages.sum(page => page.count) == story.size
  claim if result is some(layout) { layout.lays_out(story, book) and layout.keeps_off_fold(book) }
  claim if result is some(layout) { layout.has_full_pages(book) }
  claim every flow: Flow {
    if @has_strips_that_fit(flow, book) { result is not none }
  }

  var pages = List<Page>(), start = 0
  for index, plan in @pages {
    invariant pages.size == index and start == @pages[..index].sum(page => page.count)
    invariant 0 <= start <= story.size and photos_on(pages) == story[..start]

    end = start + plan.count
    pages.push(try solve_page(plan.nest, story[start..end], book, book.side(index)))
    start = end
  }

  Layout(pages, @score)
}

// Says that no layout whose smallest picture is a favorite is above one whose smallest isn't, and
// that otherwise the higher score comes first.
pub spec fn is_ranked(layouts: [Layout]) -> Bool {
  every j in 0..layouts.size {
    every i in 0..j {
      if layouts[i].favorite_is_smallest == layouts[j].favorite_is_smallest {
        layouts[i].score >= layouts[j].score
      } else {
        layouts[j].favorite_is_smallest
      }
    }
  }
}

pub fn rank(edit layouts: List<Layout>) {
  claim is_ranked(layouts) and is_permutation(layouts, old layouts)

  layouts.sort_by(layout => (layout.favorite_is_smallest, -layout.score))
}
