// The finishing touch that lines up facing pages whose blocks of photos are almost equally tall.
import ./album { Album, Side }
import ./geometry { Rect }
import ./layouts { Layout, is_centered, is_tidy }
import ./measure { Spacing }
import ./photos { Photo }
import ./solver { Page }

part proofs/leveling

// Says that a page has kept its photos, its rows and columns and its center, that no photo has
// grown, and that the block has lost no more than `step` of its height.
spec fn is_unharmed(page: Page, before: Page, step: Spacing) -> Bool {
  page.is_arranged_like(before)
    and before.bounds.shares_center(page.bounds)
    and solver.are_no_larger(page.pictures, before.pictures)
    and before.bounds.size.is_within_step(page.bounds.size, step)
}

// Says that a page is now as tall as the one that it faces, if it was taller by `step` or less and
// its rows and columns can have that height. Otherwise it hasn't changed.
spec fn is_leveled_with(page: Page, before: Page, facing: Page, step: Spacing) -> Bool {
  (own, other) = (before.bounds.size, facing.bounds.size)
  if not own.is_no_taller(other)
      and own.is_within_step(other, step)
      and before.can_be_as_tall(other) {
    page.bounds.size.is_as_tall(other)
  } else {
    page == before
  }
}

// Says that of pages 1 and 2, 3 and 4, and so on. A last odd page and the score haven't changed.
spec fn is_leveled(layout: Layout, found: Layout, step: Spacing) -> Bool {
  (pages, before) = (layout.pages, found.pages)
  layout.score == found.score
    and pages.size == before.size
    and (every index in 0..pages.size { is_unharmed(pages[index], before[index], step) })
    and (pages.size % 2 == 0 or pages[pages.size - 1] == before[pages.size - 1])
    and every spread in 0..pages.size / 2 {
      (left, right) = (2 * spread, 2 * spread + 1)
      is_leveled_with(pages[left], before[left], before[right], step)
        and is_leveled_with(pages[right], before[right], before[left], step)
    }
}

// Says that these are the layouts that were found, in some order, each of them leveled.
pub spec fn are_leveled(ranked: [Layout], found: [Layout], step: Spacing) -> Bool {
  any leveled: List<Layout> {
    is_permutation(ranked, leveled)
      and leveled.size == found.size
      and every index in 0..found.size { is_leveled(leveled[index], found[index], step) }
  }
}

// Says that a page is still tidy and centered, in any album where it was.
spec fn stays_in_place(page: Page, before: Page) -> Bool {
  every book: Album {
    every side: Side {
      if is_tidy(before, book, side) and is_centered(before, book, side) {
        is_tidy(page, book, side) and is_centered(page, book, side)
      }
    }
  }
}

// Says that a layout has the same page breaks, and still lays out its story in its album.
pub spec fn stays_valid(layout: Layout, found: Layout) -> Bool {
  has_same_breaks = every starts: [Size] { layout.has_starts(starts) == found.has_starts(starts) }
  has_same_breaks and every story: List<Photo> {
    every book: Album {
      if found.lays_out(story, book) {
        layout.lays_out(story, book) and layout.keeps_off_fold(book)
      }
    }
  }
}

// A page whose gaps are too wide for the facing page's height stays as it is.
fn level_page(page: Page, facing: Page, step: Spacing) -> Page {
  claim is_leveled_with(result, page, facing, step)
  claim is_unharmed(result, page, step) and stays_in_place(result, page)

  if not page.bounds.size.is_slightly_taller(facing.bounds.size, step) { return page }

  shrunk = page.shrunk_to(facing.bounds.size) else return page
  proof geometry.step_carries_over(page.bounds.size, facing.bounds.size, shrunk.bounds.size, step)
  proof shrunk_stays_in_place(shrunk, page)
  shrunk
}

fn level_layout(layout: Layout, step: Spacing) -> Layout {
  claim is_leveled(result, layout, step) and stays_valid(result, layout)

  pages = List.filled_by(layout.pages.size, index => {
    page = layout.pages[index]
    facing = layout.pages.get(if index % 2 == 0 { index + 1 } else { index - 1 }) else return page
    level_page(page, facing, step)
  })

  leveled = Layout(pages, layout.score)
  proof pages_keep_layout_valid(leveled, layout)
  leveled
}

// Levels each spread whose heights differ by `step` or less. That can change which picture is the
// smallest, so the layouts are ranked again.
pub fn level(found: [Layout], step: Spacing) -> List<Layout> {
  claim are_leveled(result, found, step)
  claim layouts.is_ranked(result) and result.size == found.size
  claim every layout in result {
    any before in found { stays_valid(layout, before) }
  }

  var leveled = found.map(layout => level_layout(layout, step))
  layouts.rank(edit leveled)
  leveled
}
