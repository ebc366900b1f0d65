part of leveling

proof fn shrunk_stays_in_place(page: Page, before: Page) {
  require before.bounds.shares_center(page.bounds), before.bounds.holds(page.bounds)
  require page.gap() == before.gap(), solver.are_apart(page.pictures, page.gap())
  require solver.are_tiled(page.pictures, page.bounds, page.gap())
  require every picture in page.pictures { page.bounds.holds(picture.rect) }
  claim stays_in_place(page, before)

  prove every book: Album {
    every side: Side {
      if is_tidy(before, book, side) { is_tidy(page, book, side) }
    }
  } by {
    album.contents_have_place(book, side, before.bounds, page.bounds)
  }

  prove every frame: Rect {
    if frame.shares_center(before.bounds) { frame.shares_center(page.bounds) }
  } by {
    geometry.centering_chains(frame, before.bounds, page.bounds)
  }
}

spec fn have_same_photos(pages: [Page], before: [Page]) -> Bool {
  pages.size == before.size and every index in 0..pages.size {
    pages[index].pictures.map(picture => picture.photo)
      == before[index].pictures.map(picture => picture.photo)
  }
}

proof fn same_pages_tell_same_story(pages: [Page], before: [Page], count: Int) {
  require have_same_photos(pages, before), 0 <= count <= pages.size
  claim layouts.photos_on(pages[..count]) == layouts.photos_on(before[..count])
  claim pages[..count].sum(page => page.pictures.size)
    == before[..count].sum(page => page.pictures.size)

  if count > 0 { same_pages_tell_same_story(pages, before, count - 1) }
}

proof fn pages_keep_layout_valid(layout: Layout, found: Layout) {
  require have_same_photos(layout.pages, found.pages)
  require every index in 0..found.pages.size {
    stays_in_place(layout.pages[index], found.pages[index])
  }

  claim stays_valid(layout, found)

  (pages, before) = (layout.pages, found.pages)
  same_pages_tell_same_story(pages, before, pages.size)
  prove every count in 0..=pages.size {
    pages[..count].sum(page => page.pictures.size)
      == before[..count].sum(page => page.pictures.size)
  }
}
