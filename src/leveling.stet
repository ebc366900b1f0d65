// The finishing touch that lines up facing pages whose blocks of photos are almost equally tall.
import ./layouts { Layout }
import ./measure { Spacing }
import ./solver { Page }

// A page whose gaps are too wide for the facing page's height stays as it is.
fn level_page(page: Page, facing: Page, step: Spacing) -> Page {
  if not page.bounds.size.is_slightly_taller(facing.bounds.size, step) { return page }

  page.shrunk_to(facing.bounds.size) else page
}

fn level_layout(layout: Layout, step: Spacing) -> Layout {
  pages = List.filled_by(layout.pages.size, index => {
    page = layout.pages[index]
    facing = layout.pages.get(if index % 2 == 0 { index + 1 } else { index - 1 }) else return page
    level_page(page, facing, step)
  })

  Layout(pages, layout.score)
}

// Levels each spread whose heights differ by `step` or less. That can change which picture is the
// smallest, so the layouts are ranked again.
pub fn level(found: [Layout], step: Spacing) -> List<Layout> {
  var leveled = found.map(layout => level_layout(layout, step))
  layouts.rank(edit leveled)
  leveled
}
