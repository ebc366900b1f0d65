import ./album { Album }
import ./helpers { sketch_of }
import ./measure { Sides }
import ./photos
import ./sketches { Smallest }

// A made-up way to fill a page. With so few values, ties are common.
data Choice { photo_count: OneOrTwo, cost: Small, favorite: Small?, other: Small }
type OneOrTwo = Int where 1 <= it <= 2
type Small = Int where 1 <= it <= 6
type Pages = List<[Choice; 3]> where 1 <= it.size <= 7

fn draft_of(choice: Choice) -> Draft {
  story = photos.read_list("1:1").story
  book = Album { page: Sides { width: 1, height: 1 }, page_count: 1, gap: 0 }
  favorite = choice.favorite.map(area => F64(area)) else F64.infinity()
  Draft {
    score: -F64(choice.cost),
    safety: Smallest { favorite, other: F64(choice.other) }.safety(),
    last: sketch_of(:photo, story, Canvas(story, book)),
  }
}

fn candidates_of(page: Size, choices: [Choice], wanted: Count) -> Candidates {
  var candidates: Candidates = []
  for count in 1..=2 {
    drafts = choices.filter(choice => choice.photo_count == count).map(draft_of)
    for start in page..=2 * page {
      candidates.push((Run { start, end: start + count }, Contenders(drafts, wanted)))
    }
  }

  candidates
}

fn every_album(pages: [[Choice; 3]]) -> List<List<Choice>> {
  last = pages.last() else return [[]]
  every_album(pages[..pages.size - 1]).flat_map(album => last.map(choice => album + [choice]))
}

fn slights_a_favorite(album: [Choice]) -> Bool {
  album.any(page => page.favorite is some(area) and album.all(any_page => area <= any_page.other))
}

test "no album is dropped for one that ranks below it" (pages: Pages, wanted: Small) {
  photo_count = pages.sum(choices => choices[0].photo_count)
  all = every_album(pages)
    .filter(album => album.sum(choice => choice.photo_count) == photo_count)
    .map(album => (slights_a_favorite(album), F64(album.sum(choice => choice.cost))))

  var candidates = List.filled_by(pages.size, page => candidates_of(page, pages[page], wanted))
  if each(false, true) { candidates = without_needless_safety(candidates, wanted) }

  first_page = Map.of(candidates[0], ((run, drafts)) => (run.end, drafts))
  found = best_albums(first_page, candidates[1..], photo_count, wanted)
  expect found.map(draft => (not spares_favorites(draft.safety), -draft.score))
    == all.sorted().first_items(wanted)
}
