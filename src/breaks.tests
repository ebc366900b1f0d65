import ./helpers { Wishes, directions_of, every_sharing, obeys }

type Photos = Int where 1 <= it <= 9

fn page_counts(photo_count: Size, directions: [Direction]) -> List<Size> {
  every_sharing(photo_count).filter(sizes => obeys(sizes, directions)).map(sizes => sizes.size)
}

fn nearest(counts: [Size], wanted: Int) -> Size? {
  counts.min_by(count => ((count - wanted).abs(), -count))
}

// Says whether the direction can't be obeyed without a page starting at that place.
fn needs_break(direction: Direction, place: Size, photo_count: Size) -> Bool {
  if direction.kind is :new_spread { return place == direction.start }
  every_sharing(photo_count).all(sizes => {
    not obeys(sizes, [direction])
      or List.filled_by(sizes.size + 1, page => sizes[..page].sum()).has(place)
  })
}

// Finds by brute force the first split group, or else the first spread that can't be obeyed.
fn plain_clash(directions: [Direction], photo_count: Size) -> Clash? {
  for group in directions.filter(direction => direction.kind is :together | :own_page) {
    for place in group.start + 1..group.end {
      if directions.any(other => needs_break(other, place, photo_count)) {
        return Clash { line_number: group.line_number, problem: :split_group }
      }
    }
  }

  for spread in directions.filter(direction => direction.kind is :new_spread) {
    earlier = directions.filter(direction => direction.end <= spread.start)
    if page_counts(spread.start, earlier).all(count => count % 2 == 1) {
      return Clash { line_number: spread.line_number, problem: :odd_pages }
    }
  }

  none
}

test "directions are refused just when no sharing obeys them" (photos: Photos, wishes: Wishes) {
  directions = directions_of(wishes, photos)
  expected = plain_clash(directions, photos)
  expect (expected is none) == not page_counts(photos, directions).is_empty()

  _ = Breaks(directions, photos) catch clash {
    expect expected == clash
    return
  }

  expect expected is none
}

test "a count is allowed just when a sharing has it" (photos: Photos, wishes: Wishes) {
  directions = directions_of(wishes, photos)
  breaks = Breaks(directions, photos) catch _ { return }
  counts = page_counts(photos, directions)
  for count in 0..=photos + 1 {
    expect breaks.allows(count) == counts.has(count)
    expect breaks.nearest_allowed(count) == nearest(counts, count)
  }

  expect breaks.nearest_allowed(Int.max_value()) == counts.max()
}

fn of(photo_count: Size, lines: [(directions.Kind, Size, Size)]) -> Breaks {
  directions = List.filled_by(lines.size, index => {
    (kind, start, count) = lines[index]
    Direction { line_number: index + 1, kind, start, end: start + count }
  })

  Breaks(directions, photo_count)
}

test "a split group is reported before an odd spread on an earlier line" {
  expect of(6, [
    (:new_spread, 1, 1),
    (:own_page, 2, 2),
    (:together, 2, 3),
    (:together, 3, 2),
  ]) fails Clash { line_number: 3, problem: :split_group }
}

test "a last page to itself after a spread leaves only odd counts" {
  breaks = of(7, [(:new_spread, 6, 1)])
  expect [1, 2, 3, 4, 5, 6, 7, 8].map(count => breaks.nearest_allowed(count))
    == [3, 3, 3, 5, 5, 7, 7, 7]
}

test "with no directions, there are two pages for every ten photos" {
  count = each(1..=41)
  expect of(count, []).usual_page_count() == min(2 * count.ceil_div(10), count)
}

test "each piece gets a page for every five photos, and spreads round the total up" {
  expect of(18, [(:new_page, 6, 1), (:new_page, 12, 1)]).usual_page_count() == 6
  expect of(15, [(:new_page, 5, 1), (:new_page, 10, 1)]).usual_page_count() == 4
  expect of(15, [(:new_spread, 5, 1), (:new_spread, 10, 1)]).usual_page_count() == 6
  expect of(10, [(:own_page, 2, 1), (:own_page, 7, 1)]).usual_page_count() == 6
}

test "a piece gets no more pages than its groups let it fill" {
  expect of(21, [(:own_page, 0, 16)]).usual_page_count() == 2
  expect of(26, [(:together, 0, 9), (:together, 8, 8), (:new_page, 16, 1)]).usual_page_count() == 4

  // A group in a piece with other photos doesn't lower its count until they run out.
  expect of(20, [(:together, 0, 17)]).usual_page_count() == 4
}

test "if the usual count isn't allowed, the nearest is used" {
  expect of(3, [(:own_page, 1, 1)]).usual_page_count() == 3
  expect of(5, [(:new_spread, 4, 1)]).usual_page_count() == 5
  expect of(12, [(:together, 0, 12)]).usual_page_count() == 1
}
