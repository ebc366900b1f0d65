// Where the directions let pages break, and how many pages they let the album have.
import ./directions { Direction, are_obeyed, has_pages, is_sharing }
import ./measure { Count }

part proofs/breaks

// What the directions say of a place in the story.
pub type Break = forbidden | optional | page | spread

pub fn Break.is_demanded(self) -> Bool { self is :page | :spread }

fn break_at(place: Size, directions: [Direction]) -> Break {
  if directions.any(direction => direction.demands_spread(place)) {
    :spread
  } else if directions.any(direction => direction.demands_break(place)) {
    :page
  } else if directions.any(direction => direction.forbids_break(place)) {
    :forbidden
  } else {
    :optional
  }
}

// The numbers of pages that some photos can fill: all from `least` to `most`, or every other one.
data Counts { least: Size, most: Size, alternate: Bool }

fn Counts.has(self, count: Int) -> Bool {
  @least <= count <= @most and (not @alternate or count % 2 == @least % 2)
}

// Returns the counts with one more photo, which comes after that kind of break. It's none if the
// photo can't start a spread.
fn Counts.with_photo(self, before: Break) -> Counts? {
  match before {
    :forbidden => self
    :optional => Counts { least: @least, most: @most + 1, alternate: false }
    :page => Counts { least: @least + 1, most: @most + 1, alternate: @alternate }
    :spread => {
      (least, most) = (@least + @least % 2, @most - @most % 2)
      if not @has(least) { return none }
      Counts { least: least + 1, most: most + 1, alternate: true }
    }
  }
}

pub table Problem | message: Str {
  split_group     | "another direction demands a page break among these photos"
  odd_pages       | "the photos before this new spread can't fill an even number of pages"
}

pub data Clash { line_number: Int, problem: Problem }

// Directions that can all be obeyed. `at` has each place in the story, from 0 to its end.
pub type Breaks {
  pub readonly directions: List<Direction>,
  pub readonly at: List<Break>,
  counts: Counts,
}
  claim @at.size >= 2
  claim every starts: List<Size> {
    if are_obeyed(@directions, starts, @at.size - 1) {
      respects(starts, @at) and @counts.has(starts.size - 1)
    }
  }

// Says that a sharing breaks wherever it has to, and only where it may.
pub spec fn respects(starts: [Size], at: [Break]) -> Bool {
  (every page in 0..starts.size {
    starts[page] < at.size
      and at[starts[page]] != :forbidden
      and (at[starts[page]] != :spread or page % 2 == 0)
  })
    and every page in 1..starts.size {
      every place in starts[page - 1] + 1..starts[page] { not at[place].is_demanded() }
    }
}

// The directions are in the order of their lines.
pub fn Breaks.new(directions: [Direction], photo_count: Size) -> Breaks {
  require photo_count > 0, directions.all(direction => direction.end <= photo_count)
  claim if succeeds {
    result.directions == directions and result.photo_count() == photo_count
  }

  claim if fails {
    every starts: List<Size> { not are_obeyed(directions, starts, photo_count) }
  }

  at = List.filled_by(photo_count + 1, place => break_at(place, directions))
  prove every starts: List<Size> {
    if are_obeyed(directions, starts, photo_count) { respects(starts, at) }
  }

  for group in directions {
    for place in group.start + 1..group.end {
      if group.forbids_break(place) and at[place].is_demanded() {
        fail Clash { line_number: group.line_number, problem: :split_group }
      }
    }
  }

  var counts = Counts { least: 1, most: 1, alternate: false }
  for place in 1..photo_count {
    invariant every starts: List<Size> {
      if are_obeyed(directions, starts, photo_count) { is_counted(starts, place, counts) }
    }

    prove every starts: List<Size> {
      if are_obeyed(directions, starts, photo_count) {
        counts.with_photo(at[place]) is some(next) and is_counted(starts, place + 1, next)
      }
    } by {
      next_is_counted(starts, at, place, counts)
    }

    counts = counts.with_photo(at[place]) else {
      spread = directions.first_where(direction => direction.demands_spread(place))
        else panic("a direction put the spread there")
      fail Clash { line_number: spread.line_number, problem: :odd_pages }
    }
  }

  Breaks { directions, at, counts }
}

pub fn Breaks.photo_count(self) -> Size { @at.size - 1 }

// Says whether a page may start at that place, after so many pages.
pub fn Breaks.can_start(self, place: Size, pages_before: Int) -> Bool {
  match @at[place] {
    :forbidden => false
    :optional | :page => true
    :spread => pages_before % 2 == 0
  }
}

// Says whether the photos can be shared over so many pages, whatever their sizes.
pub fn Breaks.allows(self, page_count: Int) -> Bool {
  claim result or @rules_out(page_count)

  @counts.has(page_count)
}

// Says that no sharing over so many pages obeys the directions.
pub spec fn Breaks.rules_out(self, page_count: Int) -> Bool {
  every starts: List<Size> {
    starts.size != page_count + 1 or not are_obeyed(@directions, starts, @photo_count())
  }
}

// Says that some sharing over so many pages obeys them, with no more than `most` photos on each.
pub spec fn Breaks.can_be_obeyed(self, page_count: Int, most: Int) -> Bool {
  any starts: List<Size> {
    are_obeyed(@directions, starts, @photo_count()) and has_pages(starts, page_count, most)
  }
}

// Of two allowed counts that are as near, it returns the larger.
pub fn Breaks.nearest_allowed(self, page_count: Int) -> Count {
  within = page_count.clamp(@counts.least, @counts.most)
  if @allows(within) { within } else { within + 1 }
}

const photos_per_page = 5

// How many pages the album has if she doesn't say.
pub fn Breaks.usual_page_count(self) -> Count {
  var total = 0, piece_start = 0, most_pages = 0
  for place in 1..@at.size {
    is_end = place == @photo_count()
    if @at[place] is not :forbidden { most_pages += 1 }
    if not (is_end or @at[place].is_demanded()) { continue }

    total += min((place - piece_start).ceil_div(photos_per_page), most_pages)
    if is_end or @at[place] is :spread { total = total.round_up(2) }
    piece_start = place
    most_pages = 0
  }

  @nearest_allowed(total)
}
