// What the photographer may say about where pages begin.
//
// A place in the story is the number of photos before it. A sharing lists the place where each page
// starts, and then the story's end, so [0, 2, 5] has two photos on page 1 and three on page 2.

pub table Kind | words: Str {
  new_page     | "new page"
  new_spread   | "new spread"
  together     | "together"
  own_page     | "own page"
}

// Returns the kind whose words a text starts with, and what follows them.
pub fn Kind.at_start_of(text: Str) -> (Kind, Text)? {
  line = "{text.lower_ascii()} "
  kind = try Kind.all.first_where(kind => line.starts_with("{kind.words} "))
  (kind, line[kind.words.size..].trim())
}

// It's about the photos from `start` up to, but not including, `end`.
pub data Direction { line_number: Int, kind: Kind, start: Size, end: Size } where start < end

// Says that every photo has a page, and that no page is blank.
pub spec fn is_sharing(starts: [Size], photo_count: Int) -> Bool {
  starts.size >= 1
    and starts[0] == 0
    and starts[starts.size - 1] == photo_count
    and every j in 0..starts.size {
      every i in 0..j { starts[i] < starts[j] }
    }
}

// Says that there are so many pages, with no more than `most` photos on each.
pub spec fn has_pages(starts: [Size], page_count: Int, most: Int) -> Bool {
  starts.size == page_count + 1
    and every page in 0..page_count { starts[page + 1] - starts[page] <= most }
}

// What each direction means, for the claims to go by. Pages are counted from 0 here.
pub spec fn Direction.is_obeyed_by(self, starts: [Size]) -> Bool {
  any page in 0..starts.size - 1 {
    (first, next) = (starts[page], starts[page + 1])
    match @kind {
      :new_page => first == @start
      :new_spread => first == @start and (page + 1) % 2 == 1
      :together => first <= @start and @end <= next
      :own_page => first == @start and @end == next
    }
  }
}

pub spec fn are_obeyed(directions: [Direction], starts: [Size], photo_count: Int) -> Bool {
  is_sharing(starts, photo_count)
    and every direction in directions { direction.is_obeyed_by(starts) }
}

// Works out at run time what `is_obeyed_by` says. The two are written apart so that a mistake in
// one fails the claim.
pub fn Direction.check_obeyed_by(self, starts: [Size]) -> Bool {
  claim result == @is_obeyed_by(starts)

  for number in 1..starts.size {
    (first, next) = (starts[number - 1], starts[number])
    is_obeyed = match @kind {
      :new_page => first == @start
      :new_spread => first == @start and number % 2 == 1
      :together => first <= @start and @end <= next
      :own_page => first == @start and @end == next
    }

    if is_obeyed { return true }
  }

  false
}

pub fn Direction.demands_break(self, place: Size) -> Bool {
  match @kind {
    :new_page | :new_spread => place == @start
    :together => false
    :own_page => place == @start or place == @end
  }
}

pub fn Direction.demands_spread(self, place: Size) -> Bool {
  @kind is :new_spread and place == @start
}

pub fn Direction.forbids_break(self, place: Size) -> Bool {
  @kind is :together | :own_page and @start < place < @end
}
