import ./measure { Number }

const landscape = Sides { width: 3, height: 2 }

// Photos.

test "a line has a name, proportions and marks in any order" {
  marks = each("favorite max=250.5", "max=250.5 *")
  expect read_list("first  kiss\t3:2 {marks}").story == [
    Photo {
      number: 1,
      name: "first kiss",
      proportions: landscape,
      is_favorite: true,
      limit: 250.5,
    },
  ]
}

// A line to generate. Each of its numbers is a count of millionths.
data Entry { width: Units, height: Units, is_favorite: Bool, limit: Units?, style: Style }
data Style { is_named: Bool, is_terse: Bool, ending: Ending }
type Units = Int where it > 0

table Ending      | text: Str {
  line_feed       | "\n"
  carriage_return | "\r"
  both            | "\r\n"
  blank_line      | " \n\t\n"
  comment         | " # 4:5 * max=1\n"
  comment_line    | "\n# 4:5\n"
  vertical_tab    | " # 4:5\u{b}"
  form_feed       | " # 4:5\u{c}"
  next_line       | " # 4:5\u{85}"
  line_separator  | " # 4:5\u{2028}"
  paragraph       | " # 4:5\u{2029}"
  no_break_spaces | "\u{a0}\n\u{a0}# 4:5\n"
  joined_file     | "\n\u{feff}# 4:5\n"
}

test "every photo is read with its proportions and marks" (entries: List<Entry>) {
  var text = "", story = List<Photo>()
  for entry in entries {
    name = if entry.style.is_named { "first kiss" } else { "" }
    (by, mark) = if entry.style.is_terse { ("x", "*") } else { (":", "favorite") }
    proportions = Sides { width: Number.units(entry.width), height: Number.units(entry.height) }
    limit: Positive? = if entry.limit is some(units) { Number.units(units) } else { none }
    story.push(Photo {
      number: story.size + 1,
      name,
      proportions,
      is_favorite: entry.is_favorite,
      limit,
    })

    text.add("{name} {proportions.width}{by}{proportions.height}")
    if entry.is_favorite { text.add(" {mark}") }
    if limit is some(length) { text.add(" max={length}") }
    text.add(entry.style.ending.text)
  }

  expect read_list(text).story == story
}

test "proportions and marks only take effect as they're properly written" {
  line = each("kiss (3:2)", "3:2 (favorite)", "3:2 favourite", "3:2 max = 90", "3:2 max:90")
  expect read_list(line) fails BadLine { line_number: 1, message }
    and message == Problem.bad_proportions.message
}

test "a mistake is reported with its line" {
  (line, problem) = each(
    ("rings", Problem.bad_proportions),
    ("favorite", Problem.bad_proportions),
    ("rings 3:0", Problem.bad_proportions),
    ("rings 3:2 250", Problem.bad_proportions),
    ("rings 3:2 favorit", Problem.bad_proportions),
    ("rings 3:2 max=0", Problem.bad_limit),
    ("rings 3:2 max=9cm", Problem.bad_limit),
    ("rings 3:2 max=90 max=80", Problem.two_limits),
  )
  ending = each("\n", "\r\n", "\r")
  expect read_list("# Church{ending}3:2{ending}{line}") fails BadLine { line_number: 3, message }
    and message == problem.message
}

// Comments and line breaks.

test "photos are numbered without the comments and blank lines, and need no name" {
  expect read_list("\u{feff}# Church\r\n3x2\r\n\r\n  # Party\r\n16:30 toast 3:2\r\n").story == [
    Photo { number: 1, proportions: landscape },
    Photo { number: 2, name: "16:30 toast", proportions: landscape },
  ]
}

test "a comment may end a line" {
  expect read_list("table #4 3:2 # was 4:5").story
    == [Photo { number: 1, name: "table #4", proportions: landscape }]
}

test "no photo is lost if the lines end in carriage returns alone" {
  expect read_list("rings 3:2\rvows 2:3\r").story.map(photo => photo.name) == ["rings", "vows"]
}

test "a character that she can't see doesn't hide a photo in a comment, or make one of it" {
  text = each("# Church\u{2028}rings 3:2\n", "rings 3:2\n\u{feff}# vows 4:5\n")
  expect read_list(text).story.map(photo => photo.name) == ["rings"]
}

// Directions.

test "a direction is read in capitals or not, with or without a comment" {
  (line, kind, count) = each(
    ("new page", Kind.new_page, 1),
    ("New  Spread", Kind.new_spread, 1),
    ("TOGETHER\t2", Kind.together, 2),
    ("own page", Kind.own_page, 1),
    ("Own\u{a0}Page 02", Kind.own_page, 2),
  )
  comment = each("", " # 3", " # was 3:2 favorite")
  listing = read_list("3:2\n\n{line}{comment}\n3:2\n3:2")
  expect listing.directions == [Direction { line_number: 3, kind, start: 1, end: 1 + count }]
  expect listing.story.map(photo => photo.number) == [1, 2, 3]
}

test "N counts only photos" {
  expect read_list("together 2\nnew page\n3:2\n# 3:2\n\nown page\n3:2").directions
      .map(direction => (direction.start, direction.end))
    == [(0, 2), (0, 1), (1, 2)]
}

test "a direction's mistake is reported with its line" {
  (line, problem) = each(
    ("together", Problem.bad_count),
    ("together # 2", Problem.bad_count),
    ("together 0", Problem.bad_count),
    ("together -1", Problem.bad_count),
    ("together +1", Problem.bad_count),
    ("together 1.5", Problem.bad_count),
    ("together two", Problem.bad_count),
    ("together 2 photos", Problem.bad_count),
    ("own page 0", Problem.bad_count),
    ("new page 2", Problem.needless_count),
    ("together 3", Problem.too_few_photos),
    ("own page 9223372036854775807", Problem.too_few_photos),
    ("own page 99999999999999999999", Problem.too_few_photos),
    ("together at last", Problem.bad_proportions),
    ("new pages", Problem.bad_proportions),
  )
  expect read_list("3:2\n{line}\n3:2\n3:2") fails BadLine { line_number: 2, message }
    and message == problem.message
}

test "the earliest of several mistakes is reported" {
  (list, line_number) = each(
    ("together 3\n3:2\ntogether 0\n3:2", 1),
    ("together 0\n3:2\ntogether 3\n3:2", 1),
    ("3:2\nnew page\nnew spread", 2),
    ("own page", 1),
    ("together 2\n3:2\nrings 3;2", 3),
  )
  expect read_list(list) fails BadLine { line_number: found, .. } and found == line_number
}
