import ./measure { Number }

const landscape = Sides { width: 3, height: 2 }

test "a line has a name, proportions and marks in any order" {
  marks = each("favorite max=250.5", "max=250.5 *")
  expect read_list("first  kiss\t3:2 {marks}").story == [
    Photo {
      number: 1,
      name: "first kiss",
      proportions: landscape,
      is_favorite: true,
      limit: 250.5,
    },
  ]
}

test "photos are numbered without the comments and blank lines, and need no name" {
  expect read_list("\u{feff}# Church\r\n3x2\r\n\r\n  # Party\r\n16:30 toast 3:2\r\n").story == [
    Photo { number: 1, proportions: landscape },
    Photo { number: 2, name: "16:30 toast", proportions: landscape },
  ]
}

test "a comment may end a line" {
  expect read_list("table #4 3:2 # was 4:5").story
    == [Photo { number: 1, name: "table #4", proportions: landscape }]
}

test "a mistake is reported with its line" {
  (line, problem) = each(
    ("rings", Problem.bad_proportions),
    ("favorite", Problem.bad_proportions),
    ("rings 3:0", Problem.bad_proportions),
    ("rings 3:2 250", Problem.bad_proportions),
    ("rings 3:2 favorit", Problem.bad_proportions),
    ("rings 3:2 max=0", Problem.bad_limit),
    ("rings 3:2 max=9cm", Problem.bad_limit),
    ("rings 3:2 max=90 max=80", Problem.two_limits),
  )
  ending = each("\n", "\r\n", "\r")
  expect read_list("# Church{ending}3:2{ending}{line}") fails BadLine { line_number: 3, message }
    and message == problem.message
}

test "a slip is reported with its line" {
  (line, slip) = each(
    ("rings 3:2 100x80", Slip.plain_proportions),
    ("rings max=90 3:2", Slip.plain_mark),
    ("* rings 3:2", Slip.plain_mark),
  )
  ending = each("\n", "\r\n", "\r")
  expect read_list("# Church{ending}3:2{ending}{line}") fails BadLine { line_number: 3, message }
    and message == slip.message
}

test "no photo is lost if the lines end in carriage returns alone" {
  expect read_list("rings 3:2\rvows 2:3\r").story.map(photo => photo.name) == ["rings", "vows"]
}

// A line to generate. Each of its numbers is a count of millionths.
data Entry { width: Units, height: Units, is_favorite: Bool, limit: Units?, style: Style }
data Style { is_named: Bool, is_terse: Bool, ending: Ending }
type Units = Int where it > 0

table Ending      | text: Str {
  line_feed       | "\n"
  carriage_return | "\r"
  both            | "\r\n"
  blank_line      | " \n\t\n"
  comment         | " # 4:5 * max=1\n"
  comment_line    | "\n# 4:5\n"
  vertical_tab    | " # 4:5\u{b}"
  form_feed       | " # 4:5\u{c}"
  next_line       | " # 4:5\u{85}"
  line_separator  | " # 4:5\u{2028}"
  paragraph       | " # 4:5\u{2029}"
  no_break_spaces | "\u{a0}\n\u{a0}# 4:5\n"
  joined_file     | "\n\u{feff}# 4:5\n"
}

test "every photo is read with its proportions and marks" (entries: List<Entry>) {
  var text = "", story = List<Photo>()
  for entry in entries {
    name = if entry.style.is_named { "first kiss" } else { "" }
    (by, mark) = if entry.style.is_terse { ("x", "*") } else { (":", "favorite") }
    proportions = Sides { width: Number.units(entry.width), height: Number.units(entry.height) }
    limit: Positive? = if entry.limit is some(units) { Number.units(units) } else { none }
    story.push(Photo {
      number: story.size + 1,
      name,
      proportions,
      is_favorite: entry.is_favorite,
      limit,
    })

    text.add("{name} {proportions.width}{by}{proportions.height}")
    if entry.is_favorite { text.add(" {mark}") }
    if limit is some(length) { text.add(" max={length}") }
    text.add(entry.style.ending.text)
  }

  expect read_list(text).story == story
}

test "a name doesn't swallow a mark or another photo's proportions" {
  (line, slip) = each(
    ("rings favorite 3:2", Slip.plain_mark),
    ("vows* 3:2", Slip.plain_mark),
    ("rings MAX=90 3:2", Slip.plain_mark),
    ("rings 3:2 #was 4:5", Slip.plain_proportions),
    ("rings 3:2 at 16:30", Slip.plain_proportions),
    ("rings 3:2 max 100x80", Slip.plain_proportions),
    ("3:2, 2:3, 1:1", Slip.plain_proportions),
  )
  expect read_list(line) fails BadLine { line_number: 1, message } and message == slip.message
}

test "a line with several slips is refused for the highest in the table, or the leftmost" {
  (name, slip) = each(
    ("#1 * 1:1", Slip.numbered_photo),
    ("own page (1:1) * 4X5", Slip.plain_proportions),
    ("own page (1:1) *", Slip.plain_mark),
    ("own page (1:1)", Slip.leading_direction),
    ("(1:1) favourite max 9", Slip.disguised_proportions),
    ("favourite max 9 (1:1)", Slip.disguised_favorite),
    ("max 9 (1:1) favourite", Slip.disguised_limit),
  )
  expect read_list("{name} 3:2") fails BadLine { message, .. } and message == slip.message
}

// Something that she might put on a line, and what she'd mean by it.
table Piece  | text: Str  | meaning: Meaning {
  word       | "rings"    | :name
  tag        | "#was"     | :name
  ratio      | "3:2"      | :proportions
  pixels     | "600x400"  | :proportions
  favorite   | "favorite" | :favorite
  capital    | "Favorite" | :favorite
  star       | "*"        | :favorite
  starred    | "vows*"    | :favorite
  limit      | "max=90"   | :limit
  loud_limit | "MAX=90"   | :limit
}

type Meaning = name | proportions | favorite | limit

test "a line is refused, or else all that it says takes effect" {
  pieces = [each(Piece.all), each(Piece.all), each(Piece.all)]
  (start, separator) = (each("", "a "), each(" ", ", ", ";"))
  line = "{start}{pieces[0].text}{separator}{pieces[1].text} {pieces[2].text}"
  if line.starts_with("#") { return }

  story = read_list(line).story catch _ { return }
  meanings = pieces.map(piece => piece.meaning)
  expect story.size == meanings.count(meaning => meaning is :proportions)
  expect story.any(photo => photo.is_favorite) == meanings.has(:favorite)
  expect story.any(photo => photo.limit is not none) == meanings.has(:limit)
}

test "a name may have numbers in it, and may start with the time of day" {
  name = each("IMG_6000x4000.jpg", "8x10/rings.jpg", "9:05 hair", "Max, Ann; 2", "favorite-aunt")
  expect read_list("{name} 3:2").story == [Photo { number: 1, name, proportions: landscape }]
}

test "a character that she can't see doesn't hide a photo in a comment, or make one of it" {
  text = each("# Church\u{2028}rings 3:2\n", "rings 3:2\n\u{feff}# vows 4:5\n")
  expect read_list(text).story.map(photo => photo.name) == ["rings"]
}

test "a direction is read in capitals or not, with or without a comment" {
  (line, kind, count) = each(
    ("new page", Kind.new_page, 1),
    ("New  Spread", Kind.new_spread, 1),
    ("TOGETHER\t2", Kind.together, 2),
    ("own page", Kind.own_page, 1),
    ("Own\u{a0}Page 02", Kind.own_page, 2),
  )
  comment = each("", " # 3", " # was 3:2 favorite")
  listing = read_list("3:2\n\n{line}{comment}\n3:2\n3:2")
  expect listing.directives == [Directive { line_number: 3, kind, start: 1, end: 1 + count }]
  expect listing.story.map(photo => photo.number) == [1, 2, 3]
}

test "N counts only photos" {
  expect read_list("together 2\nnew page\n3:2\n# 3:2\n\nown page\n3:2").directives
      .map(directive => (directive.start, directive.end))
    == [(0, 2), (0, 1), (1, 2)]
}

test "no photo's name starts with what would be a direction on a line of its own" {
  words = "{each(Kind.all).words}{each("", " 2", " 02")}"
  direction = each(words, words.upper_ascii())
  is_direction = (read_list("{direction}\n1:1\n1:1").directives.size == 1) catch _ { false }
  if not is_direction { return }

  line = each_dressing(direction) + each(" 14:30", " kiss 3x2 *", ", kiss 3:2", " #vows 3:2")
  expect read_list(line) fails BadLine { line_number: 1, .. }
}

test "a line with proportions is a photo, if its name only resembles a direction" {
  words = each([
    "together", "Together at last", "together 2nd time", "together 1.5", "together #2", "new",
    "new pages", "new page-boy", "own spread", "our own page", "all together 2",
  ])
  name = each_dressing(words)
  expect read_list("{name} {each("3:2", "3x2")}")
    == Listing { story: [Photo { number: 1, name, proportions: landscape }] }
}

test "a time at the end of a line can't be told from proportions" {
  expect read_list("Ceremony 14:30").story
    == [Photo { number: 1, name: "Ceremony", proportions: Sides { width: 14, height: 30 } }]
}

test "a direction's mistake is reported with its line" {
  (line, problem) = each(
    ("together", Problem.bad_count),
    ("together # 2", Problem.bad_count),
    ("together 0", Problem.bad_count),
    ("together -1", Problem.bad_count),
    ("together +1", Problem.bad_count),
    ("together 1.5", Problem.bad_count),
    ("together two", Problem.bad_count),
    ("together 2 photos", Problem.bad_count),
    ("own page 0", Problem.bad_count),
    ("new page 2", Problem.needless_count),
    ("together 3", Problem.too_few_photos),
    ("own page 9223372036854775807", Problem.too_few_photos),
    ("own page 99999999999999999999", Problem.too_few_photos),
    ("together at last", Problem.bad_proportions),
    ("new pages", Problem.bad_proportions),
  )
  expect read_list("3:2\n{line}\n3:2\n3:2") fails BadLine { line_number: 2, message }
    and message == problem.message
}

test "the earliest of several mistakes is reported" {
  (list, line_number) = each(
    ("together 3\n3:2\ntogether 0\n3:2", 1),
    ("together 0\n3:2\ntogether 3\n3:2", 1),
    ("3:2\nnew page\nnew spread", 2),
    ("own page", 1),
    ("together 2\n3:2\nrings 3;2", 3),
  )
  expect read_list(list) fails BadLine { line_number: found, .. } and found == line_number
}

test "however its name starts, a photo is read or refused, unless it's commented out" {
  (indent, rest) = (each("", " \u{a0}"), each("3:2", "kiss 600x400 * max=90", "3:2 tall # old"))
  visible = List.filled_by(94, index => Char(u8(33 + index)))
  for first in visible {
    for second in visible {
      // The group is only complete if the last line counts as a photo.
      list = "together 2\n1:1\n{indent}{first}{second} {rest}"
      is_left_out = (read_list(list).story.size < 2) catch e { e.line_number != 3 }
      expect is_left_out == (first == '#' and not second.is_digit())
    }
  }
}

test "a numbered comment needs no space, if no later word is proportions" {
  comment = each("#1", "#1 Getting ready", "#3:2", "#3:2 favorite", "#2 Church (14:30)", "# 1 3:2")
  expect read_list(comment) == Listing {}
}

const dressings: [Str] = [
  "_",
  "(_)",
  "[_]",
  "\{_}",
  "<_>",
  "（_）",
  "( _ )",
  "\"_\"",
  "'_'",
  "`_`",
  "“_”",
  "‘_’",
  "„_“",
  "«_»",
  "_.",
  "_:",
  "_ :",
  "_!",
  "_?",
  "..._",
  "(\"_?!\").",
]

// Returns the words plainly, or with some punctuation around them all or around each.
fn each_dressing(words: Str) -> Text {
  dressing = each(dressings)
  parts: List<Str> = if each(false, true) { words.words().list() } else { [words] }
  parts.map(part => dressing.replace("_", part)).join(" ")
}

test "however it's dressed, a name doesn't swallow a mark or proportions" {
  slip = each([
    "3:2", "600x400", ".5:1", "favorite", "favourite", "FAVOURITE", "*",
    "max=90", "max = 90", "max =90", "MAX = 90", "Max =", "max 90", "max:90", "max(90)",
    "max 90.5", "max 0", "max 90mm", "max 3.5in",
  ])
  name = each("_", "kiss _", "_ kiss", "9:05 a,_;b", "a #_, b").replace("_", each_dressing(slip))
  expect read_list("{name} 3:2") fails BadLine { line_number: 1, .. }
}

test "however it's dressed, a name that gives no mark is kept as it was written" {
  words = each([
    "Max 2", "MAX:2", "max", "2 max", "max and 2", "max 2nd dance", "max nan", "max2", "max #2",
    "climax 2", "maxi = 2", "favorite-aunt", "favourites", "IMG_6000x4000.jpg",
  ])
  name = each_dressing(words)
  expect read_list("{name} 3:2").story == [Photo { number: 1, name, proportions: landscape }]
}

test "a time of day may have punctuation, if it starts a longer name" {
  name = each("(16:30) toast", "16:30: toast", "“9:05 hair”", "[9:05], hair")
  expect read_list("{name} 3:2").story == [Photo { number: 1, name, proportions: landscape }]
}

test "a time of day is otherwise taken for proportions" {
  name = each("(16:30)", "toast (16:30)", "(9:05) (9:30) hair", "16:30. toast", "( 16:30 ) toast")
  expect read_list("{name} 3:2") fails BadLine { line_number: 1, .. }
}

test "proportions and marks only take effect as they're properly written" {
  line = each("kiss (3:2)", "3:2 (favorite)", "3:2 favourite", "3:2 max = 90", "3:2 max:90")
  expect read_list(line) fails BadLine { line_number: 1, message }
    and message == Problem.bad_proportions.message
}
