import ./measure { Sides }
import ./photos { BadLine, Listing, Photo, read_list }

fn expect_kept(name: Str, proportions: Str = "3:2") {
  photo = Photo { number: 1, name, proportions: Sides { width: 3, height: 2 } }
  expect read_list("{name} {proportions}") == Listing { story: [photo] }
}

const dressings: [Str] = [
  "_",
  "(_)",
  "[_]",
  "\{_}",
  "<_>",
  "（_）",
  "( _ )",
  "\"_\"",
  "'_'",
  "`_`",
  "“_”",
  "‘_’",
  "„_“",
  "«_»",
  "_.",
  "_:",
  "_ :",
  "_!",
  "_?",
  "..._",
  "(\"_?!\").",
]

// Returns the words plainly, or with some punctuation around them all or around each.
fn each_dressing(words: Str) -> Text {
  dressing = each(dressings)
  parts: List<Str> = if each(false, true) { words.words().list() } else { [words] }
  parts.map(part => dressing.replace("_", part)).join(" ")
}

// Which slip is reported.

test "a slip is reported with its line" {
  (line, slip) = each(
    ("rings 3:2 100x80", Slip.plain_proportions),
    ("rings max=90 3:2", Slip.plain_mark),
    ("* rings 3:2", Slip.plain_mark),
  )
  ending = each("\n", "\r\n", "\r")
  expect read_list("# Church{ending}3:2{ending}{line}") fails BadLine { line_number: 3, message }
    and message == slip.message
}

test "a line with several slips is refused for the highest in the table, or the leftmost" {
  (name, slip) = each(
    ("#1 * 1:1", Slip.numbered_photo),
    ("own page (1:1) * 4X5", Slip.plain_proportions),
    ("own page (1:1) *", Slip.plain_mark),
    ("own page (1:1)", Slip.leading_direction),
    ("(1:1) favourite max 9", Slip.disguised_proportions),
    ("favourite max 9 (1:1)", Slip.disguised_favorite),
    ("max 9 (1:1) favourite", Slip.disguised_limit),
  )
  expect read_list("{name} 3:2") fails BadLine { message, .. } and message == slip.message
}

// Photos that look like comments.

test "however its name starts, a photo is read or refused, unless it's commented out" {
  (indent, rest) = (each("", " \u{a0}"), each("3:2", "kiss 600x400 * max=90", "3:2 tall # old"))
  visible = List.filled_by(94, index => Char(u8(33 + index)))
  for first in visible {
    for second in visible {
      // The group is only complete if the last line counts as a photo.
      list = "together 2\n1:1\n{indent}{first}{second} {rest}"
      is_left_out = (read_list(list).story.size < 2) catch e { e.line_number != 3 }
      expect is_left_out == (first == '#' and not second.is_digit())
    }
  }
}

test "a numbered comment needs no space, if no later word is proportions" {
  comment = each("#1", "#1 Getting ready", "#3:2", "#3:2 favorite", "#2 Church (14:30)", "# 1 3:2")
  expect read_list(comment) == Listing {}
}

// Marks and proportions in a name.

test "a name doesn't swallow a mark or another photo's proportions" {
  (line, slip) = each(
    ("rings favorite 3:2", Slip.plain_mark),
    ("vows* 3:2", Slip.plain_mark),
    ("rings MAX=90 3:2", Slip.plain_mark),
    ("rings 3:2 #was 4:5", Slip.plain_proportions),
    ("rings 3:2 at 16:30", Slip.plain_proportions),
    ("rings 3:2 max 100x80", Slip.plain_proportions),
    ("3:2, 2:3, 1:1", Slip.plain_proportions),
  )
  expect read_list(line) fails BadLine { line_number: 1, message } and message == slip.message
}

// Something that she might put on a line, and what she'd mean by it.
table Piece  | text: Str  | meaning: Meaning {
  word       | "rings"    | :name
  tag        | "#was"     | :name
  ratio      | "3:2"      | :proportions
  pixels     | "600x400"  | :proportions
  favorite   | "favorite" | :favorite
  capital    | "Favorite" | :favorite
  star       | "*"        | :favorite
  starred    | "vows*"    | :favorite
  limit      | "max=90"   | :limit
  loud_limit | "MAX=90"   | :limit
}

type Meaning = name | proportions | favorite | limit

test "a line is refused, or else all that it says takes effect" {
  pieces = [each(Piece.all), each(Piece.all), each(Piece.all)]
  (start, separator) = (each("", "a "), each(" ", ", ", ";"))
  line = "{start}{pieces[0].text}{separator}{pieces[1].text} {pieces[2].text}"
  if line.starts_with("#") { return }

  story = read_list(line).story catch _ { return }
  meanings = pieces.map(piece => piece.meaning)
  expect story.size == meanings.count(meaning => meaning is :proportions)
  expect story.any(photo => photo.is_favorite) == meanings.has(:favorite)
  expect story.any(photo => photo.limit is not none) == meanings.has(:limit)
}

test "however it's dressed, a name doesn't swallow a mark or proportions" {
  slip = each([
    "3:2", "600x400", ".5:1", "favorite", "favourite", "FAVOURITE", "*",
    "max=90", "max = 90", "max =90", "MAX = 90", "Max =", "max 90", "max:90", "max(90)",
    "max 90.5", "max 0", "max 90mm", "max 3.5in",
  ])
  name = each("_", "kiss _", "_ kiss", "9:05 a,_;b", "a #_, b").replace("_", each_dressing(slip))
  expect read_list("{name} 3:2") fails BadLine { line_number: 1, .. }
}

test "however it's dressed, a name that gives no mark is kept as it was written" {
  words = each([
    "Max 2", "MAX:2", "max", "2 max", "max and 2", "max 2nd dance", "max nan", "max2", "max #2",
    "climax 2", "maxi = 2", "favorite-aunt", "favourites", "IMG_6000x4000.jpg",
  ])
  name = each_dressing(words)
  expect_kept(name)
}

test "a name may have numbers in it, and may start with the time of day" {
  name = each("IMG_6000x4000.jpg", "8x10/rings.jpg", "9:05 hair", "Max, Ann; 2", "favorite-aunt")
  expect_kept(name)
}

// Times of day.

test "a time of day may have punctuation, if it starts a longer name" {
  name = each("(16:30) toast", "16:30: toast", "“9:05 hair”", "[9:05], hair")
  expect_kept(name)
}

test "a time of day is otherwise taken for proportions" {
  name = each("(16:30)", "toast (16:30)", "(9:05) (9:30) hair", "16:30. toast", "( 16:30 ) toast")
  expect read_list("{name} 3:2") fails BadLine { line_number: 1, .. }
}

test "a time at the end of a line can't be told from proportions" {
  expect read_list("Ceremony 14:30").story
    == [Photo { number: 1, name: "Ceremony", proportions: Sides { width: 14, height: 30 } }]
}

// Directions in a name.

test "no photo's name starts with what would be a direction on a line of its own" {
  words = "{each(Kind.all).words}{each("", " 2", " 02")}"
  direction = each(words, words.upper_ascii())
  is_direction = (read_list("{direction}\n1:1\n1:1").directions.size == 1) catch _ { false }
  if not is_direction { return }

  line = each_dressing(direction) + each(" 14:30", " kiss 3x2 *", ", kiss 3:2", " #vows 3:2")
  expect read_list(line) fails BadLine { line_number: 1, .. }
}

test "a line with proportions is a photo, if its name only resembles a direction" {
  words = each([
    "together", "Together at last", "together 2nd time", "together 1.5", "together #2", "new",
    "new pages", "new page-boy", "own spread", "our own page", "all together 2",
  ])
  name = each_dressing(words)
  expect_kept(name, each("3:2", "3x2"))
}
