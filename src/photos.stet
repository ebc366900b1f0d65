// The list of photos, which has a line such as "first kiss 3:2 favorite max=250" for each.
import unicode
import ./measure { Positive, Sides }

pub data Photo {
  number: Int,  // Its place in the story, from 1.
  name: Text = "",
  proportions: Sides,
  is_favorite: Bool = false,
  limit: Positive? = none,  // The most that its longer side may measure.
}

pub fn Photo.label(self) -> Text {
  if @is_favorite { "{@number}*" } else { "{@number}" }
}

pub table Problem | message: Str {
  bad_proportions | "expected proportions such as 3:2, with only `favorite` or max=LENGTH after them"
  bad_limit       | "max= needs a length above 0, such as max=250"
  two_proportions | "there are two proportions; a limit is max=LENGTH, and a comment needs a lone #"
  two_limits      | "max= is given twice"
  early_mark      | "`favorite`, * and max= go after the proportions, and can't be in a name"
}

pub data BadLine { line_number: Int, problem: Problem }

// Says whether a word looks like 9:05 or 16:30.
fn is_time_of_day(word: Str) -> Bool {
  (hours, some(minutes)) = word.cut(':') else return false
  minutes.size == 2 and hours.to_int() is some(0..=23) and minutes.to_int() is some(0..=59)
}

const separators = ascii_set(" ,;#")

// Refuses proportions and marks in a name, where they'd be silently ignored.
fn check_name(words: [Str]) {
  starts_with_time = words.size > 1 and is_time_of_day(words[0])
  rest = if starts_with_time { words[1..] } else { words }
  name = rest.join(" ").lower_ascii()
  pieces = name.split_in(separators)
  if pieces.any(piece => Sides.read(piece) is not none) { fail Problem.two_proportions }
  if pieces.has("favorite") or name.has('*') or name.contains("max=") { fail Problem.early_mark }
}

// Reads from the end of the line, so that a name may have several words.
fn read_photo(line: Str, number: Int) -> Photo {
  var words = unicode.words(line), is_favorite = false, limit: Positive? = none
  if words.find("#") is some(comment) { words.truncate(comment) }
  while words.pop() is some(word) {
    if word == "favorite" or word == "*" {
      is_favorite = true
    } else if word.strip_prefix("max=") is some(length) {
      if limit is not none { fail Problem.two_limits }
      limit = measure.read_positive(length) else fail Problem.bad_limit
    } else {
      proportions = Sides.read(word) else fail Problem.bad_proportions
      check_name(words)
      return Photo { number, name: words.join(" "), proportions, is_favorite, limit }
    }
  }

  fail Problem.bad_proportions
}

// A list that was joined from several files may have one at the start of each.
const byte_order_mark = "\u{feff}"

// These are all of Unicode's line breaks. Word processors write some of the rarer ones.
fn ends_line(character: Char) -> Bool {
  character is '\n'..='\r' | '\u{85}' | '\u{2028}' | '\u{2029}'
}

// Skips blank lines, and those that start with #.
pub fn read_list(text: Str) -> List<Photo> {
  var story = List<Photo>()
  plain_text = text.replace(byte_order_mark, "").replace("\r\n", "\n")
  for index, line in unicode.split_where(plain_text, ends_line) {
    content = unicode.trim(line)
    if content.is_empty() or content.starts_with("#") { continue }
    photo = read_photo(content, story.size + 1) catch problem {
      fail BadLine { line_number: index + 1, problem }
    }

    story.push(photo)
  }

  story
}
