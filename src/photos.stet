// The list of photos, which has a line such as "first kiss 3:2 favorite max=250" for each, and
// directions such as "new page" between them.
import unicode
import ./directions { Directive, Kind }
import ./measure { Count, Positive, Sides }

pub data Photo {
  number: Int,  // Its place in the story, from 1.
  name: Text = "",
  proportions: Sides,
  is_favorite: Bool = false,
  limit: Positive? = none,  // The most that its longer side may measure.
}

pub fn Photo.label(self) -> Text {
  if @is_favorite { "{@number}*" } else { "{@number}" }
}

pub table Problem | message: Str {
  bad_proportions | "expected proportions such as 3:2, with only `favorite` or max=LENGTH after them"
  bad_limit       | "max= needs a length above 0, such as max=250"
  two_proportions | "there are two proportions; a limit is max=LENGTH, and a comment needs a lone #"
  two_limits      | "max= is given twice"
  early_mark      | "`favorite`, * and max= go after the proportions, and can't be in a name"
  hash_number     | "leave out the # for a photo, or put a space after it for a comment"
  hidden_photo    | "give each photo its own line, and leave proportions out of its name"
  hidden_favorite | "to mark a favorite, write the word after the proportions, as in `3:2 favorite`"
  hidden_limit    | "write a limit after the proportions and without spaces, as in `3:2 max=100`"
  named_direction | "give a direction its own line, with any time after a lone #, or rename the photo"
  bad_count       | "expected a whole number of photos from 1, as in `together 3` or `own page 2`"
  needless_count  | "expected nothing after `new page` or `new spread`"
  too_few_photos  | "there are too few photos after this direction"
}

pub data BadLine { line_number: Int, problem: Problem }

fn is_proportions(word: Str) -> Bool { Sides.read(word) is not none }

// Says whether a word looks like 9:05 or 16:30.
fn is_time_of_day(word: Str) -> Bool {
  (hours, some(minutes)) = word.cut(':') else return false
  minutes.size == 2 and hours.to_int() is some(0..=23) and minutes.to_int() is some(0..=59)
}

fn is_whole_number(word: Str) -> Bool {
  not word.is_empty() and word.bytes.all(byte => byte.is_digit())
}

// Returns the direction whose words a text starts with, and what follows them.
fn leading_direction(text: Str) -> (Kind, Text)? {
  line = "{text.lower_ascii()} "
  kind = try Kind.all.first_where(kind => line.starts_with("{kind.words} "))
  (kind, line[kind.words.size..].trim())
}

const separators = ascii_set(" ,;#")

// Refuses proportions and marks in a name, where they'd be silently ignored.
fn check_name(words: [Str]) {
  starts_with_time = words.size > 1 and is_time_of_day(words[0])
  rest = if starts_with_time { words[1..] } else { words }
  name = rest.join(" ").lower_ascii()
  pieces = name.split_in(separators)
  if pieces.any(is_proportions) { fail Problem.two_proportions }
  if pieces.has("favorite") or name.has('*') or name.contains("max=") { fail Problem.early_mark }
}

// Says whether it's a bracket, a quotation mark or one of .:!?
fn is_punctuation(character: Char) -> Bool {
  character is '.' | ':' | '!' | '?' | '<' | '>' | '"' | '\'' | '`' | '\u{ff02}' | '＇'
    or unicode.category(character) is :open_punctuation | :close_punctuation | :initial_punctuation
      | :final_punctuation
}

fn bare(word: Str) -> Str { unicode.trim_where(word, is_punctuation) }

// Returns a name's words without the punctuation at their ends. A # counts as a word, since the
// number in `max #2` is only a label.
fn bare_words(name: [Str]) -> List<Text> {
  spaced = name.join(" ").replace(",", " ").replace(";", " ").replace("#", " # ")
  spaced.words().map(word => "{bare(word)}").filter(word => not word.is_empty())
}

// Says whether a word is a number, with or without a unit.
fn is_length(word: Str) -> Bool {
  ["mm", "cm", "in", "pt", "px"].any(unit => word.trim_suffix(unit).to_float() is not none)
}

// Says whether some bare words start like `max = 100`, `max 100` or `max:100`. `Max 2` is a person.
fn starts_with_limit(words: [Text]) -> Bool {
  (first, rest) = unicode.split_prefix_where(words[0], character => not is_punctuation(character))
  next: Str = if rest.is_empty() { words.get(1) else return false } else { bare(rest) }
  if next.starts_with("=") {
    first.equals_no_case_ascii("max")
  } else {
    first == "max" and is_length(next)
  }
}

// Without a number, `together` is an ordinary word.
fn starts_with_direction(words: [Text]) -> Bool {
  (kind, rest) = leading_direction(words.join(" ")) else return false
  kind is not :together or is_whole_number(rest.cut(' ').0)
}

// Refuses a name that was meant as a direction, or that only gets past `check_name` by its
// punctuation or its spelling.
fn check_near_misses(name: [Str]) {
  words = bare_words(name)
  if starts_with_direction(words) { fail Problem.named_direction }

  for index, word in words {
    is_time = index == 0 and name.size > 1 and is_time_of_day(word)
    if is_proportions(word) and not is_time { fail Problem.hidden_photo }
    if word.lower_ascii() is "favorite" | "favourite" { fail Problem.hidden_favorite }
    if starts_with_limit(words[index..]) { fail Problem.hidden_limit }
  }
}

// Says whether a line is like `#1 arrival 3:2`, which is more likely a photo than a comment.
fn is_numbered_photo(words: [Str]) -> Bool {
  [first, ..] = words else return false
  first.bytes is ['#', '0'..='9', ..] and words[1..].any(is_proportions)
}

// Reads from the end of the line, so that a name may have several words.
fn read_photo(line: [Str], number: Int) -> Photo {
  if is_numbered_photo(line) { fail Problem.hash_number }

  var words = copy line, is_favorite = false, limit: Positive? = none
  while words.pop() is some(word) {
    if word == "favorite" or word == "*" {
      is_favorite = true
    } else if word.strip_prefix("max=") is some(length) {
      if limit is not none { fail Problem.two_limits }
      limit = measure.read_positive(length) else fail Problem.bad_limit
    } else {
      proportions = Sides.read(word) else fail Problem.bad_proportions
      check_name(words)
      check_near_misses(words)
      return Photo { number, name: words.join(" "), proportions, is_favorite, limit }
    }
  }

  fail Problem.bad_proportions
}

// Returns the direction that a line gives, and what follows its words. It's none for a photo, and
// for a longer name that only starts like a direction.
fn direction_in(words: [Str]) -> (Kind, Text)? {
  if words.any(is_proportions) { return none }

  (kind, rest) = try leading_direction(words.join(" "))
  if rest.has(' ') and not rest[0].is_digit() { return none }
  (kind, rest)
}

// Returns how many of the photos that are left a direction is about.
fn read_count(kind: Kind, text: Str, photos_left: Size) -> Count {
  if kind is :new_page | :new_spread and not text.is_empty() { fail Problem.needless_count }

  digits = if text.is_empty() and kind is not :together { "1" } else { text }
  if not is_whole_number(digits) { fail Problem.bad_count }

  count = digits.to_int() else fail Problem.too_few_photos
  if count > photos_left { fail Problem.too_few_photos }
  Count.of(count) else fail Problem.bad_count
}

// A list that was joined from several files may have one at the start of each.
const byte_order_mark = "\u{feff}"

// These are all of Unicode's line breaks. Word processors write some of the rarer ones.
fn ends_line(character: Char) -> Bool {
  character is '\n'..='\r' | '\u{85}' | '\u{2028}' | '\u{2029}'
}

// Returns a line's words up to any comment.
fn words_of(line: Str) -> List<Str> {
  var words = unicode.words(line)
  if is_numbered_photo(words) { return words }
  if words.first() is some(first) and first.starts_with("#") { return [] }
  if words.find("#") is some(comment) { words.truncate(comment) }
  words
}

pub data Listing { story: List<Photo> = [], directives: List<Directive> = [] }

fn Listing.add(edit self, words: [Str], line_number: Int, photo_count: Size) {
  start = @story.size
  if direction_in(words) is some((kind, rest)) {
    end = start + read_count(kind, rest, photo_count - start)
    @directives.push(Directive { line_number, kind, start, end })
  } else {
    @story.push(read_photo(words, start + 1))
  }
}

// Skips blank lines and comments.
pub fn read_list(text: Str) -> Listing {
  plain_text = text.replace(byte_order_mark, "").replace("\r\n", "\n")
  lines = unicode.split_where(plain_text, ends_line).map(words_of)
  photo_count = lines.count(words => not words.is_empty() and direction_in(words) is none)
  var listing = Listing {}
  for index, words in lines {
    if words.is_empty() { continue }
    listing.add(words, index + 1, photo_count) catch problem {
      fail BadLine { line_number: index + 1, problem }
    }
  }

  listing
}
