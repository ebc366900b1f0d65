// The slips that would silently lose a photo, a mark or a direction, and so get a line refused.
import unicode
import ./directions { Kind }
import ./measure { is_proportions, is_whole_number }

// A line with several slips is refused for the one that's highest here. The disguised ones rank
// alike, so the leftmost of those is reported.
//
// A slip in a name is plain if it's written as it would be at the end of the line, in capitals or
// not, and so is only out of place. It's disguised if it has punctuation or another spelling too,
// and then she's told how to write it.
pub table Slip          | message: Str {
  numbered_photo        | "leave out the # for a photo, or put a space after it for a comment"
  plain_proportions     | "there are two proportions; a limit is max=LENGTH, and a comment needs a lone #"
  plain_mark            | "`favorite`, * and max= go after the proportions, and can't be in a name"
  leading_direction     | "give a direction its own line, with any time after a lone #, or rename the photo"
  disguised_proportions | "give each photo its own line, and leave proportions out of its name"
  disguised_favorite    | "to mark a favorite, write the word after the proportions, as in `3:2 favorite`"
  disguised_limit       | "write a limit after the proportions and without spaces, as in `3:2 max=100`"
}

// Looks at a line that starts with #. One like `#1 arrival 3:2` is more likely a photo.
pub fn in_comment(words: [Str]) -> Slip? {
  is_numbered = words[0].bytes is ['#', '0'..='9', ..]
  if is_numbered and words[1..].any(is_proportions) { :numbered_photo } else { none }
}

// Looks at what comes before a photo's proportions.
pub fn in_name(name: [Str]) -> Slip? {
  all_words = words_of(name)
  words = if starts_with_time(name, all_words) { all_words[1..] } else { all_words[..] }
  if words.any(word => is_proportions(word.plain)) { return :plain_proportions }
  if words.any(word => has_mark(word.plain)) { return :plain_mark }
  if starts_with_direction(all_words) { return :leading_direction }

  for index, word in words {
    if is_proportions(word.bare) { return :disguised_proportions }
    if word.bare.lower_ascii() is "favorite" | "favourite" { return :disguised_favorite }
    if starts_with_limit(words[index..]) { return :disguised_limit }
  }

  none
}

data Word {
  plain: Text,  // In small letters, with its punctuation.
  bare: Text,   // With its capitals, but without the punctuation at its ends.
}

// A comma or a semicolon parts words too. A # counts as a word, since the number in `max #2` is
// only a label.
fn words_of(name: [Str]) -> List<Word> {
  spaced = name.join(" ").replace(",", " ").replace(";", " ").replace("#", " # ")
  var words = spaced.words().map(word => Word { plain: word.lower_ascii(), bare: bare(word) })
  words.retain(word => not word.bare.is_empty())
  words
}

fn bare(word: Str) -> Str { unicode.trim_where(word, is_punctuation) }

// Says whether it's a bracket, a quotation mark or one of .:!?
fn is_punctuation(character: Char) -> Bool {
  character is '.' | ':' | '!' | '?' | '<' | '>' | '"' | '\'' | '`' | '\u{ff02}' | '＇'
    or unicode.category(character) is :open_punctuation | :close_punctuation | :initial_punctuation
      | :final_punctuation
}

// A longer name may start with a time of day, as in `16:30 toast` or `(16:30) toast`. But one that
// reads as proportions just as it's written has to stand alone, unlike `16:30,` and `16:30.`.
fn starts_with_time(name: [Str], words: [Word]) -> Bool {
  [first, ..] = words else return false
  name.size > 1
    and is_time_of_day(first.bare)
    and (name[0] == first.bare or not is_proportions(first.plain))
}

// Says whether a word looks like 9:05 or 16:30.
fn is_time_of_day(word: Str) -> Bool {
  (hours, some(minutes)) = word.cut(':') else return false
  minutes.size == 2 and hours.to_int() is some(0..=23) and minutes.to_int() is some(0..=59)
}

fn has_mark(word: Str) -> Bool { word == "favorite" or word.has('*') or word.contains("max=") }

// Without a number, `together` is an ordinary word.
fn starts_with_direction(words: [Word]) -> Bool {
  (kind, rest) = Kind.at_start_of(words.map(word => word.bare[..]).join(" ")) else return false
  kind is not :together or is_whole_number(rest.cut(' ').0)
}

// Says whether the words start like `max = 100`, `max 100` or `max:100`. `Max 2` is a person.
fn starts_with_limit(words: [Word]) -> Bool {
  (first, rest) =
    unicode.split_prefix_where(words[0].bare, character => not is_punctuation(character))
  next: Str = if rest.is_empty() { (words.get(1) else return false).bare } else { bare(rest) }
  if next.starts_with("=") {
    first.equals_no_case_ascii("max")
  } else {
    first == "max" and is_length(next)
  }
}

// Says whether a word is a number, with or without a unit.
fn is_length(word: Str) -> Bool {
  ["mm", "cm", "in", "pt", "px"].any(unit => word.trim_suffix(unit).to_float() is not none)
}
