// The list of photos, which has a line such as "first kiss 3:2 favorite max=250" for each, and
// directions such as "new page" between them.
import unicode
import ./directions { Direction, Kind }
import ./measure { Count, Positive, Sides, is_proportions, is_whole_number }
import ./slips { Slip }

pub data Photo {
  number: Int,  // Its place in the story, from 1.
  name: Text = "",
  proportions: Sides,
  is_favorite: Bool = false,
  limit: Positive? = none,  // The most that its longer side may measure.
}

pub fn Photo.label(self) -> Text {
  if @is_favorite { "{@number}*" } else { "{@number}" }
}

// Why a line can't be read. One that can may still be refused for a Slip.
table Problem     | message: Str {
  bad_proportions | "expected proportions such as 3:2, with only `favorite` or max=LENGTH after them"
  bad_limit       | "max= needs a length above 0, such as max=250"
  two_limits      | "max= is given twice"
  bad_count       | "expected a whole number of photos from 1, as in `together 3` or `own page 2`"
  needless_count  | "expected nothing after `new page` or `new spread`"
  too_few_photos  | "there are too few photos after this direction"
}

pub data BadLine { line_number: Int, message: Text }

// Reads from the end of the line, so that a name may have several words.
fn read_photo(line: [Str], number: Int) -> Photo {
  var words = copy line, is_favorite = false, limit: Positive? = none
  while words.pop() is some(word) {
    if word == "favorite" or word == "*" {
      is_favorite = true
    } else if word.strip_prefix("max=") is some(length) {
      if limit is not none { fail Problem.two_limits }
      limit = measure.read_positive(length) else fail Problem.bad_limit
    } else {
      proportions = Sides.read(word) else fail Problem.bad_proportions
      if slips.in_name(words) is some(slip) { fail slip }
      return Photo { number, name: words.join(" "), proportions, is_favorite, limit }
    }
  }

  fail Problem.bad_proportions
}

// Returns the direction that a line gives, and what follows its words. It's none for a photo, and
// for a longer name that only starts like a direction.
fn direction_in(words: [Str]) -> (Kind, Text)? {
  if words.any(is_proportions) { return none }

  (kind, rest) = try Kind.at_start_of(words.join(" "))
  if rest.has(' ') and not rest[0].is_digit() { return none }
  (kind, rest)
}

// Returns how many of the photos that are left a direction is about.
fn read_count(kind: Kind, text: Str, photos_left: Size) -> Count {
  if kind is :new_page | :new_spread and not text.is_empty() { fail Problem.needless_count }

  digits = if text.is_empty() and kind is not :together { "1" } else { text }
  if not is_whole_number(digits) { fail Problem.bad_count }

  count = digits.to_int() else fail Problem.too_few_photos
  if count > photos_left { fail Problem.too_few_photos }
  Count.of(count) else fail Problem.bad_count
}

// A list that was joined from several files may have one at the start of each.
const byte_order_mark = "\u{feff}"

// These are all of Unicode's line breaks. Word processors write some of the rarer ones.
fn ends_line(character: Char) -> Bool {
  character is '\n'..='\r' | '\u{85}' | '\u{2028}' | '\u{2029}'
}

// What a line gives, once any comment is left out. A `lost_photo` is one that looks like a comment.
type Line = nothing | direction(Kind, count: Text) | photo(words: List<Str>) | lost_photo(Slip)

fn Line.of(text: Str) -> Line {
  var words = unicode.words(text)
  if words.is_empty() { return :nothing }
  if words[0].starts_with("#") {
    slip = slips.in_comment(words) else return :nothing
    return :lost_photo(slip)
  }

  if words.find("#") is some(comment) { words.truncate(comment) }
  if direction_in(words) is some((kind, count)) { :direction(kind, count) } else { :photo(words) }
}

pub data Listing { story: List<Photo> = [], directions: List<Direction> = [] }

fn Listing.add(edit self, line: Line, line_number: Int, photo_count: Size) {
  start = @story.size
  match line {
    :nothing => {}
    :direction(kind, count) => {
      end = start + read_count(kind, count, photo_count - start)
      @directions.push(Direction { line_number, kind, start, end })
    }
    :photo(words) => @story.push(read_photo(words, start + 1))
    :lost_photo(slip) => fail slip
  }
}

pub fn read_list(text: Str) -> Listing {
  plain_text = text.replace(byte_order_mark, "").replace("\r\n", "\n")
  lines = unicode.split_where(plain_text, ends_line).map(Line.of)

  // A photo that will be refused still counts, so that its mistake isn't blamed on a group above.
  photo_count = lines.count(line => line is :photo(_) | :lost_photo(_))
  var listing = Listing {}
  for index, line in lines {
    listing.add(line, index + 1, photo_count) catch e {
      message = match e {
        Problem(problem) => problem.message
        Slip(slip) => slip.message
      }

      fail BadLine { line_number: index + 1, message }
    }
  }

  listing
}
