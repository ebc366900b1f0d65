// The list of photos, which has a line such as "first kiss 3:2 favorite max=250" for each.
import ./measure { Positive, Sides }

pub data Photo {
  number: Int,  // Its place in the story, from 1.
  name: Text = "",
  proportions: Sides,
  is_favorite: Bool = false,
  limit: Positive? = none,  // The most that its longer side may measure.
}

pub fn Photo.label(self) -> Text {
  if @is_favorite { "{@number}*" } else { "{@number}" }
}

pub table Problem | message: Str {
  bad_proportions | "expected proportions such as 3:2, with only `favorite` or max=LENGTH after them"
  bad_limit       | "max= needs a length above 0, such as max=250"
  two_proportions | "there are two proportions; for a limit, write max=LENGTH"
  two_limits      | "max= is given twice"
  early_mark      | "* and max= go after the proportions"
}

pub data BadLine { line_number: Int, problem: Problem }

// Reads from the end of the line, so that a name may have several words.
fn read_photo(line: Str, number: Int) -> Photo {
  var words = line.words().list(), is_favorite = false, limit: Positive? = none
  if words.find("#") is some(comment) { words.truncate(comment) }
  while words.pop() is some(word) {
    if word == "favorite" or word == "*" {
      is_favorite = true
    } else if word.strip_prefix("max=") is some(length) {
      if limit is not none { fail Problem.two_limits }
      limit = measure.read_positive(length) else fail Problem.bad_limit
    } else {
      proportions = Sides.read(word) else fail Problem.bad_proportions

      // If these were taken for part of the name, they'd be silently ignored.
      if words.last() is some(last) and Sides.read(last) is not none {
        fail Problem.two_proportions
      }

      if words.any(early => early == "*" or early.starts_with("max=")) { fail Problem.early_mark }
      return Photo { number, name: words.join(" "), proportions, is_favorite, limit }
    }
  }

  fail Problem.bad_proportions
}

// Skips blank lines, and those that start with #.
pub fn read_list(text: Str) -> List<Photo> {
  var story = List<Photo>()
  unix_text = text.trim_prefix("\u{feff}").replace("\r\n", "\n").replace("\r", "\n")
  for index, line in unix_text.lines() {
    if line.is_blank() or line.trim().starts_with("#") { continue }
    photo = read_photo(line, story.size + 1) catch problem {
      fail BadLine { line_number: index + 1, problem }
    }

    story.push(photo)
  }

  story
}
