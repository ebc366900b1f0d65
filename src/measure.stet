// The numbers that the photographer gives. Lengths are in any one unit, such as millimeters.

pub type Number = Decimal(6)
pub type Positive = Number where it > 0, "has to be more than 0"
pub type Spacing = Number where it >= 0, "can't be negative"
pub type Count = Int where it >= 1, "has to be at least 1"

// The size of a page, or the proportions of a photo.
pub data Sides { width: Positive, height: Positive }

pub fn read_positive(text: Str) -> Positive? { Positive.of(try Number.read(text)) }

pub Sides is Shown, FromText {
  misfit = "has to be a width and a height above 0, such as 300x200"

  fn text(self) -> Text {
    "{@width.text().without_trailing_zeros()}x{@height.text().without_trailing_zeros()}"
  }

  // Reads "300x200" or "3:2".
  fn read(text: Str) -> Sides? {
    (width, height) = if text.has(':') { text.cut(':') } else { text.cut('x') }
    Sides { width: try read_positive(width), height: try read_positive(try height) }
  }
}

pub fn is_proportions(word: Str) -> Bool { Sides.read(word) is not none }

pub fn is_whole_number(word: Str) -> Bool {
  not word.is_empty() and word.bytes.all(byte => byte.is_digit())
}

expect Sides.read("8.5x11") == Sides { width: 8.5, height: 11 }
expect Sides.read("3:2") == Sides { width: 3, height: 2 }
expect "{Sides { width: 8.5, height: 110 }}" == "8.5x110"

test "sides are refused if they're missing, not positive, or would have to be rounded" {
  text = each("", "3", "3x", "x2", "0x2", "3:-2", "3x2x1", "3:2x1", "1.0000001:1", "1e99x1")
  expect Sides.read(text) is none
}
