import ./geometry { Rect }
import ./measure { Number }

// Returns x, y, the width and the height, which must not need rounding.
pub fn numbers(rect: Rect) -> List<Number> {
  [rect.x, rect.y, rect.size.width, rect.size.height].map(length => {
    division = length.div_rem_floor(rect.size.scale) else panic("a scale is positive")
    expect division.remainder.is_zero()
    Number.units(division.quotient.to_int() else panic("it's small"))
  })
}
