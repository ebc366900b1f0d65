import ./measure { Number, Positive }

fn shape(width: Positive, height: Positive) -> Shape { Shape.of(Sides { width, height }) }

// Returns x, y, the width and the height, which must not need rounding.
fn Rect.numbers(self) -> List<Number> {
  [@x, @y, @size.width, @size.height].map(length => {
    division = length.div_rem_floor(@size.scale) else panic("a scale is positive")
    expect division.remainder.is_zero()
    Number.units(division.quotient.to_int() else panic("it's small"))
  })
}

test "a portrait beside two stacked landscapes" {
  stack = Direction.column.join(shape(3, 2), shape(3, 2), 10)
  all = Direction.row.join(shape(2, 3), stack, 10)
  size = all.as_tall_as(Extent.of(Sides { width: 1, height: 210 }))
  whole = Rect { x: Integer.from_int(0), y: Integer.from_int(0), size }
  (portrait, rest) = whole.cut(:row, shape(2, 3), 10)
  (upper, lower) = rest.cut(:column, shape(3, 2), 10)

  expect whole.numbers() == [0, 0, 300, 210]
  expect portrait.numbers() == [0, 0, 140, 210]
  expect upper.numbers() == [150, 0, 150, 100]
  expect lower.numbers() == [150, 110, 150, 100]
}

test "a shape grows until it meets two edges, and the rest is shared evenly" {
  zero = Integer.from_int(0)
  room = Rect { x: zero, y: zero, size: Extent.of(Sides { width: 300, height: 300 }) }
  expect room.center(shape(3, 2).largest_in(room.size)).numbers() == [0, 50, 300, 200]
  expect room.center(shape(1, 4).largest_in(room.size)).numbers() == [112.5, 0, 75, 300]
}
