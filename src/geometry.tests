import ./helpers { numbers }
import ./measure { Positive }

fn shape(width: Positive, height: Positive) -> Shape { Shape.of(Sides { width, height }) }

test "a portrait beside two stacked landscapes" {
  stack = Flow.column.join(shape(3, 2), shape(3, 2), 10)
  all = Flow.row.join(shape(2, 3), stack, 10)
  size = all.as_tall_as(Extent.of(Sides { width: 1, height: 210 }))
  whole = Rect { x: Integer.from_int(0), y: Integer.from_int(0), size }
  (portrait, rest) = whole.cut(:row, shape(2, 3), 10)
  (upper, lower) = rest.cut(:column, shape(3, 2), 10)

  expect numbers(whole) == [0, 0, 300, 210]
  expect numbers(portrait) == [0, 0, 140, 210]
  expect numbers(upper) == [150, 0, 150, 100]
  expect numbers(lower) == [150, 110, 150, 100]
}

test "a shape grows until it meets two edges, and the rest is shared evenly" {
  zero = Integer.from_int(0)
  room = Rect { x: zero, y: zero, size: Extent.of(Sides { width: 300, height: 300 }) }
  expect numbers(room.center(shape(3, 2).largest_in(room.size))) == [0, 50, 300, 200]
  expect numbers(room.center(shape(1, 4).largest_in(room.size))) == [112.5, 0, 75, 300]
}
