import big { Integer }
import ./helpers { numbers }
import ./measure { Number }

// Solves a photo beside a stack of two, in a frame of 300 by 300.
fn beside_stack(list: Str, gap: Spacing) -> List<List<Number>>? {
  zero = Integer.from_int(0)
  frame = Rect { x: zero, y: zero, size: Extent.of(Sides { width: 300, height: 300 }) }
  nest = Nest.pair(:row, 1, :photo, :pair(:column, 1, :photo, :photo))
  page = try solve(nest, photos.read_list(list).story, frame, gap)
  page.pictures.map(picture => numbers(picture.rect))
}

test "the photos fill the frame one way, and are centered the other" {
  expect beside_stack("2:3\n3:2\n3:2", 10)
    == [[0, 45, 140, 210], [150, 45, 150, 100], [150, 155, 150, 100]]
}

test "one photo's limit shrinks the others with it, but not the gaps" {
  list = each("2:3\n3:2\n3:2 max=60", "2:3 max=90\n3:2 max=61\n3:2")
  expect beside_stack(list, 10) == [[85, 105, 60, 90], [155, 105, 60, 40], [155, 155, 60, 40]]
}

test "limits beyond the frame change nothing" {
  expect beside_stack("2:3 max=900\n3:2 max=900\n3:2 max=900", 10)
    == beside_stack("2:3\n3:2\n3:2", 10)
}

test "there's no solution if the gap takes all of the stack's height" {
  expect beside_stack("2:3 max=10\n3:2\n3:2", 10) is none
  expect beside_stack("2:3\n3:2\n3:2", 180) is none
}
