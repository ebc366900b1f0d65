import big { Integer }
import ./helpers { numbers }
import ./measure { Number, Positive }

// Solves a photo beside a stack of two, in a frame of 300 by 300.
fn stack_page(list: Str, gap: Spacing) -> Page? {
  zero = Integer.from_int(0)
  frame = Rect { x: zero, y: zero, size: Extent.of(Sides { width: 300, height: 300 }) }
  nest = Nest.pair(:row, 1, :photo, :pair(:column, 1, :photo, :photo))
  solve(nest, photos.read_list(list).story, frame, gap)
}

fn beside_stack(list: Str, gap: Spacing) -> List<List<Number>>? {
  page = try stack_page(list, gap)
  page.pictures.map(picture => numbers(picture.rect))
}

test "the photos fill the frame one way, and are centered the other" {
  expect beside_stack("2:3\n3:2\n3:2", 10)
    == [[0, 45, 140, 210], [150, 45, 150, 100], [150, 155, 150, 100]]
}

test "one photo's limit shrinks the others with it, but not the gaps" {
  list = each("2:3\n3:2\n3:2 max=60", "2:3 max=90\n3:2 max=61\n3:2")
  expect beside_stack(list, 10) == [[85, 105, 60, 90], [155, 105, 60, 40], [155, 155, 60, 40]]
}

test "limits beyond the frame change nothing" {
  expect beside_stack("2:3 max=900\n3:2 max=900\n3:2 max=900", 10)
    == beside_stack("2:3\n3:2\n3:2", 10)
}

test "there's no solution if the gap takes all of the stack's height" {
  expect beside_stack("2:3 max=10\n3:2\n3:2", 10) is none
  expect beside_stack("2:3\n3:2\n3:2", 180) is none
}

// Shrinks a page that's 210 tall, with gaps of 10.
fn shrunk(height: Positive) -> List<List<Number>>? {
  tall = stack_page("2:3\n3:2\n3:2", 10) else panic("it fits")
  page = try tall.shrunk_to(Extent.of(Sides { width: 1, height }))
  page.pictures.map(picture => numbers(picture.rect))
}

test "a page shrinks to a height, and keeps its rows, columns, gaps and center" {
  expect shrunk(90) == [[85, 105, 60, 90], [155, 105, 60, 40], [155, 155, 60, 40]]
  expect shrunk(210) == beside_stack("2:3\n3:2\n3:2", 10)
}

test "a page can't shrink to the height of its gaps" {
  expect shrunk(each(10, 9.999999, 1)) is none
}
