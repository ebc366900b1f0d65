import ./helpers { numbers }

const spread = Album { page: Sides { width: 300, height: 200 }, page_count: 2, gap: 5 }

test "half a gap is kept clear at the fold, if there is one" {
  expect numbers(spread.frame(spread.side(0))) == [0, 0, 297.5, 200]
  expect numbers(spread.frame(spread.side(1))) == [2.5, 0, 297.5, 200]

  single = Album { ..spread, page_count: 1 }
  expect numbers(single.frame(single.side(0))) == [0, 0, 300, 200]
}

test "odd pages are left of the fold, to the end of the album" {
  sides = List.filled_by(5, index => Album { ..spread, page_count: 5 }.side(index))
  expect sides == [:left, :right, :left, :right, :left]
}

test "a wider margin takes the place of that half gap" {
  expect numbers(Album { ..spread, margin: 10 }.frame(each(Side.all))) == [10, 10, 280, 180]
}

test "margins or a gap may leave no room" {
  expect Album { ..spread, margin: 99.999999 }.has_room()
  expect not Album { ..spread, margin: 100 }.has_room()
  expect not Album { ..spread, gap: 600 }.has_room()
}

test "the longest strip goes the longer way, and needs some room besides its gaps" {
  expect spread.longest_strip(1000) == 60
  expect Album { ..spread, page: Sides { width: 20, height: 50 } }.longest_strip(1000) == 10
  expect Album { ..spread, gap: 0 }.longest_strip(1000) == 1000
}
