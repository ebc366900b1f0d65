// What --decimals does.
import server/scenarios
import /src/main { output_of, rows_of, with_tool }

test "lengths can be rounded, and margins asked for" with scenarios {
  with_tool(() => {
    output = output_of("--page 12x8.5 --gap 0.125 --margin 1 --decimals 2", "3:2\n2:3 max=5")
    expect output.contains("\n1      1.13  1.00   9.75    6.50\n")
    expect output.ends_with("Leftover margin: left 4.33, right 4.33, top 1.75, bottom 1.75\n")
  })
}

test "a rounded length doesn't pass its limit" with scenarios {
  (places, row) =
    each((0, "1      100  116    100      68"), (1, "1      99.7  116.5  100.6    67.0"))
  with_tool(() => {
    output = output_of("--page 300x300 --gap 5 --decimals {places}", "3:2 max=100.6")
    expect output.lines().has(row)
  })
}

test "a width between rounded edges is cut to the limit, and x stays" with scenarios {
  with_tool(() => {
    expect rows_of("--page 301x300 --gap 5 --top 1 --decimals 0", "rings 3:2 max=100.6\n") == [
      "=== Layout 1: score 7.5 ===",
      "Page 1",
      "1 rings 100 116 100 68",
      "Leftover margin: left 100, right 100, top 116, bottom 116",
    ]
  })
}

test "rounding doesn't lay a photo across the fold" with scenarios {
  (list, sizes, row) = each(
    ("1:1\n1:1\n1:1\n1:1", "--page 301x151 --gap 0", "2      151  0    150     151"),
    ("3:2\n3:2", "--page 12.75x10 --gap 0.125", "1      0  1     12       8"),
  )
  with_tool(() => {
    expect output_of("{sizes} --top 1 --decimals 0", list).lines().has(row)
  })
}

test "a rounded photo stays on a page whose width the places can't express" with scenarios {
  args = "--page 12.75x10 --gap 0.125 --top 1 --decimals 0"
  with_tool(() => {
    expect rows_of(args, "aisle 3:2\nvows 3:2\n") == [
      "=== Layout 1: score 84.6 ===",
      "Page 1, left of the fold",
      "1 aisle 0 1 12 8",
      "Leftover margin: left 0, right 0, top 1, bottom 1",
      "Page 2, right of the fold",
      "2 vows 0 1 12 8",
      "Leftover margin: left 0, right 0, top 1, bottom 1",
    ]
  })
}

test "edges that line up across the fold still do when they're rounded" with scenarios {
  args = "--page 350x250 --gap 5 --margin 10 --top 1 --level 15 --decimals 0"
  with_tool(() => {
    expect rows_of(args, "16:9\n16:9\n16:9\n1:1\n") == [
      "=== Layout 1: score 69.6 ===",
      "Page 1, left of the fold",
      "1 20 38 310 174",
      "Leftover margin: left 20, right 20, top 38, bottom 38",
      "Page 2, right of the fold",
      "2 10 38 151 85",
      "3 10 128 151 84",
      "4 166 38 174 174",
      "Leftover margin: left 10, right 10, top 38, bottom 38",
    ]
  })
}

test "a gap that the places can express stays exact" with scenarios {
  args = "--page 300x300 --gap 4.5 --margin 12 --pages 1 --top 1 --decimals 1"
  with_tool(() => {
    expect rows_of(args, "arrival 3:2\nbouquet 2:3\naisle 16:9\nvows 3:2 favorite\n") == [
      "=== Layout 1: score 81.9 ===",
      "Page 1",
      "1 arrival 12.0 21.9 101.5 67.7",
      "2 bouquet 118.0 21.9 45.2 67.7",
      "3 aisle 167.7 21.9 120.3 67.7",
      "4* vows 12.0 94.1 276.0 184.0",
      "Leftover margin: left 12.0, right 12.0, top 21.9, bottom 21.9",
    ]
  })
}
