// The plain grids that contact sheets get.
import server/scenarios
import /src/main { rows_of, with_tool }

test "a contact sheet gets its plain grid" with scenarios {
  (count, gap, score, side) = each((49, 12, "76.0", "32 4/7"), (121, 10, "66.7", "18 2/11"))
  with_tool(() => {
    rows = rows_of("--page 300x300 --gap {gap} --pages 1 --top 1", "1:1\n".repeat(count))
    expect rows[0] == "=== Layout 1: score {score} ==="
    expect rows.count(row => row.ends_with(" {side} {side}")) == count
  })
}

test "a contact sheet gets its grid among other pages" with scenarios {
  list = "3:2 max=100\nown page 49\n7:7\n{"1:1\n".repeat(48)}2:3"
  with_tool(() => {
    rows = rows_of("--page 320x320 --gap 12 --margin 10 --top 1", list)
    expect rows.count(row => row.ends_with(" 32 4/7 32 4/7")) == 49
  })
}
