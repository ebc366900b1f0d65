// Lists that the command has to read as they were meant.
import server/scenarios { write_file }
import /src/main { rows_of, with_tool }

test "a list is read from a file, with its comments and line endings" with scenarios {
  with_tool(() => {
    write_file("list.txt", "# Church\r\nkiss 4000x4000 *  # hers\r\nguests 2:1\r\n")
    expect rows_of("list.txt --page 300x100 --gap 0 --pages 1", "") == [
      "=== Layout 1: score 22.2 ===",
      "Page 1",
      "1* kiss 116 2/3 0 66 2/3 66 2/3",
      "2 guests 116 2/3 66 2/3 66 2/3 33 1/3",
      "Leftover margin: left 116 2/3, right 116 2/3, top 0, bottom 0",
      "=== Layout 2: score 71.9, but a favorite is the smallest picture ===",
      "Page 1",
      "1* kiss 0 0 100 100",
      "2 guests 100 0 200 100",
      "Leftover margin: left 0, right 0, top 0, bottom 0",
    ]
  })
}

test "names and comments that only resemble a mistake are still read" with scenarios {
  list = """
    #1 Getting ready
    #rings 3:2
    Max 2 3:2
    together at last 2:3
    favorite-aunt 16:10
    (16:30) toast 1:1
    table #5 4:5
    """
  with_tool(() => {
    expect rows_of("--page 300x300 --gap 5 --top 1", list) == [
      "=== Layout 1: score 76.8 ===",
      "Page 1, left of the fold",
      "1 Max 2 0 11 39/56 125 5/14 83 4/7",
      "2 together at last 0 100 15/56 125 5/14 188 1/28",
      "3 favorite-aunt 130 5/14 11 39/56 167 1/7 104 13/28",
      "4 (16:30) toast 130 5/14 121 9/56 167 1/7 167 1/7",
      "Leftover margin: left 0, right 2 1/2, top 11 39/56, bottom 11 39/56",
      "Page 2, right of the fold",
      "5 table #5 31 1/4 0 240 300",
      "Leftover margin: left 31 1/4, right 28 3/4, top 0, bottom 0",
    ]
  })
}
