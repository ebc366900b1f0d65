// How the command shares the photos over pages, without directions and with them.
import server/scenarios
import /src/main { output_of, rows_of, with_tool }

test "there's a spread for every ten photos, unless there's only one photo" with scenarios {
  with_tool(() => {
    for (count, pages) in [(1, 1), (2, 2), (10, 2), (11, 4)] {
      output = output_of("--page 30x30 --gap 1 --top 1", "3:2\n".repeat(count))
      expect output.count("Leftover margin") == pages
    }
  })
}

test "specks are shared evenly, and the first pages get the extra ones" with scenarios {
  list = "a 1:1 max=0.000001\nb 1:1 max=0.000001\nc 1:1 max=0.000001\n"
  with_tool(() => {
    expect rows_of("--page 3000x9000 --gap 5000 --pages 2", list) == [
      "=== Layout 1: score 0.0 ===",
      "Page 1, left of the fold",
      "1 a 249 1999999/2000000 1999 999999/1000000 1/1000000 1/1000000",
      "2 b 249 1999999/2000000 7000 1/1000000 1/1000000",
      "Leftover margin: left 249 1999999/2000000, right 2749 1999999/2000000, "
        + "top 1999 999999/1000000, bottom 1999 999999/1000000",
      "Page 2, right of the fold",
      "3 c 2749 1999999/2000000 4499 1999999/2000000 1/1000000 1/1000000",
      "Leftover margin: left 2749 1999999/2000000, right 249 1999999/2000000, "
        + "top 4499 1999999/2000000, bottom 4499 1999999/2000000",
    ]
  })
}

test "a new page starts at the next photo" with scenarios {
  list = """
    dress 2:3
    New Page  # the morning
    shoes 1:1
    mirror 3:2
    aisle 4:5
    vows 3:2 favorite
    """
  with_tool(() => {
    expect rows_of("--page 300x300 --gap 4 --margin 10 --top 2", list) == [
      "=== Layout 1: score 70.2 ===",
      "Page 1, left of the fold",
      "1 dress 56 2/3 10 186 2/3 280",
      "Leftover margin: left 56 2/3, right 56 2/3, top 10, bottom 10",
      "Page 2, right of the fold",
      "2 shoes 10 13 5/11 82 14/33 82 14/33",
      "3 mirror 96 14/33 13 5/11 123 7/11 82 14/33",
      "4 aisle 224 2/33 13 5/11 65 31/33 82 14/33",
      "5* vows 10 99 29/33 280 186 2/3",
      "Leftover margin: left 10, right 10, top 13 5/11, bottom 13 5/11",
      "=== Layout 2: score 66.1 ===",
      "Page 1, left of the fold",
      "1 dress 56 2/3 10 186 2/3 280",
      "Leftover margin: left 56 2/3, right 56 2/3, top 10, bottom 10",
      "Page 2, right of the fold",
      "2 shoes 10 32 4/5 110 2/5 110 2/5",
      "3 mirror 124 2/5 32 4/5 165 3/5 110 2/5",
      "4 aisle 10 147 1/5 96 120",
      "5* vows 110 147 1/5 180 120",
      "Leftover margin: left 10, right 10, top 32 4/5, bottom 32 4/5",
    ]
  })
}

test "a new spread starts on an odd page" with scenarios {
  list = """
    new spread
    dress 2:3
    shoes 3:2
    mirror 4:5
    new spread
    aisle 16:9
    vows 3:2 favorite
    """
  with_tool(() => {
    expect rows_of("--page 300x300 --gap 4 --margin 10 --top 1", list) == [
      "=== Layout 1: score 57.0 ===",
      "Page 1, left of the fold",
      "1 dress 56 2/3 10 186 2/3 280",
      "Leftover margin: left 56 2/3, right 56 2/3, top 10, bottom 10",
      "Page 2, right of the fold",
      "2 shoes 78 10 144 96",
      "3 mirror 78 110 144 180",
      "Leftover margin: left 78, right 78, top 10, bottom 10",
      "Page 3, left of the fold",
      "4 aisle 10 71 1/4 280 157 1/2",
      "Leftover margin: left 10, right 10, top 71 1/4, bottom 71 1/4",
      "Page 4, right of the fold",
      "5* vows 10 56 2/3 280 186 2/3",
      "Leftover margin: left 10, right 10, top 56 2/3, bottom 56 2/3",
    ]
  })
}

test "photos that go together share a page, and may share it with others" with scenarios {
  list = """
    rings 3:2
    together 3
    menu 16:9
    cake 2:3
    toast 4:5
    dance 3:2
    """
  with_tool(() => {
    expect rows_of("--page 300x300 --gap 4 --margin 10 --top 1", list) == [
      "=== Layout 1: score 75.0 ===",
      "Page 1, left of the fold",
      "1 rings 10 56 2/3 280 186 2/3",
      "Leftover margin: left 10, right 10, top 56 2/3, bottom 56 2/3",
      "Page 2, right of the fold",
      "2 menu 10 10 345/382 132 180/191 74 149/191",
      "3 cake 10 89 261/382 132 180/191 199 79/191",
      "4 toast 146 180/191 10 345/382 143 11/191 178 157/191",
      "5 dance 146 180/191 193 277/382 143 11/191 95 71/191",
      "Leftover margin: left 10, right 10, top 10 345/382, bottom 10 345/382",
    ]
  })
}

test "a photo keeps its own page, though that makes a favorite the smallest" with scenarios {
  list = """
    own page
    phone 2:3 favorite max=120
    own page 2
    aisle 1:1
    vows 3:2
    own page
    kiss 4:5
    guests 3:2
    """
  with_tool(() => {
    expect rows_of("--page 300x300 --gap 4 --margin 10 --pages 4 --top 1", list) == [
      "=== Layout 1: score 37.3, but a favorite is the smallest picture ===",
      "Page 1, left of the fold",
      "1* phone 110 90 80 120",
      "Leftover margin: left 110, right 110, top 90, bottom 90",
      "Page 2, right of the fold",
      "2 aisle 67 1/5 10 165 3/5 165 3/5",
      "3 vows 67 1/5 179 3/5 165 3/5 110 2/5",
      "Leftover margin: left 67 1/5, right 67 1/5, top 10, bottom 10",
      "Page 3, left of the fold",
      "4 kiss 38 10 224 280",
      "Leftover margin: left 38, right 38, top 10, bottom 10",
      "Page 4, right of the fold",
      "5 guests 10 56 2/3 280 186 2/3",
      "Leftover margin: left 10, right 10, top 56 2/3, bottom 56 2/3",
    ]
  })
}

test "a page break may be far from an even share" with scenarios {
  list = """
    own page 6
    a 2:3
    b 3:2
    c 4:5
    d 16:9
    e 1:1
    f 3:2 favorite
    g 3:2
    h 2:3
    i 3:2
    j 1:1
    k 2:3
    l 3:2
    """
  with_tool(() => {
    expect rows_of("--page 300x300 --gap 4 --margin 10 --pages 7 --top 1", list) == [
      "=== Layout 1: score 60.9 ===",
      "Page 1, left of the fold",
      "1 a 10 4998/9181 10 110 6338/9181 166 326/9181",
      "2 b 125 2155/9181 10 104 4516/9181 69 6071/9181",
      "3 c 233 6671/9181 10 55 6693/9181 69 6071/9181",
      "4 d 125 2155/9181 83 6071/9181 164 2028/9181 92 3436/9181",
      "5 e 10 4998/9181 180 326/9181 109 8855/9181 109 8855/9181",
      "6* f 124 4672/9181 180 326/9181 164 8692/9181 109 8855/9181",
      "Leftover margin: left 10 4998/9181, right 10 4998/9181, top 10, bottom 10",
      "Page 2, right of the fold",
      "7 g 10 56 2/3 280 186 2/3",
      "Leftover margin: left 10, right 10, top 56 2/3, bottom 56 2/3",
      "Page 3, left of the fold",
      "8 h 56 2/3 10 186 2/3 280",
      "Leftover margin: left 56 2/3, right 56 2/3, top 10, bottom 10",
      "Page 4, right of the fold",
      "9 i 10 56 2/3 280 186 2/3",
      "Leftover margin: left 10, right 10, top 56 2/3, bottom 56 2/3",
      "Page 5, left of the fold",
      "10 j 10 10 280 280",
      "Leftover margin: left 10, right 10, top 10, bottom 10",
      "Page 6, right of the fold",
      "11 k 56 2/3 10 186 2/3 280",
      "Leftover margin: left 56 2/3, right 56 2/3, top 10, bottom 10",
      "Page 7, left of the fold",
      "12 l 10 56 2/3 280 186 2/3",
      "Leftover margin: left 10, right 10, top 56 2/3, bottom 56 2/3",
    ]
  })
}
