// What --level does.
import server/scenarios
import /src/main { output_of, rows_of, with_tool }

test "a leveled block keeps its rows and columns, and --level 0 changes nothing" with scenarios {
  list = """
    arrival 3:2
    bouquet 2:3
    aisle 16:9
    new page
    rings 1:1
    confetti 4:5
    guests 2:1
    """
  with_tool(() => {
    expect rows_of("--page 280x320 --gap 5 --margin 10 --pages 2 --top 1 --level 15", list) == [
      "=== Layout 1: score 85.2 ===",
      "Page 1, left of the fold",
      "1 arrival 12 111/142 21 2/3 254 31/71 169 133/213",
      "2 bouquet 12 111/142 196 62/213 68 2/71 102 3/71",
      "3 aisle 85 115/142 196 62/213 181 29/71 102 3/71",
      "Leftover margin: left 12 111/142, right 12 111/142, top 21 2/3, bottom 21 2/3",
      "Page 2, right of the fold",
      "4 rings 10 21 2/3 141 2/3 141 2/3",
      "5 confetti 156 2/3 21 2/3 113 1/3 141 2/3",
      "6 guests 10 168 1/3 260 130",
      "Leftover margin: left 10, right 10, top 21 2/3, bottom 21 2/3",
    ]

    expect rows_of("--page 300x300 --gap 5 --margin 10 --pages 2 --top 1 --level 0", list) == [
      "=== Layout 1: score 89.3 ===",
      "Page 1, left of the fold",
      "1 arrival 14 128/213 10 184 1/71 122 48/71",
      "2 bouquet 203 131/213 10 81 167/213 122 48/71",
      "3 aisle 14 128/213 137 48/71 270 170/213 152 23/71",
      "Leftover margin: left 14 128/213, right 14 128/213, top 10, bottom 10",
      "Page 2, right of the fold",
      "4 rings 18 8/19 10 143 8/19 143 8/19",
      "5 confetti 166 16/19 10 114 14/19 143 8/19",
      "6 guests 18 8/19 158 8/19 263 3/19 131 11/19",
      "Leftover margin: left 18 8/19, right 18 8/19, top 10, bottom 10",
    ]
  })
}

test "a step of exactly --level is leveled, and a larger one isn't" with scenarios {
  list = """
    aisle 3:2
    vows 10:7
    """
  with_tool(() => {
    expect rows_of("--page 320x300 --gap 5 --margin 10 --pages 2 --top 1 --level 10", list) == [
      "=== Layout 1: score 73.2 ===",
      "Page 1, left of the fold",
      "1 aisle 10 50 300 200",
      "Leftover margin: left 10, right 10, top 50, bottom 50",
      "Page 2, right of the fold",
      "2 vows 17 1/7 50 285 5/7 200",
      "Leftover margin: left 17 1/7, right 17 1/7, top 50, bottom 50",
    ]

    expect rows_of("--page 320x300 --gap 5 --margin 10 --pages 2 --top 1 --level 9.999999", list)
      == [
        "=== Layout 1: score 73.2 ===",
        "Page 1, left of the fold",
        "1 aisle 10 50 300 200",
        "Leftover margin: left 10, right 10, top 50, bottom 50",
        "Page 2, right of the fold",
        "2 vows 10 45 300 210",
        "Leftover margin: left 10, right 10, top 45, bottom 45",
      ]
  })
}

test "each spread is leveled by itself, and the last odd page is left alone" with scenarios {
  list = """
    dress 2:1
    veil 3:2
    new spread
    vows 4:3
    own page
    kiss 10:7 favorite
    together 2
    cake 2:3
    toast 4:5
    """
  with_tool(() => {
    expect rows_of("--page 320x300 --gap 6 --margin 10 --pages 5 --top 1 --level 20", list) == [
      "=== Layout 1: score 67.2 ===",
      "Page 1, left of the fold",
      "1 dress 10 75 300 150",
      "Leftover margin: left 10, right 10, top 75, bottom 75",
      "Page 2, right of the fold",
      "2 veil 10 50 300 200",
      "Leftover margin: left 10, right 10, top 50, bottom 50",
      "Page 3, left of the fold",
      "3 vows 20 45 280 210",
      "Leftover margin: left 20, right 20, top 45, bottom 45",
      "Page 4, right of the fold",
      "4* kiss 10 45 300 210",
      "Leftover margin: left 10, right 10, top 45, bottom 45",
      "Page 5, left of the fold",
      "5 cake 10 49 17/22 133 7/11 200 5/11",
      "6 toast 149 7/11 49 17/22 160 4/11 200 5/11",
      "Leftover margin: left 10, right 10, top 49 17/22, bottom 49 17/22",
    ]
  })
}

test "a spread is left alone if leveling would leave a photo no room" with scenarios {
  list = "own page\nstamp 3:2 max=7.5\naisle 3:2\nvows 16:9\n"
  with_tool(() => {
    expect rows_of("--page 300x300 --gap 5 --top 1 --level 300", list) == [
      "=== Layout 1: score 3.3 ===",
      "Page 1, left of the fold",
      "1 stamp 145 147 1/2 7 1/2 5",
      "Leftover margin: left 145, right 147 1/2, top 147 1/2, bottom 147 1/2",
      "Page 2, right of the fold",
      "2 aisle 31 1/4 0 240 160",
      "3 vows 31 1/4 165 240 135",
      "Leftover margin: left 31 1/4, right 28 3/4, top 0, bottom 0",
    ]
  })
}

test "every layout is leveled, and keeps its score" with scenarios {
  list = """
    own page
    rings 1:1 max=250
    aisle 3:2
    bouquet 2:3
    vows 16:9 favorite
    """
  with_tool(() => {
    expect rows_of("--page 300x300 --gap 4 --margin 0 --pages 2 --top 2 --level 60", list) == [
      "=== Layout 1: score 76.3 ===",
      "Page 1, left of the fold",
      "1 rings 24 25 250 250",
      "Leftover margin: left 24, right 26, top 25, bottom 25",
      "Page 2, right of the fold",
      "2 aisle 29 70/71 25 164 56/71 109 61/71",
      "3 bouquet 198 55/71 25 73 17/71 109 61/71",
      "4* vows 29 70/71 138 61/71 242 2/71 136 10/71",
      "Leftover margin: left 29 70/71, right 27 70/71, top 25, bottom 25",
      "=== Layout 2: score 65.2 ===",
      "Page 1, left of the fold",
      "1 rings 24 25 250 250",
      "Leftover margin: left 24, right 26, top 25, bottom 25",
      "Page 2, right of the fold",
      "2 aisle 35 64/71 25 230 14/71 153 33/71",
      "3 bouquet 35 64/71 182 33/71 61 49/71 92 38/71",
      "4* vows 101 42/71 182 33/71 164 36/71 92 38/71",
      "Leftover margin: left 35 64/71, right 33 64/71, top 25, bottom 25",
    ]
  })
}

test "exact heights are compared, and rounded afterwards" with scenarios {
  list = """
    aisle 3:2
    vows 3000:2104
    toast 3000:2096
    dance 3000:2004
    """
  args = "--page 320x300 --gap 5 --margin 10 --pages 4 --top 1 --decimals 0 --level 10"
  with_tool(() => {
    expect rows_of(args, list) == [
      "=== Layout 1: score 73.2 ===",
      "Page 1, left of the fold",
      "1 aisle 10 50 300 200",
      "Leftover margin: left 10, right 10, top 50, bottom 50",
      "Page 2, right of the fold",
      "2 vows 10 45 300 210",
      "Leftover margin: left 10, right 10, top 45, bottom 45",
      "Page 3, left of the fold",
      "3 toast 17 50 286 200",
      "Leftover margin: left 17, right 17, top 50, bottom 50",
      "Page 4, right of the fold",
      "4 dance 10 50 300 200",
      "Leftover margin: left 10, right 10, top 50, bottom 50",
    ]
  })
}

test "the drawing shows the leveled pages" with scenarios {
  with_tool(() => {
    output = output_of("--page 320x300 --gap 5 --margin 10 --level 10", "3:2\n10:7")
    drawing = """
      ╔══════════════════════════════════════╤══════════════════════════════════════╗
      ║                                      ┊                                      ║
      ║                                      ┊                                      ║
      ║                                      ┊                                      ║
      ║ ┌──────────────────────────────────┐ ┊  ┌────────────────────────────────┐  ║
      ║ │                                  │ ┊  │                                │  ║
      ║ │                                  │ ┊  │                                │  ║
      ║ │                                  │ ┊  │                                │  ║
      ║ │                                  │ ┊  │                                │  ║
      ║ │                1                 │ ┊  │               2                │  ║
      ║ │                                  │ ┊  │                                │  ║
      ║ │                                  │ ┊  │                                │  ║
      ║ │                                  │ ┊  │                                │  ║
      ║ │                                  │ ┊  │                                │  ║
      ║ │                                  │ ┊  │                                │  ║
      ║ └──────────────────────────────────┘ ┊  └────────────────────────────────┘  ║
      ║                                      ┊                                      ║
      ║                                      ┊                                      ║
      ║                                      ┊                                      ║
      ╚══════════════════════════════════════╧══════════════════════════════════════╝
      """
    expect output.contains(drawing)
  })
}

test "the heading warns if leveling makes a favorite the smallest" with scenarios {
  with_tool(() => {
    (args, list) = ("--page 320x300 --gap 5 --margin 10", "3:2\n10:7 favorite")
    heading = rows_of(args, list)[0].trim_suffix(" ===")
    expect rows_of("{args} --level 10", list)[0]
      == "{heading}, but a favorite is the smallest picture ==="
    expect rows_of("{args} --level 10", list) == [
      "=== Layout 1: score 70.2, but a favorite is the smallest picture ===",
      "Page 1, left of the fold",
      "1 10 50 300 200",
      "Leftover margin: left 10, right 10, top 50, bottom 50",
      "Page 2, right of the fold",
      "2* 17 1/7 50 285 5/7 200",
      "Leftover margin: left 17 1/7, right 17 1/7, top 50, bottom 50",
    ]
  })
}
