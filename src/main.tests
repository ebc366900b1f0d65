// These tests run the real main on a simulated machine.
import server/scenarios { CommandResult, run_command, write_file }

fn with_tool(scene: fn()) { scenarios.run(main, autostart: false, scene) }

fn refusal(message: Str) -> CommandResult {
  CommandResult { exit_code: 2, stderr: "album: {message}\n" }
}

test "a list that can't be used is refused" with scenarios {
  with_tool(() => {
    write_file("latin1", [0xe9])
    expect run_command("latin1 --page 30x20 --gap 1") == refusal("the list of photos isn't UTF-8")
    expect run_command("missing --page 30x20 --gap 1")
      == refusal("\"missing\": no such file or folder")
    expect run_command("--page 30x20 --gap 1", input: "# Church\n")
      == refusal("the list has no photos")
    expect run_command("- --page 30x20 --gap 1", input: "3:2\n3:2 max=1 max=2")
      == refusal("line 2: max= is given twice")
  })
}

test "one page is drawn, and printed as exact rectangles" with scenarios {
  with_tool(() => {
    list = "first kiss 2:3 favorite\nrings 3:2\n3:2"
    expect run_command("--page 300x220 --gap 5 --pages 1 --top 1", input: list) == CommandResult {
      stdout: """
        === Layout 1: score 94.0 ===

        ╔══════════════════════════════════════╗
        ║┌────────────────┐┌──────────────────┐║
        ║│                ││                  │║
        ║│                ││                  │║
        ║│                ││        2         │║
        ║│                ││                  │║
        ║│                ││                  │║
        ║│       1*       │└──────────────────┘║
        ║│                │┌──────────────────┐║
        ║│                ││                  │║
        ║│                ││                  │║
        ║│                ││        3         │║
        ║│                ││                  │║
        ║│                ││                  │║
        ║└────────────────┘└──────────────────┘║
        ╚══════════════════════════════════════╝

        Page 1
        photo          x          y        width      height
        1* first kiss  0          4 19/34  140 10/17  210 15/17
        2 rings        145 10/17  4 19/34  154 7/17   102 16/17
        3              145 10/17  112 1/2  154 7/17   102 16/17
        Leftover margin: left 0, right 0, top 4 19/34, bottom 4 19/34

        """,
    }
  })
}

test "lengths can be rounded, and margins asked for" with scenarios {
  with_tool(() => {
    output = run_command(
      "--page 12x8.5 --gap 0.125 --margin 1 --decimals 2",
      input: "3:2\n2:3 max=5",
    ).stdout
    expect output.contains("\n1      1.13  1.00   9.75    6.50\n")
    expect output.ends_with("Leftover margin: left 4.33, right 4.33, top 1.75, bottom 1.75\n")
  })
}

test "a rounded length doesn't pass its limit" with scenarios {
  (places, row) =
    each((0, "1      100  116    100      68"), (1, "1      99.7  116.5  100.6    67.0"))
  with_tool(() => {
    output =
      run_command("--page 300x300 --gap 5 --decimals {places}", input: "3:2 max=100.6").stdout
    expect output.lines().has(row)
  })
}

test "rounding doesn't lay a photo across the fold" with scenarios {
  (list, sizes, row) = each(
    ("1:1\n1:1\n1:1\n1:1", "--page 301x151 --gap 0", "2      151  0    150     151"),
    ("3:2\n3:2", "--page 12.75x10 --gap 0.125", "1      0  1     12       8"),
  )
  with_tool(() => {
    expect run_command("{sizes} --top 1 --decimals 0", input: list).stdout.lines().has(row)
  })
}

test "there's a spread for every ten photos, unless there's only one photo" with scenarios {
  with_tool(() => {
    for (count, pages) in [(1, 1), (2, 2), (10, 2), (11, 4)] {
      output = run_command("--page 30x30 --gap 1 --top 1", input: "3:2\n".repeat(count)).stdout
      expect output.count("Leftover margin") == pages
    }
  })
}

test "each spread is drawn above its own pages, with the fold between them" with scenarios {
  with_tool(() => {
    output = run_command("--page 30x5 --gap 1 --pages 5 --top 1", input: "3:2\n".repeat(5)).stdout
    outline = output.lines().filter_map(line => {
      if line.starts_with("Page") { return "{line}" }
      if not line.contains("│") { return none }
      line.char_list().filter(cell => cell.is_digit() or cell == '┊').map(cell => "{cell}").join("")
    })

    expect outline == [
      "1┊2",
      "Page 1, left of the fold",
      "Page 2, right of the fold",
      "3┊4",
      "Page 3, left of the fold",
      "Page 4, right of the fold",
      "5",
      "Page 5, left of the fold",
    ]
  })
}

test "a full page ranks second if its favorite is the smallest" with scenarios {
  with_tool(() => {
    output = run_command("--page 300x100 --gap 0 --pages 1", input: "1:1 *\n2:1").stdout
    expect output.lines().filter(line => line.starts_with("===")) == [
      "=== Layout 1: score 22.2 ===",
      "=== Layout 2: score 71.9, but a favorite is the smallest picture ===",
    ]
  })
}

test "options that can't be met are refused" with scenarios {
  with_tool(() => {
    two = "3:2\n2:3"
    expect run_command("--page 30x20 --gap 1 --pages 3", input: two)
      == refusal("there are more pages than photos")
    expect run_command("--page 30x20 --gap 1 --margin 10", input: two)
      == refusal("the margin or the gap takes up the whole page")
    expect run_command("--page 30x20 --gap 30 --pages 1", input: two) == CommandResult {
      ..refusal("found no layout; try a smaller gap or more pages"),
      exit_code: 1,
    }

    for wrong in [
      "--page 30",
      "--page 0x20",
      "--page 3x2 --margin -1",
      "--page 3x2 --pages 0",
      "--page 3x2 --top 0",
    ] {
      expect run_command("--gap 1 {wrong}", input: two).exit_code == 2
    }
  })
}

// Returns the headings, and the rows of the tables, with single spaces.
fn rows_of(args: Str, list: Str) -> List<Text> {
  outcome = run_command("--page 300x300 --gap 4 --margin 10 {args}", input: list)
  expect outcome.exit_code == 0
  rows = outcome.stdout.lines().filter(line => {
    line.starts_with("===") or line.starts_with("Page") or (line.get(0) is some('1'..='9'))
  })

  rows.map(row => row.words().list().join(" "))
}

test "a new page starts at the next photo" with scenarios {
  list = """
    dress 2:3
    New Page  # the morning
    shoes 1:1
    mirror 3:2
    aisle 4:5
    vows 3:2 favorite
    """
  with_tool(() => {
    expect rows_of("--top 2", list) == [
      "=== Layout 1: score 70.2 ===",
      "Page 1, left of the fold",
      "1 dress 56 2/3 10 186 2/3 280",
      "Page 2, right of the fold",
      "2 shoes 10 13 5/11 82 14/33 82 14/33",
      "3 mirror 96 14/33 13 5/11 123 7/11 82 14/33",
      "4 aisle 224 2/33 13 5/11 65 31/33 82 14/33",
      "5* vows 10 99 29/33 280 186 2/3",
      "=== Layout 2: score 66.1 ===",
      "Page 1, left of the fold",
      "1 dress 56 2/3 10 186 2/3 280",
      "Page 2, right of the fold",
      "2 shoes 10 32 4/5 110 2/5 110 2/5",
      "3 mirror 124 2/5 32 4/5 165 3/5 110 2/5",
      "4 aisle 10 147 1/5 96 120",
      "5* vows 110 147 1/5 180 120",
    ]
  })
}

test "a new spread starts on an odd page" with scenarios {
  list = """
    new spread
    dress 2:3
    shoes 3:2
    mirror 4:5
    new spread
    aisle 16:9
    vows 3:2 favorite
    """
  with_tool(() => {
    expect rows_of("--top 1", list) == [
      "=== Layout 1: score 57.0 ===",
      "Page 1, left of the fold",
      "1 dress 56 2/3 10 186 2/3 280",
      "Page 2, right of the fold",
      "2 shoes 78 10 144 96",
      "3 mirror 78 110 144 180",
      "Page 3, left of the fold",
      "4 aisle 10 71 1/4 280 157 1/2",
      "Page 4, right of the fold",
      "5* vows 10 56 2/3 280 186 2/3",
    ]
  })
}

test "photos that go together share a page, and may share it with others" with scenarios {
  list = """
    rings 3:2
    together 3
    menu 16:9
    cake 2:3
    toast 4:5
    dance 3:2
    """
  with_tool(() => {
    expect rows_of("--top 1", list) == [
      "=== Layout 1: score 75.0 ===",
      "Page 1, left of the fold",
      "1 rings 10 56 2/3 280 186 2/3",
      "Page 2, right of the fold",
      "2 menu 10 10 345/382 132 180/191 74 149/191",
      "3 cake 10 89 261/382 132 180/191 199 79/191",
      "4 toast 146 180/191 10 345/382 143 11/191 178 157/191",
      "5 dance 146 180/191 193 277/382 143 11/191 95 71/191",
    ]
  })
}

test "a photo keeps its own page, though that makes a favorite the smallest" with scenarios {
  list = """
    own page
    phone 2:3 favorite max=120
    own page 2
    aisle 1:1
    vows 3:2
    own page
    kiss 4:5
    guests 3:2
    """
  with_tool(() => {
    expect rows_of("--pages 4 --top 1", list) == [
      "=== Layout 1: score 37.3, but a favorite is the smallest picture ===",
      "Page 1, left of the fold",
      "1* phone 110 90 80 120",
      "Page 2, right of the fold",
      "2 aisle 67 1/5 10 165 3/5 165 3/5",
      "3 vows 67 1/5 179 3/5 165 3/5 110 2/5",
      "Page 3, left of the fold",
      "4 kiss 38 10 224 280",
      "Page 4, right of the fold",
      "5 guests 10 56 2/3 280 186 2/3",
    ]
  })
}

test "a page break may be far from an even share" with scenarios {
  list = """
    own page 6
    a 2:3
    b 3:2
    c 4:5
    d 16:9
    e 1:1
    f 3:2 favorite
    g 3:2
    h 2:3
    i 3:2
    j 1:1
    k 2:3
    l 3:2
    """
  with_tool(() => {
    expect rows_of("--pages 7 --top 1", list) == [
      "=== Layout 1: score 60.9 ===",
      "Page 1, left of the fold",
      "1 a 10 4998/9181 10 110 6338/9181 166 326/9181",
      "2 b 125 2155/9181 10 104 4516/9181 69 6071/9181",
      "3 c 233 6671/9181 10 55 6693/9181 69 6071/9181",
      "4 d 125 2155/9181 83 6071/9181 164 2028/9181 92 3436/9181",
      "5 e 10 4998/9181 180 326/9181 109 8855/9181 109 8855/9181",
      "6* f 124 4672/9181 180 326/9181 164 8692/9181 109 8855/9181",
      "Page 2, right of the fold",
      "7 g 10 56 2/3 280 186 2/3",
      "Page 3, left of the fold",
      "8 h 56 2/3 10 186 2/3 280",
      "Page 4, right of the fold",
      "9 i 10 56 2/3 280 186 2/3",
      "Page 5, left of the fold",
      "10 j 10 10 280 280",
      "Page 6, right of the fold",
      "11 k 56 2/3 10 186 2/3 280",
      "Page 7, left of the fold",
      "12 l 10 56 2/3 280 186 2/3",
    ]
  })
}

test "directions that can't be obeyed are refused" with scenarios {
  (list, pages, message) = each(
    ("new page", "", "line 1: there are too few photos after this direction"),
    (
      "together 2\n3:2\nnew page\n3:2\nown page 2\n3:2",
      "",
      "line 5: there are too few photos after this direction",
    ),
    (
      "rings 1:1\ntogether 3\nmenu 2:3\ncake 2:3\nnew page\ntoast 3:2\n",
      "",
      "line 2: another direction demands a page break among these photos",
    ),
    (
      "dress 2:3\naisle 3:2\nnew spread\nown page\nvows 3:2\nnew spread\nkiss 2:3\nexit 3:2\n",
      "",
      "line 6: the photos before this new spread can't fill an even number of pages",
    ),
    (
      "dress 2:3\nshoes 3:2\nmirror 4:5\nveil 2:3\nnew spread\nkiss 3:2\n",
      "--pages 4",
      "the directions can't be obeyed on 4 pages; try --pages 5",
    ),
    ("3:2\nnew page\n3:2", "--pages 1", "the directions can't be obeyed on 1 page; try --pages 2"),
    ("new page\n3:2", "--pages 9", "the directions can't be obeyed on 9 pages; try --pages 1"),
  )
  with_tool(() => {
    expect run_command("--page 300x300 --gap 4 {pages}", input: list) == refusal(message)
  })
}

// Returns the headings, the rows of the tables and the leftover margins, with single spaces.
fn sizes_of(args: Str, list: Str) -> List<Text> {
  outcome = run_command(args, input: list)
  expect outcome.exit_code == 0
  rows = outcome.stdout.lines().filter(line => line.get(0) is some('=' | 'L' | '1'..='9'))
  rows.map(row => row.words().list().join(" "))
}

test "a leveled block keeps its rows and columns, and --level 0 changes nothing" with scenarios {
  list = """
    arrival 3:2
    bouquet 2:3
    aisle 16:9
    new page
    rings 1:1
    confetti 4:5
    guests 2:1
    """
  with_tool(() => {
    expect sizes_of("--page 280x320 --gap 5 --margin 10 --pages 2 --top 1 --level 15", list) == [
      "=== Layout 1: score 85.2 ===",
      "1 arrival 12 111/142 21 2/3 254 31/71 169 133/213",
      "2 bouquet 12 111/142 196 62/213 68 2/71 102 3/71",
      "3 aisle 85 115/142 196 62/213 181 29/71 102 3/71",
      "Leftover margin: left 12 111/142, right 12 111/142, top 21 2/3, bottom 21 2/3",
      "4 rings 10 21 2/3 141 2/3 141 2/3",
      "5 confetti 156 2/3 21 2/3 113 1/3 141 2/3",
      "6 guests 10 168 1/3 260 130",
      "Leftover margin: left 10, right 10, top 21 2/3, bottom 21 2/3",
    ]

    expect sizes_of("--page 300x300 --gap 5 --margin 10 --pages 2 --top 1 --level 0", list) == [
      "=== Layout 1: score 89.3 ===",
      "1 arrival 14 128/213 10 184 1/71 122 48/71",
      "2 bouquet 203 131/213 10 81 167/213 122 48/71",
      "3 aisle 14 128/213 137 48/71 270 170/213 152 23/71",
      "Leftover margin: left 14 128/213, right 14 128/213, top 10, bottom 10",
      "4 rings 18 8/19 10 143 8/19 143 8/19",
      "5 confetti 166 16/19 10 114 14/19 143 8/19",
      "6 guests 18 8/19 158 8/19 263 3/19 131 11/19",
      "Leftover margin: left 18 8/19, right 18 8/19, top 10, bottom 10",
    ]
  })
}

test "a step of exactly --level is leveled, and a larger one isn't" with scenarios {
  list = """
    aisle 3:2
    vows 10:7
    """
  with_tool(() => {
    expect sizes_of("--page 320x300 --gap 5 --margin 10 --pages 2 --top 1 --level 10", list) == [
      "=== Layout 1: score 73.2 ===",
      "1 aisle 10 50 300 200",
      "Leftover margin: left 10, right 10, top 50, bottom 50",
      "2 vows 17 1/7 50 285 5/7 200",
      "Leftover margin: left 17 1/7, right 17 1/7, top 50, bottom 50",
    ]

    expect sizes_of("--page 320x300 --gap 5 --margin 10 --pages 2 --top 1 --level 9.999999", list)
      == [
        "=== Layout 1: score 73.2 ===",
        "1 aisle 10 50 300 200",
        "Leftover margin: left 10, right 10, top 50, bottom 50",
        "2 vows 10 45 300 210",
        "Leftover margin: left 10, right 10, top 45, bottom 45",
      ]
  })
}

test "each spread is leveled by itself, and the last odd page is left alone" with scenarios {
  list = """
    dress 2:1
    veil 3:2
    new spread
    vows 4:3
    own page
    kiss 10:7 favorite
    together 2
    cake 2:3
    toast 4:5
    """
  with_tool(() => {
    expect sizes_of("--page 320x300 --gap 6 --margin 10 --pages 5 --top 1 --level 20", list) == [
      "=== Layout 1: score 67.2 ===",
      "1 dress 10 75 300 150",
      "Leftover margin: left 10, right 10, top 75, bottom 75",
      "2 veil 10 50 300 200",
      "Leftover margin: left 10, right 10, top 50, bottom 50",
      "3 vows 20 45 280 210",
      "Leftover margin: left 20, right 20, top 45, bottom 45",
      "4* kiss 10 45 300 210",
      "Leftover margin: left 10, right 10, top 45, bottom 45",
      "5 cake 10 49 17/22 133 7/11 200 5/11",
      "6 toast 149 7/11 49 17/22 160 4/11 200 5/11",
      "Leftover margin: left 10, right 10, top 49 17/22, bottom 49 17/22",
    ]
  })
}

test "every layout is leveled, and keeps its score" with scenarios {
  list = """
    own page
    rings 1:1 max=250
    aisle 3:2
    bouquet 2:3
    vows 16:9 favorite
    """
  with_tool(() => {
    expect sizes_of("--page 300x300 --gap 4 --margin 0 --pages 2 --top 2 --level 60", list) == [
      "=== Layout 1: score 76.3 ===",
      "1 rings 24 25 250 250",
      "Leftover margin: left 24, right 26, top 25, bottom 25",
      "2 aisle 29 70/71 25 164 56/71 109 61/71",
      "3 bouquet 198 55/71 25 73 17/71 109 61/71",
      "4* vows 29 70/71 138 61/71 242 2/71 136 10/71",
      "Leftover margin: left 29 70/71, right 27 70/71, top 25, bottom 25",
      "=== Layout 2: score 65.2 ===",
      "1 rings 24 25 250 250",
      "Leftover margin: left 24, right 26, top 25, bottom 25",
      "2 aisle 35 64/71 25 230 14/71 153 33/71",
      "3 bouquet 35 64/71 182 33/71 61 49/71 92 38/71",
      "4* vows 101 42/71 182 33/71 164 36/71 92 38/71",
      "Leftover margin: left 35 64/71, right 33 64/71, top 25, bottom 25",
    ]
  })
}

test "exact heights are compared, and rounded afterwards" with scenarios {
  list = """
    aisle 3:2
    vows 3000:2104
    toast 3000:2096
    dance 3000:2004
    """
  with_tool(() => {
    expect sizes_of(
      "--page 320x300 --gap 5 --margin 10 --pages 4 --top 1 --decimals 0 --level 10",
      list,
    )
      == [
        "=== Layout 1: score 73.2 ===",
        "1 aisle 10 50 300 200",
        "Leftover margin: left 10, right 10, top 50, bottom 50",
        "2 vows 10 45 300 210",
        "Leftover margin: left 10, right 10, top 45, bottom 45",
        "3 toast 17 50 286 200",
        "Leftover margin: left 17, right 17, top 50, bottom 50",
        "4 dance 10 50 300 200",
        "Leftover margin: left 10, right 10, top 50, bottom 50",
      ]
  })
}

test "edges that line up across the fold still do when they're rounded" with scenarios {
  args = "--page 350x250 --gap 5 --margin 10 --top 1 --level 15 --decimals 0"
  with_tool(() => {
    expect sizes_of(args, "16:9\n16:9\n16:9\n1:1\n") == [
      "=== Layout 1: score 69.6 ===",
      "1 20 38 310 174",
      "Leftover margin: left 20, right 20, top 38, bottom 38",
      "2 10 38 151 85",
      "3 10 128 151 84",
      "4 166 38 174 174",
      "Leftover margin: left 10, right 10, top 38, bottom 38",
    ]
  })
}

test "a width between rounded edges is cut to the limit, and x stays" with scenarios {
  with_tool(() => {
    expect sizes_of("--page 301x300 --gap 5 --top 1 --decimals 0", "rings 3:2 max=100.6\n") == [
      "=== Layout 1: score 7.5 ===",
      "1 rings 100 116 100 68",
      "Leftover margin: left 100, right 100, top 116, bottom 116",
    ]
  })
}

test "a gap that the places can express stays exact" with scenarios {
  args = "--page 300x300 --gap 4.5 --margin 12 --pages 1 --top 1 --decimals 1"
  with_tool(() => {
    expect sizes_of(args, "arrival 3:2\nbouquet 2:3\naisle 16:9\nvows 3:2 favorite\n") == [
      "=== Layout 1: score 81.9 ===",
      "1 arrival 12.0 21.9 101.5 67.7",
      "2 bouquet 118.0 21.9 45.2 67.7",
      "3 aisle 167.7 21.9 120.3 67.7",
      "4* vows 12.0 94.1 276.0 184.0",
      "Leftover margin: left 12.0, right 12.0, top 21.9, bottom 21.9",
    ]
  })
}

test "the drawing shows the leveled pages" with scenarios {
  with_tool(() => {
    output = run_command("--page 320x300 --gap 5 --margin 10 --level 10", input: "3:2\n10:7").stdout
    drawing = """
      ╔══════════════════════════════════════╤══════════════════════════════════════╗
      ║                                      ┊                                      ║
      ║                                      ┊                                      ║
      ║                                      ┊                                      ║
      ║ ┌──────────────────────────────────┐ ┊  ┌────────────────────────────────┐  ║
      ║ │                                  │ ┊  │                                │  ║
      ║ │                                  │ ┊  │                                │  ║
      ║ │                                  │ ┊  │                                │  ║
      ║ │                                  │ ┊  │                                │  ║
      ║ │                1                 │ ┊  │               2                │  ║
      ║ │                                  │ ┊  │                                │  ║
      ║ │                                  │ ┊  │                                │  ║
      ║ │                                  │ ┊  │                                │  ║
      ║ │                                  │ ┊  │                                │  ║
      ║ │                                  │ ┊  │                                │  ║
      ║ └──────────────────────────────────┘ ┊  └────────────────────────────────┘  ║
      ║                                      ┊                                      ║
      ║                                      ┊                                      ║
      ║                                      ┊                                      ║
      ╚══════════════════════════════════════╧══════════════════════════════════════╝
      """
    expect output.contains(drawing)
  })
}

test "the heading warns if leveling makes a favorite the smallest" with scenarios {
  with_tool(() => {
    (args, list) = ("--page 320x300 --gap 5 --margin 10", "3:2\n10:7 favorite")
    heading = sizes_of(args, list)[0].trim_suffix(" ===")
    expect sizes_of("{args} --level 10", list)[0]
      == "{heading}, but a favorite is the smallest picture ==="
    expect sizes_of("{args} --level 10", list) == [
      "=== Layout 1: score 70.2, but a favorite is the smallest picture ===",
      "1 10 50 300 200",
      "Leftover margin: left 10, right 10, top 50, bottom 50",
      "2* 17 1/7 50 285 5/7 200",
      "Leftover margin: left 17 1/7, right 17 1/7, top 50, bottom 50",
    ]
  })
}

test "a --level that's negative or can't be read is refused" with scenarios {
  (length, message) = each(
    ("-1", "--level: can't be negative"),
    ("tall", "--level has to be a number with at most 6 decimal places"),
    ("0.0000001", "--level has to be a number with at most 6 decimal places"),
  )
  with_tool(() => {
    expect run_command("--page 300x300 --gap 5 --level {length}", input: "aisle 3:2\nvows 10:7\n")
      == refusal("{message} (see --help)")
  })
}

fn expect_refused(list: Str, line_number: Int, advice: Str) {
  outcome = run_command("--page 300x300 --gap 5 --top 1", input: list)
  expect outcome.exit_code == 2 and outcome.stdout == ""
  expect outcome.stderr.starts_with("album: line {line_number}: ")
  expect outcome.stderr.contains(advice)
}

test "a photo that's numbered with # is refused, and not left out" with scenarios {
  with_tool(() => {
    expect_refused("# Church\n#1 arrival 3:2\n#2 vows 3:2 *\nkiss 2:3\n", 2, "leave out the #")
  })
}

test "a misspelled limit, favorite or second photo is refused, and not ignored" with scenarios {
  (list, line_number, advice) = each(
    ("rings 1:1\nkiss max = 100 3:2\n", 2, "3:2 max=100"),
    ("together 2\nrings 1:1\nkiss (favorite) 3:2\n", 3, "3:2 favorite"),
    ("favorite: kiss 3:2", 1, "3:2 favorite"),
    ("kiss favourite 3:2", 1, "3:2 favorite"),
    ("kiss (3:2) rings 1:1", 1, "its own line"),
  )
  with_tool(() => expect_refused(list, line_number, advice))
}

test "names and comments that only resemble a mistake are still read" with scenarios {
  list = """
    #1 Getting ready
    #rings 3:2
    Max 2 3:2
    together at last 2:3
    favorite-aunt 16:10
    (16:30) toast 1:1
    table #5 4:5
    """
  with_tool(() => {
    expect sizes_of("--page 300x300 --gap 5 --top 1", list) == [
      "=== Layout 1: score 76.8 ===",
      "1 Max 2 0 11 39/56 125 5/14 83 4/7",
      "2 together at last 0 100 15/56 125 5/14 188 1/28",
      "3 favorite-aunt 130 5/14 11 39/56 167 1/7 104 13/28",
      "4 (16:30) toast 130 5/14 121 9/56 167 1/7 167 1/7",
      "Leftover margin: left 0, right 2 1/2, top 11 39/56, bottom 11 39/56",
      "5 table #5 31 1/4 0 240 300",
      "Leftover margin: left 31 1/4, right 28 3/4, top 0, bottom 0",
    ]
  })
}

test "a direction with proportions on its line is refused, and isn't a photo" with scenarios {
  with_tool(() => {
    expect_refused("dress 2:3\nshoes 3:2\nnew spread 14:30\nvows 3:2\n", 3, "its own line")
    expect_refused("together 2\n1:1\nown page kiss 3:2", 3, "its own line")
  })
}

test "a contact sheet gets its plain grid" with scenarios {
  (count, gap, score, side) = each((49, 12, "76.0", "32 4/7"), (121, 10, "66.7", "18 2/11"))
  with_tool(() => {
    rows = sizes_of("--page 300x300 --gap {gap} --pages 1 --top 1", "1:1\n".repeat(count))
    expect rows[0] == "=== Layout 1: score {score} ==="
    expect rows.count(row => row.ends_with(" {side} {side}")) == count
  })
}

test "a contact sheet gets its grid among other pages" with scenarios {
  list = "3:2 max=100\nown page 49\n7:7\n{"1:1\n".repeat(48)}2:3"
  with_tool(() => {
    rows = sizes_of("--page 320x320 --gap 12 --margin 10 --top 1", list)
    expect rows.count(row => row.ends_with(" 32 4/7 32 4/7")) == 49
  })
}

test "of several slips in a name, the plainest is reported" with scenarios {
  with_tool(() => {
    expect_refused("rings 1:1\nown page kiss favorite 3:2\n", 2, "can't be in a name")
    expect_refused("16:30 toast 3:2\nkiss (favorite) 3:2 rings 1:1\n", 2, "two proportions")
  })
}

test "specks are shared evenly, and the first pages get the extra ones" with scenarios {
  list = "a 1:1 max=0.000001\nb 1:1 max=0.000001\nc 1:1 max=0.000001\n"
  with_tool(() => {
    expect sizes_of("--page 3000x9000 --gap 5000 --pages 2", list) == [
      "=== Layout 1: score 0.0 ===",
      "1 a 249 1999999/2000000 1999 999999/1000000 1/1000000 1/1000000",
      "2 b 249 1999999/2000000 7000 1/1000000 1/1000000",
      "Leftover margin: left 249 1999999/2000000, right 2749 1999999/2000000, "
        + "top 1999 999999/1000000, bottom 1999 999999/1000000",
      "3 c 2749 1999999/2000000 4499 1999999/2000000 1/1000000 1/1000000",
      "Leftover margin: left 2749 1999999/2000000, right 249 1999999/2000000, "
        + "top 4499 1999999/2000000, bottom 4499 1999999/2000000",
    ]
  })
}

test "a list is read from a file, with its comments and line endings" with scenarios {
  with_tool(() => {
    write_file("list.txt", "# Church\r\nkiss 4000x4000 *  # hers\r\nguests 2:1\r\n")
    expect sizes_of("list.txt --page 300x100 --gap 0 --pages 1", "") == [
      "=== Layout 1: score 22.2 ===",
      "1* kiss 116 2/3 0 66 2/3 66 2/3",
      "2 guests 116 2/3 66 2/3 66 2/3 33 1/3",
      "Leftover margin: left 116 2/3, right 116 2/3, top 0, bottom 0",
      "=== Layout 2: score 71.9, but a favorite is the smallest picture ===",
      "1* kiss 0 0 100 100",
      "2 guests 100 0 200 100",
      "Leftover margin: left 0, right 0, top 0, bottom 0",
    ]
  })
}

test "a rounded photo stays on a page whose width the places can't express" with scenarios {
  args = "--page 12.75x10 --gap 0.125 --top 1 --decimals 0"
  with_tool(() => {
    expect sizes_of(args, "aisle 3:2\nvows 3:2\n") == [
      "=== Layout 1: score 84.6 ===",
      "1 aisle 0 1 12 8",
      "Leftover margin: left 0, right 0, top 1, bottom 1",
      "2 vows 0 1 12 8",
      "Leftover margin: left 0, right 0, top 1, bottom 1",
    ]
  })
}

test "a spread is left alone if leveling would leave a photo no room" with scenarios {
  list = "own page\nstamp 3:2 max=7.5\naisle 3:2\nvows 16:9\n"
  with_tool(() => {
    expect sizes_of("--page 300x300 --gap 5 --top 1 --level 300", list) == [
      "=== Layout 1: score 3.3 ===",
      "1 stamp 145 147 1/2 7 1/2 5",
      "Leftover margin: left 145, right 147 1/2, top 147 1/2, bottom 147 1/2",
      "2 aisle 31 1/4 0 240 160",
      "3 vows 31 1/4 165 240 135",
      "Leftover margin: left 31 1/4, right 28 3/4, top 0, bottom 0",
    ]
  })
}
