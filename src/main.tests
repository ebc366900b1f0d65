// These tests run the real main on a simulated machine.
import server/scenarios { CommandResult, run_command, write_file }

fn with_tool(scene: fn()) { scenarios.run(main, autostart: false, scene) }

fn refusal(message: Str) -> CommandResult {
  CommandResult { exit_code: 2, stderr: "album: {message}\n" }
}

test "a list that can't be used is refused" with scenarios {
  with_tool(() => {
    write_file("latin1", [0xe9])
    expect run_command("latin1 --page 30x20 --gap 1") == refusal("the list of photos isn't UTF-8")
    expect run_command("missing --page 30x20 --gap 1")
      == refusal("\"missing\": no such file or folder")
    expect run_command("--page 30x20 --gap 1", input: "# Church\n")
      == refusal("the list has no photos")
    expect run_command("- --page 30x20 --gap 1", input: "3:2\n3:2 max=1 max=2")
      == refusal("line 2: max= is given twice")
  })
}

test "one page is drawn, and printed as exact rectangles" with scenarios {
  with_tool(() => {
    list = "first kiss 2:3 favorite\nrings 3:2\n3:2"
    expect run_command("--page 300x220 --gap 5 --pages 1 --top 1", input: list) == CommandResult {
      stdout: """
        === Layout 1: score 94.0 ===

        ╔══════════════════════════════════════╗
        ║┌────────────────┐┌──────────────────┐║
        ║│                ││                  │║
        ║│                ││                  │║
        ║│                ││        2         │║
        ║│                ││                  │║
        ║│                ││                  │║
        ║│       1*       │└──────────────────┘║
        ║│                │┌──────────────────┐║
        ║│                ││                  │║
        ║│                ││                  │║
        ║│                ││        3         │║
        ║│                ││                  │║
        ║│                ││                  │║
        ║└────────────────┘└──────────────────┘║
        ╚══════════════════════════════════════╝

        Page 1
        photo          x          y        width      height
        1* first kiss  0          4 19/34  140 10/17  210 15/17
        2 rings        145 10/17  4 19/34  154 7/17   102 16/17
        3              145 10/17  112 1/2  154 7/17   102 16/17
        Leftover margin: left 0, right 0, top 4 19/34, bottom 4 19/34

        """,
    }
  })
}

test "lengths can be rounded, and margins asked for" with scenarios {
  with_tool(() => {
    output = run_command(
      "--page 12x8.5 --gap 0.125 --margin 1 --decimals 2",
      input: "3:2\n2:3 max=5",
    ).stdout
    expect output.contains("\n1      1.13  1.00   9.75    6.50\n")
    expect output.ends_with("Leftover margin: left 4.33, right 4.33, top 1.75, bottom 1.75\n")
  })
}

test "a rounded length doesn't pass its limit" with scenarios {
  (places, row) =
    each((0, "1      100  116    100      67"), (1, "1      99.7  116.5  100.6    67.1"))
  with_tool(() => {
    output =
      run_command("--page 300x300 --gap 5 --decimals {places}", input: "3:2 max=100.6").stdout
    expect output.lines().has(row)
  })
}

test "rounding doesn't lay a photo across the fold" with scenarios {
  (list, sizes, row) = each(
    ("1:1\n1:1\n1:1\n1:1", "--page 301x151 --gap 0", "2      151  0    150     151"),
    ("3:2\n3:2", "--page 12.75x10 --gap 0.125", "1      0  1     12       8"),
  )
  with_tool(() => {
    expect run_command("{sizes} --top 1 --decimals 0", input: list).stdout.lines().has(row)
  })
}

test "there's a spread for every ten photos, unless there's only one photo" with scenarios {
  with_tool(() => {
    for (count, pages) in [(1, 1), (2, 2), (10, 2), (11, 4)] {
      output = run_command("--page 30x30 --gap 1 --top 1", input: "3:2\n".repeat(count)).stdout
      expect output.count("Leftover margin") == pages
    }
  })
}

test "each spread is drawn above its own pages, with the fold between them" with scenarios {
  with_tool(() => {
    output = run_command("--page 30x5 --gap 1 --pages 5 --top 1", input: "3:2\n".repeat(5)).stdout
    outline = output.lines().filter_map(line => {
      if line.starts_with("Page") { return "{line}" }
      if not line.contains("│") { return none }
      line.char_list().filter(cell => cell.is_digit() or cell == '┊').map(cell => "{cell}").join("")
    })

    expect outline == [
      "1┊2",
      "Page 1, left of the fold",
      "Page 2, right of the fold",
      "3┊4",
      "Page 3, left of the fold",
      "Page 4, right of the fold",
      "5",
      "Page 5, left of the fold",
    ]
  })
}

test "a full page ranks second if its favorite is the smallest" with scenarios {
  with_tool(() => {
    output = run_command("--page 300x100 --gap 0 --pages 1", input: "1:1 *\n2:1").stdout
    expect output.lines().filter(line => line.starts_with("===")) == [
      "=== Layout 1: score 22.2 ===",
      "=== Layout 2: score 71.9, but a favorite is the smallest picture ===",
    ]
  })
}

test "options that can't be met are refused" with scenarios {
  with_tool(() => {
    two = "3:2\n2:3"
    expect run_command("--page 30x20 --gap 1 --pages 3", input: two)
      == refusal("there are more pages than photos")
    expect run_command("--page 30x20 --gap 1 --margin 10", input: two)
      == refusal("the margin or the gap takes up the whole page")
    expect run_command("--page 30x20 --gap 30 --pages 1", input: two) == CommandResult {
      ..refusal("found no layout; try a smaller gap or more pages"),
      exit_code: 1,
    }

    for wrong in [
      "--page 30",
      "--page 0x20",
      "--page 3x2 --margin -1",
      "--page 3x2 --pages 0",
      "--page 3x2 --top 0",
    ] {
      expect run_command("--gap 1 {wrong}", input: two).exit_code == 2
    }
  })
}
