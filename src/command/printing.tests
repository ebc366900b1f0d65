// The drawings, tables and headings that the command prints.
import server/scenarios { CommandResult, run_command }
import /src/main { output_of, with_tool }

test "one page is drawn, and printed as exact rectangles" with scenarios {
  with_tool(() => {
    list = "first kiss 2:3 favorite\nrings 3:2\n3:2"
    expect run_command("--page 300x220 --gap 5 --pages 1 --top 1", input: list) == CommandResult {
      stdout: """
        === Layout 1: score 94.0 ===

        ╔══════════════════════════════════════╗
        ║┌────────────────┐┌──────────────────┐║
        ║│                ││                  │║
        ║│                ││                  │║
        ║│                ││        2         │║
        ║│                ││                  │║
        ║│                ││                  │║
        ║│       1*       │└──────────────────┘║
        ║│                │┌──────────────────┐║
        ║│                ││                  │║
        ║│                ││                  │║
        ║│                ││        3         │║
        ║│                ││                  │║
        ║│                ││                  │║
        ║└────────────────┘└──────────────────┘║
        ╚══════════════════════════════════════╝

        Page 1
        photo          x          y        width      height
        1* first kiss  0          4 19/34  140 10/17  210 15/17
        2 rings        145 10/17  4 19/34  154 7/17   102 16/17
        3              145 10/17  112 1/2  154 7/17   102 16/17
        Leftover margin: left 0, right 0, top 4 19/34, bottom 4 19/34

        """,
    }
  })
}

test "each spread is drawn above its own pages, with the fold between them" with scenarios {
  with_tool(() => {
    output = output_of("--page 30x5 --gap 1 --pages 5 --top 1", "3:2\n".repeat(5))
    outline = output.lines().filter_map(line => {
      if line.starts_with("Page") { return "{line}" }
      if not line.contains("│") { return none }
      line.char_list().filter(cell => cell.is_digit() or cell == '┊').map(cell => "{cell}").join("")
    })

    expect outline == [
      "1┊2",
      "Page 1, left of the fold",
      "Page 2, right of the fold",
      "3┊4",
      "Page 3, left of the fold",
      "Page 4, right of the fold",
      "5",
      "Page 5, left of the fold",
    ]
  })
}

test "a full page ranks second if its favorite is the smallest" with scenarios {
  with_tool(() => {
    output = output_of("--page 300x100 --gap 0 --pages 1", "1:1 *\n2:1")
    expect output.lines().filter(line => line.starts_with("===")) == [
      "=== Layout 1: score 22.2 ===",
      "=== Layout 2: score 71.9, but a favorite is the smallest picture ===",
    ]
  })
}
