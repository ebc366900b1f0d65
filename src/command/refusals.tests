// What the command refuses: lists, slips in them, directions and options.
import server/scenarios { run_command, write_file }
import /src/main { expect_refused, with_tool }

test "a list that can't be used is refused" with scenarios {
  with_tool(() => {
    write_file("latin1", [0xe9])
    expect_refused("latin1 --page 30x20 --gap 1", "", "the list of photos isn't UTF-8")
    expect_refused("missing --page 30x20 --gap 1", "", "\"missing\": no such file or folder")
    expect_refused("--page 30x20 --gap 1", "# Church\n", "the list has no photos")
    expect_refused("- --page 30x20 --gap 1", "3:2\n3:2 max=1 max=2", "line 2: max= is given twice")
  })
}

test "a photo that's numbered with # is refused, and not left out" with scenarios {
  list = "# Church\n#1 arrival 3:2\n#2 vows 3:2 *\nkiss 2:3\n"
  message = "line 2: leave out the # for a photo, or put a space after it for a comment"
  with_tool(() => expect_refused("--page 300x300 --gap 5 --top 1", list, message))
}

test "a misspelled limit, favorite or second photo is refused, and not ignored" with scenarios {
  limit = "write a limit after the proportions and without spaces, as in `3:2 max=100`"
  favorite = "to mark a favorite, write the word after the proportions, as in `3:2 favorite`"
  photo = "give each photo its own line, and leave proportions out of its name"
  (list, message) = each(
    ("rings 1:1\nkiss max = 100 3:2\n", "line 2: {limit}"),
    ("together 2\nrings 1:1\nkiss (favorite) 3:2\n", "line 3: {favorite}"),
    ("favorite: kiss 3:2", "line 1: {favorite}"),
    ("kiss favourite 3:2", "line 1: {favorite}"),
    ("kiss (3:2) rings 1:1", "line 1: {photo}"),
  )
  with_tool(() => expect_refused("--page 300x300 --gap 5 --top 1", list, message))
}

test "a direction with proportions on its line is refused, and isn't a photo" with scenarios {
  advice = "give a direction its own line, with any time after a lone #, or rename the photo"
  (list, message) = each(
    ("dress 2:3\nshoes 3:2\nnew spread 14:30\nvows 3:2\n", "line 3: {advice}"),
    ("together 2\n1:1\nown page kiss 3:2", "line 3: {advice}"),
  )
  with_tool(() => expect_refused("--page 300x300 --gap 5 --top 1", list, message))
}

test "of several slips in a name, the plainest is reported" with scenarios {
  (list, message) = each(
    (
      "rings 1:1\nown page kiss favorite 3:2\n",
      "line 2: `favorite`, * and max= go after the proportions, and can't be in a name",
    ),
    (
      "16:30 toast 3:2\nkiss (favorite) 3:2 rings 1:1\n",
      "line 2: there are two proportions; a limit is max=LENGTH, and a comment needs a lone #",
    ),
  )
  with_tool(() => expect_refused("--page 300x300 --gap 5 --top 1", list, message))
}

test "directions that can't be obeyed are refused" with scenarios {
  (list, pages, message) = each(
    ("new page", "", "line 1: there are too few photos after this direction"),
    (
      "together 2\n3:2\nnew page\n3:2\nown page 2\n3:2",
      "",
      "line 5: there are too few photos after this direction",
    ),
    (
      "rings 1:1\ntogether 3\nmenu 2:3\ncake 2:3\nnew page\ntoast 3:2\n",
      "",
      "line 2: another direction demands a page break among these photos",
    ),
    (
      "dress 2:3\naisle 3:2\nnew spread\nown page\nvows 3:2\nnew spread\nkiss 2:3\nexit 3:2\n",
      "",
      "line 6: the photos before this new spread can't fill an even number of pages",
    ),
    (
      "dress 2:3\nshoes 3:2\nmirror 4:5\nveil 2:3\nnew spread\nkiss 3:2\n",
      "--pages 4",
      "the directions can't be obeyed on 4 pages; try --pages 5",
    ),
    ("3:2\nnew page\n3:2", "--pages 1", "the directions can't be obeyed on 1 page; try --pages 2"),
    ("new page\n3:2", "--pages 9", "the directions can't be obeyed on 9 pages; try --pages 1"),
  )
  with_tool(() => {
    expect_refused("--page 300x300 --gap 4 {pages}", list, message)
  })
}

test "options that can't be met are refused" with scenarios {
  with_tool(() => {
    two = "3:2\n2:3"
    expect_refused("--page 30x20 --gap 1 --pages 3", two, "there are more pages than photos")
    expect_refused(
      "--page 30x20 --gap 1 --margin 10",
      two,
      "the margin or the gap takes up the whole page",
    )
    message = "found no layout; try a smaller gap or more pages"
    expect_refused("--page 30x20 --gap 30 --pages 1", two, message, exit_code: 1)

    for wrong in [
      "--page 30",
      "--page 0x20",
      "--page 3x2 --margin -1",
      "--page 3x2 --pages 0",
      "--page 3x2 --top 0",
    ] {
      expect run_command("--gap 1 {wrong}", input: two).exit_code == 2
    }
  })
}

test "a --level that's negative or can't be read is refused" with scenarios {
  (length, message) = each(
    ("-1", "--level: can't be negative"),
    ("tall", "--level has to be a number with at most 6 decimal places"),
    ("0.0000001", "--level has to be a number with at most 6 decimal places"),
  )
  with_tool(() => {
    expect_refused(
      "--page 300x300 --gap 5 --level {length}",
      "aisle 3:2\nvows 10:7\n",
      "{message} (see --help)",
    )
  })
}
