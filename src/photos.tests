const landscape = Sides { width: 3, height: 2 }

test "a line has a name, proportions and marks in any order" {
  marks = each("favorite max=250.5", "max=250.5 *")
  expect read_list("first  kiss\t3:2 {marks}") == [
    Photo {
      number: 1,
      name: "first kiss",
      proportions: landscape,
      is_favorite: true,
      limit: 250.5,
    },
  ]
}

test "photos are numbered without the comments and blank lines, and need no name" {
  expect read_list("\u{feff}# Church\r\n3x2\r\n\r\n  # Party\r\n16:30 toast 3:2\r\n") == [
    Photo { number: 1, proportions: landscape },
    Photo { number: 2, name: "16:30 toast", proportions: landscape },
  ]
}

test "a comment may end a line" {
  expect read_list("table #4 3:2 # was 4:5")
    == [Photo { number: 1, name: "table #4", proportions: landscape }]
}

test "a mistake is reported with its line" {
  (line, problem) = each(
    ("rings", Problem.bad_proportions),
    ("favorite", Problem.bad_proportions),
    ("rings 3:0", Problem.bad_proportions),
    ("rings 3:2 250", Problem.bad_proportions),
    ("rings 3:2 favorit", Problem.bad_proportions),
    ("rings 3:2 100x80", Problem.two_proportions),
    ("rings 3:2 max=0", Problem.bad_limit),
    ("rings 3:2 max=9cm", Problem.bad_limit),
    ("rings 3:2 max=90 max=80", Problem.two_limits),
    ("rings max=90 3:2", Problem.early_mark),
    ("* rings 3:2", Problem.early_mark),
  )
  expect read_list("# Church\n3:2\n{line}") fails BadLine { line_number: 3, problem: found }
    and found == problem
}
