fn explained(marks: Str) -> List<Text> {
  day = days.read(diary.parse("2027-01-04\n{marks}").pages, clock.any_hour)[0]
  :held(doubt) = day.outcome else return []
  explain(day.page, doubt).lines().map(line => "{line}")
}

test "two readings are shown beside the lines that they differ on" {
  expect explained("9a + acme\n\n# short day\n11\t.") == [
    "2027-01-04 (line 1): it has more than one reading, so add am or pm",
    "  line 2  9a + acme  [09:00]",
    "  line 4  # short day",
    "  line 5  11 .  [11:00 or 23:00]",
  ]
}

test "every bad line is pointed out, and can't control the terminal" {
  lines = explained("9 ~ 0 a\n\u{1b}[2J")
  expect lines[1] == "  line 2  9 ~ 0 a  [expected a number of minutes from 1 to 1440 after ~]"
  expect lines[2].starts_with("  line 3  \u{fffd}[2J  [expected a date")
}

test "other doubts name their line" {
  expect explained("10p + a\n1 .")[0]
    .ends_with("line 3: no allowed reading puts this time in order")
  expect explained("10p <")[0].ends_with("line 2: there is no such interrupted work to resume")
}
