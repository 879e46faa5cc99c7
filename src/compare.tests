import glue
import ./clock { Hours, any_hour }
import ./diary
import ./samples { days_of, one_day }

fn compared(marks: Str, hours: Hours = any_hour) -> Comparison {
  text = one_day(marks)
  with_old_reader(text, days_of(text, hours))
}

fn differences(marks: Str, hours: Hours = any_hour) -> List<Text> {
  comparison = compared(marks, hours)
  expect not comparison.all_agree
  comparison.text.lines().map(line => "{line}")
}

test "the readers agree however a stretch was split up" {
  expect compared("9 + a; 10 > b; 10:20 <; 10:20 ~ 20 a; 1 > é ü; 5 <; 5 .")
    == Comparison { text: "The readers agree on 1 of 1 day.\n", all_agree: true }
}

test "a held day shows the old reader's guess" {
  expect differences("9 + a plan; 11 .") == [
    "2027-01-04 (line 1): held for review: it has more than one reading, so add am or pm",
    "  old  09:00-11:00  a plan",
    "The readers agree on 0 of 1 day.",
  ]
}

test "only the intervals that differ are listed" {
  expect differences("8 + a; 9p + b; 10p .", Hours { first: 720, last: 1440 })[..3] == [
    "2027-01-04 (line 1): the readers differ",
    "  new  20:00-21:00  a  lines 2-3",
    "  old  08:00-21:00  a",
  ]
}

test "an early start defeats the old reader" {
  expect differences("6 + a; 12 + b; 5 .")
    .has("  old  can't read it: line 4: the time goes backward")
}

test "an old reader that finds other days is refused" {
  OldDiary.read_diary.answer_next([])
  expect compared("9 + a; 5 .") fails DifferentDays {}
}

// The real old reader only ever differs on am, pm and comments, so these answers are made up.
test "any other difference in a stretch is listed, and its neighbors aren't" {
  first = Stretch { start: 540, end: 600, who: "a", note: "" }
  second = Stretch { start: 600, end: 1020, who: "b", note: "call" }
  ours = "new 10:00-17:00 b call lines 3-4"
  cases: List<(List<Stretch>, Text)> = [
    ([first], ours),
    ([first, Stretch { ..second, start: 601 }], "{ours}; old 10:01-17:00 b call"),
    ([first, Stretch { ..second, end: 1019 }], "{ours}; old 10:00-16:59 b call"),
    ([first, Stretch { ..second, who: "B" }], "{ours}; old 10:00-17:00 B call"),
    ([first, Stretch { ..second, note: "" }], "{ours}; old 10:00-17:00 b"),
    ([first, second, Stretch { ..first, start: 1020, end: 1021 }], "old 17:00-17:01 a"),
  ]

  for (stretches, expected) in cases {
    OldDiary.read_diary.answer_next([OldDay { line: 1, stretches, error: none }])
    lines = differences("9 + a; 10 + b call; 5 .")
    rows = lines[1..lines.size - 1].map(line => line.words().list().join(" "))
    expect rows.join("; ") == expected
  }
}

test "a line of no-break spaces is blank only to the new reader" {
  expect differences("\u{a0}; 9 + a; 5 .").has("  old  can't read it: line 2: not a time")
  expect with_old_reader("\u{a0}\n", []) fails glue.LibraryError { .. }
  expect diary.parse("\u{a0}\n").pages.is_empty()
}
