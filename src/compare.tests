import ./clock { Hours, any_hour }
import ./diary

fn compared(marks: Str, hours: Hours = any_hour) -> Comparison {
  text = "2027-01-04;{marks}".replace(";", "\n")
  with_old_reader(text, days.read(diary.parse(text).pages, hours))
}

fn differences(marks: Str, hours: Hours = any_hour) -> List<Text> {
  comparison = compared(marks, hours)
  expect not comparison.all_agree
  comparison.text.lines().map(line => "{line}")
}

test "the readers agree however a stretch was split up" {
  expect compared("9 + a; 10 > b; 10:20 <; 10:20 ~ 20 a; 1 > é ü; 5 .")
    == Comparison { text: "The readers agree on 1 of 1 day.\n", all_agree: true }
}

test "a held day shows the old reader's guess" {
  expect differences("9 + a plan; 11 .") == [
    "2027-01-04 (line 1): held for review: it has more than one reading, so add am or pm",
    "  old  09:00-11:00  a plan",
    "The readers agree on 0 of 1 day.",
  ]
}

test "only the intervals that differ are listed" {
  expect differences("8 + a; 9p + b; 10p .", Hours { first: 720, last: 1440 })[..3] == [
    "2027-01-04 (line 1): the readers differ",
    "  new  20:00-21:00  a  lines 2-3",
    "  old  08:00-21:00  a",
  ]
}

test "an early start defeats the old reader" {
  expect differences("6 + a; 12 + b; 5 .")
    .has("  old  can't read it: line 4: the time goes backward")
}

test "an old reader that finds other days is refused" {
  OldDiary.read_diary.answer_next([])
  expect compared("9 + a; 5 .") fails DifferentDays {}
}
