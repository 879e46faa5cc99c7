// Examples of all that `compare` prints.
import glue
import server/scenarios { CommandResult }
import ../old_diary { OldDay, OldDiary }
import ../samples { multiline, over_ten_hours }
import ./program { breakdown }

// ## Agreement

test "compare exits with 0 only if the readers agree on every day" with scenarios {
  expect program.run("compare diary").exit_code == 1
  expect program.run("compare diary --hours 7-19")
    == CommandResult { stdout: "The readers agree on 2 of 2 days.\n" }
}

test "the readers agree on an interruption that was corrected away, and on an afternoon"
    with scenarios {
  days: List<Text> = [
    "2027-01-04; 9 + acme; 10 > bolt; 10:20 <; 10:20 ~ 20 acme; 11 .",
    "2027-01-05; 1 + bolt call; 3 .",
  ]
  text = multiline(days.join("; "))
  expect program.run("compare diary --hours 7-19", text)
    == CommandResult { stdout: "The readers agree on 2 of 2 days.\n" }
}

// ## Differences

test "compare doesn't count a day with a long gap as agreeing" with scenarios {
  text = "2027-01-04\n9 + acme\n8p .\n"
  result = program.run("compare diary", text)
  expect result.exit_code == 1
  expect result.stdout == """
    2027-01-04 (line 1): held for review: line 3: {over_ten_hours}
      old  09:00-20:00  acme
    The readers agree on 0 of 1 day.

    """
}

test "compare shows what the old reader makes of a forgotten <" with scenarios {
  text = "2027-01-05\n9 + acme\n10 > bolt call\n5 .\n"
  result = program.run("compare diary", text)
  expect result.exit_code == 1
  expect result.stdout == """
    2027-01-05 (line 1): held for review: line 4: an interruption is still open, so end it with < first
      old  09:00-10:00  acme
      old  10:00-17:00  bolt call
    The readers agree on 0 of 1 day.

    """
}

test "compare shows that the old reader takes a comment for a note" with scenarios {
  text = "2027-01-04\n9 + acme audit # private\n5 .\n"
  result = program.run("compare diary", text)
  expect result.exit_code == 1
  expect result.stdout == """
    2027-01-04 (line 1): the readers differ
      new  09:00-17:00  acme audit            lines 2-3
      old  09:00-17:00  acme audit # private
    The readers agree on 0 of 1 day.

    """
}

// ## Python's failures

test "nothing is compared if the old reader fails, or finds other days" with scenarios {
  OldDiary.read_diary.answer_next(glue.LibraryError { message: "no luck" })
  expect program.run("compare diary") == breakdown("the old reader failed: no luck")

  OldDiary.read_diary.answer_next([2, 14].map(line => OldDay { line, stretches: [], error: none }))

  expect program.run("compare diary") == breakdown("the old reader found different days")
}
