// Examples of all that `rewrite` prints.
import glue
import server/scenarios { CommandResult }
import ../old_diary { OldDiary }
import ../samples { multiline, over_ten_hours, slipped_day }
import ./program { breakdown }

// ## Settled days

test "rewrite writes a pause as a break, keeps both midnights, and ends lines in LF"
    with scenarios {
  days: List<Text> = [
    "# January",
    "2027-01-04; 9 + acme plan; 10 ~ 20 bolt call; 11a .; 10p + crane; 24:00 .",
    "2027-01-05; 0:00 + crane; 1:30a .; ",
  ]
  text = multiline(days.join("; ")).replace("\n", "\r\n")
  result = program.run("rewrite diary --hours 7-19", text)
  expect result.exit_code == 0 and result.stderr.is_empty()
  expect result.stdout == """
    # January
    2027-01-04
    9a + acme plan
    9:40a + bolt call
    10a + acme plan
    11a + break
    10p + crane
    24:00 .
    2027-01-05
    0:00 + crane
    1:30a .

    """
}

test "rewrite gives a settled day's comments their own lines, in order" with scenarios {
  marks = "9 + acme audit # slow payer\n# ring the bank\n10 > bolt bug #42\n11 < #back\n5 . # done"
  text = "2027-01-04\n{marks}\n2027-01-05\n9 + #acme\n5 . # done\n"
  result = program.run("rewrite diary", text)
  expect result.exit_code == 1 and result.stderr.ends_with("not every line is shorthand\n")
  expect result.stdout == """
    2027-01-04
    9a + acme audit
    10a + bolt bug #42
    11a + acme audit
    5p .
    # slow payer
    # ring the bank
    #back
    # done
    2027-01-05
    9 + #acme
    5 . # done

    """
}

test "a line of no-break spaces is rewritten as one that the old reader skips too" with scenarios {
  text = "\u{a0}\n2027-01-04\n9 + acme\n\u{a0}\n5 .\n"
  rewritten = program.run("rewrite diary", text).stdout
  expect program.run("compare diary", rewritten)
    == CommandResult { stdout: "The readers agree on 1 of 1 day.\n" }
}

// ## Held days

test "rewrite names the days that it left alone" with scenarios {
  result = program.run("rewrite diary")
  expect result.exit_code == 1 and result.stdout.ends_with("\n9 + bolt post-mortem\n11 .\n")
  expect result.stderr.starts_with("timesheet: 2027-01-05 (line 13) is left as it was")
}

test "rewrite doesn't make a slip exact" with scenarios {
  text = "{slipped_day}2027-01-05\n9 + acme\n5 .\n"
  expect program.run("rewrite diary", text) == CommandResult {
    exit_code: 1,
    stdout: "{slipped_day}2027-01-05\n9a + acme\n5p .\n",
    stderr: "timesheet: 2027-01-04 (line 1) is left as it was: line 4: {over_ten_hours}\n",
  }
}

// ## Python's failures

test "no diary is printed if the old writer fails, or changes a day" with scenarios {
  OldDiary.write_day.answer_next(glue.LibraryError { message: "no luck" })
  expect program.run("rewrite diary") == breakdown("the old writer failed: no luck")

  OldDiary.write_day.answer_next("2027-01-04\n9a + acme audit plan\n5:05p .\n")
  expect program.run("rewrite diary") == breakdown("the old writer changed what the diary means")
}
