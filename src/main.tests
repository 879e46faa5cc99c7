import server/scenarios { CommandResult }
import ./old_diary { OldDay, OldDiary }
import ./program { breakdown, example_diary, example_terms, refusal }
import ./samples { multiline }

const example_timesheets: Str = embed "../example/timesheets.txt"

test "the example is billed, apart from its ambiguous day" with scenarios {
  expect program.run("bill diary terms")
    == CommandResult { exit_code: 1, stdout: example_timesheets }
}

test "office hours settle the ambiguous day, and totals add the rounded days" with scenarios {
  result = program.run("bill diary terms --hours 7-19")
  expect result.exit_code == 0 and not result.stdout.contains("review")
  expect result.stdout.contains("Total       worked       2:28  billed 2:30\n")
}

test "days are listed by date, and one with an unknown client is billed to nobody" with scenarios {
  text = "2027-01-06\n9 + acme\n1 + acne\n5 .\n2027-01-05\n2027-01-04\n"
  result = program.run("bill diary terms", text)
  expect result.exit_code == 1
  expect result.stdout == """
    Billed days  worked  breaks  span
    2027-01-04     0:00    0:00  0:00
    2027-01-05     0:00    0:00  0:00

    For review, and not billed
    2027-01-06 (line 1): line 3: acne has no terms
      line 2  9 + acme
      line 3  1 + acne
      line 4  5 .

    """
}

test "input that can't be used stops the run" with scenarios {
  expect program.run("bill x terms") == refusal("\"x\": no such file or folder")
  expect program.run("bill diary terms", "9 + acme\n")
    == refusal("diary: line 1: expected a date such as 2027-01-04")
  expect program.run("bill diary terms", terms: example_terms + "acme,1,up,\n")
    == refusal("terms: acme is listed twice")
  expect program.run("bill diary terms --hours 9-5")
    == refusal("--hours takes a range on the 24-hour clock, such as 7-19")
}

test "compare exits with 0 only if the readers agree on every day" with scenarios {
  expect program.run("compare diary").exit_code == 1
  expect program.run("compare diary --hours 7-19")
    == CommandResult { stdout: "The readers agree on 2 of 2 days.\n" }
}

test "rewrite names the days that it left alone" with scenarios {
  result = program.run("rewrite diary")
  expect result.exit_code == 1 and result.stdout.ends_with("\n9 + bolt post-mortem\n11 .\n")
  expect result.stderr.starts_with("timesheet: 2027-01-05 (line 13) is left as it was")
}

test "nothing is compared if the old reader fails, or finds other days" with scenarios {
  OldDiary.read_diary.answer_next(glue.LibraryError { message: "no luck" })
  expect program.run("compare diary") == breakdown("the old reader failed: no luck")

  OldDiary.read_diary.answer_next([2, 14].map(line => OldDay { line, stretches: [], error: none }))

  expect program.run("compare diary") == breakdown("the old reader found different days")
}

test "no diary is printed if the old writer fails, or changes a day" with scenarios {
  OldDiary.write_day.answer_next(glue.LibraryError { message: "no luck" })
  expect program.run("rewrite diary") == breakdown("the old writer failed: no luck")

  OldDiary.write_day.answer_next("2027-01-04\n9a + acme audit plan\n5:05p .\n")
  expect program.run("rewrite diary") == breakdown("the old writer changed what the diary means")
}

test "a command line that can't be used exits with 2" with scenarios {
  arguments = each(
    "",
    "bill diary",
    "audit diary",
    "compare diary --hour 7-19",
    "invoice diary terms 2027-01",
    "bill diary terms --client acme",
  )
  result = program.run(arguments)
  expect result.exit_code == 2 and result.stdout.is_empty()
}

test "a mark after a lone CR isn't billed as part of the note before it" with scenarios {
  text = "2027-01-04\n9 + acme plan\r12 + bolt\n5 .\n"
  result = program.run("bill diary terms", text)
  expect result.exit_code == 1
  expect result.stdout == """
    For review, and not billed
    2027-01-04 (line 1): not every line is shorthand
      line 2  9 + acme plan 12 + bolt  [expected LF or CR LF, and not another kind of line break]
      line 3  5 .

    """
}

test "a diary whose lines end in CR isn't skipped as one long comment" with scenarios {
  arguments = each("bill diary terms", "compare diary", "rewrite diary")
  text = example_diary.replace("\n", "\r")
  expect program.run(arguments, text)
    == refusal("diary: line 1: expected LF or CR LF, and not another kind of line break")
}

test "a line of no-break spaces is rewritten as one that the old reader skips too" with scenarios {
  text = "\u{a0}\n2027-01-04\n9 + acme\n\u{a0}\n5 .\n"
  rewritten = program.run("rewrite diary", text).stdout
  expect program.run("compare diary", rewritten)
    == CommandResult { stdout: "The readers agree on 1 of 1 day.\n" }
}

const slipped_day = "2027-01-04\n9 + acme\n10:30 > bolt\n10:15 <\n11 .\n"
const over_ten_hours = "over 10 hours after the time before, so check both and add am or pm"

fn for_review(days: Str) -> CommandResult {
  CommandResult { exit_code: 1, stdout: "For review, and not billed\n{days}\n" }
}

test "a time that's a little out of order isn't billed as twelve hours" with scenarios {
  expect program.run("bill diary terms", slipped_day) == for_review("""
    2027-01-04 (line 1): line 4: {over_ten_hours}
      line 2  9 + acme  [09:00]
      line 3  10:30 > bolt  [10:30]
      line 4  10:15 <  [22:15]
      line 5  11 .  [23:00]
    """)
}

test "a break of over ten hours holds its day, even within office hours" with scenarios {
  text = "2027-01-04\n7a + acme\n8a .\n6:01 + bolt\n6:30 <\n7 .\n"
  expect program.run("bill diary terms --hours 7-19", text) == for_review("""
    2027-01-04 (line 1): line 4: {over_ten_hours}
      line 2  7a + acme  [07:00]
      line 3  8a .  [08:00]
      line 4  6:01 + bolt  [18:01]
      line 5  6:30 <  [18:30]
      line 6  7 .  [19:00]
    """)
}

test "just ten hours are billed, and so are more between exact times" with scenarios {
  text = "2027-01-04\n9 + acme\n5 .\n2027-01-05\n8 + acme\n6 .\n2027-01-06\n7a + acme\n19:00 .\n"
  result = program.run("bill diary terms", text)
  expect result.exit_code == 0
  expect result.stdout == """
    Timesheet for acme, rounded up to 15 minutes
    2027-01-04  09:00-17:00   8:00  lines 2-3
    2027-01-04  worked        8:00  billed 8:00
    2027-01-05  08:00-18:00  10:00  lines 5-6
    2027-01-05  worked       10:00  billed 10:00
    2027-01-06  07:00-19:00  12:00  lines 8-9
    2027-01-06  worked       12:00  billed 12:00
    Total       worked       30:00  billed 30:00

    Billed days  worked  breaks   span
    2027-01-04     8:00    0:00   8:00
    2027-01-05    10:00    0:00  10:00
    2027-01-06    12:00    0:00  12:00

    """
}

test "rewrite doesn't make a slip exact" with scenarios {
  text = "{slipped_day}2027-01-05\n9 + acme\n5 .\n"
  expect program.run("rewrite diary", text) == CommandResult {
    exit_code: 1,
    stdout: "{slipped_day}2027-01-05\n9a + acme\n5p .\n",
    stderr: "timesheet: 2027-01-04 (line 1) is left as it was: line 4: {over_ten_hours}\n",
  }
}

test "compare doesn't count a day with a long gap as agreeing" with scenarios {
  text = "2027-01-04\n9 + acme\n8p .\n"
  result = program.run("compare diary", text)
  expect result.exit_code == 1
  expect result.stdout == """
    2027-01-04 (line 1): held for review: line 3: {over_ten_hours}
      old  09:00-20:00  acme
    The readers agree on 0 of 1 day.

    """
}

test "a client with no terms is reported at the first mark that names them" with scenarios {
  text = "2027-01-04\n9a + acme ask zed\n10 + zed\n10:30 ~ 30 acme\n11a .\n"
  expect program.run("bill diary terms", text) == for_review("""
    2027-01-04 (line 1): line 3: zed has no terms
      line 2  9a + acme ask zed
      line 3  10 + zed
      line 4  10:30 ~ 30 acme
      line 5  11a .
    """)
}

test "a day that only 12a leaves in doubt isn't told to add am or pm" with scenarios {
  text = multiline(
    "2027-01-04; 12a + acme; 12:00AM .; 2027-01-05; 9a + acme; 11 .; 2027-01-06; 12a + acme; 12 ."
  )
  expect program.run("bill diary terms", text) == for_review("""
    2027-01-04 (line 1): it has more than one reading, so write midnight as 0:00 or 24:00
      line 2  12a + acme  [00:00 or 24:00]
      line 3  12:00AM .  [00:00 or 24:00]
    2027-01-05 (line 4): it has more than one reading, so add am or pm
      line 5  9a + acme  [09:00]
      line 6  11 .  [11:00 or 23:00]
    2027-01-06 (line 7): it has more than one reading, so add am or pm
      line 8  12a + acme  [00:00 or 24:00]
      line 9  12 .  [00:00 or 24:00]
    """)
}

test "a day is held if it stops during an interruption, but not after a later start"
    with scenarios {
  days: List<Text> = [
    "2027-01-04; 9 + acme; 12 > break lunch; 1 + bolt; 5 .",
    "2027-01-05; 9 + acme; 10 > bolt outage; 5 <; 5 .",
    "2027-01-06; 9 + acme; 10 > bolt call; 5 .",
    "2027-01-07; 9 + acme; 10 > bolt call; 12 > break; 1 <; 2 ~ 20 acme; 5 .",
    "2027-01-08; 9 + acme; 12 > break lunch; 5 .",
  ]
  text = multiline(days.join("; "))
  result = program.run("bill diary terms", text)
  expect result.exit_code == 1
  expect result.stdout == """
    Timesheet for acme, rounded up to 15 minutes
    2027-01-04  09:00-12:00  3:00  lines 2-3
    2027-01-04  worked       3:00  billed 3:00
    2027-01-05  09:00-10:00  1:00  lines 7-8
    2027-01-05  worked       1:00  billed 1:00
    Total       worked       4:00  billed 4:00

    Timesheet for bolt, rounded to the nearest 6 minutes, and at least 0:30 a day
    2027-01-04  13:00-17:00   4:00  lines 4-5
    2027-01-04  worked        4:00  billed 4:00
    2027-01-05  10:00-17:00   7:00  lines 8-9     outage
    2027-01-05  worked        7:00  billed 7:00
    Total       worked       11:00  billed 11:00

    Billed days  worked  breaks  span
    2027-01-04     7:00    1:00  8:00
    2027-01-05     8:00    0:00  8:00

    For review, and not billed
    2027-01-06 (line 11): line 14: an interruption is still open, so end it with < first
      line 12  9 + acme
      line 13  10 > bolt call
      line 14  5 .
    2027-01-07 (line 15): line 21: an interruption is still open, so end it with < first
      line 16  9 + acme
      line 17  10 > bolt call
      line 18  12 > break
      line 19  1 <
      line 20  2 ~ 20 acme
      line 21  5 .
    2027-01-08 (line 22): line 25: an interruption is still open, so end it with < first
      line 23  9 + acme
      line 24  12 > break lunch
      line 25  5 .

    """
}

test "compare shows what the old reader makes of a forgotten <" with scenarios {
  text = "2027-01-05\n9 + acme\n10 > bolt call\n5 .\n"
  result = program.run("compare diary", text)
  expect result.exit_code == 1
  expect result.stdout == """
    2027-01-05 (line 1): held for review: line 4: an interruption is still open, so end it with < first
      old  09:00-10:00  acme
      old  10:00-17:00  bolt call
    The readers agree on 0 of 1 day.

    """
}

test "rewrite gives a settled day's comments their own lines, in order" with scenarios {
  marks = "9 + acme audit # slow payer\n# ring the bank\n10 > bolt bug #42\n11 < #back\n5 . # done"
  text = "2027-01-04\n{marks}\n2027-01-05\n9 + #acme\n5 . # done\n"
  result = program.run("rewrite diary", text)
  expect result.exit_code == 1 and result.stderr.ends_with("not every line is shorthand\n")
  expect result.stdout == """
    2027-01-04
    9a + acme audit
    10a + bolt bug #42
    11a + acme audit
    5p .
    # slow payer
    # ring the bank
    #back
    # done
    2027-01-05
    9 + #acme
    5 . # done

    """
}

test "compare shows that the old reader takes a comment for a note" with scenarios {
  text = "2027-01-04\n9 + acme audit # private\n5 .\n"
  result = program.run("compare diary", text)
  expect result.exit_code == 1
  expect result.stdout == """
    2027-01-04 (line 1): the readers differ
      new  09:00-17:00  acme audit            lines 2-3
      old  09:00-17:00  acme audit # private
    The readers agree on 0 of 1 day.

    """
}

test "ditto marks in the terms stop the run" with scenarios {
  dittos = "client,step,rounding,minimum,note\nacme,15,up,,\"\nbolt,6,up,,\"\n"
  expect program.run("bill diary terms", terms: dittos)
    == refusal(`terms: a cell in the column "note" has a line break in it, on line 2`)
}

test "corrections reach back over a break, over each other and from after the stop" with scenarios {
  days: List<Text> = [
    "2027-01-04; 9 + acme plan; 10 > bolt call; 10:20 > crane; 10:40 < acme; 12 > break; 1 <; 1:10 ~ 40 bolt; 1:20 ~ 15 crane; 5 .; 6 ~ 20 bolt",
  ]
  text = multiline(days.join("; "))
  result = program.run("bill diary terms", text)
  expect result.exit_code == 0 and result.stderr.is_empty()
  expect result.stdout == """
    Timesheet for acme, rounded up to 15 minutes
    2027-01-04  09:00-10:00  1:00  lines 2-3    plan
    2027-01-04  10:40-12:00  1:20  lines 5-6    plan
    2027-01-04  13:20-17:00  3:40  lines 9-10   plan
    2027-01-04  worked       6:00  billed 6:00
    Total       worked       6:00  billed 6:00

    Timesheet for bolt, rounded to the nearest 6 minutes, and at least 0:30 a day
    2027-01-04  10:00-10:20  0:20  lines 3-4    call
    2027-01-04  12:30-13:05  0:35  lines 8-9
    2027-01-04  17:40-18:00  0:20  line 11
    2027-01-04  worked       1:15  billed 1:18
    Total       worked       1:15  billed 1:18

    Timesheet for crane, rounded down to 15 minutes
    2027-01-04  10:20-10:40  0:20  lines 4-5
    2027-01-04  13:05-13:20  0:15  line 9
    2027-01-04  worked       0:35  billed 0:30
    Total       worked       0:35  billed 0:30

    Billed days  worked  breaks  span
    2027-01-04     7:50    1:10  9:00

    """
}

test "each held day is shown with its own reason, and an empty day is billed" with scenarios {
  days: List<Text> = [
    "2027-01-04; 9a > acme",
    "2027-01-05; 9 + acme; 5 < bolt",
    "2027-01-06; 9 + acme; 9:10 ~ 11 bolt; 5 .",
    "2027-01-07; 10p + acme; 1 .",
    "2027-01-08; # holiday",
    "2027-01-11; 9 + acme; 5 .",
    "2027-01-11; 5p .",
  ]
  text = multiline(days.join("; "))
  result = program.run("bill diary terms", text)
  expect result.exit_code == 1 and result.stderr.is_empty()
  expect result.stdout == """
    Billed days  worked  breaks  span
    2027-01-08     0:00    0:00  0:00

    For review, and not billed
    2027-01-04 (line 1): line 2: there is nothing to interrupt
      line 2  9a > acme
    2027-01-05 (line 3): line 5: there is no such interrupted work to resume
      line 4  9 + acme
      line 5  5 < bolt
    2027-01-06 (line 6): line 8: this correction reaches back before the day's first mark
      line 7  9 + acme
      line 8  9:10 ~ 11 bolt
      line 9  5 .
    2027-01-07 (line 10): line 12: no allowed reading puts this time in order
      line 11  10p + acme
      line 12  1 .
    2027-01-11 (line 15): this date is in the diary more than once
      line 16  9 + acme
      line 17  5 .
    2027-01-11 (line 18): this date is in the diary more than once
      line 19  5p .

    """
}

test "the readers agree on an interruption that was corrected away, and on an afternoon"
    with scenarios {
  days: List<Text> = [
    "2027-01-04; 9 + acme; 10 > bolt; 10:20 <; 10:20 ~ 20 acme; 11 .",
    "2027-01-05; 1 + bolt call; 3 .",
  ]
  text = multiline(days.join("; "))
  expect program.run("compare diary --hours 7-19", text)
    == CommandResult { stdout: "The readers agree on 2 of 2 days.\n" }
}

test "rewrite writes a pause as a break, keeps both midnights, and ends lines in LF"
    with scenarios {
  days: List<Text> = [
    "# January",
    "2027-01-04; 9 + acme plan; 10 ~ 20 bolt call; 11a .; 10p + crane; 24:00 .",
    "2027-01-05; 0:00 + crane; 1:30a .; ",
  ]
  text = multiline(days.join("; ")).replace("\n", "\r\n")
  result = program.run("rewrite diary --hours 7-19", text)
  expect result.exit_code == 0 and result.stderr.is_empty()
  expect result.stdout == """
    # January
    2027-01-04
    9a + acme plan
    9:40a + bolt call
    10a + acme plan
    11a + break
    10p + crane
    24:00 .
    2027-01-05
    0:00 + crane
    1:30a .

    """
}
