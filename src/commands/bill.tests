// Examples of all that `bill` prints.
import server/scenarios { CommandResult }
import ../samples { multiline, over_ten_hours, slipped_day }
import ./program

const example_timesheets: Str = embed "../../example/timesheets.txt"

fn for_review(days: Str) -> CommandResult {
  CommandResult { exit_code: 1, stdout: "For review, and not billed\n{days}\n" }
}

// ## Billed days

test "the example is billed, apart from its ambiguous day" with scenarios {
  expect program.run("bill diary terms")
    == CommandResult { exit_code: 1, stdout: example_timesheets }
}

test "office hours settle the ambiguous day, and totals add the rounded days" with scenarios {
  result = program.run("bill diary terms --hours 7-19")
  expect result.exit_code == 0 and not result.stdout.contains("review")
  expect result.stdout.contains("Total       worked       2:28  billed 2:30\n")
}

test "corrections reach back over a break, over each other and from after the stop" with scenarios {
  days: List<Text> = [
    "2027-01-04; 9 + acme plan; 10 > bolt call; 10:20 > crane; 10:40 < acme; 12 > break; 1 <; 1:10 ~ 40 bolt; 1:20 ~ 15 crane; 5 .; 6 ~ 20 bolt",
  ]
  text = multiline(days.join("; "))
  result = program.run("bill diary terms", text)
  expect result.exit_code == 0 and result.stderr.is_empty()
  expect result.stdout == """
    Timesheet for acme, rounded up to 15 minutes
    2027-01-04  09:00-10:00  1:00  lines 2-3    plan
    2027-01-04  10:40-12:00  1:20  lines 5-6    plan
    2027-01-04  13:20-17:00  3:40  lines 9-10   plan
    2027-01-04  worked       6:00  billed 6:00
    Total       worked       6:00  billed 6:00

    Timesheet for bolt, rounded to the nearest 6 minutes, and at least 0:30 a day
    2027-01-04  10:00-10:20  0:20  lines 3-4    call
    2027-01-04  12:30-13:05  0:35  lines 8-9
    2027-01-04  17:40-18:00  0:20  line 11
    2027-01-04  worked       1:15  billed 1:18
    Total       worked       1:15  billed 1:18

    Timesheet for crane, rounded down to 15 minutes
    2027-01-04  10:20-10:40  0:20  lines 4-5
    2027-01-04  13:05-13:20  0:15  line 9
    2027-01-04  worked       0:35  billed 0:30
    Total       worked       0:35  billed 0:30

    Billed days  worked  breaks  span
    2027-01-04     7:50    1:10  9:00

    """
}

test "just ten hours are billed, and so are more between exact times" with scenarios {
  text = "2027-01-04\n9 + acme\n5 .\n2027-01-05\n8 + acme\n6 .\n2027-01-06\n7a + acme\n19:00 .\n"
  result = program.run("bill diary terms", text)
  expect result.exit_code == 0
  expect result.stdout == """
    Timesheet for acme, rounded up to 15 minutes
    2027-01-04  09:00-17:00   8:00  lines 2-3
    2027-01-04  worked        8:00  billed 8:00
    2027-01-05  08:00-18:00  10:00  lines 5-6
    2027-01-05  worked       10:00  billed 10:00
    2027-01-06  07:00-19:00  12:00  lines 8-9
    2027-01-06  worked       12:00  billed 12:00
    Total       worked       30:00  billed 30:00

    Billed days  worked  breaks   span
    2027-01-04     8:00    0:00   8:00
    2027-01-05    10:00    0:00  10:00
    2027-01-06    12:00    0:00  12:00

    """
}

// ## Days that are held for their times

test "a time that's a little out of order isn't billed as twelve hours" with scenarios {
  expect program.run("bill diary terms", slipped_day) == for_review("""
    2027-01-04 (line 1): line 4: {over_ten_hours}
      line 2  9 + acme  [09:00]
      line 3  10:30 > bolt  [10:30]
      line 4  10:15 <  [22:15]
      line 5  11 .  [23:00]
    """)
}

test "a break of over ten hours holds its day, even within office hours" with scenarios {
  text = "2027-01-04\n7a + acme\n8a .\n6:01 + bolt\n6:30 <\n7 .\n"
  expect program.run("bill diary terms --hours 7-19", text) == for_review("""
    2027-01-04 (line 1): line 4: {over_ten_hours}
      line 2  7a + acme  [07:00]
      line 3  8a .  [08:00]
      line 4  6:01 + bolt  [18:01]
      line 5  6:30 <  [18:30]
      line 6  7 .  [19:00]
    """)
}

test "a day that only 12a leaves in doubt isn't told to add am or pm" with scenarios {
  text = multiline(
    "2027-01-04; 12a + acme; 12:00AM .; 2027-01-05; 9a + acme; 11 .; 2027-01-06; 12a + acme; 12 ."
  )
  expect program.run("bill diary terms", text) == for_review("""
    2027-01-04 (line 1): it has more than one reading, so write midnight as 0:00 or 24:00
      line 2  12a + acme  [00:00 or 24:00]
      line 3  12:00AM .  [00:00 or 24:00]
    2027-01-05 (line 4): it has more than one reading, so add am or pm
      line 5  9a + acme  [09:00]
      line 6  11 .  [11:00 or 23:00]
    2027-01-06 (line 7): it has more than one reading, so add am or pm
      line 8  12a + acme  [00:00 or 24:00]
      line 9  12 .  [00:00 or 24:00]
    """)
}

// ## Days that are held for their lines or marks

test "each held day is shown with its own reason, and an empty day is billed" with scenarios {
  days: List<Text> = [
    "2027-01-04; 9a > acme",
    "2027-01-05; 9 + acme; 5 < bolt",
    "2027-01-06; 9 + acme; 9:10 ~ 11 bolt; 5 .",
    "2027-01-07; 10p + acme; 1 .",
    "2027-01-08; # holiday",
    "2027-01-11; 9 + acme; 5 .",
    "2027-01-11; 5p .",
  ]
  text = multiline(days.join("; "))
  result = program.run("bill diary terms", text)
  expect result.exit_code == 1 and result.stderr.is_empty()
  expect result.stdout == """
    Billed days  worked  breaks  span
    2027-01-08     0:00    0:00  0:00

    For review, and not billed
    2027-01-04 (line 1): line 2: there is nothing to interrupt
      line 2  9a > acme
    2027-01-05 (line 3): line 5: there is no such interrupted work to resume
      line 4  9 + acme
      line 5  5 < bolt
    2027-01-06 (line 6): line 8: this correction reaches back before the day's first mark
      line 7  9 + acme
      line 8  9:10 ~ 11 bolt
      line 9  5 .
    2027-01-07 (line 10): line 12: no allowed reading puts this time in order
      line 11  10p + acme
      line 12  1 .
    2027-01-11 (line 15): this date is in the diary more than once
      line 16  9 + acme
      line 17  5 .
    2027-01-11 (line 18): this date is in the diary more than once
      line 19  5p .

    """
}

test "a mark after a lone CR isn't billed as part of the note before it" with scenarios {
  text = "2027-01-04\n9 + acme plan\r12 + bolt\n5 .\n"
  result = program.run("bill diary terms", text)
  expect result.exit_code == 1
  expect result.stdout == """
    For review, and not billed
    2027-01-04 (line 1): not every line is shorthand
      line 2  9 + acme plan 12 + bolt  [expected LF or CR LF, and not another kind of line break]
      line 3  5 .

    """
}

test "a day is held if it stops during an interruption, but not after a later start"
    with scenarios {
  days: List<Text> = [
    "2027-01-04; 9 + acme; 12 > break lunch; 1 + bolt; 5 .",
    "2027-01-05; 9 + acme; 10 > bolt outage; 5 <; 5 .",
    "2027-01-06; 9 + acme; 10 > bolt call; 5 .",
    "2027-01-07; 9 + acme; 10 > bolt call; 12 > break; 1 <; 2 ~ 20 acme; 5 .",
    "2027-01-08; 9 + acme; 12 > break lunch; 5 .",
  ]
  text = multiline(days.join("; "))
  result = program.run("bill diary terms", text)
  expect result.exit_code == 1
  expect result.stdout == """
    Timesheet for acme, rounded up to 15 minutes
    2027-01-04  09:00-12:00  3:00  lines 2-3
    2027-01-04  worked       3:00  billed 3:00
    2027-01-05  09:00-10:00  1:00  lines 7-8
    2027-01-05  worked       1:00  billed 1:00
    Total       worked       4:00  billed 4:00

    Timesheet for bolt, rounded to the nearest 6 minutes, and at least 0:30 a day
    2027-01-04  13:00-17:00   4:00  lines 4-5
    2027-01-04  worked        4:00  billed 4:00
    2027-01-05  10:00-17:00   7:00  lines 8-9     outage
    2027-01-05  worked        7:00  billed 7:00
    Total       worked       11:00  billed 11:00

    Billed days  worked  breaks  span
    2027-01-04     7:00    1:00  8:00
    2027-01-05     8:00    0:00  8:00

    For review, and not billed
    2027-01-06 (line 11): line 14: an interruption is still open, so end it with < first
      line 12  9 + acme
      line 13  10 > bolt call
      line 14  5 .
    2027-01-07 (line 15): line 21: an interruption is still open, so end it with < first
      line 16  9 + acme
      line 17  10 > bolt call
      line 18  12 > break
      line 19  1 <
      line 20  2 ~ 20 acme
      line 21  5 .
    2027-01-08 (line 22): line 25: an interruption is still open, so end it with < first
      line 23  9 + acme
      line 24  12 > break lunch
      line 25  5 .

    """
}

// ## Days that are held for a client with no terms

test "days are listed by date, and one with an unknown client is billed to nobody" with scenarios {
  text = "2027-01-06\n9 + acme\n1 + acne\n5 .\n2027-01-05\n2027-01-04\n"
  result = program.run("bill diary terms", text)
  expect result.exit_code == 1
  expect result.stdout == """
    Billed days  worked  breaks  span
    2027-01-04     0:00    0:00  0:00
    2027-01-05     0:00    0:00  0:00

    For review, and not billed
    2027-01-06 (line 1): line 3: acne has no terms
      line 2  9 + acme
      line 3  1 + acne
      line 4  5 .

    """
}

test "a client with no terms is reported at the first mark that names them" with scenarios {
  text = "2027-01-04\n9a + acme ask zed\n10 + zed\n10:30 ~ 30 acme\n11a .\n"
  expect program.run("bill diary terms", text) == for_review("""
    2027-01-04 (line 1): line 3: zed has no terms
      line 2  9a + acme ask zed
      line 3  10 + zed
      line 4  10:30 ~ 30 acme
      line 5  11a .
    """)
}
