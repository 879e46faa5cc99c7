// Examples of all that `invoice` prints.
import server/scenarios { CommandResult }
import ../samples { multiline }
import ./program { refusal }

const with_weekend = "client,from,rate,cap,weekend"

// The terms are the example's, and `rows` are the rates.
fn run_invoice(
  arguments: Str,
  days: [Str],
  rows: Str,
  header: Str = "client,from,rate,cap",
) -> CommandResult {
  diary = multiline(days.join("; "))
  program.run("invoice diary terms rates {arguments}", diary, rates: multiline("{header}; {rows}"))
}

// ## What's on an invoice

test "each client with a priced day gets an invoice, at each day's rate, and its timesheet"
    with scenarios {
  days = [
    "2026-12-31; 9 + acme; 11 .",
    "2027-01-04; 9 + acme audit plan; 10:15 > bolt outage call; 10:25 <; 2:30 ~ 10 crane contract; 5:05 .",
    "2027-01-18; 9a + acme report; 11:50a .",
    "2027-02-01; 9 + acme; 5 .",
  ]
  rows = "acme,2027-01-18,162.5,; bolt,2026-01-01,200,; acme,2026-01-01,150,; crane,2026-01-01,90,"
  result = run_invoice("2027-01", days, rows)
  expect result.exit_code == 0 and result.stderr.is_empty()
  expect result.stdout == """
    Invoice for acme, 2027-01-01 to 2027-01-31
    Date        Billed    Rate   Amount
    2027-01-04    7:45  150.00  1162.50
    2027-01-18    3:00  162.50   487.50
    Total        10:45          1650.00

    Timesheet for acme, rounded up to 15 minutes
    2027-01-04  09:00-10:15   1:15  lines 5-6     audit plan
    2027-01-04  10:25-14:20   3:55  lines 7-8     audit plan
    2027-01-04  14:30-17:05   2:35  lines 8-9     audit plan
    2027-01-04  worked        7:45  billed 7:45
    2027-01-18  09:00-11:50   2:50  lines 11-12   report
    2027-01-18  worked        2:50  billed 3:00
    Total       worked       10:35  billed 10:45

    Invoice for bolt, 2027-01-01 to 2027-01-31
    Date        Billed    Rate  Amount
    2027-01-04    0:30  200.00  100.00
    Total         0:30          100.00

    Timesheet for bolt, rounded to the nearest 6 minutes, and at least 0:30 a day
    2027-01-04  10:15-10:25  0:10  lines 6-7    outage call
    2027-01-04  worked       0:10  billed 0:30
    Total       worked       0:10  billed 0:30

    Invoice for crane, 2027-01-01 to 2027-01-31
    Date        Billed   Rate  Amount
    2027-01-04    0:00  90.00    0.00
    Total         0:00           0.00

    Timesheet for crane, rounded down to 15 minutes
    2027-01-04  14:20-14:30  0:10  line 8       contract
    2027-01-04  worked       0:10  billed 0:00
    Total       worked       0:10  billed 0:00

    """
}

test "each day is rounded to the cent, and the total is their sum" with scenarios {
  days = [
    "2027-01-04; 9 + acme; 9:10 .",
    "2027-01-05; 9 + acme; 9:15 + bolt; 11 .",
    "2027-01-06; 9 + acme; 9:15 .",
    "2027-01-07; 9 + acme; 10 .",
  ]
  rows = "acme,2027-01-01,100.10,"
  result = run_invoice("2027-01-04..2027-01-06 --client acme --hours 7-19", days, rows)
  expect result.exit_code == 0 and result.stderr.is_empty()
  expect result.stdout == """
    Invoice for acme, 2027-01-04 to 2027-01-06
    Date        Billed    Rate  Amount
    2027-01-04    0:15  100.10   25.03
    2027-01-05    0:15  100.10   25.03
    2027-01-06    0:15  100.10   25.03
    Total         0:45           75.09

    Timesheet for acme, rounded up to 15 minutes
    2027-01-04  09:00-09:10  0:10  lines 2-3
    2027-01-04  worked       0:10  billed 0:15
    2027-01-05  09:00-09:15  0:15  lines 5-6
    2027-01-05  worked       0:15  billed 0:15
    2027-01-06  09:00-09:15  0:15  lines 9-10
    2027-01-06  worked       0:15  billed 0:15
    Total       worked       0:40  billed 0:45

    """
}

test "a comment after a mark isn't on the invoice, and doesn't hold its day" with scenarios {
  days = [
    "2027-01-04; 9 + acme # slow payer; 10 > bolt bug #42 in C# #again! #7",
    "11 < acme # back to it; 2 ~ 30 bolt #my fault; 5 . # done",
  ]
  result = run_invoice("2027-01", days, "acme,2026-01-01,100,; bolt,2026-01-01,200,")
  expect result.exit_code == 0 and result.stderr.is_empty()
  expect result.stdout == """
    Invoice for acme, 2027-01-01 to 2027-01-31
    Date        Billed    Rate  Amount
    2027-01-04    6:30  100.00  650.00
    Total         6:30          650.00

    Timesheet for acme, rounded up to 15 minutes
    2027-01-04  09:00-10:00  1:00  lines 2-3
    2027-01-04  11:00-13:30  2:30  lines 4-5
    2027-01-04  14:00-17:00  3:00  lines 5-6
    2027-01-04  worked       6:30  billed 6:30
    Total       worked       6:30  billed 6:30

    Invoice for bolt, 2027-01-01 to 2027-01-31
    Date        Billed    Rate  Amount
    2027-01-04    1:30  200.00  300.00
    Total         1:30          300.00

    Timesheet for bolt, rounded to the nearest 6 minutes, and at least 0:30 a day
    2027-01-04  10:00-11:00  1:00  lines 3-4    bug #42 in C#
    2027-01-04  13:30-14:00  0:30  line 5
    2027-01-04  worked       1:30  billed 1:30
    Total       worked       1:30  billed 1:30

    """
}

test "a client with nothing in the period gets no invoice, whatever is pending for others"
    with scenarios {
  days = ["2027-01-04; 9 + acme; 11 .", "2027-01-05; 9 + crane; 5 ."]
  rows = "acme,2027-01-01,100,"
  expect run_invoice("2027-01 --client bolt", days, rows) == CommandResult {}
}

// ## Caps

test "days before the period use up the cap, in order of date" with scenarios {
  days = [
    "2027-01-27; 9a + acme; 10a .",
    "2027-01-04; 9 + acme; 5 .",
    "2027-01-26; 9a + acme; 1p .",
    "2027-02-01; 9a + acme; 11a .",
  ]
  rows = "acme,2027-01-01,100,1000"
  result = run_invoice("2027-01-16..2027-02-15", days, rows)
  expect result.exit_code == 0 and result.stderr.is_empty()
  expect result.stdout == """
    Invoice for acme, 2027-01-16 to 2027-02-15
    Date        Billed    Rate  Amount
    2027-01-26    4:00  100.00  200.00  capped from 400.00
    2027-01-27    1:00  100.00    0.00  capped from 100.00
    2027-02-01    2:00  100.00  200.00
    Total         7:00          400.00

    Timesheet for acme, rounded up to 15 minutes
    2027-01-26  09:00-13:00  4:00  lines 8-9
    2027-01-26  worked       4:00  billed 4:00
    2027-01-27  09:00-10:00  1:00  lines 2-3
    2027-01-27  worked       1:00  billed 1:00
    2027-02-01  09:00-11:00  2:00  lines 11-12
    2027-02-01  worked       2:00  billed 2:00
    Total       worked       7:00  billed 7:00

    """
}

test "a cap may begin or change in the month" with scenarios {
  days = ["2027-01-04; 9 + acme; 5 .", "2027-01-11; 9a + acme; 10a .", "2027-01-18; 9 + acme; 5 ."]
  rows = "acme,2027-01-01,100,; acme,2027-01-10,100,500; acme,2027-01-15,120,1250.50"
  result = run_invoice("2027-01", days, rows)
  expect result.exit_code == 0 and result.stderr.is_empty()
  expect result.stdout == """
    Invoice for acme, 2027-01-01 to 2027-01-31
    Date        Billed    Rate   Amount
    2027-01-04    8:00  100.00   800.00
    2027-01-11    1:00  100.00     0.00  capped from 100.00
    2027-01-18    8:00  120.00   450.50  capped from 960.00
    Total        17:00          1250.50

    Timesheet for acme, rounded up to 15 minutes
    2027-01-04  09:00-17:00   8:00  lines 2-3
    2027-01-04  worked        8:00  billed 8:00
    2027-01-11  09:00-10:00   1:00  lines 5-6
    2027-01-11  worked        1:00  billed 1:00
    2027-01-18  09:00-17:00   8:00  lines 8-9
    2027-01-18  worked        8:00  billed 8:00
    Total       worked       17:00  billed 17:00

    """
}

// ## Weekend premiums

test "a weekend day's amount and the total include its premium" with scenarios {
  days = [
    "2027-01-08; 9 + acme audit; 5 .",
    "2027-01-09; 9a + acme outage; 10:50a .",
    "2027-01-10; 2p + acme outage; 3p .",
    "2027-01-11; 9a + acme audit; 11a .",
  ]
  rows = "acme,2026-01-01,150,,50"
  result = run_invoice("2027-01", days, rows, with_weekend)
  expect result.exit_code == 0 and result.stderr.is_empty()
  expect result.stdout == """
    Invoice for acme, 2027-01-01 to 2027-01-31
    Date        Billed    Rate   Amount
    2027-01-08    8:00  150.00  1200.00
    2027-01-09    2:00  150.00   450.00  weekend +50%
    2027-01-10    1:00  150.00   225.00  weekend +50%
    2027-01-11    2:00  150.00   300.00
    Total        13:00          2175.00

    Timesheet for acme, rounded up to 15 minutes
    2027-01-08  09:00-17:00   8:00  lines 2-3     audit
    2027-01-08  worked        8:00  billed 8:00
    2027-01-09  09:00-10:50   1:50  lines 5-6     outage
    2027-01-09  worked        1:50  billed 2:00
    2027-01-10  14:00-15:00   1:00  lines 8-9     outage
    2027-01-10  worked        1:00  billed 1:00
    2027-01-11  09:00-11:00   2:00  lines 11-12   audit
    2027-01-11  worked        2:00  billed 2:00
    Total       worked       12:50  billed 13:00

    """
}

test "each day's premium is rounded to the cent" with scenarios {
  days = ["2027-01-09; 9a + acme; 9:10a .", "2027-01-10; 9a + acme; 9:15a ."]
  rows = "acme,2027-01-01,100.10,,50"
  result = run_invoice("2027-01-09..2027-01-10", days, rows, with_weekend)
  expect result.exit_code == 0 and result.stderr.is_empty()
  expect result.stdout == """
    Invoice for acme, 2027-01-09 to 2027-01-10
    Date        Billed    Rate  Amount
    2027-01-09    0:15  100.10   37.55  weekend +50%
    2027-01-10    0:15  100.10   37.55  weekend +50%
    Total         0:30           75.10

    Timesheet for acme, rounded up to 15 minutes
    2027-01-09  09:00-09:10  0:10  lines 2-3
    2027-01-09  worked       0:10  billed 0:15
    2027-01-10  09:00-09:15  0:15  lines 5-6
    2027-01-10  worked       0:15  billed 0:15
    Total       worked       0:25  billed 0:30

    """
}

test "a percentage is in force from its row's date until that client's next row" with scenarios {
  days = [
    "2027-01-09; 9a + acme; 10a .",
    "2027-01-10; 9a + acme; 10a .",
    "2027-01-16; 9a + acme; 10a .",
  ]
  rows = "acme,2027-01-16,120,,0; acme,2027-01-01,100,,; acme,2027-01-10,100,,25"
  result = run_invoice("2027-01", days, rows, with_weekend)
  expect result.exit_code == 0 and result.stderr.is_empty()
  expect result.stdout == """
    Invoice for acme, 2027-01-01 to 2027-01-31
    Date        Billed    Rate  Amount
    2027-01-09    1:00  100.00  100.00
    2027-01-10    1:00  100.00  125.00  weekend +25%
    2027-01-16    1:00  120.00  120.00
    Total         3:00          345.00

    Timesheet for acme, rounded up to 15 minutes
    2027-01-09  09:00-10:00  1:00  lines 2-3
    2027-01-09  worked       1:00  billed 1:00
    2027-01-10  09:00-10:00  1:00  lines 5-6
    2027-01-10  worked       1:00  billed 1:00
    2027-01-16  09:00-10:00  1:00  lines 8-9
    2027-01-16  worked       1:00  billed 1:00
    Total       worked       3:00  billed 3:00

    """
}

test "each client has their own percentage, which is shown even at 0.00" with scenarios {
  days = ["2028-03-04; 9a + acme; 10a > bolt call; 10:05a <; 11a ~ 10 crane; 11a ."]
  rows = ",acme,2027-01-01,150,; 200,bolt,2027-01-01,200,; 100,crane,2027-01-01,90,"
  result = run_invoice("2028-03", days, rows, "weekend,client,from,rate,cap")
  expect result.exit_code == 0 and result.stderr.is_empty()
  expect result.stdout == """
    Invoice for acme, 2028-03-01 to 2028-03-31
    Date        Billed    Rate  Amount
    2028-03-04    1:45  150.00  262.50
    Total         1:45          262.50

    Timesheet for acme, rounded up to 15 minutes
    2028-03-04  09:00-10:00  1:00  lines 2-3
    2028-03-04  10:05-10:50  0:45  lines 4-5
    2028-03-04  worked       1:45  billed 1:45
    Total       worked       1:45  billed 1:45

    Invoice for bolt, 2028-03-01 to 2028-03-31
    Date        Billed    Rate  Amount
    2028-03-04    0:30  200.00  300.00  weekend +200%
    Total         0:30          300.00

    Timesheet for bolt, rounded to the nearest 6 minutes, and at least 0:30 a day
    2028-03-04  10:00-10:05  0:05  lines 3-4    call
    2028-03-04  worked       0:05  billed 0:30
    Total       worked       0:05  billed 0:30

    Invoice for crane, 2028-03-01 to 2028-03-31
    Date        Billed   Rate  Amount
    2028-03-04    0:00  90.00    0.00  weekend +100%
    Total         0:00           0.00

    Timesheet for crane, rounded down to 15 minutes
    2028-03-04  10:50-11:00  0:10  line 5
    2028-03-04  worked       0:10  billed 0:00
    Total       worked       0:10  billed 0:00

    """
}

test "rates with no weekend column charge no premium" with scenarios {
  days = ["2027-01-09; 9 + acme; 5 ."]
  rows = "acme,2027-01-01,100,"
  result = run_invoice("2027-01", days, rows)
  expect result.exit_code == 0 and result.stderr.is_empty()
  expect result.stdout == """
    Invoice for acme, 2027-01-01 to 2027-01-31
    Date        Billed    Rate  Amount
    2027-01-09    8:00  100.00  800.00
    Total         8:00          800.00

    Timesheet for acme, rounded up to 15 minutes
    2027-01-09  09:00-17:00  8:00  lines 2-3
    2027-01-09  worked       8:00  billed 8:00
    Total       worked       8:00  billed 8:00

    """
}

// ## Premiums under a cap

test "a weekend row that the cap reduced says so, and still ends with its percentage"
    with scenarios {
  days = [
    "2027-01-02; 9a + acme; 11a .",
    "2027-01-09; 9 + acme; 3 .",
    "2027-01-10; 9a + acme; 10a .",
    "2027-01-11; 9a + acme; 10a .",
  ]
  result = run_invoice("2027-01", days, "acme,2027-01-01,100,1000,50", with_weekend)
  expect result.exit_code == 0 and result.stderr.is_empty()
  expect result.stdout.cut_text("\n\n").0 == """
    Invoice for acme, 2027-01-01 to 2027-01-31
    Date        Billed    Rate   Amount
    2027-01-02    2:00  100.00   300.00  weekend +50%
    2027-01-09    6:00  100.00   700.00  capped from 900.00  weekend +50%
    2027-01-10    1:00  100.00     0.00  capped from 150.00  weekend +50%
    2027-01-11    1:00  100.00     0.00  capped from 100.00
    Total        10:00          1000.00
    """
}

test "a premium before the period uses up the cap, in rates with padding and a note"
    with scenarios {
  days = [
    "2027-01-02; 9a + acme; 1p .",
    "2027-01-09; 9a + acme; 12p .",
    "2027-01-11; 9a + acme; 10a .",
  ]
  rows = `acme,2027-01-01,100,1000,050,"agreed, by phone"`
  result = run_invoice("2027-01-04..2027-01-11", days, rows, "client,from,rate,cap, weekend ,note")
  expect result.exit_code == 0 and result.stderr.is_empty()
  expect result.stdout == """
    Invoice for acme, 2027-01-04 to 2027-01-11
    Date        Billed    Rate  Amount
    2027-01-09    3:00  100.00  400.00  capped from 450.00  weekend +50%
    2027-01-11    1:00  100.00    0.00  capped from 100.00
    Total         4:00          400.00

    Timesheet for acme, rounded up to 15 minutes
    2027-01-09  09:00-12:00  3:00  lines 5-6
    2027-01-09  worked       3:00  billed 3:00
    2027-01-11  09:00-10:00  1:00  lines 8-9
    2027-01-11  worked       1:00  billed 1:00
    Total       worked       4:00  billed 4:00

    """
}

// ## Drafts

test "a pending day makes a draft for just the clients it counts for" with scenarios {
  days = [
    "2027-01-05; 9 + acme; 10 + bolt; 11 .",
    "2027-01-18; 9a + acme; 10a + bolt; 11a + crane; 12p .",
    "2027-01-19; 9a + crane; 10a .",
    "2027-01-20; 9a + acme ask bolt",
  ]
  rows = "acme,2027-01-01,100,5000; bolt,2027-01-01,200,; crane,2027-01-19,90,"
  result = run_invoice("2027-01-16..2027-01-31", days, rows)
  expect result.exit_code == 1
  expect result.stderr == """
    timesheet: 2027-01-05 (line 1) is pending: it has more than one reading, so add am or pm
    timesheet: 2027-01-18 (line 5) is pending: crane has no rate
    timesheet: 2027-01-20 (line 13) is pending: line 14: the day has no stop mark after this

    """

  expect result.stdout == """
    Draft invoice for acme, 2027-01-16 to 2027-01-31
    Date        Billed    Rate  Amount
    2027-01-18    1:00  100.00  100.00
    Total         1:00          100.00
    Pending: 2027-01-05, 2027-01-20

    Timesheet for acme, rounded up to 15 minutes
    2027-01-18  09:00-10:00  1:00  lines 6-7
    2027-01-18  worked       1:00  billed 1:00
    Total       worked       1:00  billed 1:00

    Invoice for bolt, 2027-01-16 to 2027-01-31
    Date        Billed    Rate  Amount
    2027-01-18    1:00  200.00  200.00
    Total         1:00          200.00

    Timesheet for bolt, rounded to the nearest 6 minutes, and at least 0:30 a day
    2027-01-18  10:00-11:00  1:00  lines 7-8
    2027-01-18  worked       1:00  billed 1:00
    Total       worked       1:00  billed 1:00

    Draft invoice for crane, 2027-01-16 to 2027-01-31
    Date        Billed   Rate  Amount
    2027-01-19    1:00  90.00   90.00
    Total         1:00          90.00
    Pending: 2027-01-18

    Timesheet for crane, rounded down to 15 minutes
    2027-01-19  09:00-10:00  1:00  lines 11-12
    2027-01-19  worked       1:00  billed 1:00
    Total       worked       1:00  billed 1:00

    """
}

test "a date that's pending twice is listed once, and a client with no invoice is still named"
    with scenarios {
  days = [
    "2027-01-05; 9 + acme; 5 .",
    "2027-01-04; 9 + acme; 1 + bolt; 5 .",
    "2027-01-05; 9 + acme",
  ]
  result = run_invoice("2027-01", days, "acme,2027-01-01,100,")
  expect result.exit_code == 1
  expect result.stdout.contains("\nPending: 2027-01-05\n") and not result.stdout.contains("bolt")
  expect result.stderr == """
    timesheet: 2027-01-04 (line 4) is pending: bolt has no rate
    timesheet: 2027-01-05 (line 1) is pending: this date is in the diary more than once
    timesheet: 2027-01-05 (line 8) is pending: this date is in the diary more than once

    """
}

test "a mistyped date makes a draft for a client whom its day doesn't name" with scenarios {
  days = ["2027-01-29; 9 + acme; 5 .", "2027-2-1; 9 + bolt; 5 .", "2027-02-02; 9 + bolt; 5 ."]
  rows = "bolt,2027-01-01,200,"
  result = run_invoice("2027-02 --client bolt", days, rows)
  expect result.exit_code == 1
  expect result.stderr == """
    timesheet: 2027-01-29 (line 1) is pending: not every line is shorthand

    """

  expect result.stdout == """
    Draft invoice for bolt, 2027-02-01 to 2027-02-28
    Date        Billed    Rate   Amount
    2027-02-02    8:00  200.00  1600.00
    Total         8:00          1600.00
    Pending: 2027-01-29

    Timesheet for bolt, rounded to the nearest 6 minutes, and at least 0:30 a day
    2027-02-02  09:00-17:00  8:00  lines 8-9
    2027-02-02  worked       8:00  billed 8:00
    Total       worked       8:00  billed 8:00

    """
}

test "a bad line stands for the dates before the next later one, past an earlier date below it"
    with scenarios {
  days = [
    "2027-01-29; 9 + acme; 5 .",
    "2027-2-1; 9 + bolt; 5 .",
    "2027-01-12; 9 + acme; 5 .",
    "2027-02-06; 9a + bolt; 11a .",
  ]
  rows = "acme,2027-01-01,100,,; bolt,2027-01-01,200,,10"
  result = run_invoice("2027-02 --client bolt", days, rows, with_weekend)
  expect result.exit_code == 1
  expect result.stderr == "timesheet: 2027-01-29 (line 1) is pending: not every line is shorthand\n"
  expect result.stdout == """
    Draft invoice for bolt, 2027-02-01 to 2027-02-28
    Date        Billed    Rate  Amount
    2027-02-06    2:00  200.00  440.00  weekend +10%
    Total         2:00          440.00
    Pending: 2027-01-29

    Timesheet for bolt, rounded to the nearest 6 minutes, and at least 0:30 a day
    2027-02-06  09:00-11:00  2:00  lines 11-12
    2027-02-06  worked       2:00  billed 2:00
    Total       worked       2:00  billed 2:00

    """
}

test "a misspelled name makes a draft for the client who was meant" with scenarios {
  days = [
    "2027-01-04; 9 + acme; 5 .",
    "2027-01-05; 9 + Acme; 5 .",
    "2027-01-06; 9 + bolt ask zed; 12 > break",
    "2027-02-01; 9 + zed; 5 .",
  ]
  result = run_invoice("2027-01 --client acme", days, "acme,2026-01-01,100,; bolt,2026-01-01,200,")
  expect result.exit_code == 1
  expect result.stderr == "timesheet: 2027-01-05 (line 4) is pending: line 5: Acme has no terms\n"
  expect result.stdout == """
    Draft invoice for acme, 2027-01-01 to 2027-01-31
    Date        Billed    Rate  Amount
    2027-01-04    8:00  100.00  800.00
    Total         8:00          800.00
    Pending: 2027-01-05

    Timesheet for acme, rounded up to 15 minutes
    2027-01-04  09:00-17:00  8:00  lines 2-3
    2027-01-04  worked       8:00  billed 8:00
    Total       worked       8:00  billed 8:00

    """
}

test "a name with no terms makes a draft for every client for whom its day counts" with scenarios {
  days = [
    "2027-01-05; 9 + zed; 5 .",
    "2027-01-18; 9 + acme; 1 + bolt; 5 .",
    "2027-01-19; 9 + acme; 2 ~ 20 min bolt; 5 .",
    "2027-01-20; 9 + blot; 11 .",
  ]
  result =
    run_invoice("2027-01-16..2027-01-31", days, "acme,2026-01-01,100,5000; bolt,2026-01-01,200,")
  expect result.exit_code == 1
  expect result.stderr == """
    timesheet: 2027-01-05 (line 1) is pending: line 2: zed has no terms
    timesheet: 2027-01-19 (line 8) is pending: line 10: min has no terms
    timesheet: 2027-01-20 (line 12) is pending: it has more than one reading, so add am or pm

    """

  expect result.stdout == """
    Draft invoice for acme, 2027-01-16 to 2027-01-31
    Date        Billed    Rate  Amount
    2027-01-18    4:00  100.00  400.00
    Total         4:00          400.00
    Pending: 2027-01-05, 2027-01-19, 2027-01-20

    Timesheet for acme, rounded up to 15 minutes
    2027-01-18  09:00-13:00  4:00  lines 5-6
    2027-01-18  worked       4:00  billed 4:00
    Total       worked       4:00  billed 4:00

    Draft invoice for bolt, 2027-01-16 to 2027-01-31
    Date        Billed    Rate  Amount
    2027-01-18    4:00  200.00  800.00
    Total         4:00          800.00
    Pending: 2027-01-19, 2027-01-20

    Timesheet for bolt, rounded to the nearest 6 minutes, and at least 0:30 a day
    2027-01-18  13:00-17:00  4:00  lines 6-7
    2027-01-18  worked       4:00  billed 4:00
    Total       worked       4:00  billed 4:00

    """
}

// ## Refusals

test "a period, a client or rates that can't be used stop the run" with scenarios {
  days = ["2027-01-04; 9 + acme; 5 ."]
  rows = "acme,2027-01-01,100,"
  expect run_invoice("2027-1", days, rows) == refusal(
    "the period \"2027-1\" isn't a month such as 2027-01, or a range such as 2027-01-04..2027-01-15"
  )
  expect run_invoice("2027-01-05..2027-01-04", days, rows)
    == refusal("the period \"2027-01-05..2027-01-04\" ends before it begins")
  expect run_invoice("2027-01 --client zed", days, rows)
    == refusal("--client: \"zed\" has no terms")
  expect run_invoice("2027-01 --client bolt", days, "{rows}; {rows}")
    == refusal("rates: acme has two rates from 2027-01-01")
  expect run_invoice("2027-01", days, "acme,4 Jan,100,")
    == refusal("rates: from: must be a date such as 2027-01-04, on line 2")
}

test "a rate for a client with no terms stops the run" with scenarios {
  days = ["2027-01-04; 9 + acme; 5 ."]
  rows = "acme,2026-01-01,100,; acem,2027-01-01,120,"
  expect run_invoice("2027-01", days, rows) == refusal("rates: \"acem\" has no terms")
}

test "an exponent or a timestamp in the rates stops the run" with scenarios {
  days = ["2027-01-04; 9 + acme; 5 ."]
  expect run_invoice("2027-01", days, "acme,2027-01-01,1e3,") == refusal(
    "rates: rate: must be a plain number from 0 to 10000000, with two decimals at most, on line 2"
  )
  expect run_invoice("2027-01", days, "acme,2027-01-01T00:00:00Z,100,")
    == refusal("rates: from: must be a date such as 2027-01-04, on line 2")
}

test "a weekend value that isn't in digits alone stops the run" with scenarios {
  days = ["2027-01-08; 9 + acme; 5 ."]
  rows = "acme,2027-01-01,100,,50%"
  expect run_invoice("2027-01", days, rows, with_weekend)
    == refusal("rates: weekend: must be a percentage from 0 to 200, in digits alone, on line 2")
}

test "a weekend value over 200 stops the run, even for another client" with scenarios {
  days = ["2027-01-09; 9 + acme; 5 ."]
  rows = "acme,2027-01-01,100,,50; bolt,2027-01-01,200,,201"
  expect run_invoice("2027-01 --client acme", days, rows, with_weekend)
    == refusal("rates: weekend: must be a percentage from 0 to 200, in digits alone, on line 3")
}

test "a column that's headed Weekend stops the run" with scenarios {
  days = ["2027-01-09; 9 + acme; 5 ."]
  expect run_invoice("2027-01", days, "acme,2027-01-01,100,,50", "client,from,rate,cap,Weekend")
    == refusal(
      "rates: the heading \"Weekend\" must be exactly weekend, or not have that word in it"
    )
}

test "ditto marks in the rates stop the run" with scenarios {
  days = ["2027-01-04; 9 + acme; 5 ."]
  rows = `acme,2026-01-01,100,,"; acme,2027-01-01,150,,"`
  expect run_invoice("2027-01", days, rows, "client,from,rate,cap,note")
    == refusal(`rates: a cell in the column "note" has a line break in it, on line 2`)
}
