# timesheet
Reads a consultant's diary shorthand, untangles its interruptions and corrections, and prints each client's billable time beside the diary lines that it came from, or an invoice for a period. It replaces the Python reader in legacy/diary.py, and calls that code, in a sandbox, to compare with it and to write diaries.

Build it with `stet build`, which needs Python 3.11 and a C compiler. Keep tmp/main.foreign beside tmp/main.

    tmp/main bill example/diary.txt example/terms.csv    # prints example/timesheets.txt
    tmp/main compare example/diary.txt                   # where the old reader differs
    tmp/main rewrite example/diary.txt --hours 7-19      # the diary, from the old writer
    tmp/main invoice example/diary.txt example/terms.csv example/rates.csv 2027-01

No command changes a file. The exit code is 0 if all is well, 1 if a day is held for review, a pending day counts or the readers differ, 2 for arguments or files that can't be used, and 3 if the Python code or the output failed. Stet's runtime sets three more: 141, with no message, if a pipe is closed early, as by `| head`; 101 if Python's process dies; and 2 if main.foreign is missing, even for `bill`.

## The shorthand
A date such as `2027-01-04`, alone on its line, begins a day. Each later line is a time and a mark, apart from blank lines and comments, which begin with `#`.

| Line | Meaning |
|-|-|
| `9 + acme audit plan` | Start work for acme, in place of the task in hand. Words after a client are a note. |
| `10:15 > bolt` | Interrupt the task in hand for bolt. Interruptions nest. |
| `10:50 <` | Resume what was last interrupted. |
| `10:50 < acme` | Resume acme's latest interrupted work, and end everything since. |
| `2:30 ~ 20 crane` | The last 20 minutes were really for crane. The task in hand goes on. |
| `5 .` | Stop everything. Any time until the next start is a break. |

Write `break` in place of a client for time that nobody pays for, as in `12 > break lunch`.

A client sees a note, but not a comment. After a line's time, the first word that begins with `#` starts a comment, unless one of 0 to 9 directly follows that `#`. So `9 + acme # slow payer` and `5 . # done` are read without their comments, `bug #42` and `C#` are notes, and `9 + #acme` is a bad line. A date can't have a comment. Below the timesheets, `bill` lists held days for you with their comments. The old reader takes a mark's comment for a note, or can't read the line, and `compare` reports that.

A stop holds its day if the task in hand was begun by `>`, even if that task is a break, or was itself interrupted and resumed. If an interruption really ran until five, write `5 <` and then `5 .`. A task that `+` began may be stopped with interrupted work beneath it, as in `12 > break`, `1 + bolt`, `5 .`. So the rule has a limit: a later `+` or `< CLIENT` can hide a forgotten `<`. `9 + acme`, `10 > bolt call`, `3 + crane`, `5 .` bills bolt five hours.

`9` or `2:30` may be morning or afternoon. `9a`, `2:30pm`, `09:00` and `14:30` are exact. A day's times never go backward, which settles `9` … `5`, but not `9` … `11`. A day with more than one reading is left unbilled, and shown with its earliest and latest readings. To settle it, add am or pm, write midnight as `0:00` or `24:00`, or say when such times can be, as with `--hours 7-19`. A day is also held if it has no reading, a line or a mark that makes no sense, no final stop, a repeated date or a client with no terms.

A time is *bare* if it has no am or pm and isn't a 24-hour time, so `9`, `10:15` and `12` are bare. One that's a little out of order can look like the evening: after `9` and `10:30`, `10:15` can only be 22:15. So a day is held if, in its one reading, two neighboring marks are more than 10 hours apart and either of their times is bare. That goes for work and breaks alike, with or without `--hours`. `bill` shows each time as it was read. Check both times, and if they're right, add am or pm.

That rule has a limit. A time that's out of order by two hours or more can still pass as a long day, as `8:30` in place of that `10:15` would. And `12a` isn't bare, so `12:30a` followed by `12a` is read as 23½ hours, and billed.

## Terms
A CSV file has a row for each client. `step` is in minutes, `rounding` is `up`, `down` or `nearest`, and `minimum` is the fewest minutes to bill on a day with any work, or empty.

    client,step,rounding,minimum
    acme,15,up,
    bolt,6,nearest,30

A line break in any cell of the terms or the rates stops the run, even in a column that's ignored. Ditto marks (`"`) on two rows make such a cell, and would hide the second row.

## Invoices
`invoice DIARY TERMS RATES PERIOD` reads the whole diary as `bill` does, and prints an invoice and its timesheet for each client with a priced day in the period. PERIOD is a month, `2027-01`, or a range with both ends included, `2027-01-04..2027-01-15`. `--client NAME` limits the run to one client.

RATES is a CSV file, such as example/rates.csv. A row is in force from its date until that client's next, and rows may be in any order. `rate` is for an hour, and `cap` is the most to charge in a calendar month, or empty. Both are plain numbers from 0 to 10000000, with two decimals at most. Each client in it needs terms.

    client,from,rate,cap
    acme,2026-01-01,150,
    bolt,2026-01-01,180,
    bolt,2027-01-05,200,400
    crane,2026-01-01,92.50,

A day's ordinary amount is its billed minutes at that day's rate, to the nearest cent, and half a cent goes up. Its full amount is that plus any weekend premium (see below). It's charged its full amount, or what's left of the cap in force that day if that's less. Whatever was charged earlier in the month uses up the cap, even outside the period. So this command:

    tmp/main invoice example/diary.txt example/terms.csv example/rates.csv 2027-01 --client bolt --hours 7-19

prints:

    Invoice for bolt, 2027-01-01 to 2027-01-31
    Date        Billed    Rate  Amount
    2027-01-04    0:30  180.00   90.00
    2027-01-05    2:00  200.00  310.00  capped from 400.00
    Total         2:30          400.00

    Timesheet for bolt, rounded to the nearest 6 minutes, and at least 0:30 a day
    2027-01-04  10:15-10:25  0:10  lines 4-5    outage call
    2027-01-04  10:32-10:50  0:18  lines 6-7    outage call
    2027-01-04  worked       0:28  billed 0:30
    2027-01-05  09:00-11:00  2:00  lines 14-15  post-mortem
    2027-01-05  worked       2:00  billed 2:00
    Total       worked       2:28  billed 2:30

RATES may also have a `weekend` column, for a premium on Saturdays and Sundays. It's a percentage from 0 to 200, in digits alone, and empty means 0. Any other value, such as `50%`, stops the run. So does any other heading that has that word in it, in any case, such as `Weekend` or `weekends`, even beside a proper one. Like the rate, a percentage is in force until that client's next row, so write it again in each new row.

    client,from,rate,cap,weekend
    acme,2027-01-01,100.10,,50

The premium is that percentage of the day's ordinary amount, to the nearest cent, and half a cent goes up. So with that row, 15 minutes on a Saturday come to 25.03 plus 12.52, which is 37.55. Monday to Friday get no premium, even on a holiday. `Rate` shows the ordinary rate, and `Amount` and the total include the premium. If the percentage is above 0, a weekend day's row ends as in `weekend +50%`, even at 0.00. A premium never takes a month past its cap, and it uses up the cap like any other charge.

Some days are *pending*, which means that they're left out and use none of the cap:
- A held day, for each client whom its marks name.
- A held day whose marks name anyone with no terms, for every client, whatever it's held for. That name may be a slip, as in `9 + Acme` or `2 ~ 20 min bolt`. `break` needs no terms.
- A day with time for a client who has no rate in force, for that client alone.
- A day with a bad line, for every client. That line may be a mistyped date, so the day also stands for every later date before the next later one that's written below it, or for all later dates if there is none.

A pending day *counts* if it stands for a date in the period or, where any of the client's rows has a cap, an earlier date in the period's first month. The client's invoice is then a `Draft invoice`, and lists the day's date after `Pending:`. Standard error gives the reason, and the exit code is 1. Without `--hours`, the example's 2027-01-05 is held, so bolt's invoice is a draft.

The rule for a bad line has a limit: it takes the mistyped date to be in order. If the date that was meant is earlier than the day above it, or isn't before the next later date below it, an invoice for that date can lack the day and not be a draft. And a slip that makes another real date, such as the wrong year, isn't a bad line at all. `bill` shows every bad line, whatever its date.

## How sure it is
**Proved,** from the parsed diary to what each timesheet holds:
- No minute of a day belongs to two clients, and a date that's written twice isn't billed.
- Each minute goes to the last correction that names it, or else to the task that the marks left in hand. So a client gets time only on a day whose lines name them. src/marks.stet says what each mark means.
- Worked time plus breaks equals the span from the day's first mark to its last.
- Each stretch of time names a line that began it, and a line that has the time of its end or reaches back to then. Which one, if several do, is only tested.
- A billed day has one charge for each client who has time in it. That charge is the number of minutes that are theirs, rounded once by their terms, and then raised to their minimum.
- A day is billed only if its times have exactly one reading. One with more is held for that reason, unless it has a repeated date or a bad line too. The two readings that are kept for review are its earliest and its latest.
- No day is billed with more than 10 hours between neighboring marks if either of their times is bare. So none is billed where a time seems to go back by less than two hours from the one above it, and either is bare. A day is held for such a gap only if it has one.
- No day is billed in which a stop comes while the task in hand is one that `>` began. So none is billed where the marks that lead up to a stop have more `>` than `<`, with no `+` or `< CLIENT` among them.
- A day is always billed if its date is written once, its lines are shorthand, it has one reading and no such gap, its marks make sense and end all its work, and each client with time in it has terms.
- If a day is held for a client's terms, that client has none, and the line that's blamed is the day's first whose mark names them.
- A client's timesheet holds each day that they're charged for, once, with just their own stretches. Its totals are the sums of those days, and aren't rounded again.
- The text that `bill` makes leaves out no client's timesheet, and gives the date of each day that isn't billed. That a timesheet's rows and totals are written out rightly is only tested.

Those proofs begin after the diary, the terms and `--hours` are parsed. Apart from the last, they stop before anything is turned into text. That each command passes on what it read, and prints what it gets back, is only tested.

**Proved of `invoice`,** from the parsed files to what each invoice holds:
- A day is priced by its own client's row that's in force that day. Its ordinary amount is `bill`'s minutes at that row's rate.
- A Saturday or a Sunday adds that row's `weekend` percentage, and no other day has a premium. Stet's library says which day of the week a date is.
- The ordinary amount and the premium are each to the nearest cent, and half a cent goes up.
- A day is charged their sum or what's left of the cap, whichever is less, and never below zero.
- No day's charge takes its month past the cap in force that day, counting premiums, and the days before the period too.
- A day's amount is the same in every period that has it, with or without `--client`.
- Unless `--client` names someone else, a client's invoice has each billed day of the period on which they have time and a rate. Each is on it once, with `bill`'s minutes, whatever its premium. It has no other day, and no other client's time.
- An invoice's pending dates are just those of the pending days that count for its client.
- An invoice with no pending dates has every billed day of its period with time for that client. No held day in that period names them, names anyone with no terms, or has a bad line.
- The run has something to report as pending if any day counts, for the chosen client or else for anyone, and has nothing otherwise.

These go by the dates and names as they're written. So an invoice can lack work, and not be a draft, if that work is under the wrong date or the name of another client who has terms.

The printed invoice is only tested, which includes its totals, its timesheet, the word `Draft` and the `weekend` remark. So are reading the rates and the period, which days standard error names, that no client gets two invoices in one run, and that a `weekend` column of only 0 or nothing prints the same as no column.

**Proved of `compare`,** whatever the old reader answers:
- It finds that the readers agree on a diary only if both read every day, and gave each minute the same client and note.
- Given both readers' intervals for a day, it picks out just those that one of them lacks. Printing them under the right day, with the right lines, is only tested, and so is that equal days count as agreeing.

**Checked on every run:** a rewritten diary is read back, by the same reader and with the same `--hours`, and is printed only if it passes a check. It's proved that one which passes has the same dates, that the same days are held for review, and that each minute of the other days keeps its client and note. That the old writer's work does pass is only tested, and so is that comments and held days are copied.

**Only tested:** parsing, which includes that a comment is never billed or shown to a client, and that a line break in a cell or a heading such as `Weekend` stops the run; the wording, numbers and order of all that's printed, including the table of billed days; which client a held day is blamed on if several have no terms, and which line and mistake if it's held for another reason; the exit codes, of which 101 and the one for a missing main.foreign were only tried by hand; that no input causes a panic; and the Python code.

The tests draw diaries of several days, with notes, comments, every kind of time, mistakes, `--hours` and varied terms (src/drawn.tests), and for `invoice`, rates, premiums and periods. They compare each command's whole output and exit code with a slow model's (src/slow_reader.tests, src/printed.tests and src/slow_invoice.tests), apart from the widths of columns, which rest on examples. The scripts in test/ run fifty years of diary through each command.
