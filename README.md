# timesheet
This program turns a consultant's diary shorthand into timesheets and invoices. It works out morning and afternoon, untangles interruptions and corrections, and rounds each client's time by their terms. If it can't be sure what a day means, it *holds* that day, which means that it shows the day for review and doesn't bill it. It replaces the older Python reader in legacy/diary.py.

Build it with `stet build`, which needs Python 3.11 and a C compiler. That makes tmp/main and tmp/main.foreign, which have to stay together. Read [Limits](#limits) before you send anything to a client.

## From a diary to a timesheet
A diary has a date for each day, and then lines that each have a time and a mark. On the first day here, bolt interrupts the work for acme, and crane interrupts bolt. After lunch, twenty minutes turn out to have been for crane.

    $ cat example/diary.txt
    # January
    2027-01-04
    9 + acme audit plan
    10:15 > bolt outage call
    10:25 > crane quick question
    10:32 <
    10:50 <
    12 > break lunch
    1 <
    2:30 ~ 20 crane contract
    5:05 .

    2027-01-05
    9 + bolt post-mortem
    11 .

The terms say how each client's time is rounded, once a day. `step` is in minutes, and `rounding` is `up`, `down` or `nearest`. `minimum` is the fewest minutes to bill on a day with any work, and may be empty.

    $ cat example/terms.csv
    client,step,rounding,minimum
    acme,15,up,
    bolt,6,nearest,30
    crane,15,down,

`bill` prints each client's timesheet, with the diary lines that each row came from.

    $ tmp/main bill example/diary.txt example/terms.csv
    Timesheet for acme, rounded up to 15 minutes
    2027-01-04  09:00-10:15  1:15  lines 3-4    audit plan
    2027-01-04  10:50-12:00  1:10  lines 7-8    audit plan
    2027-01-04  13:00-14:10  1:10  lines 9-10   audit plan
    2027-01-04  14:30-17:05  2:35  lines 10-11  audit plan
    2027-01-04  worked       6:10  billed 6:15
    Total       worked       6:10  billed 6:15

    Timesheet for bolt, rounded to the nearest 6 minutes, and at least 0:30 a day
    2027-01-04  10:15-10:25  0:10  lines 4-5    outage call
    2027-01-04  10:32-10:50  0:18  lines 6-7    outage call
    2027-01-04  worked       0:28  billed 0:30
    Total       worked       0:28  billed 0:30

    Timesheet for crane, rounded down to 15 minutes
    2027-01-04  10:25-10:32  0:07  lines 5-6    quick question
    2027-01-04  14:10-14:30  0:20  line 10      contract
    2027-01-04  worked       0:27  billed 0:15
    Total       worked       0:27  billed 0:15

    Billed days  worked  breaks  span
    2027-01-04     7:05    1:00  8:05

    For review, and not billed
    2027-01-05 (line 13): it has more than one reading, so add am or pm
      line 14  9 + bolt post-mortem  [09:00 or 21:00]
      line 15  11 .  [11:00 or 23:00]

The second day is held, since `9` to `11` could be the morning or the evening. To settle it, write `11a`, or give your usual hours with `--hours 7-19`.

## From a diary to an invoice
An invoice also needs rates. A row is in force from its date until that client's next row, in whatever order they're written. `rate` is for an hour. `cap` is the most to charge in a calendar month, and may be empty.

    $ cat example/rates.csv
    client,from,rate,cap
    acme,2026-01-01,150,
    bolt,2026-01-01,180,
    bolt,2027-01-05,200,400
    crane,2026-01-01,92.50,

`invoice` takes a month, or a range such as `2027-01-04..2027-01-15`, which includes both ends. It prints an invoice and a timesheet for each client with a priced day in that period, or just for the one that `--client` names.

    $ tmp/main invoice example/diary.txt example/terms.csv example/rates.csv 2027-01 --client bolt --hours 7-19
    Invoice for bolt, 2027-01-01 to 2027-01-31
    Date        Billed    Rate  Amount
    2027-01-04    0:30  180.00   90.00
    2027-01-05    2:00  200.00  310.00  capped from 400.00
    Total         2:30          400.00

    Timesheet for bolt, rounded to the nearest 6 minutes, and at least 0:30 a day
    2027-01-04  10:15-10:25  0:10  lines 4-5    outage call
    2027-01-04  10:32-10:50  0:18  lines 6-7    outage call
    2027-01-04  worked       0:28  billed 0:30
    2027-01-05  09:00-11:00  2:00  lines 14-15  post-mortem
    2027-01-05  worked       2:00  billed 2:00
    Total       worked       2:28  billed 2:30

Without `--hours`, the second day would be held, and this would be a `Draft invoice` with the line `Pending: 2027-01-05`.

## The shorthand
| Line | Meaning |
|-|-|
| `9 + acme audit plan` | Start work for acme, in place of the task in hand. Words after a client are a note. |
| `10:15 > bolt` | Interrupt the task in hand for bolt. Interruptions nest. |
| `10:50 <` | Resume what was last interrupted. |
| `10:50 < acme` | Resume acme's latest interrupted work, and end everything since. |
| `2:30 ~ 20 crane` | The last 20 minutes were really for crane. The task in hand goes on. |
| `5 .` | Stop everything. Any time until the next start is a break. |

Write `break` in place of a client for time that nobody pays for.

A client sees a note, but not a comment. A line that begins with `#` is a comment, and so is the end of a line such as `9 + acme # slow payer`. There, the `#` has to begin a word, with no digit directly after it, so `C#` and `bug #42` are notes.

`9a`, `2:30pm`, `09:00` and `14:30` are exact times. `9` and `2:30` are *bare*, and may be morning or afternoon. A day's times never go backward, which settles `9` to `5`. Write midnight as `0:00` or `24:00`.

A day is held for any of these reasons:
- Its times have no reading, or more than one.
- Two neighboring marks are over 10 hours apart, and either time is bare. That's often a slip, since after `9` and `10:30`, `10:15` can only be 22:15. If both times are right, add am or pm.
- It stops while the task in hand is one that `>` began, even a break. If an interruption really ran until five, write `5 <` and then `5 .`.
- It has no final stop, a mark that makes no sense, or a *bad line*, which is one that isn't shorthand.
- Its date is written twice, or a client with time in it has no terms.

## Prices and drafts
A day's ordinary amount is its billed minutes at that day's rate. The rates may also have a `weekend` column, with a percentage such as `50`, which adds that much of the ordinary amount on a Saturday or a Sunday. An empty cell means 0, so write it again in each new row. The ordinary amount and this premium are each rounded to the nearest cent, and half a cent goes up.

The day is charged their sum, or what's left of the cap in force that day if that's less. All that was charged earlier in the month uses up the cap, even outside the period.

A *pending* day is left off the invoice, and uses none of the cap.
- A held day is pending for each client whom its marks name. If it names anyone with no terms, it's pending for every client, since that name may be a slip.
- A day with a bad line is pending for every client. That line may be a mistyped date, so the day also stands for every later date before the next later one that's written below it, or for all later dates if there is none.
- A day with time for a client who has no rate in force is pending for that client.

A pending day *counts* if it stands for a date in the period or, where any of the client's rows has a cap, an earlier date in the period's first month. The invoice is then a draft, and standard error gives the reason.

## The other commands, and exit codes
`compare DIARY` lists the intervals that the old reader reads differently. `rewrite DIARY` prints the diary as the old writer writes it, with exact times. Both run the Python code in a sandbox. No command changes a file.

| Code | Meaning |
|-|-|
| 0 | All is well. |
| 1 | A day is held or the readers differ. For `invoice`, a pending day counts. |
| 2 | An argument or a file can't be used, or main.foreign is missing. |
| 3 | The Python code failed, or the output couldn't be written. |
| 101 | Python's process died. |
| 141 | A pipe was closed early, as by `\| head`. There is no message. |

## Limits
The program may give no warning of any of these.

**You can lose the diary, or show a client too much.**
- `rewrite diary > diary` loses the diary, because the shell empties it first. Write to another file.
- `bill`'s whole output isn't for a client's eyes. It has every client's timesheet, and the held days with their comments.
- `audit# slow payer` is a note, which the client sees, because its `#` doesn't begin a word.

**A day can be billed wrongly.**
- With `--hours 7-19`, `8` to `8:30` is half an hour, even if the evening was meant.
- A time that's out of order by two hours or more can pass as a long day, as in `9`, `10:30`, `8:30`.
- Times that aren't bare are trusted however far apart they are. `01:00` to `5p` is 16 hours, and `12:30a` to `12a` is 23½.
- A later `+` or `< CLIENT` can hide a forgotten `<`. `9 + acme`, `10 > bolt call`, `3 + crane`, `5 .` bills bolt five hours.
- A date that's missing, or written as a comment, can join two days, if the second day's times can follow the first's.

**A final invoice can lack work, or have the wrong price.**
- Work past midnight that isn't started again under the next date can be missing from a final invoice. Stop it at `24:00`, and start it again at `0:00`.
- Work that's under the wrong date, or the name of another client who has terms, is billed as it's written.
- A mistyped date that makes a bad line is taken to be in order. If the date that was meant is earlier than the day above it, or isn't before the next later date below it, its invoice can lack the day. `bill` shows every bad line, whatever its date.
- A comma in a price can be read as two cells. `acme,2027-01-01,1,200` is a rate of 1 and a cap of 200.
- Terms have no dates, so changing them reprices past days, and two invoices for one month can then pass its cap.
- A cap that's lowered during a month gives back nothing that was charged before then.

## What is proved and what is only tested
The proofs begin after the files and the arguments are parsed. Unless a line says otherwise, they end before anything is turned into text.

**These are proved of `bill`:**
- No minute belongs to two clients, and a date that's written twice isn't billed. Worked time plus breaks equals the day's span.
- Each minute goes to the last correction that names it, or else to the task in hand. So a client gets time only on a day whose marks name them.
- Each stretch of time names a line that began it, and a line that has the time of its end or reaches back to then.
- Each client with time on a billed day has one charge, which is their minutes, rounded once and then raised to their minimum.
- A day is billed only if its times have exactly one reading. If it's held for having more, the two that are kept for review are its earliest and its latest.
- No day is billed with a gap of over 10 hours beside a bare time, or with a stop while the task in hand is one that `>` began.
- A day with none of the reasons to be held is always billed, and a held day's reason is true of it. A client with no terms is blamed at the day's first mark that names them.
- A client's timesheet has each day that they're charged for, once and in order, with just their own time. Its totals add up those days, and aren't rounded again.
- The text has every client's timesheet, and the date of each day that isn't billed.

**These are proved of `invoice`:**
- Each day is priced as [Prices and drafts](#prices-and-drafts) says, from `bill`'s minutes and its own client's row. Stet's library says which day of the week it is.
- No day's charge is below zero, or takes its month past the cap in force that day.
- A day's amount is the same in every period that has it, with or without `--client`.
- Unless `--client` names someone else, a client's invoice has each billed day of the period on which they have time and a rate, once. It has no other day, and no other client's time.
- Its pending dates are just those of the days that count for that client. The run has something to report exactly if some day counts, for the chosen client or else for anyone.
- An invoice with no pending dates has every billed day of its period with time for that client. No held day in that period names them, names anyone with no terms, or has a bad line.

**These are proved of `compare`,** whatever the old reader answers:
- It finds that the readers agree on a diary only if both read every day, and gave each minute the same client and note.
- Given both readers' intervals for a day, it picks out just those that one of them lacks.

**`rewrite` is checked on every run.** Its result is read back with the same `--hours`, and is printed only if it passes. It's proved that one which passes has the same dates and the same held days, and that each minute of the other days keeps its client and note. That the old writer's work does pass is only tested, and so is that comments and held days are copied.

**All the rest is only tested:**
- Parsing is only tested. That includes keeping comments off a client's pages, and refusing files that can't be used.
- So is all that's printed, including the rows, an invoice's total and its timesheet, the word `Draft`, and which days standard error names.
- So are which line or client is named where several could be, and which line and mistake a held day is blamed on, other than for a client's terms.
- Tests alone show that each command passes on what it read and prints what it gets back, that no client gets two invoices in a run, that equal days count as agreeing, and that no input causes a panic.
- The Python code and the exit codes are only tested. Code 101 and a missing main.foreign were only tried by hand.

## Changing the program
Run `stet prove --thorough` and `stet test --thorough --scripts` to check a change. NOTES.md has the rules that must always hold, and the finer rules that this page leaves out.

In src/, a diary passes through the modules diary, days, billing and workdays. From there, timesheet lays it out, or else invoice uses pricing and pending to make what invoice_layout lays out. marks says what each mark means, for the proofs.

Each module's tests are beside it, and src/commands has examples of whole commands. src/models draws diaries, terms and rates at random, and compares each command's output and exit code with a slow model's, apart from the widths of columns. Begin there with slow_reader.tests. The scripts in test/ run this page's examples, and fifty years of diary, through the built program.
