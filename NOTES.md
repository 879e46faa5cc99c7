# Notes

## Open questions about the spec
None.

## Rules that must always hold
1. No minute belongs to two clients.
2. Worked time plus breaks equals the day's span, before rounding.
3. Each client's time is rounded once a day, on that day's total.
4. A day with two possible readings is never billed, and is shown for review.
5. A correction moves just the minutes that it names.
6. Every billed stretch of time names the diary lines that it came from.
7. Rewriting a diary never changes whose minute is whose.
8. No day is billed with more than 10 hours between neighboring marks, unless neither of their times is bare.
9. A day's amount is the same in every period that has it, with or without `--client`.
10. No day's charge takes its month past the cap in force that day.
11. A final invoice has every day of its period with time for that client, at `bill`'s minutes, and no other client's time. So none is final while a held day in its period could be theirs, as one that names someone with no terms could. README.md gives the limits, such as a mistyped date.
12. Only a Saturday or a Sunday ever carries a premium, and only by its own client's row that's in force that day.
13. No day is billed in which a stop comes while the task in hand is one that `>` began.
14. A comment never shows on a timesheet or an invoice, and adding one to a mark never changes what's billed.

## Other rules that a user would notice
- A day ends at midnight, so `10` to `2` is 10am to 2pm.
- A bare `12` may be noon or either midnight, and `12a` may be either midnight. If every time that differs between a day's earliest and latest readings is midnight written with am, the reason says to write `0:00` or `24:00`. Otherwise it says to add am or pm.
- `--hours` includes both its ends, and doesn't limit an exact time.
- Only the order of the times and `--hours` rule a reading out. A correction that is too long for one reading doesn't pick another, and nor does a gap of over 10 hours.
- A correction counts minutes on the clock, whatever they were first logged as, so one that reaches back over lunch bills that part of lunch.
- Where corrections overlap, the later one wins. One that reaches back before the day's first mark holds the day.
- A correction after a stop counts back from its own time, and the day's span runs until then. `5 .` and then `6 ~ 20 bolt` bills 5:40 to 6, and takes nothing from the work that ended at 5.
- A stop holds its day even if the task that `>` began was itself interrupted and resumed. A task that `+` began may be stopped with interrupted work beneath it, as in `12 > break`, `1 + bolt`, `5 .`.
- A date is alone on its line, with no comment. One with no marks is an empty day. A mistyped date is a bad line of the day above, so both are held.
- A day with several faults is held for the first of these: a repeated date, a bad line, its readings, a gap of over 10 hours, a bad mark, a client with no terms.
- A gap of over 10 hours holds its day whether it's work or a break, with or without `--hours`. `bill` shows each time as it was read, and reports the later line of the first such pair of marks.
- Blank lines are skipped. A line of only no-break or other Unicode spaces is blank. The old reader refuses it, so `compare` reports that day, or exits with 3 if the line is before the first date. `rewrite` empties each blank line outside a held day, so the old reader can read the result.
- A line ends in LF or CR LF. One with another kind of line break in it, such as a lone CR or U+2028, is a bad line, even if it begins with `#` or the break is in a mark's comment. A CR or a form feed at either end of a line is only white space.
- Anything but comments before the first date stops the run.
- A client's name is one word, and its case matters. Terms for a name that no diary line could hold, such as `#acme`, stop the run. `#1` is a name.
- Spaces and tabs separate words, and a no-break space doesn't. So a `#` that follows one doesn't start a comment.
- A mark has to be whole without its comment, so `9 + #acme` is a bad line. Only 0 to 9 count as digits after a `#`.
- Of several clients with no terms on one day, the one who has the earliest minute is reported.
- `nearest` rounds a tie up. The minimum needn't be a multiple of the step, and isn't due if all of a client's time was corrected away.
- Timesheets are in order of client, and then of date.
- Where the two readers disagree, the new one wins. `compare` reports the difference, which doesn't stop the day from being billed.
- `compare` gives the old reader the diary as it is, with no tidying. The old reader takes a mark's comment for a note, or can't read the line, and `compare` reports that.
- `compare` joins neighboring intervals that have the same client and note. A held day never counts as agreeing, and shows what the old reader made of it.
- `compare` and `rewrite` read no terms, so a client with no terms holds a day only in `bill` and `invoice`.
- `rewrite` writes a settled day as plain starts with exact times, followed by its comments, in order. A mark's comment gets a line of its own, as it was written from its `#` on. A task that ended up with no minutes is dropped, with its note, and nothing shows which minutes were corrected. Every line ends in LF. Otherwise a held day is copied as it is, and named on standard error.
- A rate or a cap is from 0 to 10000000. It's digits, with or without a point and one or two more, so `.5`, `5.`, `+5`, `1e3` and `1.500` are refused. A cap of 0 is a cap. Dates in the rates and the period are written in full, as `2027-01-04` is.
- All of the rates are checked, even with `--client`, and each client in them needs terms. As in the terms, spaces around a cell, blank rows and other columns are ignored. A tab counts as a space there, and around a heading.
- A line break in any cell of the terms or the rates stops the run, since ditto marks (`"`) on two rows make such a cell, and would hide the second row. That means LF and each kind that makes a diary line bad, even in a heading, in a column that's ignored, or at either end of a cell.
- A day that had no cap still uses up one that begins later in its month. A period that covers part of a month has the whole month's cap.
- A weekend percentage is from 0 to 200, in digits alone, so `050` is 50, and `50%` stops the run. So does any heading but `weekend` that has that word in it, in any case, such as `Weekend` or `weekends`, even beside a proper one.
- An invoice's `Rate` is the ordinary rate, and its `Amount` and total include the premium. If the percentage is above 0, a weekend day's row ends as in `weekend +50%`, even at 0.00. A holiday gets no premium of its own.
- A weekend row that the cap reduced has both remarks, as in `capped from 1200.00  weekend +50%`. The amount that it's capped from includes the premium.
- A day that's rounded down to nothing still needs a rate.
- `< acme` and `~ 20 acme` name acme, and a note or a comment doesn't. `break` needs no terms. A held day that names no client and has no bad line is pending for nobody.
- A name with no terms that ends up with no minutes doesn't hold its day, and so makes nothing pending unless the day is held for something else.
- Where a date is written twice, each part is pending for the clients whom its own marks name. A part with a bad line, or a name with no terms, is pending for every client, though its reason is the repeated date.
- A pending day is named on standard error, and the exit code is 1, even if its client gets no invoice. Those lines are in order of date, with `bill`'s reason for a held day, and one line for each client who has no rate.
