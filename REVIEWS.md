# Reviews

## 2027-01-08, at 92b2921
**No bug was found.**

### What was tried, on the built program
- 3,000 drawn diaries with terms, rates, caps, premiums, periods, `--hours` and `--client`, against a separate model in Python. Each invoice's title, rows, total and pending dates agreed, and so did the exit code. The dates covered year ends, leap days, and the years 1 and 9999.
- 300 of those again after `rewrite`. No amount changed. One held day stopped being pending for a client who had no minutes in it.
- Odd `weekend` values, CSV files and periods, notes that look like marks or dates, control characters, byte order marks, two diaries joined, links, `rewrite` piped into `bill`, and a full disk.
- Fifty years of diary with 2,000 clients and 100,000 rates, also newest first, all with bad lines, and all under one date. No command took over 3 s.

### For the owner to decide
Each of these was seen, and follows a ticket, README.md or NOTES.md, but could cost someone. Unless it says otherwise, acme's rate is 100, each day is `9 + acme` and `5 .`, and the exit code is 0 with no warning.

1. **A premium is inside the cap, which isn't the ticket's sum.** This is the open question in NOTES.md. With `acme,2027-01-01,100,1000,50`, Friday 2027-01-08 is 800.00 and Saturday is 200.00, just as with no premium. The ticket's "what it charges now, plus that percentage" would make Saturday 300.00, and pass the cap. Which was agreed with the clients?
2. **A column headed `Weekend`, `WEEKEND` or `weekend%` is ignored.** With 50 in it, Saturday 2027-01-09 is 800.00 and not 1200.00. A misspelling of any other column stops the run. Should a near miss stop it too?
3. **A misspelled client leaves a final invoice short.** With a good 2027-01-04, and `9 + Acme` on 2027-01-05, `invoice … 2027-01 --client acme` prints a final invoice for 800.00. Without `--client`, standard error names the day and the exit code is 1, but acme's invoice still isn't a draft. Should a name with no terms be pending for everyone, as a bad line is?
4. **A mistyped date can leave a final invoice short.** With the dates 2027-01-04, 2026-01-05 and 2027-01-06, January's invoice has two days, and the third goes to a month that was invoiced a year ago. In a diary that's kept newest first, as 2027-02-01, `2027-1-29` and 2027-01-28, January's has only the 28th. Should a date that's out of order get a warning?
5. **A new rate row with an empty `weekend` ends the premium.** After `acme,2027-01-01,100,,50` and `acme,2027-01-10,100,,`, Saturday the 16th is 800.00. That's as the ticket asks, and easy to do by accident when a rate is raised.
6. **A `#` after a mark isn't a comment, so the client sees it.** `9 + acme # private: slow payer` prints those words in acme's timesheet, which is part of their invoice.
7. **Work past midnight can be missing from the next month's final invoice.** With `10p + acme` under 2027-01-31 and `2a .` under 2027-02-01, both days are held. But the second names nobody, so February's invoice is final without those two hours.
8. **A cap that's lowered during a month gives nothing back.** With 800.00 charged on 2027-01-04 and a cap of 500 from 2027-01-10, January comes to 800.00.

These were accepted in an earlier ticket, and still happen:
- `9 + acme`, `10:30 > bolt`, `8:30 <`, `11 .` bills bolt 10 hours.
- `12 > break`, `1 <`, `1:10 ~ 40 bolt` bills bolt for 30 minutes of lunch.

A wrong `12a` is billed too, since it isn't bare. `12:30a + acme`, `12a .` is 23½ hours, as README.md says, and `12a + acme`, `1p .`, where noon was meant, is 13.

## 2027-01-08, a second review, at 9016979
**No bug was found.** The review above looked mostly at `invoice`'s sums, so this one looked at the other commands, the Python boundary and malformed files.

### What was tried, on the built program
- 2,000 drawn diaries of eight days through `bill`, `compare` and `rewrite`, against a separate model that tries every reading, and against legacy/diary.py run outside the sandbox. Of their days, 5,475 were settled, and the readers differed on 576 of those. Each minute's client and note, each rounded total, each interval that `compare` listed and each exit code agreed. `rewrite` kept every comment, and a second `rewrite` changed nothing.
- The same diaries with a few characters damaged, which gave no panic and no exit code 3. Other ISO forms of a date, UTF-16, Latin-1 and a tail of NULs were refused or held.
- The example diary cut short at every byte. No day that was still billed changed.
- About 60 odd terms and rates files: short and long rows, repeated columns, stray quotes, lone CRs and numbers that overflow 64 bits.
- Swapped, missing and extra arguments, closed standard streams, the program reached through a link, 30 runs at once, and a stray diary.py in the working folder and on `PYTHONPATH`.
- Fifty years with long notes (over 60 MB), a note of 1 MB, 300,000 bad lines, and one date written 40,000 times. The slowest was `compare` on the first, at 6 s.

### For the owner to decide
Each of these was seen, and follows README.md, NOTES.md or the rules of CSV, but could cost someone. The numbers go on from the list above. Unless it says otherwise, acme's rate is 100, bolt's is 200, and the exit code is 0 with no warning.

9. **A forgotten `<` bills the rest of the day to the interruption.** `9 + acme`, `10 > bolt call`, `5 .` charges bolt 1400.00 for the call, and acme one hour. With `12 > break lunch` in place of the call, the afternoon goes unbilled. NOTES.md says that a stop needs no resume, but this is an easy slip. Should a stop with interrupted work still open get a warning?
10. **A date that's missing or written as a heading can join two days.** With `9 + acme`, `12 .` under 2027-01-29, and then `# 2027-02-01`, `1 + acme`, `5 .`, January's final invoice has all seven hours on the 29th. It happens only when the second day's times can follow the first's. Should a comment that's just a date be a bad line?
11. **A comma in a price is accepted if the row then has just enough cells.** For an eight-hour day, `acme,2027-01-01,1,200` is a rate of 1 and a cap of 200, and charges 8.00. Under a header with `weekend`, `acme,2027-01-01,100,1,000` is a cap of 1, and charges 1.00. Any other count of cells stops the run.
12. **Ditto marks in an extra column hide a rate.** With a fifth column, `note`, the rows `acme,2026-01-01,100,,"` and `acme,2027-01-01,150,,"` are one row with a quoted line break. So an eight-hour day in 2027 is 800.00 and not 1200.00. Should a cell with a line break stop the run?
13. **A unit after a correction's minutes leaves a final invoice short.** `2 ~ 20 min bolt` names a client `min`, with `bolt` as its note. The day is held, but isn't pending for bolt, so `--client bolt` prints a final invoice without those minutes. The cure that item 3 asks about would cover this too.
14. **Terms have no dates, so changing them can pass a cap.** With a cap of 500 and a minimum of 120 minutes, five minutes on 2027-01-04 are invoiced at 200.00 for the first half of January. If the minimum is then dropped, the second half is invoiced as though that day had cost 25.00. An eight-hour day gets 475.00, so the two invoices come to 675.00.
15. **`--hours` turns a day that overruns it into a short one.** With `--hours 7-19`, `8 + acme`, `8:30 .` is 30 minutes, even if the work ended at 8:30pm. `rewrite` then makes that `8a` and `8:30a`, and the doubt is gone for good.
16. **`rewrite diary > diary` loses the diary, and exits with 0.** The shell empties the file first, as it would for any command. But an empty diary is accepted, so nothing warns, and `invoice` on it prints nothing and exits with 0 too. Should a diary with no dates be refused?
17. **A leading zero means the morning.** `01:00 + acme`, `5p .` is billed as 16 hours, since neither time is bare.
