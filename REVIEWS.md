# Reviews

## 2027-01-08, at 92b2921
**No bug was found.**

### What was tried, on the built program
- 3,000 drawn diaries with terms, rates, caps, premiums, periods, `--hours` and `--client`, against a separate model in Python. Each invoice's title, rows, total and pending dates agreed, and so did the exit code. The dates covered year ends, leap days, and the years 1 and 9999.
- 300 of those again after `rewrite`. No amount changed. One held day stopped being pending for a client who had no minutes in it.
- Odd `weekend` values, CSV files and periods, notes that look like marks or dates, control characters, byte order marks, two diaries joined, links, `rewrite` piped into `bill`, and a full disk.
- Fifty years of diary with 2,000 clients and 100,000 rates, also newest first, all with bad lines, and all under one date. No command took over 3 s.

### For the owner to decide
Each of these was seen, and follows a ticket, README.md or NOTES.md, but could cost someone. Unless it says otherwise, acme's rate is 100, each day is `9 + acme` and `5 .`, and the exit code is 0 with no warning.

1. **A premium is inside the cap, which isn't the ticket's sum.** This is the open question in NOTES.md. With `acme,2027-01-01,100,1000,50`, Friday 2027-01-08 is 800.00 and Saturday is 200.00, just as with no premium. The ticket's "what it charges now, plus that percentage" would make Saturday 300.00, and pass the cap. Which was agreed with the clients?
2. **A column headed `Weekend`, `WEEKEND` or `weekend%` is ignored.** With 50 in it, Saturday 2027-01-09 is 800.00 and not 1200.00. A misspelling of any other column stops the run. Should a near miss stop it too?
3. **A misspelled client leaves a final invoice short.** With a good 2027-01-04, and `9 + Acme` on 2027-01-05, `invoice … 2027-01 --client acme` prints a final invoice for 800.00. Without `--client`, standard error names the day and the exit code is 1, but acme's invoice still isn't a draft. Should a name with no terms be pending for everyone, as a bad line is?
4. **A mistyped date can leave a final invoice short.** With the dates 2027-01-04, 2026-01-05 and 2027-01-06, January's invoice has two days, and the third goes to a month that was invoiced a year ago. In a diary that's kept newest first, as 2027-02-01, `2027-1-29` and 2027-01-28, January's has only the 28th. Should a date that's out of order get a warning?
5. **A new rate row with an empty `weekend` ends the premium.** After `acme,2027-01-01,100,,50` and `acme,2027-01-10,100,,`, Saturday the 16th is 800.00. That's as the ticket asks, and easy to do by accident when a rate is raised.
6. **A `#` after a mark isn't a comment, so the client sees it.** `9 + acme # private: slow payer` prints those words in acme's timesheet, which is part of their invoice.
7. **Work past midnight can be missing from the next month's final invoice.** With `10p + acme` under 2027-01-31 and `2a .` under 2027-02-01, both days are held. But the second names nobody, so February's invoice is final without those two hours.
8. **A cap that's lowered during a month gives nothing back.** With 800.00 charged on 2027-01-04 and a cap of 500 from 2027-01-10, January comes to 800.00.

These were accepted in an earlier ticket, and still happen:
- `9 + acme`, `10:30 > bolt`, `8:30 <`, `11 .` bills bolt 10 hours.
- `12 > break`, `1 <`, `1:10 ~ 40 bolt` bills bolt for 30 minutes of lunch.

A wrong `12a` is billed too, since it isn't bare. `12:30a + acme`, `12a .` is 23½ hours, as README.md says, and `12a + acme`, `1p .`, where noon was meant, is 13.
