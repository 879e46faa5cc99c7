# timesheet
Reads a consultant's diary shorthand, untangles its interruptions and corrections, and prints each client's billable time beside the diary lines that it came from. It replaces the Python reader in legacy/diary.py, and calls that code, in a sandbox, to compare with it and to write diaries.

Build it with `stet build`, which needs Python 3.11 and a C compiler. Keep tmp/main.foreign beside tmp/main.

    tmp/main bill example/diary.txt example/terms.csv    # prints example/timesheets.txt
    tmp/main compare example/diary.txt                   # where the old reader differs
    tmp/main rewrite example/diary.txt --hours 7-19      # the diary, from the old writer

No command changes a file. The exit code is 0 if all is well, 1 if a day is held for review or the readers differ, 2 for arguments or files that can't be used, and 3 if the Python code or the output failed.

## The shorthand
A date such as `2027-01-04`, alone on its line, begins a day. Each later line is a time and a mark, apart from blank lines and comments, which begin with `#`.

| Line | Meaning |
|-|-|
| `9 + acme audit plan` | Start work for acme, in place of the task in hand. Words after a client are a note. |
| `10:15 > bolt` | Interrupt the task in hand for bolt. Interruptions nest. |
| `10:50 <` | Resume what was last interrupted. |
| `10:50 < acme` | Resume acme's latest interrupted work, and end everything since. |
| `2:30 ~ 20 crane` | The last 20 minutes were really for crane. The task in hand goes on. |
| `5 .` | Stop everything. Any time until the next start is a break. |

Write `break` in place of a client for time that nobody pays for, as in `12 > break lunch`.

`9` or `2:30` may be morning or afternoon. `9a`, `2:30pm`, `09:00` and `14:30` are exact. A day's times never go backward, which settles `9` … `5`, but not `9` … `11`. A day with more than one reading is left unbilled, and shown with its earliest and latest readings. To settle it, add am or pm, or say when such times can be, as with `--hours 7-19`. A day is also held if it has no reading, a line or a mark that makes no sense, no final stop, a repeated date or a client with no terms.

## Terms
A CSV file has a row for each client. `step` is in minutes, `rounding` is `up`, `down` or `nearest`, and `minimum` is the fewest minutes to bill on a day with any work, or empty.

    client,step,rounding,minimum
    acme,15,up,
    bolt,6,nearest,30

## How sure it is
**Proved,** from the parsed diary to the charges:
- No minute of a day belongs to two clients, and a date that's written twice isn't billed.
- Worked time plus breaks equals the span from the day's first mark to its last.
- A billed day has one charge for each client who has time in it. That charge is the client's total for the day, rounded once by their terms, and then raised to their minimum.
- A day is billed only if its times have exactly one reading.
- Applying a correction gives its client the minutes that it names, and changes the owner of no other.

**Checked on every run:** a rewritten diary is read back, and is printed only if it has the same dates, the same intervals and the same held days.

**Only tested:** parsing; following the marks to the right client; that a sound day is billed and not held; the line numbers; all that's printed, including totals over several days and the days for review; the comparison; and the Python code. The tests compare generated days with a slow model and with the old reader, and run fifty years of diary through each command.
