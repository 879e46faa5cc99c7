#!/usr/bin/env python3
"""Runs each command of the built program, $PROGRAM, on diaries far larger than a consultant's."""
import datetime
import os
import pathlib
import signal
import subprocess

DAY = """9 + c{0} plan
10:15 > c{1} call
10:25 > c{2}
10:32 <
10:50 <
12 > break
1 <
2:30 ~ 20 c{2}
5:05 .
"""


def run(*arguments):
    return subprocess.run([os.environ["PROGRAM"], *arguments], check=True, stdout=subprocess.PIPE, text=True).stdout


def check(days, worked):
    """Each day is its marks. Every client is billed by the minute, so the totals are known."""
    first = datetime.date(1970, 1, 1)
    pathlib.Path("diary").write_text("".join(f"{first + datetime.timedelta(n)}\n{day}" for n, day in enumerate(days)))
    pathlib.Path("rewritten").write_text(run("rewrite", "diary"))
    for name in "diary", "rewritten":
        assert run("compare", name).startswith(f"The readers agree on {len(days)} of")
        lines = run("bill", name, "terms").splitlines()
        totals = [line.split()[-1].split(":") for line in lines if line.startswith("Total")]
        assert sum(int(hours) * 60 + int(minutes) for hours, minutes in totals) == worked
    assert invoice("diary", "rates") == (0, worked * 100, 0)


def invoice(diary, rates):
    """Invoices all time. Returns the exit code, the cents charged and how many days are named as pending."""
    arguments = [os.environ["PROGRAM"], "invoice", diary, "terms", rates, "0001-01-01..9999-12-31"]
    result = subprocess.run(arguments, capture_output=True, text=True)
    totals = [line.split()[-1] for line in result.stdout.splitlines() if line.startswith("Total") and "." in line]
    return result.returncode, sum(int(total.replace(".", "")) for total in totals), result.stderr.count("is pending")


def check_held(day, reason):
    pathlib.Path("held").write_text(f"2027-01-04\n{day}")
    result = subprocess.run([os.environ["PROGRAM"], "bill", "held", "terms"], stdout=subprocess.PIPE, text=True)
    assert (result.returncode, result.stdout.splitlines()[1]) == (1, f"2027-01-04 (line 1): {reason}")
    assert invoice("held", "rates") == (1, 0, 1)


pathlib.Path("terms").write_text("client,step,rounding,minimum\n" + "".join(f"c{n},1,up,\n" for n in range(1440)))
pathlib.Path("rates").write_text("client,from,rate,cap\n" + "".join(f"c{n},1970-01-01,60,\n" for n in range(1440)))

# Fifty years with no day off.
check([DAY.format(n % 500, n % 7, n % 11) for n in range(18_263)], 18_263 * 425)

# Fifty years at the highest rate, in a new row every day, so that each month reaches its cap.
dates = [datetime.date(1970, 1, 1) + datetime.timedelta(n) for n in range(18_262)]
pathlib.Path("daily").write_text("client,from,rate,cap\n" + "".join(f"c0,{date},10000000,10000000\n" for date in dates[::-1]))
pathlib.Path("steady").write_text("".join(f"{date}\n9 + c0\n5 .\n" for date in dates))
assert invoice("steady", "daily") == (0, 600 * 1_000_000_000, 0)

# The same days at the highest rate and premium. With no cap, each of Python's Saturdays and Sundays is tripled.
weekend_days = sum(date.weekday() >= 5 for date in dates)
for cap, cents in ("", (len(dates) + 2 * weekend_days) * 8_000_000_000), ("10000000", 600 * 1_000_000_000):
    rows = "".join(f"c0,{date},10000000,{cap},200\n" for date in dates)
    pathlib.Path("premiums").write_text("client,from,rate,cap,weekend\n" + rows)
    assert invoice("steady", "premiums") == (0, cents, 0)

# The same dates, newest first, with a bad line on every other day. So all 500 clients get drafts.
days = [f"{date}\n9 + c{n // 2 % 500}\n5 {'.?'[n % 2]}\n" for n, date in enumerate(dates[::-1])]
pathlib.Path("backward").write_text("".join(days))
assert invoice("backward", "rates") == (1, 9131 * 48_000, 9131)

# The same dates, with a misspelled name on every other day.
days = [f"{date}\n9 + {'cC'[n % 2]}{n // 2 % 500}\n5 .\n" for n, date in enumerate(dates)]
pathlib.Path("misspelled").write_text("".join(days))
assert invoice("misspelled", "rates") == (1, 9131 * 48_000, 9131)

# A comment on every mark changes no byte of the timesheets, and rewrite keeps each one.
comment = "# slow payer" * 20
pathlib.Path("chatty").write_text("".join(f"{date}\n9 + c0 {comment}\n5 . {comment}\n" for date in dates))
assert run("bill", "chatty", "terms") == run("bill", "steady", "terms")
assert run("rewrite", "chatty").splitlines().count(comment) == 2 * len(dates)

# Ditto marks below fifty years of rates.
rows = [f"c0,{date},60,," + ('"\n' if date in dates[-2:] else "\n") for date in dates]
pathlib.Path("dittos").write_text("client,from,rate,cap,note\n" + "".join(rows))
assert invoice("steady", "dittos") == (2, 0, 0)

# A month with another client every minute.
busy_day = "".join(f"{n // 60 % 12 or 12}:{n % 60:02}{'ap'[n // 720]} + c{n}\n" for n in range(1440))
check([busy_day + "24:00 .\n"] * 31, 31 * 1440)

# One day whose interruptions are 100,000 deep, and each corrected.
check(["9a + c0\n" + "5p > c1\n5p ~ 479 c2\n" * 100_000 + "5p < c0\n6p .\n"], 540)

# Days whose only fault comes after 100,000 marks.
many_marks = "0:00 + c0\n" * 100_000
check_held(many_marks + "11 + c1\n12p .\n", "line 100002: over 10 hours after the time before, so check both and add am or pm")
check_held(many_marks + "9a + zed\n12p .\n", "line 100002: zed has no terms")
check_held(many_marks + "9a > c1\n12p .\n", "line 100003: an interruption is still open, so end it with < first")
check_held(many_marks + "12a .\n", "it has more than one reading, so write midnight as 0:00 or 24:00")

# Nobody reads the output, as after `| head`. A shell shows this signal as 141.
read_end, write_end = os.pipe()
os.close(read_end)
unread = subprocess.run([os.environ["PROGRAM"], "bill", "diary", "terms"], stdout=write_end, stderr=subprocess.PIPE)
assert (unread.returncode, unread.stderr) == (-signal.SIGPIPE, b""), unread
