"""The older diary reader and writer. README.md describes the shorthand.

The reader goes through a day once. Where a time has no am or pm it guesses: a day starts between
7am and 7pm, and each later time is the next one that the clock shows. It never looks for a second
reading.

    python3 legacy/diary.py DIARY    prints each day's intervals
"""
import datetime
import itertools
import re
import sys
from dataclasses import dataclass, field

BREAK = "break"
NOON = 12 * 60
MIDNIGHT = 24 * 60
EARLIEST_START = 7 * 60

WORD = re.compile(r"[^ \t\n\r\f]+")
DATE = re.compile(r"\d{4}-\d\d-\d\d", re.ASCII)
TIME = re.compile(r"(\d\d?)(?::([0-5]\d))?(?:([ap])m?)?", re.ASCII | re.IGNORECASE)
LENGTH = re.compile(r"0*([1-9]\d{0,3})", re.ASCII)


class DiaryError(Exception):
    """Something in the diary that can't be read."""


@dataclass
class Interval:
    start: int  # in minutes since midnight
    end: int
    who: str  # a client, or BREAK
    note: str = ""


@dataclass
class Day:
    date: datetime.date
    line: int  # where the date is written
    intervals: list = field(default_factory=list)
    error: str | None = None


def read_date(words):
    if len(words) != 1 or not DATE.fullmatch(words[0]):
        return None
    try:
        return datetime.date.fromisoformat(words[0])
    except ValueError:
        return None


def possible_times(word):
    """Returns the minutes since midnight that a word could mean, earliest first."""
    match = TIME.fullmatch(word)
    if not match:
        raise DiaryError("not a time")
    hour, minute, half = int(match[1]), int(match[2] or 0), (match[3] or "").lower()
    if half and not 1 <= hour <= 12 or hour * 60 + minute > MIDNIGHT:
        raise DiaryError("not a time")

    morning = hour % 12 * 60 + minute
    if half == "a":
        return range(morning, MIDNIGHT + 1, MIDNIGHT)
    if half == "p":
        return [morning + NOON]
    if hour > 12 or word.startswith("0"):
        return [hour * 60 + minute]
    return range(morning, MIDNIGHT + 1, NOON)


def guess_time(word, previous):
    times = possible_times(word)
    if previous is None:
        return next((time for time in times if EARLIEST_START <= time < MIDNIGHT), times[0])
    for time in times:
        if time >= previous:
            return time
    raise DiaryError("the time goes backward")


def apply_mark(words, tasks, minutes):
    """Applies what follows a line's time. A task is (who, note), and the last is the current one."""
    match words:
        case ["+", who, *note]:
            tasks[-1:] = [(who, " ".join(note))]
        case [">", who, *note]:
            if not tasks:
                raise DiaryError("nothing to interrupt")
            tasks.append((who, " ".join(note)))
        case ["<"] | ["<", _]:
            del tasks[-1:]
            while tasks and words[1:] and tasks[-1][0] != words[1]:
                tasks.pop()
            if not tasks:
                raise DiaryError("nothing to resume")
        case ["~", length, who, *note]:
            match = LENGTH.fullmatch(length)
            if not match or int(match[1]) > len(minutes):
                raise DiaryError("not a number of minutes that the day has had")
            count = int(match[1])
            minutes[-count:] = [(who, " ".join(note))] * count
        case ["."]:
            if not tasks:
                raise DiaryError("nothing to stop")
            tasks.clear()
        case _:
            raise DiaryError("not a mark")


def read_marks(marks):
    """Returns the intervals for one day's marks, each of which is (line number, words)."""
    now = None
    tasks = []
    minutes = []  # the task of each minute so far
    for number, words in marks:
        try:
            time = guess_time(words[0], now)
            if now is not None:
                minutes += [tasks[-1] if tasks else (BREAK, "")] * (time - now)
            now = time
            apply_mark(words[1:], tasks, minutes)
        except DiaryError as error:
            raise DiaryError(f"line {number}: {error}") from None
    if tasks:
        raise DiaryError("the day never stops")

    intervals = []
    for (who, note), run in itertools.groupby(minutes):
        start = intervals[-1].end if intervals else now - len(minutes)
        intervals.append(Interval(start, start + len(list(run)), who, note))
    return intervals


def read_diary(text):
    """Returns a Day for each date in the text. One that can't be read has an error."""
    pages = []
    for number, line in enumerate(text.removeprefix("\ufeff").split("\n"), 1):
        words = WORD.findall(line)
        if not words or words[0].startswith("#"):
            continue
        if date := read_date(words):
            pages.append((Day(date, number), []))
        elif pages:
            pages[-1][1].append((number, words))
        else:
            raise DiaryError(f"line {number}: expected a date")

    for day, marks in pages:
        try:
            day.intervals = read_marks(marks)
        except DiaryError as error:
            day.error = str(error)
    return [day for day, _ in pages]


def write_time(time):
    hour, minute = divmod(time, 60)
    if time in (0, MIDNIGHT):
        return f"{hour}:00"  # 12a could be either end of the day.
    return f"{hour % 12 or 12}{f':{minute:02}' if minute else ''}{'a' if time < NOON else 'p'}"


def write_day(date, intervals):
    """Writes a day with a start mark for each interval. Each must start where the last one ended."""
    if any(before.end != after.start for before, after in itertools.pairwise(intervals)):
        raise ValueError("the intervals overlap or have a gap")
    lines = [date.isoformat()]
    for interval in intervals:
        mark = f"{write_time(interval.start)} + {interval.who}"
        lines.append(f"{mark} {interval.note}" if interval.note else mark)
    if intervals:
        lines.append(f"{write_time(intervals[-1].end)} .")
    return "".join(f"{line}\n" for line in lines)


def main(path):
    with open(path, encoding="utf-8", newline="") as file:
        days = read_diary(file.read())
    for day in days:
        if day.error:
            print(day.date, day.error)
        for interval in day.intervals:
            print(day.date, write_time(interval.start), write_time(interval.end), interval.who)


if __name__ == "__main__":
    if len(sys.argv) != 2:
        sys.exit("usage: diary.py DIARY")
    try:
        main(sys.argv[1])
    except (DiaryError, OSError, UnicodeError) as error:
        sys.exit(f"diary.py: {error}")
