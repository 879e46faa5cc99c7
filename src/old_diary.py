"""The Python side of old_diary.stet. It only converts records, and leaves the work to legacy/diary.py."""
import diary
from stet import OldDay, Stretch


def read_diary(text):
    return [
        OldDay(day.line, [Stretch(it.start, it.end, it.who, it.note) for it in day.intervals], day.error)
        for day in diary.read_diary(text)
    ]


def write_day(date, stretches):
    return diary.write_day(date, [diary.Interval(it.start, it.end, it.who, it.note) for it in stretches])
