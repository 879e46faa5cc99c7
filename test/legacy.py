#!/usr/bin/env python3
"""Tests the older reader and writer by themselves."""
import datetime
import pathlib
import sys
import unittest

sys.dont_write_bytecode = True
sys.path.insert(0, str(pathlib.Path(__file__).resolve().parent.parent / "legacy"))
from diary import DiaryError, Interval, read_diary, write_day

MONDAY = datetime.date(2027, 1, 4)


def read(marks):
    [day] = read_diary("2027-01-04\n" + marks.replace("; ", "\n"))
    return day.error or [(each.start, each.end, each.who) for each in day.intervals]


class Reader(unittest.TestCase):
    def test_interruptions_nest(self):
        self.assertEqual(
            read("9 + a; 10 > b; 11 > c; 12 <; 1 <; 2 ."),
            [(540, 600, "a"), (600, 660, "b"), (660, 720, "c"), (720, 780, "b"), (780, 840, "a")],
        )

    def test_a_named_resume_skips_levels(self):
        self.assertEqual(read("9 + a; 10 > b; 11 > c; 12 < a; 1 .")[-1], (720, 780, "a"))

    def test_a_correction_moves_the_last_minutes(self):
        self.assertEqual(
            read("9 + a; 10 ~ 20 b; 11 ."), [(540, 580, "a"), (580, 600, "b"), (600, 660, "a")]
        )

    def test_it_guesses_office_hours(self):
        self.assertEqual(read("7 + a; 8 ."), [(420, 480, "a")])
        self.assertEqual(read("6 + a; 8 ."), [(1080, 1200, "a")])

    def test_errors(self):
        self.assertEqual(read("9 + a"), "the day never stops")
        self.assertEqual(read("9 + a; 10 <"), "line 3: nothing to resume")
        self.assertEqual(read("9p + a; 10a ."), "line 3: the time goes backward")
        self.assertRaises(DiaryError, read_diary, "9 + a")


class Writer(unittest.TestCase):
    def test_it_gives_am_or_pm(self):
        intervals = [Interval(545, 720, "a", "the plan"), Interval(720, 1440, "break")]
        self.assertEqual(
            write_day(MONDAY, intervals), "2027-01-04\n9:05a + a the plan\n12p + break\n24:00 .\n"
        )

    def test_every_time_reads_back(self):
        for start in range(1440):
            intervals = [Interval(start, start + 1, "a")]
            self.assertEqual(read_diary(write_day(MONDAY, intervals))[0].intervals, intervals)

    def test_it_refuses_an_overlap(self):
        self.assertRaises(ValueError, write_day, MONDAY, [Interval(0, 9, "a"), Interval(8, 10, "b")])


unittest.main()
