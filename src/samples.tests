// Makes the small diaries, terms and dates that tests begin with.
import time { Date }
import ./clock { Hours, any_hour }
import ./csv_files
import ./days { Day }
import ./diary
import ./terms { Terms }

// A semicolon ends a line, and takes one space after it along.
pub fn multiline(text: Str) -> Text { text.replace("; ", "\n").replace(";", "\n") }

// The date is on line 1, so the marks begin on line 2.
pub fn one_day(marks: Str) -> Text { multiline("2027-01-04; {marks}") }

pub fn days_of(text: Str, hours: Hours = any_hour) -> List<Day> {
  days.read(diary.parse(text).pages, hours)
}

pub fn terms_of(rows: Str) -> Map<Text, Terms> {
  csv_files.parse_terms(multiline("client,step,rounding,minimum; {rows}"))
}

pub fn date_of(text: Str) -> Date { Date.parse(text) else panic("that's a date") }

// Its 10:15 is a little out of order, so it's held for the reason below.
pub const slipped_day = "2027-01-04\n9 + acme\n10:30 > bolt\n10:15 <\n11 .\n"
pub const over_ten_hours = "over 10 hours after the time before, so check both and add am or pm"
