// The dates that an invoice covers.
import time { Date, YearMonth }

// It includes both its ends.
pub data Period { first: Date, last: Date } where first <= last

pub table BadPeriod | message: Str {
  malformed         | "isn't a month such as 2027-01, or a range such as 2027-01-04..2027-01-15"
  backward          | "ends before it begins"
}

pub fn Period.has(self, date: Date) -> Bool { @first <= date <= @last }

pub fn Period.back_to_start_of_month(self) -> Period {
  Period { first: @first.with_day(1), last: @last }
}

pub fn parse(text: Str) -> Period {
  if YearMonth.parse(text) is some(month) {
    return Period { first: month.first_day(), last: month.last_day() }
  }

  (from, some(to)) = text.cut_text("..") else fail BadPeriod.malformed
  first = Date.parse(from) else fail BadPeriod.malformed
  last = Date.parse(to) else fail BadPeriod.malformed
  if last < first { fail BadPeriod.backward }
  Period { first, last }
}
