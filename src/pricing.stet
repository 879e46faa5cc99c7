// Prices a client's days, at each day's rate, with any weekend premium, and within each month's
// cap.
import time { Date, YearMonth }
import ./rates { Money, Percent, Price, Rate, Rates }
import ./workdays { Workday }

// `full` includes any premium. `amount` is what's charged, which is less if the cap reduced it.
pub data PricedDay { work: Workday, rate: Rate, full: Money, amount: Money }

// It's to the nearest cent, and half a cent goes up.
spec fn ordinary_cents(minutes: Int, hourly: Price) -> Int { (minutes * hourly.units + 30) / 60 }

// So is the premium, which is a percentage of those whole cents.
spec fn is_full_amount(full: Money, work: Workday, rate: Rate) -> Bool {
  ordinary = ordinary_cents(work.charge.billed, rate.hourly)
  percent = if is_weekend(work.date) { rate.weekend } else { 0 }
  -50 < 100 * (full.units - ordinary) - ordinary * percent <= 50
}

spec fn is_weekend(date: Date) -> Bool { date.weekday() == 6 or date.weekday() == 7 }

spec fn PricedDay.cents_in(self, month: YearMonth) -> Int {
  if @work.date.year == month.year and @work.date.month == month.month { @amount.units } else { 0 }
}

spec fn PricedDay.cents_before(self, date: Date) -> Int {
  if @work.date < date { @cents_in(YearMonth { year: date.year, month: date.month }) } else { 0 }
}

// The cents that were charged for the earlier dates of this date's month.
spec fn charged_before(days: [PricedDay], date: Date) -> Int {
  days.sum(day => day.cents_before(date))
}

pub spec fn is_rightly_priced(day: PricedDay, client: Text, rates: Rates, used: Int) -> Bool {
  rates.in_force(client, day.work.date) == day.rate
    and is_full_amount(day.full, day.work, day.rate)
    and day.amount.units == match day.rate.cap {
      some(cap) => max(0, min(day.full.units, cap.units - used))
      none => day.full.units
    }
}

fn ordinary_amount(minutes: Size, hourly: Price) -> Money {
  claim -30 < 60 * result.units - minutes * hourly.units <= 30 and result >= 0

  rate: Money = hourly
  rate.mul_div(minutes, 60, :half_up) else panic("a day is billed as less than 48 hours")
}

fn premium(ordinary: Money, percent: Percent) -> Money {
  ordinary.mul_div(percent, 100, :half_up) else panic("a day is billed as less than 48 hours")
}

fn full_amount(work: Workday, rate: Rate) -> Money {
  claim is_full_amount(result, work, rate) and result >= 0

  ordinary = ordinary_amount(work.charge.billed, rate.hourly)
  ordinary + premium(ordinary, rate.percent_on(work.date))
}

fn within_cap(full: Money, cap: Price?, used: Money) -> Money {
  limit = cap else return full
  if used >= limit { 0 } else { min(full, limit - used) }
}

// `days` has all of the client's billed days in order of date, and not just a period's, so that no
// amount depends on the period. A day with no rate is left out.
pub fn price(client: Text, days: [Workday], rates: Rates) -> List<PricedDay> {
  proved require workdays.is_in_order(days)
  claim result.map(day => day.work)
    == days.filter(work => rates.in_force(client, work.date) is not none)
  claim every j in 0..result.size {
    every i in 0..j { result[i].work.date < result[j].work.date }
  }

  claim every day in result {
    is_rightly_priced(day, client, rates, charged_before(result, day.work.date))
  }

  // Nobody pays more than the day's time is worth, or is paid for it.
  claim every day in result { 0 <= day.amount <= day.full }

  // Nobody pays above the ordinary amount, except at a weekend, and by their own row for that day.
  claim every day in result {
    if day.amount.units > ordinary_cents(day.work.charge.billed, day.rate.hourly) {
      is_weekend(day.work.date)
        and rates.in_force(client, day.work.date) is some(rate)
        and rate.weekend > 0
    }
  }

  // Before the cap, a premium never lowers a day's amount, and at most triples it.
  claim every day in result {
    ordinary = ordinary_cents(day.work.charge.billed, day.rate.hourly)
    ordinary <= day.full.units <= 3 * ordinary
  }

  // No day's charge takes its month past the cap in force that day.
  claim every day in result {
    if day.amount > 0 and rates.in_force(client, day.work.date)?.cap is some(cap) {
      charged_before(result, day.work.date) + day.amount.units <= cap.units
    }
  }

  var priced = List<PricedDay>(), used_by_month = Map<YearMonth, Money>()
  for at, work in days {
    invariant every month: YearMonth {
      (used_by_month.get(month)?.units else 0) == priced.sum(day => day.cents_in(month))
    }

    invariant every day in priced { at > 0 and day.work.date <= days[at - 1].date }
    invariant every day in priced {
      is_rightly_priced(day, client, rates, charged_before(priced, day.work.date))
    }

    rate = rates.in_force(client, work.date) else continue
    full = full_amount(work, rate)
    edit used = used_by_month.get_or_insert(work.date.year_month(), 0)
    prove used.units == charged_before(priced, work.date)
    amount = within_cap(full, rate.cap, used)
    used += amount
    priced.push(PricedDay { work, rate, full, amount })
  }

  priced
}
