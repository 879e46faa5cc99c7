// Prices a client's days, at each day's rate and within each month's cap.
import time { YearMonth }
import ./rates { Money, Price, Rate, Rates }
import ./timesheet { Workday }

// `amount` is what's charged, which is less than `full` if the cap reduced it.
pub data PricedDay { work: Workday, rate: Rate, full: Money, amount: Money }

fn full_amount(minutes: Int, hourly: Price) -> Money {
  rate: Money = hourly
  rate.mul_div(minutes, 60, :half_up) else panic("a day is billed as less than 48 hours")
}

fn within_cap(full: Money, cap: Price?, used: Money) -> Money {
  limit = cap else return full
  if used >= limit { 0 } else { min(full, limit - used) }
}

// `days` has all of the client's billed days in order of date, and not just a period's, so that no
// amount depends on the period. A day with no rate is left out.
pub fn price(client: Text, days: [Workday], rates: Rates) -> List<PricedDay> {
  var priced = List<PricedDay>(), used_by_month = Map<YearMonth, Money>()
  for work in days {
    rate = rates.in_force(client, work.date) else continue
    full = full_amount(work.charge.billed, rate.hourly)
    edit used = used_by_month.get_or_insert(work.date.year_month(), 0)
    amount = within_cap(full, rate.cap, used)
    used += amount
    priced.push(PricedDay { work, rate, full, amount })
  }

  priced
}
