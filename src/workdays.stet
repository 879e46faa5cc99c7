// Regroups the billed days by client. Timesheets and invoices both start from this.
import time
import ./billing { Charge, DayBill }
import ./timeline { Interval }

// One client's part of a billed day.
pub data Workday { date: time.Date, intervals: List<Interval>, charge: Charge }

pub spec fn workday(day: DayBill, client: Text) -> Workday? {
  :billed(timeline, charges) = day.status else return none
  intervals = timeline.intervals.filter(interval => interval.task.party == :client(client))
  Workday { date: day.page.date, intervals, charge: try charges.get(client) }
}

pub spec fn is_in_order(days: [Workday]) -> Bool {
  every j in 0..days.size {
    every i in 0..j { days[i].date < days[j].date }
  }
}

// They are just the days that the client is charged for, each once, in order of date.
pub spec fn are_those_of(theirs: [Workday], client: Text, days: [DayBill]) -> Bool {
  is_in_order(theirs)
    and (every work in theirs {
      any day in days { workday(day, client) == work }
    })
    and every day in days {
      if workday(day, client) is some(work) { theirs.has(work) }
    }
}

pub fn by_client(days: [DayBill]) -> Map<Text, List<Workday>> {
  proved require billing.has_no_billed_twins(days)
  claim every client, theirs in result { theirs.size > 0 and are_those_of(theirs, client, days) }
  claim every client: Text {
    every day in days {
      if workday(day, client) is not none { result.has(client) }
    }
  }

  var gathered = gather(days)
  prove every client, theirs in gathered { has_each_date_once(theirs) } by {
    no_client_has_a_date_twice(days, client)
  }

  for _, edit theirs in gathered { sort_by_date(edit theirs) }
  gathered
}

// The client has each day that they are charged for, in the diary's order, and no other.
spec fn is_gathered(gathered: Map<Text, List<Workday>>, client: Text, days: [DayBill]) -> Bool {
  theirs = days.filter_map(day => workday(day, client))
  if gathered.get(client) is some(found) {
    found == theirs and theirs.size > 0
  } else {
    theirs.size == 0
  }
}

fn gather(days: [DayBill]) -> Map<Text, List<Workday>> {
  claim every client: Text { is_gathered(result, client, days) }

  var gathered = Map<Text, List<Workday>>()
  for at, day in days {
    invariant every client: Text { is_gathered(gathered, client, days[..at]) }

    :billed(timeline, charges) = day.status else continue
    for client, charge in charges {
      invariant every other: Text {
        is_gathered(gathered, other, days[..if _rest.has(other) { at } else { at + 1 }])
      }

      intervals = timeline.intervals.filter(interval => interval.task.party == :client(client))
      gathered.get_or_insert(client, []).push(Workday { date: day.page.date, intervals, charge })
    }
  }

  gathered
}

spec fn has_each_date_once(days: [Workday]) -> Bool {
  every j in 0..days.size {
    every i in 0..j { days[i].date != days[j].date }
  }
}

proof fn no_client_has_a_date_twice(days: [DayBill], client: Text) {
  require billing.has_no_billed_twins(days)
  claim has_each_date_once(days.filter_map(day => workday(day, client)))

  if days.size > 0 { no_client_has_a_date_twice(days[..days.size - 1], client) }
}

fn sort_by_date(edit days: List<Workday>) {
  proved require has_each_date_once(days)
  claim is_in_order(days) and is_permutation(days, old days)

  days.sort_by(day => day.date)
}
