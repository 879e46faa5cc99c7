// Finds the days that an invoice has to leave out, and decides which of them count for a period.
import time { Date }
import ./billing { DayBill }
import ./marks
import ./period { Period }
import ./rates { Rates }
import ./review
import ./terms { Terms }

// A name with no terms may be any client's, misspelled, so its day is pending for everyone. So is a
// day with a bad line, which may be a mistyped date. That day also stands for the later dates
// before `until`, or for all of them if that's none.
pub type Scope = only(clients: Set<Text>) | everyone | everyone_onward(until: Date?)

pub data Pending { date: Date, scope: Scope, title: Text, reason: Text }
  where if scope is :everyone_onward(some(until)) { date < until }

// These definitions say which days count, from the diary alone.

spec fn names(day: DayBill, client: Text) -> Bool {
  any entry in day.page.entries { marks.names_party(entry.mark, :client(client)) }
}

spec fn is_pending(day: DayBill, client: Text, terms: Map<Text, Terms>, rates: Rates) -> Bool {
  if day.status is :billed(_, charges) {
    charges.has(client) and rates.in_force(client, day.page.date) is none
  } else {
    day.page.bad_lines.size > 0
      or names(day, client)
      or any name: Text { names(day, name) and not terms.has(name) }
  }
}

spec fn is_next_later(days: [DayBill], at: Int, below: Int) -> Bool {
  0 <= at < below < days.size
    and days[below].page.date > days[at].page.date
    and every between in at + 1..below { days[between].page.date <= days[at].page.date }
}

spec fn stands_for(days: [DayBill], at: Int, date: Date) -> Bool {
  0 <= at < days.size
    and (date == days[at].page.date
      or (days[at].status is not :billed(_, _)
        and days[at].page.bad_lines.size > 0
        and date > days[at].page.date
        and every below in at + 1..days.size {
          if is_next_later(days, at, below) { date < days[below].page.date }
        }))
}

spec fn matters(date: Date, client: Text, rates: Rates, period: Period) -> Bool {
  period.first <= date <= period.last
    or (rates.has_cap(client)
      and date < period.first
      and date.year == period.first.year
      and date.month == period.first.month)
}

pub spec fn counts(
  days: [DayBill],
  at: Int,
  client: Text,
  terms: Map<Text, Terms>,
  rates: Rates,
  period: Period,
) -> Bool {
  0 <= at < days.size and is_pending(days[at], client, terms, rates) and any date: Date {
    stands_for(days, at, date) and matters(date, client, rates, period)
  }
}

pub spec fn date_counts(
  days: [DayBill],
  date: Date,
  client: Text,
  terms: Map<Text, Terms>,
  rates: Rates,
  period: Period,
) -> Bool {
  any at, day in days {
    day.page.date == date and counts(days, at, client, terms, rates, period)
  }
}

spec fn Pending.is_for(self, client: Text) -> Bool {
  if @scope is :only(clients) { clients.has(client) }
}

spec fn Pending.stands_for(self, date: Date) -> Bool {
  match @scope {
    :only(_) | :everyone => date == @date
    :everyone_onward(none) => @date <= date
    :everyone_onward(some(until)) => @date <= date < until
  }
}

fn Pending.stands_in(self, period: Period) -> Bool {
  claim result == any date: Date { @stands_for(date) and period.has(date) }

  match @scope {
    :only(_) | :everyone => period.has(@date)
    :everyone_onward(none) => @date <= period.last
    :everyone_onward(some(until)) => @date <= period.last and period.first < until
  }
}

// Under a cap, an earlier day of the month could change the period's amounts once it's priced.
pub fn Pending.counts_for(self, client: Text, rates: Rates, period: Period) -> Bool {
  claim result
    == (@is_for(client)
      and any date: Date { @stands_for(date) and matters(date, client, rates, period) })

  if @scope is :only(clients) and not clients.has(client) { return false }
  @stands_in(period) or (@stands_in(period.back_to_start_of_month()) and rates.has_cap(client))
}

pub fn Pending.counts_for_anyone(self, rates: Rates, period: Period) -> Bool {
  claim result == any client: Text { @counts_for(client, rates, period) }

  match @scope {
    :only(clients) => clients.any(client => @counts_for(client, rates, period))
    :everyone | :everyone_onward(_) =>
      @stands_in(period) or rates.by_client.any((client, _) => @counts_for(client, rates, period))
  }
}

fn held(days: [DayBill], at: Int, terms: Map<Text, Terms>, reason: Text) -> Pending {
  require 0 <= at < days.size and days[at].status is not :billed(_, _)
  claim result.date == days[at].page.date
  claim every date: Date { result.stands_for(date) == stands_for(days, at, date) }
  claim every client: Text, rates: Rates {
    result.is_for(client) == is_pending(days[at], client, terms, rates)
  }

  page = days[at].page
  scope: Scope = if page.bad_lines.is_empty() {
    named = page.entries.filter_map(entry => entry.mark.client())
    if named.all(name => terms.has(name)) { :only(Set.of(named)) } else { :everyone }
  } else {
    :everyone_onward(days[at + 1..].first_where(below => below.page.date > page.date)?.page.date)
  }

  Pending { date: page.date, scope, title: review.title(page), reason }
}

fn unrated(day: DayBill, client: Text) -> Pending {
  Pending {
    date: day.page.date,
    scope: :only(Set.of([client])),
    title: review.title(day.page),
    reason: "{client} has no rate",
  }
}

fn find_on(days: [DayBill], at: Int, terms: Map<Text, Terms>, rates: Rates) -> List<Pending> {
  require 0 <= at < days.size
  claim every found in result { found.date == days[at].page.date }
  claim every found in result {
    every date: Date { found.stands_for(date) == stands_for(days, at, date) }
  }

  claim every client: Text {
    is_pending(days[at], client, terms, rates) == any found in result { found.is_for(client) }
  }

  day = days[at]
  match day.status {
    :held(doubt) => [held(days, at, terms, review.reason(day.page, doubt))]
    :no_terms(missing) => [held(days, at, terms, missing.reason())]
    :billed(_, charges) => {
      clients = charges.keys().filter(client => rates.in_force(client, day.page.date) is none)
      clients.sorted().map(client => unrated(day, client))
    }
  }
}

pub spec fn lists(
  found: [Pending],
  date: Date,
  client: Text,
  rates: Rates,
  period: Period,
) -> Bool {
  any day in found { day.date == date and day.counts_for(client, rates, period) }
}

// `days` is in the diary's order, and the result is in order of date.
pub fn find(days: [DayBill], terms: Map<Text, Terms>, rates: Rates) -> List<Pending> {
  claim every client: Text, period: Period {
    every at in 0..days.size {
      if counts(days, at, client, terms, rates, period) {
        lists(result, days[at].page.date, client, rates, period)
      }
    }
  }

  claim every client: Text, period: Period {
    every day in result {
      if day.counts_for(client, rates, period) {
        any at in 0..days.size {
          day.date == days[at].page.date and counts(days, at, client, terms, rates, period)
        }
      }
    }
  }

  var found = List<Pending>()
  for at in 0..days.size {
    invariant every client: Text, period: Period {
      every i in 0..at {
        if counts(days, i, client, terms, rates, period) {
          lists(found, days[i].page.date, client, rates, period)
        }
      }
    }

    here = find_on(days, at, terms, rates)
    prove every client: Text, period: Period {
      if counts(days, at, client, terms, rates, period) {
        lists(here, days[at].page.date, client, rates, period)
      }
    }

    found.append(here)
  }

  spec unsorted = found
  by_date = found.sorted_by(day => day.date)
  prove every day in unsorted { by_date.has(day) }
  by_date
}
