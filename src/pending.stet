// Finds the days that an invoice has to leave out, and decides which of them count for a period.
import time { Date }
import ./billing { DayBill }
import ./books { Books, Request }
import ./marks { names_client }
import ./period { Period }
import ./rates { Rates }
import ./review

// A name with no terms may be any client's, misspelled, so its day is pending for everyone. So is a
// day with a bad line, which may be a mistyped date. That day also stands for the later dates
// before `until`, or for all of them if that's none.
pub type Scope = only(clients: Set<Text>) | everyone | everyone_onward(until: Date?)

pub data PendingDay { date: Date, scope: Scope, title: Text, reason: Text }
  where if scope is :everyone_onward(some(until)) { date < until }

// These definitions say which days count, from the diary alone.

spec fn is_pending(books: Books, day: DayBill, client: Text) -> Bool {
  if day.status is :billed(_, charges) {
    charges.has(client) and books.rates.in_force(client, day.page.date) is none
  } else {
    day.page.bad_lines.size > 0 or names_client(day.page.entries, client) or any name: Text {
      names_client(day.page.entries, name) and not books.terms.has(name)
    }
  }
}

spec fn is_next_later(days: [DayBill], at: Int, below: Int) -> Bool {
  0 <= at < below < days.size
    and days[below].page.date > days[at].page.date
    and every between in at + 1..below { days[between].page.date <= days[at].page.date }
}

spec fn stands_for(days: [DayBill], at: Int, date: Date) -> Bool {
  0 <= at < days.size
    and (date == days[at].page.date
      or (days[at].status is not :billed(_, _)
        and days[at].page.bad_lines.size > 0
        and date > days[at].page.date
        and every below in at + 1..days.size {
          if is_next_later(days, at, below) { date < days[below].page.date }
        }))
}

spec fn matters(date: Date, client: Text, rates: Rates, period: Period) -> Bool {
  period.first <= date <= period.last
    or (rates.has_cap(client)
      and date < period.first
      and date.year == period.first.year
      and date.month == period.first.month)
}

spec fn counts(books: Books, at: Int, client: Text, period: Period) -> Bool {
  0 <= at < books.days.size and is_pending(books, books.days[at], client) and any date: Date {
    stands_for(books.days, at, date) and matters(date, client, books.rates, period)
  }
}

pub spec fn date_counts(books: Books, date: Date, client: Text, period: Period) -> Bool {
  any at, day in books.days { day.page.date == date and counts(books, at, client, period) }
}

pub spec fn no_day_counts(books: Books, request: Request) -> Bool {
  every client: Text {
    every at in 0..books.days.size {
      if request.covers(client) { not counts(books, at, client, request.period) }
    }
  }
}

// The rest finds those days, and is proved to agree.

spec fn PendingDay.is_for(self, client: Text) -> Bool {
  if @scope is :only(clients) { clients.has(client) }
}

spec fn PendingDay.stands_for(self, date: Date) -> Bool {
  match @scope {
    :only(_) | :everyone => date == @date
    :everyone_onward(none) => @date <= date
    :everyone_onward(some(until)) => @date <= date < until
  }
}

fn PendingDay.stands_in(self, period: Period) -> Bool {
  claim result == any date: Date { @stands_for(date) and period.has(date) }

  match @scope {
    :only(_) | :everyone => period.has(@date)
    :everyone_onward(none) => @date <= period.last
    :everyone_onward(some(until)) => @date <= period.last and period.first < until
  }
}

// Under a cap, an earlier day of the month could change the period's amounts once it's priced.
fn PendingDay.counts_for(self, client: Text, rates: Rates, period: Period) -> Bool {
  claim result
    == (@is_for(client)
      and any date: Date { @stands_for(date) and matters(date, client, rates, period) })

  if @scope is :only(clients) and not clients.has(client) { return false }
  @stands_in(period) or (@stands_in(period.back_to_start_of_month()) and rates.has_cap(client))
}

fn PendingDay.counts_for_anyone(self, rates: Rates, period: Period) -> Bool {
  claim result == any client: Text { @counts_for(client, rates, period) }

  match @scope {
    :only(clients) => clients.any(client => @counts_for(client, rates, period))
    :everyone | :everyone_onward(_) =>
      @stands_in(period) or rates.by_client.any((client, _) => @counts_for(client, rates, period))
  }
}

fn held(books: Books, at: Int, reason: Text) -> PendingDay {
  require 0 <= at < books.days.size and books.days[at].status is not :billed(_, _)
  claim result.date == books.days[at].page.date
  claim every date: Date { result.stands_for(date) == stands_for(books.days, at, date) }
  claim every client: Text {
    result.is_for(client) == is_pending(books, books.days[at], client)
  }

  page = books.days[at].page
  scope: Scope = if page.bad_lines.is_empty() {
    named: List<Text> = page.entries.filter_map(entry => entry.mark.client())
    if named.all(name => books.terms.has(name)) { :only(Set.of(named)) } else { :everyone }
  } else {
    :everyone_onward(
      books.days[at + 1..].first_where(below => below.page.date > page.date)?.page.date
    )
  }

  PendingDay { date: page.date, scope, title: review.title(page), reason }
}

fn unrated(day: DayBill, client: Text) -> PendingDay {
  PendingDay {
    date: day.page.date,
    scope: :only(Set.of([client])),
    title: review.title(day.page),
    reason: "{client} has no rate",
  }
}

fn find_on(books: Books, at: Int) -> List<PendingDay> {
  require 0 <= at < books.days.size
  claim every found in result { found.date == books.days[at].page.date }
  claim every found in result {
    every date: Date { found.stands_for(date) == stands_for(books.days, at, date) }
  }

  claim every client: Text {
    is_pending(books, books.days[at], client) == any found in result { found.is_for(client) }
  }

  day = books.days[at]
  match day.status {
    :held(doubt) => [held(books, at, review.reason(day.page, doubt))]
    :no_terms(missing) => [held(books, at, missing.reason())]
    :billed(_, charges) => {
      clients = charges.keys().filter(client => books.rates.in_force(client, day.page.date) is none)
      clients.sorted().map(client => unrated(day, client))
    }
  }
}

spec fn lists(found: [PendingDay], date: Date, client: Text, rates: Rates, period: Period) -> Bool {
  any day in found { day.date == date and day.counts_for(client, rates, period) }
}

// Returns every pending day of the diary, in order of date.
fn find_all(books: Books) -> List<PendingDay> {
  claim every client: Text, period: Period {
    every at in 0..books.days.size {
      if counts(books, at, client, period) {
        lists(result, books.days[at].page.date, client, books.rates, period)
      }
    }
  }

  claim every client: Text, period: Period {
    every day in result {
      if day.counts_for(client, books.rates, period) {
        any at in 0..books.days.size {
          day.date == books.days[at].page.date and counts(books, at, client, period)
        }
      }
    }
  }

  var found = List<PendingDay>()
  for at in 0..books.days.size {
    invariant every client: Text, period: Period {
      every i in 0..at {
        if counts(books, i, client, period) {
          lists(found, books.days[i].page.date, client, books.rates, period)
        }
      }
    }

    here = find_on(books, at)
    prove every client: Text, period: Period {
      if counts(books, at, client, period) {
        lists(here, books.days[at].page.date, client, books.rates, period)
      }
    }

    found.append(here)
  }

  spec unsorted = found
  by_date = found.sorted_by(day => day.date)
  prove every day in unsorted { by_date.has(day) }
  by_date
}

// For this client, `found` lists a date exactly if that date counts.
pub spec fn has_all_for(found: [PendingDay], books: Books, client: Text, period: Period) -> Bool {
  every date: Date {
    lists(found, date, client, books.rates, period) == date_counts(books, date, client, period)
  }
}

// Returns the days that count for the chosen client, or else for anyone, in order of date.
pub fn days_that_count(books: Books, request: Request) -> List<PendingDay> {
  claim result.is_empty() == no_day_counts(books, request)
  claim every client: Text {
    if request.covers(client) { has_all_for(result, books, client, request.period) }
  }

  find_all(books).filter(day => match request.client {
    some(client) => day.counts_for(client, books.rates, request.period)
    none => day.counts_for_anyone(books.rates, request.period)
  })
}

// A date that's written twice in the diary is listed once, since `found` is in order of date.
pub fn dates_for(found: [PendingDay], client: Text, rates: Rates, period: Period) -> List<Date> {
  claim every date: Date {
    result.has(date) == lists(found, date, client, rates, period)
  }

  var dates = List<Date>()
  for day in found {
    if day.counts_for(client, rates, period) and dates.last() != day.date { dates.push(day.date) }
  }

  dates
}
