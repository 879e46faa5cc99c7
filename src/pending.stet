// Finds the days that an invoice has to leave out, and decides which of them count for a period.
import time { Date }
import ./billing { DayBill }
import ./period { Period }
import ./rates { Rates }
import ./review

// A bad line may be a mistyped date. So its day is pending for everyone, and also stands for the
// later dates before `until`, or for all of them if that's none.
pub type Scope = only(clients: Set<Text>) | everyone(until: Date?)

pub data Pending { date: Date, scope: Scope, title: Text, reason: Text }

fn Pending.stands_in(self, period: Period) -> Bool {
  match @scope {
    :only(_) => period.has(@date)
    :everyone(none) => @date <= period.last
    :everyone(some(until)) => @date <= period.last and period.first < until
  }
}

// Under a cap, an earlier day of the month could change the period's amounts once it's priced.
pub fn Pending.counts_for(self, client: Text, rates: Rates, period: Period) -> Bool {
  if @scope is :only(clients) and not clients.has(client) { return false }
  @stands_in(period) or (@stands_in(period.back_to_start_of_month()) and rates.has_cap(client))
}

pub fn Pending.counts_for_anyone(self, rates: Rates, period: Period) -> Bool {
  match @scope {
    :only(clients) => clients.any(client => @counts_for(client, rates, period))
    :everyone(_) =>
      @stands_in(period) or rates.by_client.any((client, _) => @counts_for(client, rates, period))
  }
}

fn held(days: [DayBill], at: Int, reason: Text) -> Pending {
  page = days[at].page
  scope: Scope = if page.bad_lines.is_empty() {
    :only(Set.of(page.entries.filter_map(entry => entry.mark.client())))
  } else {
    :everyone(days[at + 1..].first_where(below => below.page.date > page.date)?.page.date)
  }

  Pending { date: page.date, scope, title: review.title(page), reason }
}

fn unrated(day: DayBill, client: Text) -> Pending {
  Pending {
    date: day.page.date,
    scope: :only(Set.of([client])),
    title: review.title(day.page),
    reason: "{client} has no rate",
  }
}

fn find_on(days: [DayBill], at: Int, rates: Rates) -> List<Pending> {
  day = days[at]
  match day.status {
    :held(doubt) => [held(days, at, review.reason(day.page, doubt))]
    :no_terms(missing) => [held(days, at, missing.reason())]
    :billed(_, charges) => {
      clients = charges.keys().filter(client => rates.in_force(client, day.page.date) is none)
      clients.sorted().map(client => unrated(day, client))
    }
  }
}

// `days` is in the diary's order, and the result is in order of date.
pub fn find(days: [DayBill], rates: Rates) -> List<Pending> {
  var found = List<Pending>()
  for at in 0..days.size { found.append(find_on(days, at, rates)) }
  found.sorted_by(day => day.date)
}
