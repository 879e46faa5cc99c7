// Puts together each client's invoice for a period.
import time { Date }
import ./billing { DayBill }
import ./books { Books, Request }
import ./marks { names_client }
import ./pending { PendingDay }
import ./period { Period }
import ./pricing { PricedDay }
import ./rates { Rates }
import ./workdays { Workday, workday }

// It's a draft if it has any pending date.
pub data Invoice { client: Text, days: List<PricedDay>, pending_dates: List<Date> }

// A pending day is here if it counts for the request, even if its client gets no invoice.
pub data Batch { invoices: List<Invoice>, pending_days: List<PendingDay> }

// These definitions say what belongs on an invoice.

// The day is on the invoice, as `bill` has it for that client.
spec fn Invoice.shows(self, day: DayBill) -> Bool {
  any priced in @days { workday(day, @client) == priced.work }
}

spec fn Invoice.has_only_its_own(self, days: [DayBill], period: Period) -> Bool {
  every priced in @days {
    period.has(priced.work.date) and any day in days { workday(day, @client) == priced.work }
  }
}

spec fn is_due(day: DayBill, client: Text, rates: Rates, period: Period) -> Bool {
  period.has(day.page.date)
    and workday(day, client) is not none
    and rates.in_force(client, day.page.date) is not none
}

spec fn has_a_day_due(books: Books, client: Text, period: Period) -> Bool {
  any day in books.days { is_due(day, client, books.rates, period) }
}

// It has each day that's due, and no time that isn't its client's or isn't in the period. Its
// pending dates are those of the days that count for its client.
spec fn Invoice.is_right(self, books: Books, period: Period) -> Bool {
  (every day in books.days {
    if is_due(day, @client, books.rates, period) { @shows(day) }
  })
    and @has_only_its_own(books.days, period)
    and every date: Date {
      @pending_dates.has(date) == pending.date_counts(books, date, @client, period)
    }
}

// The client has time on the day, or could have once it's put right. A held day has no timeline, so
// it could be the work of anyone whom it names, or of anyone at all if it has a bad line.
spec fn may_have_time(day: DayBill, client: Text) -> Bool {
  if day.status is :billed(_, charges) {
    charges.has(client)
  } else {
    day.page.bad_lines.size > 0 or names_client(day.page.entries, client)
  }
}

// `theirs` has all of the client's days, since those before the period can use up a cap.
fn invoice_for(
  books: Books,
  client: Text,
  theirs: [Workday],
  pending_days: [PendingDay],
  period: Period,
) -> Invoice? {
  proved require workdays.are_those_of(theirs, client, books.days)
  proved require pending.has_all_for(pending_days, books, client, period)
  claim (result is not none) == has_a_day_due(books, client, period)
  claim if result is some(invoice) { invoice.client == client and invoice.is_right(books, period) }
  claim if result is some(invoice) {
    invoice.days
      == pricing.price(client, theirs, books.rates).filter(day => period.has(day.work.date))
  }

  priced = pricing.price(client, theirs, books.rates)
  prove every day in priced { theirs.has(day.work) }
  prove every work in theirs {
    if books.rates.in_force(client, work.date) is not none {
      any day in priced { day.work == work }
    }
  }

  days = priced.filter(day => period.has(day.work.date))
  prove every day in books.days {
    if is_due(day, client, books.rates, period) {
      any it in days { workday(day, client) == it.work }
    }
  }

  if days.is_empty() { return none }
  pending_dates = pending.dates_for(pending_days, client, books.rates, period)
  Invoice { client, days, pending_dates }
}

pub fn prepare(books: Books, request: Request) -> Batch {
  proved require billing.has_no_billed_twins(books.days)

  // An invoice has the period's part of the client's days, as they're priced for the whole diary.
  claim every invoice in result.invoices {
    workdays.by_client(books.days).get(invoice.client) is some(theirs)
      and invoice.days == pricing.price(invoice.client, theirs, books.rates)
        .filter(day => request.period.has(day.work.date))
  }

  // Each client with a priced day in the period gets an invoice, unless another was chosen.
  claim every client: Text {
    if request.covers(client) and has_a_day_due(books, client, request.period) {
      any invoice in result.invoices { invoice.client == client }
    }
  }

  claim every invoice in result.invoices {
    request.covers(invoice.client) and invoice.is_right(books, request.period)
  }

  // The run is clear only if no day counts, even for a client who gets no invoice.
  claim result.pending_days.is_empty() == pending.no_day_counts(books, request)

  pending_days = pending.days_that_count(books, request)
  by_client = workdays.by_client(books.days)
  clients = by_client.keys().sorted()
  prove every client, _ in by_client { clients.has(client) }
  var invoices = List<Invoice>()
  for at, client in clients {
    invariant every done in clients[..at] {
      if request.covers(done) and has_a_day_due(books, done, request.period) {
        any invoice in invoices { invoice.client == done }
      }
    }

    if request.client is some(chosen) and client != chosen { continue }
    invoice =
      invoice_for(books, client, by_client[client], pending_days, request.period) else continue
    invoices.push(invoice)
  }

  Batch { invoices, pending_days }
}

// The consultant never sends a final invoice that lacks a day of its period.
pub proof fn a_final_invoice_lacks_no_day(
  books: Books,
  request: Request,
  invoice: Invoice,
  day: DayBill,
) {
  require billing.has_no_billed_twins(books.days)
  require prepare(books, request).invoices.has(invoice) and invoice.pending_dates.is_empty()
  require books.days.has(day) and request.period.has(day.page.date)

  claim if may_have_time(day, invoice.client) { invoice.shows(day) }

  // A held day has no bad line, and names nobody without terms, who could be the client,
  // misspelled.
  claim if day.status is not :billed(_, _) {
    day.page.bad_lines.is_empty() and every name: Text {
      if names_client(day.page.entries, name) { books.terms.has(name) }
    }
  }

  prove invoice.is_right(books, request.period)
  prove not pending.date_counts(books, day.page.date, invoice.client, request.period)
}

// Cutting a period in two never changes the money, and nor does choosing a client.
pub proof fn a_day_has_one_amount(
  books: Books,
  requests: (Request, Request),
  one: Invoice,
  other: Invoice,
) {
  require billing.has_no_billed_twins(books.days) and one.client == other.client
  require prepare(books, requests.0).invoices.has(one)
  require prepare(books, requests.1).invoices.has(other)

  // `prepare` made these same calls, so this leaves out no case.
  require workdays.by_client(books.days) returns _
  require pricing.price(
    one.client,
    workdays.by_client(books.days)[one.client],
    books.rates,
  ) returns _

  claim every day in one.days {
    if requests.1.period.has(day.work.date) { other.days.has(day) }
  }

  claim every day in one.days {
    every twin in other.days {
      if twin.work.date == day.work.date { twin == day }
    }
  }
}
