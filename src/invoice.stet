// Puts together each client's invoice for a period.
import time { Date }
import ./billing { DayBill }
import ./books { Books, Request }
import ./marks
import ./pending { PendingDay }
import ./period { Period }
import ./pricing { PricedDay }
import ./rates { Rates }
import ./workdays { workday }

// It's a draft if it has any pending date.
pub data Invoice { client: Text, days: List<PricedDay>, pending_dates: List<Date> }

// A pending day is here if it counts for the request, even if its client gets no invoice.
pub data Batch { invoices: List<Invoice>, pending_days: List<PendingDay> }

// The day is on the invoice, as `bill` has it for that client.
spec fn Invoice.shows(self, day: DayBill) -> Bool {
  any priced in @days { workday(day, @client) == priced.work }
}

spec fn Invoice.has_only_its_own(self, days: [DayBill], period: Period) -> Bool {
  every priced in @days {
    period.has(priced.work.date) and any day in days { workday(day, @client) == priced.work }
  }
}

spec fn is_due(day: DayBill, client: Text, rates: Rates, period: Period) -> Bool {
  period.has(day.page.date)
    and workday(day, client) is not none
    and rates.in_force(client, day.page.date) is not none
}

// For a held day, that's all that can be known.
spec fn may_have_time(day: DayBill, client: Text) -> Bool {
  if day.status is :billed(_, charges) {
    charges.has(client)
  } else {
    day.page.bad_lines.size > 0
      or any entry in day.page.entries { marks.names_party(entry.mark, :client(client)) }
  }
}

pub fn prepare(books: Books, request: Request) -> Batch {
  proved require billing.has_no_billed_twins(books.days)

  // An invoice has the period's part of the client's days, as they're priced for the whole diary.
  claim every invoice in result.invoices {
    workdays.by_client(books.days).get(invoice.client) is some(theirs)
      and invoice.days == pricing.price(invoice.client, theirs, books.rates)
        .filter(day => request.period.has(day.work.date))
  }

  // Each client with a priced day in the period gets it on an invoice, unless another was chosen.
  claim every client: Text {
    every day in books.days {
      if request.covers(client) and is_due(day, client, books.rates, request.period) {
        any invoice in result.invoices { invoice.client == client and invoice.shows(day) }
      }
    }
  }

  // Nobody is sent time that isn't theirs, or isn't in the period.
  claim every invoice in result.invoices {
    request.covers(invoice.client) and invoice.has_only_its_own(books.days, request.period)
  }

  // An invoice's pending dates are those of the days that count for its client.
  claim every invoice in result.invoices {
    every date: Date {
      invoice.pending_dates.has(date)
        == pending.date_counts(books, date, invoice.client, request.period)
    }
  }

  // The consultant never sends a final invoice that lacks a day of its period.
  claim every invoice in result.invoices {
    every day in books.days {
      if invoice.pending_dates.is_empty()
          and request.period.has(day.page.date)
          and may_have_time(day, invoice.client) {
        invoice.shows(day)
      }
    }
  }

  // Nor is one final while a held day of its period names someone with no terms, who could be its
  // client, misspelled.
  claim every invoice in result.invoices {
    every day in books.days {
      if invoice.pending_dates.is_empty()
          and request.period.has(day.page.date)
          and day.status is not :billed(_, _) {
        every name: Text {
          if may_have_time(day, name) { books.terms.has(name) }
        }
      }
    }
  }

  // The run is clear only if no day counts, even for a client who gets no invoice.
  claim result.pending_days.is_empty() == pending.no_day_counts(books, request)

  counting = pending.days_that_count(books, request)
  by_client = workdays.by_client(books.days)
  clients = by_client.keys().sorted()
  prove every client, _ in by_client { clients.has(client) }
  var invoices = List<Invoice>()
  for at, client in clients {
    invariant every invoice in invoices { request.covers(invoice.client) }
    invariant every invoice in invoices { invoice.has_only_its_own(books.days, request.period) }
    invariant every invoice in invoices {
      every date: Date {
        invoice.pending_dates.has(date)
          == pending.lists(counting, date, invoice.client, books.rates, request.period)
      }
    }

    invariant every i in 0..at {
      every day in books.days {
        if request.covers(clients[i]) and is_due(day, clients[i], books.rates, request.period) {
          any invoice in invoices { invoice.client == clients[i] and invoice.shows(day) }
        }
      }
    }

    invariant every invoice in invoices {
      every day in books.days {
        if is_due(day, invoice.client, books.rates, request.period) { invoice.shows(day) }
      }
    }

    if request.client is some(only) and client != only { continue }
    all_priced = pricing.price(client, by_client[client], books.rates)
    prove every day in all_priced { by_client[client].has(day.work) }
    prove every work in by_client[client] {
      if books.rates.in_force(client, work.date) is not none {
        any day in all_priced { day.work == work }
      }
    }

    priced = all_priced.filter(day => request.period.has(day.work.date))
    prove every day in books.days {
      if is_due(day, client, books.rates, request.period) {
        any it in priced { workday(day, client) == it.work }
      }
    }

    if priced.is_empty() { continue }
    invoices.push(Invoice {
      client,
      days: priced,
      pending_dates: pending.dates_for(counting, client, books.rates, request.period),
    })
  }

  Batch { invoices, pending_days: counting }
}

// Cutting a period in two never changes the money, and nor does choosing a client.
pub proof fn a_day_has_one_amount(
  books: Books,
  requests: (Request, Request),
  one: Invoice,
  other: Invoice,
) {
  require billing.has_no_billed_twins(books.days) and one.client == other.client
  require prepare(books, requests.0).invoices.has(one)
  require prepare(books, requests.1).invoices.has(other)

  // `prepare` made these same calls, so this leaves out no case.
  require workdays.by_client(books.days) returns _
  require pricing.price(
    one.client,
    workdays.by_client(books.days)[one.client],
    books.rates,
  ) returns _

  claim every day in one.days {
    if requests.1.period.has(day.work.date) { other.days.has(day) }
  }

  claim every day in one.days {
    every twin in other.days {
      if twin.work.date == day.work.date { twin == day }
    }
  }
}
