// Turns each settled day into one charge for each client.
import ./clock { Hours, Minute, Written, any_hour, can_mean }
import ./days { Day, Doubt, is_certain, is_doubtful, is_repeated, times_of }
import ./diary { Page }
import ./marks
import ./readings { has_long_gap, is_only_reading, is_reading }
import ./terms { Terms }
import ./timeline { Timeline }

pub data Charge { worked: Int, billed: Int }
pub data NoTerms { client: Text, line: Int }

pub type Status = billed(Timeline, charges: Map<Text, Charge>) | held(Doubt) | no_terms(NoTerms)

pub data DayBill { page: Page, status: Status }

pub fn NoTerms.reason(self) -> Text { "line {@line}: {@client} has no terms" }

pub spec fn are_billed_twins(one: DayBill, other: DayBill) -> Bool {
  one.status is :billed(_, _) and other.status is :billed(_, _) and one.page.date == other.page.date
}

pub spec fn has_no_billed_twins(days: [DayBill]) -> Bool {
  every j in 0..days.size {
    every i in 0..j { not are_billed_twins(days[i], days[j]) }
  }
}

// Just the clients who have some of the day's minutes are charged, each for their whole total,
// which is rounded once by their own terms.
spec fn is_fair(timeline: Timeline, terms: Map<Text, Terms>, charges: Map<Text, Charge>) -> Bool {
  (every interval in timeline.intervals {
    if interval.task.party is :client(client) { charges.has(client) }
  })
    and every client, charge in charges {
      charge.worked == timeline.counted_for(:client(client))
        and 0 < charge.worked <= 1440
        and terms.get(client) is some(agreed)
        and charge.billed == agreed.billable(charge.worked)
    }
}

spec fn has_all_terms(timeline: Timeline, terms: Map<Text, Terms>) -> Bool {
  every interval in timeline.intervals {
    if interval.task.party is :client(client) { terms.has(client) }
  }
}

// The client has no terms, and the line is where the consultant first named them that day.
spec fn is_rightly_blamed(page: Page, terms: Map<Text, Terms>, missing: NoTerms) -> Bool {
  not terms.has(missing.client)
    and marks.is_first_to_name(page.entries, missing.line, :client(missing.client))
}

fn no_terms(page: Page, client: Text) -> NoTerms {
  claim result.client == client
  claim marks.is_first_to_name(page.entries, result.line, :client(client))

  first = page.entries.first_where(entry => entry.mark.client() == client)
    else panic("a client has time only if a mark names them")

  NoTerms { client, line: first.line }
}

fn charges_for(page: Page, timeline: Timeline, terms: Map<Text, Terms>) -> Map<Text, Charge> {
  claim if succeeds { is_fair(timeline, terms, result) }
  claim succeeds == has_all_terms(timeline, terms)
  claim if fails NoTerms(missing) { is_rightly_blamed(page, terms, missing) }

  var charges = Map<Text, Charge>()
  for interval in timeline.intervals {
    :client(client) = interval.task.party else continue
    if charges.has(client) { continue }
    agreed = terms.get(client) else fail no_terms(page, client)
    worked = timeline.minutes_for(:client(client))
    charges[client] = Charge { worked, billed: agreed.billable(worked) }
  }

  charges
}

fn status(day: Day, terms: Map<Text, Terms>) -> Status {
  claim if result is :billed(timeline, charges) {
    day.outcome == :settled(timeline) and is_fair(timeline, terms, charges)
  }

  claim match day.outcome {
    :held(doubt) => result == :held(doubt)
    :settled(timeline) => if has_all_terms(timeline, terms) {
      result is :billed(_, _)
    } else {
      result is :no_terms(missing) and is_rightly_blamed(day.page, terms, missing)
    }
  }

  match day.outcome {
    :held(doubt) => :held(doubt)
    :settled(timeline) =>
      :billed(timeline, charges_for(day.page, timeline, terms) catch e { return :no_terms(e) })
  }
}

spec fn has_two_readings(page: Page, hours: Hours) -> Bool {
  any one: [Minute], other: [Minute] {
    one != other
      and is_reading(times_of(page), hours, one)
      and is_reading(times_of(page), hours, other)
  }
}

// The time could be less than two hours before the one above it, and one of the two is bare.
spec fn seems_to_step_back(times: [Written], at: Int) -> Bool {
  0 < at < times.size
    and (times[at - 1] is :bare(_) or times[at] is :bare(_))
    and any above: Minute, below: Minute {
      can_mean(times[at - 1], any_hour, above)
        and can_mean(times[at], any_hour, below)
        and 0 < above - below < 120
    }
}

// It has one reading, which has no long gap, its marks make sense, and each client who is left with
// a minute has terms.
spec fn is_billable(page: Page, hours: Hours, terms: Map<Text, Terms>) -> Bool {
  any minutes: [Minute] {
    is_only_reading(times_of(page), hours, minutes)
      and not has_long_gap(times_of(page), minutes)
      and marks.is_sound(page.entries, minutes)
      and every minute: Int {
        if marks.owner(page.entries, minutes, page.entries.size, minute) is some(task)
            and task.party is :client(client) {
          terms.has(client)
        }
      }
  }
}

proof fn a_billable_day_has_all_terms(
  page: Page,
  hours: Hours,
  terms: Map<Text, Terms>,
  timeline: Timeline,
) {
  about is_certain(page, hours, timeline), is_billable(page, hours, terms)

  require is_certain(page, hours, timeline) and is_billable(page, hours, terms)

  claim has_all_terms(timeline, terms)

  prove every interval in timeline.intervals { timeline.gives(interval.start, interval.task) }
}

pub fn bill(pages: [Page], hours: Hours, terms: Map<Text, Terms>) -> List<DayBill> {
  claim result.size == pages.size and every i, day in result { day.page == pages[i] }
  claim every i, day in result {
    if day.status is :billed(timeline, charges) {
      is_certain(day.page, hours, timeline)
        and is_fair(timeline, terms, charges)
        and every j, page in pages { i == j or page.date != day.page.date }
    }
  }

  claim every at, day in result {
    if day.status is :held(doubt) { is_doubtful(day.page, hours, doubt, is_repeated(pages, at)) }
  }

  claim every day in result {
    if day.status is :no_terms(missing) { is_rightly_blamed(day.page, terms, missing) }
  }

  // A day with two readings is held for that reason, unless its date or its lines are wrong too.
  claim every day in result {
    if has_two_readings(day.page, hours) {
      day.status is :held(:two_readings(_, _) | :repeated_date | :bad_lines)
    }
  }

  // No client pays for half a day because a time was written a little out of order.
  claim every day in result {
    if any at in 0..day.page.entries.size { seems_to_step_back(times_of(day.page), at) } {
      day.status is not :billed(_, _)
    }
  }

  // No client pays for the rest of a day because the `<` after their interruption was forgotten.
  claim every day in result {
    if day.status is :billed(_, _) { not marks.forgets_to_resume(day.page.entries) }
  }

  // The consultant is paid for every day that has nothing wrong with it.
  claim every at, day in result {
    if not is_repeated(pages, at)
        and day.page.bad_lines.is_empty()
        and is_billable(day.page, hours, terms) {
      day.status is :billed(_, _)
    }
  }

  days.read(pages, hours).map(day => DayBill { page: day.page, status: status(day, terms) })
}
