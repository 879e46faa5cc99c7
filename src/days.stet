// Decides whether each page of a diary is settled, or has to be held for review.
import time
import ./clock { Hours, Minute, Written }
import ./diary { Page }
import ./marks
import ./readings { are_extremes, has_long_gap, is_only_reading, is_reading }
import ./timeline { Timeline }
import ./untangle { BadMark }

pub type Doubt =
  | repeated_date
  | bad_lines
  | no_reading(line: Int)
  | two_readings(earliest: List<Minute>, latest: List<Minute>)
  | long_gap(line: Int, reading: List<Minute>)
  | bad_mark(BadMark)

pub type Outcome = settled(Timeline) | held(Doubt)
pub data Day { page: Page, outcome: Outcome }

fn written_times(page: Page) -> List<Written> { page.entries.map(entry => entry.time) }

pub spec fn times_of(page: Page) -> [Written] { page.entries.map(entry => entry.time) }

pub spec fn is_repeated(pages: [Page], at: Int) -> Bool {
  0 <= at < pages.size and any other, page in pages { other != at and page.date == pages[at].date }
}

// Every line was understood, the times have just one reading, which has no long gap, the marks make
// sense, and the timeline is what they say.
pub spec fn is_certain(page: Page, hours: Hours, timeline: Timeline) -> Bool {
  page.bad_lines.is_empty() and any minutes: [Minute] {
    is_only_reading(times_of(page), hours, minutes)
      and not has_long_gap(times_of(page), minutes)
      and marks.is_sound(page.entries, minutes)
      and marks.lead_to(page.entries, minutes, timeline)
  }
}

// The reason for holding the page is true of it. The line that a reason names is only tested.
pub spec fn is_doubtful(page: Page, hours: Hours, doubt: Doubt, has_twin: Bool) -> Bool {
  times = times_of(page)
  match doubt {
    :repeated_date => has_twin
    :bad_lines => not page.bad_lines.is_empty()
    :no_reading(_) => every minutes: [Minute] { not is_reading(times, hours, minutes) }
    :two_readings(earliest, latest) => are_extremes(times, hours, earliest, latest)
    :long_gap(_, minutes) => is_only_reading(times, hours, minutes) and has_long_gap(times, minutes)
    :bad_mark(_) => any minutes: [Minute] {
      is_only_reading(times, hours, minutes)
        and not has_long_gap(times, minutes)
        and not marks.is_sound(page.entries, minutes)
    }
  }
}

fn read_page(page: Page, hours: Hours) -> Outcome {
  claim if result is :settled(timeline) { is_certain(page, hours, timeline) }
  claim if result is :held(doubt) { is_doubtful(page, hours, doubt, has_twin: false) }

  if not page.bad_lines.is_empty() { return :held(:bad_lines) }
  times = written_times(page)
  match readings.find(times, hours) {
    :impossible(at) => :held(:no_reading(page.entries[at].line))
    :several(earliest, latest) => :held(:two_readings(earliest, latest))
    :one([]) => :settled(Timeline.new(0))
    :one(minutes) if readings.find_long_gap(times, minutes) is some(at) =>
      :held(:long_gap(page.entries[at].line, minutes))
    :one(minutes) =>
      :settled(untangle.follow(page.entries, minutes) catch e { return :held(:bad_mark(e)) })
  }
}

fn repeated_dates(pages: [Page]) -> Set<time.Date> {
  claim every j in 0..pages.size {
    every i in 0..j {
      if pages[i].date == pages[j].date { result.has(pages[j].date) }
    }
  }

  claim every at, page in pages {
    if result.has(page.date) { is_repeated(pages, at) }
  }

  var seen = Set<time.Date>(), repeated = Set<time.Date>()
  for at, page in pages {
    invariant every date in seen {
      any i in 0..at { pages[i].date == date }
    }

    if not seen.add(page.date) { repeated.add(page.date) }
  }

  repeated
}

pub fn read(pages: [Page], hours: Hours) -> List<Day> {
  claim result.size == pages.size and every i, day in result { day.page == pages[i] }
  claim every day in result {
    if day.outcome is :settled(timeline) { is_certain(day.page, hours, timeline) }
  }

  // Two pages for one date could give a minute to two clients, and would be rounded twice.
  claim every i, day in result {
    if day.outcome is :settled(_) {
      every j, page in pages { i == j or page.date != day.page.date }
    }
  }

  claim every at, day in result {
    if day.outcome is :held(doubt) { is_doubtful(day.page, hours, doubt, is_repeated(pages, at)) }
  }

  repeated = repeated_dates(pages)
  pages.map(page => Day {
    page,
    outcome: if repeated.has(page.date) { :held(:repeated_date) } else { read_page(page, hours) },
  })
}
