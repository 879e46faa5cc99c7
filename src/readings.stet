// Settles morning and afternoon for a day's times. The only evidence is that they never go
// backward.
//
// Every reading lies between the earliest one and the latest, so those two are all that have to be
// found: the day has one reading exactly when they are the same.
import ./clock { Hours, Minute, Written, can_mean, midnight }

// A bare time that's a little out of order has a reading nearly twelve hours later, so a longer gap
// than this is likely to be a slip.
pub const max_gap_hours = 10

pub type Readings =
  | impossible(at: Size)  // the position of the first time that can't follow those before it
  | one(List<Minute>)
  | several(earliest: List<Minute>, latest: List<Minute>)

// A reading gives each time a minute that it could mean, in order.
pub spec fn is_reading(times: [Written], hours: Hours, minutes: [Minute]) -> Bool {
  minutes.size == times.size
    and (every i in 0..times.size { can_mean(times[i], hours, minutes[i]) })
    and (every i in 1..times.size { minutes[i - 1] <= minutes[i] })
}

pub spec fn is_only_reading(times: [Written], hours: Hours, minutes: [Minute]) -> Bool {
  is_reading(times, hours, minutes) and every other: [Minute] {
    if is_reading(times, hours, other) { other == minutes }
  }
}

// They are two different readings, and every reading lies between them.
pub spec fn are_extremes(times: [Written], hours: Hours, first: [Minute], last: [Minute]) -> Bool {
  first != last
    and is_reading(times, hours, first)
    and is_reading(times, hours, last)
    and every other: [Minute] {
      if is_reading(times, hours, other) {
        every i in 0..times.size { first[i] <= other[i] <= last[i] }
      }
    }
}

// The time is over ten hours after the one before, and at least one of the two is bare.
pub spec fn ends_long_gap(times: [Written], minutes: [Minute], at: Int) -> Bool {
  0 < at < min(times.size, minutes.size)
    and minutes[at] - minutes[at - 1] > 600
    and (times[at - 1] is :bare(_) or times[at] is :bare(_))
}

pub spec fn has_long_gap(times: [Written], minutes: [Minute]) -> Bool {
  any at in 0..times.size { ends_long_gap(times, minutes, at) }
}

pub fn find(times: [Written], hours: Hours) -> Readings {
  claim match result {
    :impossible(_) => every minutes: [Minute] { not is_reading(times, hours, minutes) }
    :one(minutes) => is_only_reading(times, hours, minutes)
    :several(first, last) => are_extremes(times, hours, first, last)
  }

  first = earliest(times, hours) catch e { return :impossible(e.at) }
  last = latest(times, hours) else panic("times that have a reading have a latest one")
  if first == last { :one(first) } else { :several(first, last) }
}

// Returns the position of the time that ends the first long gap.
pub fn find_long_gap(times: [Written], minutes: [Minute]) -> Size? {
  require times.size == minutes.size
  claim (result is not none) == has_long_gap(times, minutes)
  claim if result is some(at) {
    ends_long_gap(times, minutes, at) and every i in 0..at { not ends_long_gap(times, minutes, i) }
  }

  for at in 1..times.size {
    is_either_bare = times[at - 1] is :bare(_) or times[at] is :bare(_)
    if is_either_bare and minutes[at] - minutes[at - 1] > max_gap_hours * 60 { return at }
  }

  none
}

type OutOfOrder { at: Size }

fn earliest(times: [Written], hours: Hours) -> List<Minute> {
  claim if succeeds { is_reading(times, hours, result) }
  claim every other: [Minute] {
    if is_reading(times, hours, other) {
      succeeds and every i in 0..times.size { result[i] <= other[i] }
    }
  }

  var minutes = List<Minute>()
  for at, time in times {
    invariant every other: [Minute] {
      if is_reading(times, hours, other) {
        every i in 0..at { minutes[i] <= other[i] }
      }
    }

    previous = minutes.last() else 0
    next = time.meanings(hours).filter(minute => minute >= previous).min()
    minutes.push(next else fail OutOfOrder { at })
  }

  minutes
}

fn latest(times: [Written], hours: Hours) -> List<Minute>? {
  claim if result is some(minutes) { is_reading(times, hours, minutes) }
  claim every other: [Minute] {
    if is_reading(times, hours, other) {
      result is some(minutes) and every i in 0..times.size { other[i] <= minutes[i] }
    }
  }

  var minutes: List<Minute> = List.filled(times.size, midnight)
  for at, time in reverse times {
    invariant every other: [Minute] {
      if is_reading(times, hours, other) {
        every i in at..times.size { other[i] <= minutes[i] }
      }
    }

    next = minutes.get(at + 1) else midnight
    minutes[at] = try time.meanings(hours).filter(minute => minute <= next).max()
  }

  minutes
}
