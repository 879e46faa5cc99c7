// A slow model of all the rules for reading and billing a day of a drawn diary. It tries every
// reading, keeps an owner for each minute, and calls none of the program's code. slow_printer.tests
// and slow_invoice.tests go on from here to what each command should print.
import ./drawn { Action, Day, Deal, Drawn, Job, Mark }

pub data OpenJob { job: Job, begun_by: Char }

// A job, and the lines that began and ended this spell of it.
pub data Spell { job: Job, first_line: Int, last_line: Int }
pub data Run { start: Int, end: Int, spell: Spell }

// `minutes` has an item for each minute of the day's span.
pub data Worked { start: Int, minutes: List<Spell> }
pub data Held { reason: Text, readings: List<List<Int>> = [] }

pub fn Worked.minutes_of(self, who: Str) -> Int { @minutes.count(spell => spell.job.who == who) }

// Groups the neighboring minutes that belong together.
pub fn Worked.runs(self, belong: fn(Spell, Spell) -> Bool) -> List<Run> {
  var runs = List<Run>(), from = 0
  for to in 1..=@minutes.size {
    if to < @minutes.size and belong(@minutes[from], @minutes[to]) { continue }
    spell = Spell { ..@minutes[from], last_line: @minutes[to - 1].last_line }
    runs.push(Run { start: @start + from, end: @start + to, spell })
    from = to
  }

  runs
}

fn held_at(mark: Mark, reason: Str) -> Held { Held { reason: "line {mark.line}: {reason}" } }

// ## Times

fn all_readings(marks: [Mark], hours: (Int, Int)) -> List<List<Int>> {
  var readings: List<List<Int>> = [[]]
  for mark in marks {
    allowed = mark.time.could_be.filter(it => not mark.time.is_bare or hours.0 <= it <= hours.1)
    readings = readings.flat_map(so_far => {
      allowed.filter(next => so_far.all(earlier => earlier <= next)).map(next => so_far + [next])
    })

    if readings.is_empty() {
      fail held_at(mark, "no allowed reading puts this time in order")
    }
  }

  readings
}

fn advice(marks: [Mark], readings: [List<Int>]) -> Text {
  for at, mark in marks {
    differs = readings.any(reading => reading[at] != readings[0][at])
    is_12_am = mark.time.word.lower_ascii() is "12a" | "12am" | "12:00a" | "12:00am"
    if differs and not is_12_am { return "add am or pm" }
  }

  "write midnight as 0:00 or 24:00"
}

// ## Marks

// Returns the jobs that are open after the action, the one in hand first, or none if the action
// makes no sense.
pub fn leaves_open(action: Action, open: [OpenJob]) -> List<OpenJob>? {
  waiting = open[min(1, open.size)..]
  match action {
    :start(job) => [OpenJob { job, begun_by: '+' }] + waiting
    :interrupt(job) if open.size > 0 => [OpenJob { job, begun_by: '>' }] + open
    :resume if waiting.size > 0 => copy waiting
    :resume_named(who) => copy waiting[try waiting.find_where(it => it.job.who == who)..]
    :correct(_, _) => copy open
    :stop if open.size > 0 => List<OpenJob>()
    else => none
  }
}

pub fn stops_an_interruption(action: Action, open: [OpenJob]) -> Bool {
  action is :stop and open.first()?.begun_by == '>'
}

fn senseless(mark: Mark) -> Held {
  match mark.action {
    :interrupt(_) => held_at(mark, "there is nothing to interrupt")
    :stop => held_at(mark, "there is nothing to stop")
    else => held_at(mark, "there is no such interrupted work to resume")
  }
}

// The two readers follow marks alike, except that the old one takes a stop to end an interruption,
// where the new one suspects a forgotten `<`.
fn follow(marks: [Mark], times: [Int], may_stop_an_interruption: Bool) -> Worked {
  var minutes = List<Spell>(), open = List<OpenJob>()
  for at, mark in marks {
    if at > 0 {
      job = open.first()?.job else Job { who: "break" }
      spell = Spell { job, first_line: marks[at - 1].line, last_line: mark.line }
      minutes.grow_by(times[at] - times[at - 1], spell)
    }

    if stops_an_interruption(mark.action, open) and not may_stop_an_interruption {
      fail held_at(mark, "an interruption is still open, so end it with < first")
    }

    open = leaves_open(mark.action, open) else fail senseless(mark)
    :correct(length, job) = mark.action else continue
    from = minutes.size - length
    if from < 0 {
      fail held_at(mark, "this correction reaches back before the day's first mark")
    }

    cut_short = copy minutes[from]
    for minute in 0..minutes.size {
      if minute >= from {
        minutes[minute] = Spell { job, first_line: mark.line, last_line: mark.line }
      } else if minutes[minute] == cut_short {
        minutes[minute].last_line = mark.line
      }
    }
  }

  if open.size > 0 {
    fail held_at(marks[marks.size - 1], "the day has no stop mark after this")
  }

  Worked { start: times.first() else 0, minutes }
}

// ## A whole day

pub fn read(diary: Drawn, day: Day) -> Worked {
  if diary.days.count(other => other.date() == day.date()) > 1 {
    fail Held { reason: "this date is in the diary more than once" }
  }

  if day.body.any(line => line.complaint is not none) {
    fail Held { reason: "not every line is shorthand" }
  }

  readings = all_readings(day.marks, diary.hours else (0, 1440))
  if readings.size > 1 {
    fail Held { reason: "it has more than one reading, so {advice(day.marks, readings)}", readings }
  }

  times = readings[0]
  for at in 1..times.size {
    pair = day.marks[at - 1..at + 1]
    if times[at] > times[at - 1] + 10 * 60 and pair.any(mark => mark.time.is_bare) {
      reason = "over 10 hours after the time before, so check both and add am or pm"
      fail Held { ..held_at(pair[1], reason), readings }
    }
  }

  follow(day.marks, times, may_stop_an_interruption: false)
}

// ## Billing

pub fn lines_that_name(day: Day, who: Str) -> List<Int> {
  day.marks.filter_map(mark => match mark.action {
    :start(job) | :interrupt(job) | :correct(_, job) if job.who == who => mark.line
    :resume_named(named) if named == who => mark.line
    else => none
  })
}

// `bill` and `invoice` read the terms, and so have one more reason to hold a day.
pub fn billable_day(diary: Drawn, day: Day) -> Worked {
  worked = read(diary, day)
  for spell in worked.minutes {
    who = spell.job.who
    if who != "break" and not diary.deals.any(deal => deal.client == who) {
      fail Held { reason: "line {lines_that_name(day, who)[0]}: {who} has no terms" }
    }
  }

  worked
}

pub fn billed(deal: Deal, worked: Int) -> Int {
  var below = 0, above = 0
  while below + deal.step <= worked { below += deal.step }
  while above < worked { above += deal.step }
  goes_down =
    deal.rounding == "down" or (deal.rounding == "nearest" and worked - below < above - worked)

  max(if goes_down { below } else { above }, deal.minimum)
}

// ## The old reader

// To the old reader, a comment is more of the note, and spoils a mark that can't have one.
fn with_comment_as_note(mark: Mark) -> Mark? {
  if mark.comment.is_empty() { return mark }
  var misread = copy mark
  match edit misread.action {
    :start(job) | :interrupt(job) | :correct(_, job) =>
      job.note = "{job.note} {mark.comment}".trim()
    else => return none
  }

  misread
}

// Reads a day as the old reader does. It starts from 7am if it can, and takes each later time as
// early as it can.
pub fn guess(day: Day) -> Worked? {
  if day.body.any(line => line.complaint is not none) { return none }
  var marks = List<Mark>(), times = List<Int>()
  for mark in day.marks {
    marks.push(try with_comment_as_note(mark))
    could_be = mark.time.could_be
    times.push(match times.last() {
      some(previous) => try could_be.first_where(time => time >= previous)
      none => could_be.first_where(time => 420 <= time < 1440) else could_be[0]
    })
  }

  follow(marks, times, may_stop_an_interruption: true) catch _ { return none }
}
