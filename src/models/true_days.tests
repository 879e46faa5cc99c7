// Lives a day minute by minute, writes its diary as it goes, and checks that the program gets that
// day back. The slow reader goes the other way, from a diary to its minutes, so it could share a
// misreading with the program. A failure here also shrinks to a few steps, which a seed can't.
//
// This covers the marks, am and pm, and rounding. Long gaps, comments, `--hours` and diaries of
// several days are left to the slow reader.
import ../billing
import ../clock { any_hour }
import ../compare
import ../days
import ../diary
import ../rewrite
import ../samples { days_of, terms_of }
import ../terms

table Who | word: Str {
  acme    | "acme"
  bolt    | "bolt"
  lunch   | "break"
}

type Gap = Int where 0 <= it <= 200  // This is never a long gap.
type Reach = Int where 1 <= it <= 150
type Start = Int where 0 <= it < 1440
type Action = start(Who) | interrupt(Who) | resume | resume_named(Who) | correct(Reach, Who) | stop
data Step { gap: Gap, action: Action, has_am_pm: Bool }

data Open { who: Who, is_interruption: Bool }

// A day as it really went, and the diary that the consultant wrote.
type Truth {
  start: Int,
  owners: List<Who> = [],  // of each minute
  open: List<Open> = [],   // with the task in hand last
  bad_stop: Int? = none,   // the line of the first stop during an interruption
  lines: List<Text> = ["2027-01-04"],
  times: List<(Int, Bool)> = [],  // of each mark, and whether it has am or pm
}

fn Truth.is_interrupted(self) -> Bool { @open.last() is some(task) and task.is_interruption }
fn Truth.now(self) -> Int { @start + @owners.size }

// Returns the mark, or none if the action makes no sense now.
fn Truth.act(edit self, action: Action) -> Text? {
  match action {
    :start(who) => {
      _ = @open.pop()
      @open.push(Open { who, is_interruption: false })
      "+ {who.word}"
    }
    :interrupt(who) if @open.size > 0 => {
      @open.push(Open { who, is_interruption: true })
      "> {who.word}"
    }
    :resume if @open.size > 1 => {
      _ = @open.pop()
      "<"
    }
    :resume_named(who)
        if @open.size > 1 and @open[..@open.size - 1].any(task => task.who == who) => {
      _ = @open.pop()
      while @open.last()?.who != who { _ = @open.pop() }
      "< {who.word}"
    }
    :correct(reach, who) if reach <= @owners.size => {
      for back in 1..=reach { @owners[@owners.size - back] = who }
      "~ {reach} {who.word}"
    }
    :stop if @open.size > 0 => {
      if @is_interrupted() and @bad_stop is none { @bad_stop = @lines.size + 1 }
      @open = []
      "."
    }
    else => none
  }
}

fn Truth.take_step(edit self, step: Step) {
  if @now() + step.gap >= 1440 { return }
  var next = copy self
  next.owners.grow_by(step.gap, @open.last()?.who else :lunch)
  mark = next.act(step.action) else return

  now = next.now()
  half = if not step.has_am_pm { "" } else if now < 720 { "am" } else { "pm" }
  next.lines.push("{(now / 60 + 11) % 12 + 1}:{(now % 60).zero_pad(2)}{half} {mark}")
  next.times.push((now, step.has_am_pm))
  self = next
}

fn live(start: Int, steps: [Step]) -> Truth {
  var truth = Truth { start }
  truth.take_step(Step { gap: 0, action: :start(:acme), has_am_pm: false })
  for step in steps { truth.take_step(step) }
  while truth.is_interrupted() {
    truth.take_step(Step { gap: 0, action: :resume, has_am_pm: false })
  }

  truth.take_step(Step { gap: 0, action: :stop, has_am_pm: start % 2 == 0 })
  truth
}

// Counts the ways to move the times by half days and keep them in order.
fn count_readings(times: [(Int, Bool)], not_before: Int) -> Int {
  (time, has_am_pm) = times.first() else return 1
  period = if has_am_pm { 1440 } else { 720 }
  [time - period, time, time + period, time + 2 * period]
    .filter(minute => not_before <= minute <= 1440)
    .sum(minute => count_readings(times[1..], minute))
}

fn agreed() -> Map<Text, terms.Terms> { terms_of("acme,15,up,; bolt,6,nearest,30; crane,15,down,") }

fn model_charge(who: Who, worked: Int) -> billing.Charge? {
  if worked == 0 { return none }
  var billed = 0
  if who == :acme {
    while billed < worked { billed += 15 }
  } else {
    while billed + 3 <= worked or billed < 30 { billed += 6 }
  }

  billing.Charge { worked, billed }
}

test "a day is billed as it really went, unless it's in doubt" (start: Start, steps: [Step]) {
  truth = live(start, steps)
  status = billing.bill(diary.parse(truth.lines.join("\n")).pages, any_hour, agreed())[0].status
  if count_readings(truth.times, 0) > 1 {
    expect status is :held(:two_readings(_, _))
    return
  }

  if truth.bad_stop is some(line) {
    expect status is :held(:bad_mark(bad)) and bad.line == line
    return
  }

  :billed(timeline, charges) = status else panic("a day with one reading wasn't billed")
  expect timeline.start == start
  expect timeline.intervals.flat_map(it => List.filled(it.minutes(), "{it.task.party.name()}"))
    == truth.owners.map(who => "{who.word}")

  for who in [Who.acme, Who.bolt] {
    expect charges.get(who.word) == model_charge(who, truth.owners.count(owner => owner == who))
  }

  for interval in timeline.intervals {
    expect truth.names_minute(interval.source.first, interval.start)
    expect truth.names_minute(interval.source.last, interval.end)
  }
}

// A line names its own time, and a correction also names the time that it reaches back to.
fn Truth.names_minute(self, line: Int, minute: Int) -> Bool {
  back = @times[line - 2].0 - minute
  back == 0 or @lines[line - 1].contains(" ~ {back} ")
}

test "a settled day is rewritten, and the old reader agrees" (start: Start, steps: [Step]) {
  text = live(start, steps).lines.join("\n")
  original = days_of(text)
  if original[0].outcome is :held(_) { return }

  // The old reader guesses that a day starts after 7am.
  if start >= 7 * 60 { expect compare.with_old_reader(text, original).all_agree }
  rewritten = rewrite.through_old_writer([], original, any_hour)
  expect compare.with_old_reader(rewritten, original).all_agree
}
