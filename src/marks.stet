// What a day's marks mean, minute by minute. Only claims use these functions, and untangle.stet is
// proved to agree with them, so the two must share no code.
//
// `minutes` has the settled time of each entry, and `count` is how many entries have been read.
import ./clock { Minute }
import ./diary { Entry, Mark, Party, Task }
import ./timeline { Interval, Timeline }

// A task that has begun and hasn't ended. It's an interruption if `>` began it. untangle.stet keeps
// its open tasks in this type too, so that a claim can say that the two lists are equal.
pub data OpenTask { task: Task, is_interruption: Bool }

// The last open task is the one in hand, and the others have been interrupted.
pub spec fn in_hand(open: [OpenTask]) -> Task {
  if open.size == 0 { Task { party: :nobody } } else { open[open.size - 1].task }
}

spec fn interrupted(open: [OpenTask]) -> [OpenTask] { open[..max(open.size - 1, 0)] }

pub spec fn can_follow(open: [OpenTask], mark: Mark) -> Bool {
  match mark {
    :start(_) | :correct(_, _) => true
    :interrupt(_) => open.size > 0
    :resume => interrupted(open).size > 0
    :resume_named(party) => any it in interrupted(open) { it.task.party == party }
    :stop => open.size > 0 and not open[open.size - 1].is_interruption
  }
}

pub spec fn leaves_open(open: [OpenTask], mark: Mark) -> [OpenTask] {
  match mark {
    :start(task) => interrupted(open) + [OpenTask { task, is_interruption: false }]
    :interrupt(task) => open + [OpenTask { task, is_interruption: true }]
    :resume => interrupted(open)
    :resume_named(party) => {
      latest = interrupted(open).find_last_where(it => it.task.party == party) else return []
      open[..latest + 1]
    }
    :correct(_, _) => open
    :stop => []
  }
}

pub spec fn open_after(entries: [Entry], count: Int) -> [OpenTask] {
  if not (0 < count <= entries.size) { return [] }
  leaves_open(open_after(entries, count - 1), entries[count - 1].mark)
}

pub spec fn makes_sense(entries: [Entry], minutes: [Minute], at: Int) -> Bool {
  0 <= at < entries.size
    and at < minutes.size
    and can_follow(open_after(entries, at), entries[at].mark)
    and if entries[at].mark is :correct(length, _) { minutes[at] - length >= minutes[0] }
}

// Every mark makes sense, and no task is left open.
pub spec fn is_sound(entries: [Entry], minutes: [Minute]) -> Bool {
  open_after(entries, entries.size).size == 0
    and every at in 0..entries.size { makes_sense(entries, minutes, at) }
}

// A minute belongs to the last correction that names it, or else to the task that was in hand.
pub spec fn owner(entries: [Entry], minutes: [Minute], count: Int, minute: Int) -> Task? {
  last = count - 1
  if not (0 < last < min(entries.size, minutes.size)) or minute >= minutes[last] { return none }
  if entries[last].mark is :correct(length, task) and minute >= minutes[last] - length {
    return task
  }

  if minute >= minutes[last - 1] { return in_hand(open_after(entries, last)) }
  owner(entries, minutes, last, minute)
}

// Its first line put its task in hand at its start, or is a correction for it from then on.
pub spec fn cites_its_start(entries: [Entry], minutes: [Minute], interval: Interval) -> Bool {
  any at in 0..min(entries.size, minutes.size) {
    entries[at].line == interval.source.first
      and ((interval.start == minutes[at] and interval.task == in_hand(open_after(entries, at + 1)))
        or (entries[at].mark is :correct(length, task)
          and interval.start == minutes[at] - length
          and interval.task == task))
  }
}

// Its last line has the time of its end, or is a correction that reaches back to then.
pub spec fn cites_its_end(entries: [Entry], minutes: [Minute], interval: Interval) -> Bool {
  any at in 0..min(entries.size, minutes.size) {
    entries[at].line == interval.source.last
      and (interval.end == minutes[at]
        or (entries[at].mark is :correct(length, _) and interval.end == minutes[at] - length))
  }
}

// The timeline runs from the first mark to the last, each minute has its rightful owner, and each
// interval names the lines that it came from.
pub spec fn lead_to(entries: [Entry], minutes: [Minute], timeline: Timeline) -> Bool {
  (if minutes.size == 0 {
    timeline.start == timeline.end
  } else {
    timeline.start == minutes[0] and timeline.end == minutes[minutes.size - 1]
  })
    and (every minute: Int, task: Task {
      timeline.gives(minute, task) == (owner(entries, minutes, entries.size, minute) == task)
    })
    and every interval in timeline.intervals {
      cites_its_start(entries, minutes, interval) and cites_its_end(entries, minutes, interval)
    }
}

spec fn names_party(mark: Mark, party: Party) -> Bool {
  mark == :resume_named(party)
    or (mark is :start(task) | :interrupt(task) | :correct(_, task) and task.party == party)
}

pub spec fn names_client(entries: [Entry], client: Text) -> Bool {
  any entry in entries { names_party(entry.mark, :client(client)) }
}

// The mark on this line names the party, and no mark above it does.
pub spec fn is_first_to_name(entries: [Entry], line: Int, party: Party) -> Bool {
  any at, entry in entries {
    entry.line == line
      and names_party(entry.mark, party)
      and every i in 0..at { not names_party(entries[i].mark, party) }
  }
}

// The rest checks those definitions from a client's side.

spec fn names_task(mark: Mark, task: Task) -> Bool {
  mark is :start(named) | :interrupt(named) | :correct(_, named) and named == task
}

spec fn is_corrected_by(entry: Entry, time: Int, minute: Int) -> Bool {
  entry.mark is :correct(length, _) and time - length <= minute < time
}

spec fn is_in_order(minutes: [Minute]) -> Bool {
  every j in 0..minutes.size {
    every i in 0..j { minutes[i] <= minutes[j] }
  }
}

// How many more `>` than `<` there are from one entry up to, but not including, another.
spec fn unresumed(entries: [Entry], from: Int, to: Int) -> Int {
  if not (0 <= from < to <= entries.size) { return 0 }
  unresumed(entries, from, to - 1) + match entries[to - 1].mark {
    :interrupt(_) => 1
    :resume => -1
    else => 0
  }
}

// A `+` or a `< CLIENT` ends an interruption too, so it can hide a forgotten `<`.
spec fn hides_nothing(entries: [Entry], from: Int, to: Int) -> Bool {
  0 <= from <= to <= entries.size
    and every at in from..to { entries[at].mark is not :start(_) | :resume_named(_) }
}

// Some run of marks that leads up to a stop has more `>` than `<`.
pub spec fn forgets_to_resume(entries: [Entry]) -> Bool {
  any stop, entry in entries {
    entry.mark is :stop and any from in 0..stop {
      hides_nothing(entries, from, stop) and unresumed(entries, from, stop) > 0
    }
  }
}

proof fn the_unresumed_are_on_top(entries: [Entry], minutes: [Minute], from: Int, to: Int) {
  require is_sound(entries, minutes) and hides_nothing(entries, from, to)

  spec open = open_after(entries, to)
  spec lowest = open.size - unresumed(entries, from, to)
  claim lowest >= 0 and every at in lowest..open.size { open[at].is_interruption }

  if from < to { the_unresumed_are_on_top(entries, minutes, from, to - 1) }
}

pub proof fn sound_marks_forget_no_resume(entries: [Entry], minutes: [Minute]) {
  about is_sound(entries, minutes), forgets_to_resume(entries)

  require is_sound(entries, minutes)

  claim not forgets_to_resume(entries)

  prove every stop, entry in entries {
    every from in 0..stop {
      if entry.mark is :stop and hides_nothing(entries, from, stop) {
        unresumed(entries, from, stop) <= 0
      }
    }
  } by {
    the_unresumed_are_on_top(entries, minutes, from, stop)
  }
}

proof fn open_tasks_were_named(entries: [Entry], count: Int) {
  require count <= entries.size
  claim every open in open_after(entries, count) {
    any at in 0..count { names_task(entries[at].mark, open.task) }
  }

  if count > 0 { open_tasks_were_named(entries, count - 1) }
}

pub proof fn no_client_gets_time_unless_named(
  entries: [Entry],
  minutes: [Minute],
  count: Int,
  minute: Int,
) {
  require count <= entries.size
  claim if owner(entries, minutes, count, minute) is some(task) and task.party is :client(_) {
    any at in 0..count { names_task(entries[at].mark, task) }
  }

  if count > 0 {
    open_tasks_were_named(entries, count - 1)
    no_client_gets_time_unless_named(entries, minutes, count - 1, minute)
  }
}

// Until the next mark, time is for the task that was just begun, or after a stop, for nobody. Only
// a later correction that names the minute can change that.
pub proof fn an_uncorrected_minute_stays(
  entries: [Entry],
  minutes: [Minute],
  count: Int,
  at: Int,
  minute: Int,
) {
  require 0 <= at < count - 1 and count <= entries.size and entries.size == minutes.size
  require is_in_order(minutes) and minutes[at] <= minute < minutes[at + 1]
  require every later in at + 1..count {
    not is_corrected_by(entries[later], minutes[later], minute)
  }

  claim owner(entries, minutes, count, minute) is some(task) and match entries[at].mark {
    :start(begun) | :interrupt(begun) => task == begun
    :stop => task.party == :nobody
    :resume_named(party) => task.party == party or not makes_sense(entries, minutes, at)
    :resume => task == in_hand(interrupted(open_after(entries, at)))
    :correct(_, _) => task == in_hand(open_after(entries, at))
  }

  if at < count - 2 {
    an_uncorrected_minute_stays(entries, minutes, count - 1, at, minute)
  }
}

pub proof fn the_last_correction_wins(
  entries: [Entry],
  minutes: [Minute],
  count: Int,
  at: Int,
  minute: Int,
) {
  require 0 <= at < count <= entries.size and entries.size == minutes.size
  require is_in_order(minutes) and makes_sense(entries, minutes, at)
  require is_corrected_by(entries[at], minutes[at], minute)
  require every later in at + 1..count {
    not is_corrected_by(entries[later], minutes[later], minute)
  }

  claim entries[at].mark is :correct(_, task) and owner(entries, minutes, count, minute) == task

  if at < count - 1 {
    the_last_correction_wins(entries, minutes, count - 1, at, minute)
  }
}
