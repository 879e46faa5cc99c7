// Follows a day's marks, once their times are settled, to find whose each minute was.
import ./clock { Minute }
import ./diary { Entry, Mark, Task }
import ./marks { OpenTask, cites_its_end, cites_its_start, makes_sense, open_after, owner }
import ./timeline { Source, Timeline }

pub data BadMark { line: Int, mistake: Mistake }

pub table Mistake      | message: Str {
  nothing_to_interrupt | "there is nothing to interrupt"
  nothing_to_resume    | "there is no such interrupted work to resume"
  nothing_to_stop      | "there is nothing to stop"
  open_interruption    | "an interruption is still open, so end it with < first"
  before_the_day       | "this correction reaches back before the day's first mark"
  never_stops          | "the day has no stop mark after this"
}

// The last task is the one in hand, and each of the others was interrupted by the next.
type OpenTasks { tasks: List<OpenTask> = [] }

// The time between a stop and the next start is a break.
fn OpenTasks.current(self) -> Task { @tasks.last()?.task else Task { party: :nobody } }

fn OpenTasks.apply(edit self, mark: Mark) {
  claim succeeds == marks.can_follow(old @tasks, mark)
  claim if succeeds { @tasks == marks.leaves_open(old @tasks, mark) }

  match mark {
    :start(task) => {
      _ = @tasks.pop()
      @tasks.push(OpenTask { task, is_interruption: false })
    }
    :interrupt(task) => {
      if @tasks.is_empty() { fail Mistake.nothing_to_interrupt }
      @tasks.push(OpenTask { task, is_interruption: true })
    }
    :resume => @resume(_ => true)
    :resume_named(party) => @resume(task => task.party == party)
    :stop => {
      in_hand = @tasks.last() else fail Mistake.nothing_to_stop
      if in_hand.is_interruption { fail Mistake.open_interruption }
      @tasks.clear()
    }
    :correct(_, _) => {}  // It changes the past, and the task in hand goes on.
  }
}

// Ends the task in hand, and goes back to the most recently interrupted one that is wanted.
fn OpenTasks.resume(edit self, is_wanted: fn(Task) -> Bool) {
  _ = @tasks.pop()
  at = @tasks.find_last_where(open => is_wanted(open.task)) else fail Mistake.nothing_to_resume
  @tasks.truncate(at + 1)
}

// `minutes` has the settled time of each entry.
pub fn follow(entries: [Entry], minutes: [Minute]) -> Timeline {
  require entries.size == minutes.size and not entries.is_empty()
  proved require every i in 1..minutes.size { minutes[i - 1] <= minutes[i] }
  claim succeeds == marks.is_sound(entries, minutes)
  claim if succeeds { marks.lead_to(entries, minutes, result) }

  var timeline = Timeline.new(minutes[0]), open = OpenTasks {}, previous_line = entries[0].line
  for at, entry in entries {
    invariant open.tasks == open_after(entries, at)
    invariant timeline.start == minutes[0] and timeline.end == minutes[max(at - 1, 0)]
    invariant every i in 0..at { makes_sense(entries, minutes, i) }
    invariant every minute: Int, task: Task {
      timeline.gives(minute, task) == (owner(entries, minutes, at, minute) == task)
    }

    invariant previous_line == entries[max(at - 1, 0)].line
    invariant every interval in timeline.intervals { cites_its_start(entries, minutes, interval) }
    invariant every interval in timeline.intervals { cites_its_end(entries, minutes, interval) }

    line = entry.line
    timeline.extend(minutes[at], open.current(), Source { first: previous_line, last: line })
    open.apply(entry.mark) catch mistake { fail BadMark { line, mistake } }
    if entry.mark is :correct(length, task) {
      if length > timeline.span() { fail BadMark { line, mistake: :before_the_day } }
      timeline.correct(length, task, line)
    }

    previous_line = line
  }

  if not open.tasks.is_empty() { fail BadMark { line: previous_line, mistake: :never_stops } }
  timeline
}
