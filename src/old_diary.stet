// The older Python reader and writer, in legacy/diary.py. old_diary.py answers the port.
import glue
import time
import ./clock { Minute }
import ./diary { Task }
import ./timeline { Interval }

// `who` is a client's name, or "break".
pub data Stretch { start: Minute, end: Minute, who: Text, note: Text }

pub spec fn Stretch.is_for(self, task: Task) -> Bool {
  @note == task.note and match task.party {
    :client(name) => @who == name
    :nobody => @who == "break"
  }
}

pub spec fn Stretch.matches(self, interval: Interval) -> Bool {
  @start == interval.start and @end == interval.end and @is_for(interval.task)
}

pub fn Stretch.of(interval: Interval) -> Stretch {
  claim result.matches(interval)

  task = interval.task
  Stretch { start: interval.start, end: interval.end, who: task.party.name(), note: task.note }
}

// `line` is where the date is written. A day with an error has no stretches.
pub data OldDay { line: Int, stretches: List<Stretch>, error: Text? }

pub port OldDiary {
  read_diary(text: Str) readonly -> List<OldDay> fails glue.LibraryError
  write_day(date: time.Date, stretches: [Stretch]) readonly -> Text fails glue.LibraryError
}
