// A day's time so far, as intervals that cover it with no gap and no overlap.
import ./clock { Minute }
import ./diary { Length, Party, Task }

// The diary lines that gave an interval its start and its end.
pub data Source { first: Int, last: Int }

pub fn Source.text(self) -> Text {
  if @first == @last { "line {@first}" } else { "lines {@first}-{@last}" }
}

// It has the minutes from its start up to, but not including, its end.
pub data Interval { start: Minute, end: Minute, task: Task, source: Source } where start < end

pub fn Interval.minutes(self) -> Int { @end - @start }

pub spec fn Interval.covers(self, minute: Int) -> Bool { @start <= minute < @end }

// It's the original, or else what is left of that once the line has cut it short at `end`.
pub spec fn Interval.remains_of(self, original: Interval, end: Int, line: Int) -> Bool {
  self == original
    or (@start == original.start
      and @task == original.task
      and @source.first == original.source.first
      and @end == end
      and @source.last == line)
}

pub type Timeline {
  pub readonly start: Minute,
  pub readonly end: Minute,
  pub readonly intervals: List<Interval> = [],
}
  claim tiles(@intervals, @start, @end)

spec fn tiles(intervals: [Interval], start: Int, end: Int) -> Bool {
  (if intervals.size == 0 {
    start == end
  } else {
    intervals[0].start == start and intervals[intervals.size - 1].end == end
  })
    and (every i in 1..intervals.size { intervals[i - 1].end == intervals[i].start })
    and (every interval in intervals { start <= interval.start and interval.end <= end })
    and (every j in 0..intervals.size {
      every i in 0..j { intervals[i].end <= intervals[j].start }
    })
    and intervals.sum(interval => interval.minutes()) == end - start
}

pub spec fn Timeline.gives(self, minute: Int, task: Task) -> Bool {
  any interval in @intervals { interval.covers(minute) and interval.task == task }
}

pub fn Timeline.new(start: Minute) -> Timeline {
  claim result.start == start and result.end == start

  Timeline { start, end: start }
}

// Gives the task the minutes from the timeline's end until a later time, or the same one.
pub fn Timeline.extend(edit self, until: Minute, task: Task, source: Source) {
  require @end <= until
  claim @start == old @start and @end == until
  claim @intervals
    == old @intervals
      + if old @end == until {
        []
      } else {
        [Interval { start: old @end, end: until, task, source }]
      }

  if @end == until { return }
  @intervals.push(Interval { start: @end, end: until, task, source })
  @end = until
}

// Gives the task the last minutes, whoever had them.
pub fn Timeline.correct(edit self, minutes: Length, task: Task, line: Int) {
  require minutes <= @end - @start
  claim @start == old @start and @end == old @end
  claim every minute: Int, owner: Task {
    @gives(minute, owner)
      == if @end - minutes <= minute < @end {
        owner == task
      } else {
        (old self).gives(minute, owner)
      }
  }

  claim every interval in @intervals {
    interval == Interval {
      start: @end - minutes,
      end: @end,
      task,
      source: Source { first: line, last: line },
    } or any original in old @intervals { interval.remains_of(original, @end - minutes, line) }
  }

  end = @end
  @cut_back(end - minutes, line)
  @extend(end, task, Source { first: line, last: line })
}

fn Timeline.cut_back(edit self, end: Minute, line: Int) {
  require @start <= end <= @end
  claim @start == old @start and @end == end
  claim every minute: Int, owner: Task {
    @gives(minute, owner) == (minute < end and (old self).gives(minute, owner))
  }

  claim every interval in @intervals {
    any original in old @intervals { interval.remains_of(original, end, line) }
  }

  while @end > end {
    last = @intervals.pop() else panic("a timeline that has minutes has an interval")
    @end = last.start
    if last.start < end {
      @extend(end, last.task, Source { ..last.source, last: line })
    }
  }
}

// Returns the same day, with neighbors that have the same task made into one.
pub fn Timeline.joined(self) -> Timeline {
  claim every minute: Int, task: Task { result.gives(minute, task) == @gives(minute, task) } by {
    every_minute_has_an_owner(result, minute)
  }

  claim every i in 1..result.intervals.size {
    result.intervals[i - 1].task != result.intervals[i].task
  }

  var joined = List<Interval>()
  for at, interval in @intervals {
    spec done = if at == 0 { @start } else { @intervals[at - 1].end }

    invariant tiles(joined, @start, done)
    invariant every run in joined {
      every minute in run.start..run.end { @gives(minute, run.task) }
    }

    if edit joined.last() is some(last) and last.task == interval.task {
      last.end = interval.end
      last.source.last = interval.source.last
    } else {
      joined.push(interval)
    }
  }

  Timeline { start: @start, end: @end, intervals: joined }
}

pub fn Timeline.span(self) -> Int { @end - @start }

spec fn belongs(intervals: [Interval], minute: Int, party: Party) -> Bool {
  any interval in intervals { interval.covers(minute) and interval.task.party == party }
}

// Counts the party's minutes one by one.
pub spec fn Timeline.counted_for(self, party: Party) -> Int {
  opaque

  range_list(@start, @end).count(minute => belongs(@intervals, minute, party))
}

proof fn lengths_count_minutes(timeline: Timeline, party: Party, count: Int) {
  require 0 <= count <= timeline.intervals.size

  spec intervals = timeline.intervals
  spec end = if count == 0 { timeline.start } else { intervals[count - 1].end }
  claim intervals[..count].sum(interval => if interval.task.party == party {
    interval.minutes()
  } else {
    0
  }) == range_list(timeline.start, end).count(minute => belongs(intervals, minute, party))

  if count > 0 {
    lengths_count_minutes(timeline, party, count - 1)
    last = intervals[count - 1]
    prove every minute in last.start..last.end {
      belongs(intervals, minute, party) == (last.task.party == party)
    }

    prove range_list(timeline.start, end)
      == range_list(timeline.start, last.start) + range_list(last.start, end)
    prove range_list(last.start, end).count(minute => belongs(intervals, minute, party))
      == if last.task.party == party { last.minutes() } else { 0 }
  }
}

pub fn Timeline.minutes_for(self, party: Party) -> Int {
  claim 0 <= result <= @end - @start
  claim (result > 0) == any interval in @intervals { interval.task.party == party }
  claim result == @counted_for(party) by { lengths_count_minutes(self, party, @intervals.size) }

  @intervals.sum(interval => if interval.task.party == party { interval.minutes() } else { 0 })
}

pub fn Timeline.breaks(self) -> Int { @minutes_for(:nobody) }

pub fn Timeline.worked(self) -> Int {
  @intervals.sum(interval => if interval.task.party is :client(_) { interval.minutes() } else { 0 })
}

pub proof fn every_minute_has_an_owner(timeline: Timeline, minute: Int) {
  claim (timeline.start <= minute < timeline.end)
    == any interval in timeline.intervals { interval.covers(minute) }

  if timeline.intervals.find_where(interval => minute < interval.end) is some(at) {
    prove minute < timeline.start or timeline.intervals[at].covers(minute)
  }
}

pub proof fn no_minute_has_two_owners(timeline: Timeline, minute: Int, a: Task, b: Task) {
  claim if timeline.gives(minute, a) and timeline.gives(minute, b) { a == b }
}

pub proof fn work_and_breaks_fill_the_span(timeline: Timeline) {
  claim timeline.worked() + timeline.breaks() == timeline.end - timeline.start
  claim timeline.span() == timeline.end - timeline.start
  claim timeline.breaks() == timeline.counted_for(:nobody)
}
