fn task(name: Str) -> Task { Task { party: Party.named(name) } }

// An hour for a, half an hour's break, and half an hour for b.
fn morning() -> Timeline {
  var timeline = Timeline.new(0)
  timeline.extend(60, task("a"), Source { first: 1, last: 2 })
  timeline.extend(90, task("break"), Source { first: 2, last: 3 })
  timeline.extend(120, task("b"), Source { first: 3, last: 4 })
  timeline
}

fn shown(timeline: Timeline) -> Text {
  timeline.intervals
    .map(it => "{it.start}-{it.end} {it.task.party.name()} @{it.source.first}-{it.source.last}")
    .join(", ")
}

test "work and breaks add up to the span" {
  expect (morning().worked(), morning().breaks(), morning().span()) == (90, 30, 120)
}

test "a task that took no time has no interval" {
  var timeline = morning()
  timeline.extend(120, task("c"), Source { first: 4, last: 5 })
  expect timeline.intervals == morning().intervals
}

table after_correction(minutes: Length) -> Str {
  20   => "0-60 a @1-2, 60-90 break @2-3, 90-100 b @3-9, 100-120 c @9-9"
  30   => "0-60 a @1-2, 60-90 break @2-3, 90-120 c @9-9"
  61   => "0-59 a @1-9, 59-120 c @9-9"
  else => "0-120 c @9-9"
}

test "a correction shortens or replaces intervals, and they name its line" {
  var timeline = morning()
  minutes = each(20, 30, 61, 120)
  timeline.correct(minutes, task("c"), 9)
  expect shown(timeline) == after_correction(minutes)
}

test "a later correction wins" {
  var timeline = morning()
  timeline.correct(61, task("c"), 8)
  timeline.correct(10, task("a"), 9)
  expect shown(timeline) == "0-59 a @1-8, 59-110 c @8-9, 110-120 a @9-9"
}

test "joining merges only neighbors with the same client and note, and spans their lines" {
  var timeline = morning()
  timeline.correct(10, task("b"), 4)
  timeline.extend(130, task("b"), Source { first: 4, last: 5 })
  timeline.extend(140, Task { ..task("b"), note: "call" }, Source { first: 5, last: 6 })
  expect shown(timeline.joined()) == "0-60 a @1-2, 60-90 break @2-3, 90-130 b @3-5, 130-140 b @5-6"
}
