import ./clock
import ./diary
import ./samples { one_day }

// Follows marks that are separated by semicolons, taking each time as the morning's.
fn followed(marks: Str) -> Text {
  entries = diary.parse(one_day(marks)).pages[0].entries
  minutes = entries.map(entry => entry.time.meanings(clock.any_hour)[0])
  timeline = follow(entries, minutes) catch e { return "line {e.line}: {e.mistake.name}" }
  timeline.intervals
    .map(it => "{clock.length_text(it.start)} {it.task.party.name()} {it.task.note}".trim() + ";")
    .join(" ")
}

test "interruptions nest, and resumed work keeps its note" {
  expect followed("1 + a plan; 2 > b; 3 > c; 4 <; 5 <; 6 .")
    == "1:00 a plan; 2:00 b; 3:00 c; 4:00 b; 5:00 a plan;"
}

test "a named resume ends every interruption since that client's latest work" {
  expect followed("1 + a x; 2 > a y; 3 > b; 4 > a z; 5 < a; 6 <; 7 .")
    == "1:00 a x; 2:00 a y; 3:00 b; 4:00 a z; 5:00 a y; 6:00 a x;"
}

test "a start replaces only the task in hand" {
  expect followed("1 + a; 2 > b; 3 + c; 4 <; 5 .") == "1:00 a; 2:00 b; 3:00 c; 4:00 a;"
}

test "a stop ends everything, and a break follows it" {
  stopped = "1 + a; 2 > x; 2 + b; 3 ."
  expect followed("{stopped}; 4 + c; 5 .") == "1:00 a; 2:00 b; 3:00 break; 4:00 c;"
  expect followed("{stopped}; 4 + c; 5 <") == "line 7: nothing_to_resume"
}

test "a task that > began can't be stopped, even once it has been resumed or corrected" {
  expect followed("1 + a; 2 > {each("a", "b", "break")}; 3 .; 4 + c; 5 .")
    == "line 4: open_interruption"
  expect followed("1 + a; 2 > b; 3 > c; 4 {each("<", "< b", "~ 120 a")}; 5 .")
    == "line 6: open_interruption"
}

test "a later start or named resume hides a forgotten <" {
  expect followed("1 + a; 2 > b; 3 + c; 4 .") == "1:00 a; 2:00 b; 3:00 c;"
  expect followed("1 + a; 2 > b; 3 > c; 4 < a; 5 .") == "1:00 a; 2:00 b; 3:00 c; 4:00 a;"
}

test "the task in hand goes on after a correction" {
  expect followed("1 + a; 2 ~ 20 b call; 3 .") == "1:00 a; 1:40 b call; 2:00 a;"
}

test "a correction counts minutes on the clock" {
  expect followed("1 + a; 2 > break; 3 <; 3:10 ~ 20 b; 4 .")
    == "1:00 a; 2:00 break; 2:50 b; 3:10 a;"
  expect followed("1 + a; 2 .; 2 ~ 60 break") == "1:00 break;"
  expect followed("1 + a; 2 .; 3 ~ 20 b") == "1:00 a; 2:00 break; 2:40 b;"
}

test "marks that make no sense are refused" {
  expect followed("1 > a; 2 .") == "line 2: nothing_to_interrupt"
  expect followed(each("1 + a; 2 <", "1 + a; 2 < a")) == "line 3: nothing_to_resume"
  expect followed("1 + a; 2 .; 3 .") == "line 4: nothing_to_stop"
  expect followed("1 + a; 2 ~ 61 b; 3 .") == "line 3: before_the_day"
  expect followed("1 + a; 2 > b") == "line 3: never_stops"
}
