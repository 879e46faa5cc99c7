import ./clock { any_hour }

fn shown(minutes: [Minute]) -> Text { minutes.map(minute => clock.time_text(minute)).join(" ") }

fn read(words: Str, hours: Hours = any_hour) -> Text {
  times = words.words().map(word => clock.parse_time(word) else panic("that's a time"))
  match find(times, hours) {
    :impossible(at) => "impossible at {at}"
    :one(minutes) => shown(minutes)
    :several(first, last) => "{shown(first)} or {shown(last)}"
  }
}

test "a day that crosses noon has one reading" {
  expect read("9 10:15 12 1 5") == "09:00 10:15 12:00 13:00 17:00"
}

test "half a day has several" {
  expect read("9 11") == "09:00 11:00 or 21:00 23:00"
  expect read("9a 11") == "09:00 11:00 or 09:00 23:00"
  expect read("9a 12") == "09:00 12:00 or 09:00 24:00"
}

test "one am or pm can settle the times before it or after it" {
  expect read("9 10 11a") == "09:00 10:00 11:00"
  expect read("1p 2 5") == "13:00 14:00 17:00"
  expect read("9p 12") == "21:00 24:00"
}

test "equal times may be twelve hours apart" {
  expect read("9 9 5") == "09:00 09:00 17:00"
  expect read("9a 9") == "09:00 09:00 or 09:00 21:00"
}

test "the hours rule readings out" {
  office = Hours { first: 7 * 60, last: 19 * 60 }
  expect read("9 11", office) == "09:00 11:00"
  expect read("9 8", office) == "impossible at 1"
}

test "times can't go backward or past midnight" {
  expect read(each("10p 1", "14:00 13:59 15:00")) == "impossible at 1"
  expect read("11 10 9") == "impossible at 2"
}

expect read("") == ""
