fn could_be(word: Str, hours: Hours = any_hour) -> Text {
  written = parse_time(word) else return "not a time"
  written.meanings(hours).map(minute => time_text(minute)).join(" ")
}

test "a bare time is morning or afternoon" {
  expect could_be("9") == "09:00 21:00"
  expect could_be("11:59") == "11:59 23:59"
  expect could_be("12:01") == "00:01 12:01"
  expect could_be("12") == "00:00 12:00 24:00"
}

test "am, pm and the 24-hour clock settle it" {
  expect could_be(each("9a", "9AM", "9:00am", "09", "09:00")) == "09:00"
  expect could_be(each("1:05p", "01:05pm", "13:05")) == "13:05"
  expect could_be("12p") == "12:00"
  expect could_be(each("12:30a", "0:30")) == "00:30"
  expect could_be("24:00") == "24:00"
  expect could_be("12am") == "00:00 24:00"
}

test "every minute of the day can be written on either clock" {
  for hour in 0..24 {
    for past in 0..60 {
      exact = "{hour.zero_pad(2)}:{past.zero_pad(2)}"
      face = "{(hour + 11) % 12 + 1}:{past.zero_pad(2)}"
      halves = [hour % 12, hour % 12 + 12].map(it => "{it.zero_pad(2)}:{past.zero_pad(2)}")
      either = halves.join(" ") + if face == "12:00" { " 24:00" } else { "" }
      suffix = if hour < 12 { "am" } else { "pm" }

      expect could_be(face) == either
      expect could_be(face + suffix) == if exact == "00:00" { "00:00 24:00" } else { exact }
      expect could_be(exact) == if 10 <= hour <= 12 { either } else { exact }
    }
  }
}

test "what isn't a time is refused" {
  word = each("", "a", "9:5", "9:", ":30", "9:60", "25", "24:01", "13p", "0a", "930", "+9", "9é")
  expect could_be(word) == "not a time"
}

test "the hours limit only a bare time" {
  office = parse_hours("7-19") else panic("those are hours")
  expect could_be("9", office) == "09:00"
  expect could_be("7", office) == "07:00 19:00"
  expect could_be("9p", office) == "21:00"
  expect could_be("9", Hours { first: 600, last: 900 }) == ""
}

expect parse_hours("7:30-24") == Hours { first: 450, last: 1440 }
expect parse_hours(each("9-5", "9-9", "9", "9-", "9-24:01", "9a-5p")) is none
expect length_text(6005) == "100:05"
