import ./samples { days_of, one_day }

fn day_of(marks: Str) -> days.Day { days_of(one_day(marks))[0] }

fn explained(marks: Str) -> List<Text> {
  day = day_of(marks)
  :held(doubt) = day.outcome else return []
  explain(day.page, doubt).lines().map(line => "{line}")
}

test "two readings are shown beside the lines that they differ on" {
  expect explained("9a + acme\n\n# short day\n11\t.") == [
    "2027-01-04 (line 1): it has more than one reading, so add am or pm",
    "  line 2  9a + acme  [09:00]",
    "  line 4  # short day",
    "  line 5  11 .  [11:00 or 23:00]",
  ]
}

test "a bare time that's settled doesn't change the advice about midnight" {
  expect explained("12a + a\n12a + b\n24:00 + a\n12 .")[0]
    .ends_with("so write midnight as 0:00 or 24:00")
}

test "every bad line is pointed out, and can't control the terminal" {
  lines = explained("9 ~ 0 a\n\u{1b}[2J")
  expect lines[1] == "  line 2  9 ~ 0 a  [expected a number of minutes from 1 to 1440 after ~]"
  expect lines[2].starts_with("  line 3  \u{fffd}[2J  [expected a date")
}

test "other doubts name their line" {
  expect explained("10p + a\n1 .")[0]
    .ends_with("line 3: no allowed reading puts this time in order")
  expect explained("10p <")[0].ends_with("line 2: there is no such interrupted work to resume")
}

const bare_times: List<Text> = ["12", "9", "11"]
const am_midnights: List<Text> = ["12a", "12am", "12:00AM"]
const all_times: List<Text> = bare_times + am_midnights + ["0:00", "24:00", "12:30a", "12p"]

// What a consultant who meant this minute would write, on reading the advice.
fn amended(word: Text, meant: Minute, advice: Str) -> Text {
  if advice.ends_with("add am or pm") and bare_times.has(word) {
    word + if 720 <= meant < 1440 { "p" } else { "a" }
  } else if advice.ends_with("write midnight as 0:00 or 24:00") and am_midnights.has(word) {
    "{meant / 60}:00"
  } else {
    word
  }
}

type Picks = List<u8> where it.size <= 4

test "the advice for two readings can be followed until one is left" (picks: Picks) {
  var words = picks.map(pick => all_times[Int(pick) % all_times.size]), advice = ""
  loop {
    marks = words.map(word => "{word} + a\n").join("")
    :held(:two_readings(meant, _)) = day_of(marks).outcome else return

    // Midnight is only blamed if nothing else is in doubt.
    expect not advice.contains("midnight")
    advice = explained(marks)[0]
    followed = List.filled_by(words.size, at => amended(words[at], meant[at], advice))
    expect followed != words
    words = followed
  }
}
