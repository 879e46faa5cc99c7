// Times as the consultant writes them, and the minutes of the day that each could mean.

pub const noon = 720
pub const midnight = 1440

// Minutes since the day began. Both 0 and 1440 are midnight.
pub type Minute = Int where 0 <= it <= midnight

// What a twelve-hour clock shows, in minutes past twelve.
pub type Face = Int where 0 <= it < noon

pub type Written =
  | exact(Minute)  // 9am, 2:30p, 09:00 or 14:30
  | bare(Face)     // 9 or 2:30
  | twelve_am      // the start or the end of the day

// When a time without am or pm can be, including both ends.
pub data Hours { first: Minute, last: Minute } where first < last

pub const any_hour = Hours { first: 0, last: midnight }

pub spec fn can_mean(written: Written, hours: Hours, minute: Int) -> Bool {
  match written {
    :exact(given) => minute == given
    :bare(face) => hours.first <= minute <= hours.last and minute % 720 == face
    :twelve_am => minute == 0 or minute == 1440
  }
}

pub fn Written.meanings(self, hours: Hours) -> List<Minute> {
  claim every minute in result { can_mean(self, hours, minute) }
  claim every minute: Minute {
    if can_mean(self, hours, minute) { result.has(minute) }
  }

  match self {
    :exact(minute) => [minute]
    :twelve_am => [0, midnight]
    :bare(face) => {
      times: List<Minute> = if face == 0 { [0, noon, midnight] } else { [face, face + noon] }
      times.filter(minute => hours.first <= minute <= hours.last)
    }
  }
}

table half_day_start(suffix: Str) -> Int? {
  "a" or "am" => 0
  "p" or "pm" => noon
  else        => none
}

// Reads 9 or 9:15 as an hour and the minutes past it.
fn parse_digits(text: Str) -> (Int, Int)? {
  (hour, past) = text.cut(':')
  minutes = past else "00"
  if hour.size > 2 or minutes.size != 2 { return none }
  (try hour.bytes.parse_digits_max(10, 24), try minutes.bytes.parse_digits_max(10, 59))
}

pub fn parse_time(word: Str) -> Written? {
  digits = ascii_set("0123456789:")
  digits_end = word.bytes.skip(0, digits)
  (hour, past) = try parse_digits(word[..digits_end])
  suffix = word[digits_end..].lower_ascii()
  face = hour % 12 * 60 + past

  if suffix.is_empty() {
    is_24_hour = hour > 12 or word.starts_with("0")
    return if is_24_hour { :exact(try Minute.of(hour * 60 + past)) } else { :bare(face) }
  }

  if not (1 <= hour <= 12) { return none }
  minute = face + try half_day_start(suffix)
  if minute == 0 { :twelve_am } else { :exact(minute) }
}

// Reads a range on the 24-hour clock, such as 7-19 or 7:30-19:00.
pub fn parse_hours(text: Str) -> Hours? {
  (from, to) = text.cut('-')
  first = try parse_24_hour(from)
  last = try parse_24_hour(try to)
  if first < last { Hours { first, last } } else { none }
}

fn parse_24_hour(text: Str) -> Minute? {
  (hour, past) = try parse_digits(text)
  Minute.of(hour * 60 + past)
}

// A time of day, as in 09:05.
pub fn time_text(minute: Minute) -> Text { length_text(minute).pad_start(5, '0') }

pub fn range_text(start: Minute, end: Minute) -> Text { "{time_text(start)}-{time_text(end)}" }

// A length of time, as in 1:05.
pub fn length_text(minutes: Int) -> Text { "{minutes / 60}:{(minutes % 60).zero_pad(2)}" }
