// Each client's rounding terms.
import ./clock { midnight }
import ./diary { Length }

pub type Rounding = up | down | nearest

// Some part of a day, in minutes.
pub type Minutes = Int where 0 <= it <= midnight

pub data Terms { step: Length, rounding: Rounding, minimum: Minutes = 0 }

fn Terms.rounded(self, worked: Minutes) -> Int {
  claim result % @step == 0
  claim match @rounding {
    :up => 0 <= result - worked < @step
    :down => 0 <= worked - result < @step
    :nearest => -@step < 2 * (result - worked) <= @step  // A tie goes up.
  }

  head_start = match @rounding {
    :up => @step - 1
    :down => 0
    :nearest => @step / 2
  }

  (worked + head_start) / @step * @step
}

// Returns the minutes to bill for a client's whole day.
pub fn Terms.billable(self, worked: Minutes) -> Int {
  claim if worked > 0 { result == max(@rounded(worked), @minimum) }

  // Nobody pays for a day with no work, or, beyond their minimum, for a whole step that wasn't
  // worked.
  claim if worked == 0 { result == 0 }
  claim result == @minimum or result < worked + @step

  // The consultant never loses a whole step.
  claim result > worked - @step

  if worked == 0 { 0 } else { max(@rounded(worked), @minimum) }
}

pub fn Terms.description(self) -> Text {
  direction = match @rounding {
    :up => "up to"
    :down => "down to"
    :nearest => "to the nearest"
  }

  rule = "rounded {direction} {@step.with_noun("minute", "minutes")}"
  if @minimum == 0 { rule } else { "{rule}, and at least {clock.length_text(@minimum)} a day" }
}
