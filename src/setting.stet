// Writes out a trim setting. The builder sets the angles that are printed, and not those that were
// solved for, so it's the digits that have to keep within the limits.
import ./airflow { Attitude }
import ./numbers { fixed }
import ./trim { Airframe }

// In degrees.
pub data Setting { body: Text, tail: Text }

pub spec fn reads_as_flyable(frame: Airframe, body_text: Str, tail_text: Str) -> Bool {
  body_text.to_float() is some(body)
    and tail_text.to_float() is some(tail)
    and trim.is_flyable(frame, Attitude { body, tail })
}

// Rounds a flyable attitude to two places, or to as many more as it takes to stay flyable.
pub fn write(frame: Airframe, attitude: Attitude) -> Setting {
  claim reads_as_flyable(frame, result.body, result.tail)

  for places in 2..=15 {
    rounded = Setting { body: fixed(attitude.body, places), tail: fixed(attitude.tail, places) }
    if rounded.can_be_flown(frame) { return rounded }
  }

  exact = Setting { body: attitude.body.without_exponent(), tail: attitude.tail.without_exponent() }
  if not exact.can_be_flown(frame) { panic("only a flyable attitude gets a setting") }
  exact
}

fn Setting.can_be_flown(self, frame: Airframe) -> Bool {
  claim result == reads_as_flyable(frame, @body, @tail)

  body = @body.to_float() else return false
  tail = @tail.to_float() else return false
  frame.obstacle(Attitude { body, tail }) is none
}
