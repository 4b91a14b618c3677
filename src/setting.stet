// Writes out a trim setting. The builder sets the angles that are printed, and not those that were
// solved for, so it's the digits that have to keep within the limits.
import ./airflow { Attitude }
import ./numbers { fixed, read_back }
import ./trim { Airframe }

// In degrees.
pub data Setting { body: Text, tail: Text }

pub spec fn reads_as_flyable(frame: Airframe, body_text: Str, tail_text: Str) -> Bool {
  body_text.to_float() is some(body)
    and tail_text.to_float() is some(tail)
    and trim.is_flyable(frame, Attitude { body, tail })
}

// Rounds a flyable attitude to two places, or to as many more as it takes to stay flyable.
pub fn write(frame: Airframe, attitude: Attitude) -> Setting {
  claim reads_as_flyable(frame, result.body, result.tail)

  for places in 2..=15 {
    rounded = Setting { body: fixed(attitude.body, places), tail: fixed(attitude.tail, places) }
    if rounded.can_be_flown(frame) { return rounded }
  }

  exact = Setting { body: attitude.body.without_exponent(), tail: attitude.tail.without_exponent() }
  if not exact.can_be_flown(frame) { panic("only a flyable attitude gets a setting") }
  exact
}

fn Setting.can_be_flown(self, frame: Airframe) -> Bool {
  claim result == reads_as_flyable(frame, @body, @tail)

  body = @body.to_float() else return false
  tail = @tail.to_float() else return false
  frame.obstacle(Attitude { body, tail }) is none
}

// A throw is how far the elevator's trailing edge drops at the root, in millimeters. This one sets
// a flyable angle, or else it's the throw of the printed angle, to the last digits of a float.
pub spec fn throw_is_flyable(
  frame: Airframe,
  body_text: Str,
  tail_text: Str,
  throw_text: Str,
) -> Bool {
  frame.control is :elevator(chord)
    and body_text.to_float() is some(body)
    and tail_text.to_float() is some(tail)
    and throw_text.to_float() is some(throw)
    and (trim.is_flyable(frame, Attitude { body, tail: (throw / chord).asin().to_degrees() })
      or throw.is_near(chord * tail.to_radians().sin(), 1e-15 * chord))
}

// Returns the throw of a flyable setting, to one place or as many more as it takes to stay flyable.
// A tail with no elevator has none.
pub fn Setting.throw(self, frame: Airframe) -> Text? {
  claim (result is none) == (frame.control is :all_moving)
  claim if result is some(text) { throw_is_flyable(frame, @body, @tail, text) }

  :elevator(chord) = frame.control else return none
  body = read_back(@body)
  exact = chord * read_back(@tail).to_radians().sin()
  for text in numbers.ever_finer(exact, 1) {
    throw = read_back(text)

    // Half the chord sets just 30°, though its arcsine comes out a hair past a stop that's there.
    if throw.is_near(exact, 1e-15 * chord) { return text }
    if frame.obstacle(Attitude { body, tail: (throw / chord).asin().to_degrees() }) is none {
      return text
    }
  }

  panic("the last text is exact")
}
