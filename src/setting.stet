// Writes out a trim setting. The builder sets one number as it's printed, and the body settles by
// itself, so it's the digits that have to fly the speed and keep within the limits.
//
// The spec functions state those rules for the claims, with their own numbers and formulas. The
// functions that begin with `check_` test them on each run.
import ./airflow { Attitude }
import ./balance { Balance }
import ./hands_off
import ./lever
import ./numbers { read_back }
import ./trim { Airframe, Glide, Trim }

// How far the speed that the glider settles at may be from the one that's wanted, as a fraction of
// it. The first is for any angle, throw or shim, and the second for a cruise's stabilizer angle.
pub const speed_tolerance = 0.05
pub const cruise_tolerance = 0.01

// A glide, and the digits that are printed for it. The angles are in degrees. A throw is how far
// the elevator's trailing edge drops at the root, in millimeters. A tail with no elevator has none.
pub data Setting { glide: Glide, body: Text, tail: Text, throw: Text? }

// With its tail left at this angle, the glider settles upright, within the limits, and within this
// fraction of the speed.
pub spec fn flies_speed(
  frame: Airframe,
  balance: Balance,
  tail: F64,
  speed: F64,
  tolerance: F64,
) -> Bool {
  attitude = hands_off.settled(frame, balance, tail)
  lift = frame.flow.lift.at(attitude)
  lift > 0.0
    and trim.is_within_limits(frame, attitude)
    and (frame.glide_at(balance, attitude, lift).speed - speed).abs() <= tolerance * speed
}

// The two angles keep within the limits together, and the tail's flies the speed by itself.
spec fn keeps_limits_and_speed(
  frame: Airframe,
  balance: Balance,
  speed: F64,
  attitude: Attitude,
) -> Bool {
  trim.is_within_limits(frame, attitude) and flies_speed(frame, balance, attitude.tail, speed, 0.05)
}

// The angle that the throw sets keeps the limits and the speed, or else the throw is the printed
// angle's, to the last digits of a float.
spec fn throw_keeps_limits_and_speed(
  frame: Airframe,
  balance: Balance,
  speed: F64,
  printed: Attitude,
  throw_text: Str,
) -> Bool {
  :elevator(chord) = frame.control else return false
  throw = throw_text.to_float() else return false
  thrown = Attitude { ..printed, tail: (throw / chord).asin().to_degrees() }
  keeps_limits_and_speed(frame, balance, speed, thrown)
    or throw.is_near(chord * printed.tail.to_radians().sin(), 1e-15 * chord)
}

// The angles keep the limits and the speed as they're printed. So does the throw, which just an
// elevator has.
pub spec fn digits_keep_limits_and_speed(
  frame: Airframe,
  balance: Balance,
  speed: F64,
  setting: Setting,
) -> Bool {
  body = setting.body.to_float() else return false
  tail = setting.tail.to_float() else return false
  printed = Attitude { body, tail }
  if not keeps_limits_and_speed(frame, balance, speed, printed) { return false }
  throw = setting.throw else return frame.control is :all_moving
  throw_keeps_limits_and_speed(frame, balance, speed, printed, throw)
}

// A speed gets the glide that was solved for it, unless there's a true reason to refuse it.
pub spec fn is_answer(
  frame: Airframe,
  balance: Balance,
  speed: F64,
  answer: Trim<Setting>,
) -> Bool {
  match answer {
    :set(setting) => trim.is_solved_for(frame, balance, speed, setting.glide)
    :refused(:too_fine) =>
      frame.trim(balance, speed) is :set(glide) and write(frame, balance, glide) is none
    :refused(obstacle) => trim.is_ruled_out(frame, balance, speed, obstacle)
  }
}

pub fn advise(frame: Airframe, balance: Balance, speed: F64) -> Trim<Setting> {
  claim is_answer(frame, balance, speed, result)
  claim if result is :set(setting) {
    trim.is_within_limits(frame, setting.glide.attitude)
      and digits_keep_limits_and_speed(frame, balance, speed, setting)
  }

  match frame.trim(balance, speed) {
    :set(glide) => :set(write(frame, balance, glide) else return :refused(:too_fine))
    :refused(obstacle) => :refused(obstacle)
  }
}

// Rounds a glide's angles to two places, or to as many more as it takes. Returns none if no number
// of places will do.
fn write(frame: Airframe, balance: Balance, glide: Glide) -> Setting? {
  claim if result is some(setting) {
    identical(setting.glide, glide)
      and digits_keep_limits_and_speed(frame, balance, glide.speed, setting)
  }

  claim if result is none {
    every text in numbers.ever_finer(glide.attitude.tail, 2) {
      body = read_back(numbers.fixed_like(glide.attitude.body, text))
      tried = Attitude { body, tail: read_back(text) }
      not keeps_limits_and_speed(frame, balance, glide.speed, tried)
    }
  }

  tail = try numbers.shortest(glide.attitude.tail, 2, text => {
    body = read_back(numbers.fixed_like(glide.attitude.body, text))
    check_limits_and_speed(frame, balance, glide.speed, Attitude { body, tail: read_back(text) })
  })

  body = numbers.fixed_like(glide.attitude.body, tail)
  printed = Attitude { body: read_back(body), tail: read_back(tail) }
  Setting { glide, body, tail, throw: write_throw(frame, balance, glide.speed, printed) }
}

// Returns the throw of an angle that has passed the checks, to one place or as many more as it
// takes.
fn write_throw(frame: Airframe, balance: Balance, speed: F64, printed: Attitude) -> Text? {
  claim (result is none) == (frame.control is :all_moving)
  claim if result is some(text) {
    throw_keeps_limits_and_speed(frame, balance, speed, printed, text)
  }

  :elevator(chord) = frame.control else return none
  exact = lever.distance(chord, printed.tail)
  numbers.shortest(exact, 1, text => {
    throw = read_back(text)
    thrown = Attitude { ..printed, tail: lever.angle(chord, throw) }

    // Half the chord sets just 30°, though its arcsine comes out a hair past a stop that's there.
    throw.is_near(exact, 1e-15 * chord) or check_limits_and_speed(frame, balance, speed, thrown)
  }) else panic("the last text is exact")
}

fn check_limits_and_speed(
  frame: Airframe,
  balance: Balance,
  speed: F64,
  attitude: Attitude,
) -> Bool {
  claim result == keeps_limits_and_speed(frame, balance, speed, attitude)

  frame.obstacle(attitude) is none
    and check_speed(frame, balance, attitude.tail, speed, speed_tolerance)
}

// Whether a builder who sets just this tail angle gets this speed.
pub fn check_speed(
  frame: Airframe,
  balance: Balance,
  tail: F64,
  speed: F64,
  tolerance: F64,
) -> Bool {
  claim result == flies_speed(frame, balance, tail, speed, tolerance)

  hands_off.find(frame, balance, tail) is :glides(glide)
    and glide.speed.is_near(speed, tolerance * speed)
}
