// Writes out a trim setting. The builder sets one number as it's printed, and the body settles by
// itself, so it's the digits that have to fly the speed and keep within the limits.
import ./airflow { Attitude }
import ./balance { Balance }
import ./hands_off
import ./lever
import ./numbers { read_back }
import ./trim { Airframe, Glide, Trim }

// A glide, and the digits that are printed for it. The angles are in degrees. A throw is how far
// the elevator's trailing edge drops at the root, in millimeters. A tail with no elevator has none.
pub data Setting { glide: Glide, body: Text, tail: Text, throw: Text? }

// The angles keep within the limits together, and the tail's flies the speed by itself.
spec fn is_sound(frame: Airframe, balance: Balance, speed: F64, attitude: Attitude) -> Bool {
  trim.is_flyable(frame, attitude) and hands_off.is_flown_at(frame, balance, attitude.tail, speed)
}

// The throw sets a sound angle, or else it's that of the printed one, to the last digits of a
// float.
spec fn is_sound_throw(
  frame: Airframe,
  balance: Balance,
  speed: F64,
  printed: Attitude,
  throw_text: Str,
) -> Bool {
  :elevator(chord) = frame.control else return false
  throw = throw_text.to_float() else return false
  thrown = Attitude { ..printed, tail: (throw / chord).asin().to_degrees() }
  is_sound(frame, balance, speed, thrown)
    or throw.is_near(chord * printed.tail.to_radians().sin(), 1e-15 * chord)
}

// The angles are sound as they're printed. So is the throw, which just an elevator has.
pub spec fn reads_as_sound(
  frame: Airframe,
  balance: Balance,
  speed: F64,
  setting: Setting,
) -> Bool {
  body = setting.body.to_float() else return false
  tail = setting.tail.to_float() else return false
  printed = Attitude { body, tail }
  if not is_sound(frame, balance, speed, printed) { return false }
  throw = setting.throw else return frame.control is :all_moving
  is_sound_throw(frame, balance, speed, printed, throw)
}

// A speed gets the glide that was solved for it, unless there's a true reason to refuse it.
pub spec fn is_answer(
  frame: Airframe,
  balance: Balance,
  speed: F64,
  answer: Trim<Setting>,
) -> Bool {
  match answer {
    :set(setting) => trim.is_solved_for(frame, balance, speed, setting.glide)
    :refused(:too_fine) =>
      frame.trim(balance, speed) is :set(glide) and write(frame, balance, glide) is none
    :refused(obstacle) => trim.is_ruled_out(frame, balance, speed, obstacle)
  }
}

pub fn advise(frame: Airframe, balance: Balance, speed: F64) -> Trim<Setting> {
  claim is_answer(frame, balance, speed, result)
  claim if result is :set(setting) {
    trim.is_flyable(frame, setting.glide.attitude)
      and reads_as_sound(frame, balance, speed, setting)
  }

  match frame.trim(balance, speed) {
    :set(glide) => :set(write(frame, balance, glide) else return :refused(:too_fine))
    :refused(obstacle) => :refused(obstacle)
  }
}

// Rounds a glide's angles to two places, or to as many more as it takes. Returns none if no number
// of places will do.
fn write(frame: Airframe, balance: Balance, glide: Glide) -> Setting? {
  claim if result is some(setting) {
    identical(setting.glide, glide) and reads_as_sound(frame, balance, glide.speed, setting)
  }

  claim if result is none {
    every text in numbers.ever_finer(glide.attitude.tail, 2) {
      body = read_back(numbers.fixed_like(glide.attitude.body, text))
      not is_sound(frame, balance, glide.speed, Attitude { body, tail: read_back(text) })
    }
  }

  tail = try numbers.shortest(glide.attitude.tail, 2, text => {
    body = read_back(numbers.fixed_like(glide.attitude.body, text))
    will_do(frame, balance, glide.speed, Attitude { body, tail: read_back(text) })
  })

  body = numbers.fixed_like(glide.attitude.body, tail)
  printed = Attitude { body: read_back(body), tail: read_back(tail) }
  Setting { glide, body, tail, throw: write_throw(frame, balance, glide.speed, printed) }
}

// Returns the throw of a sound angle, to one place or as many more as it takes.
fn write_throw(frame: Airframe, balance: Balance, speed: F64, printed: Attitude) -> Text? {
  claim (result is none) == (frame.control is :all_moving)
  claim if result is some(text) { is_sound_throw(frame, balance, speed, printed, text) }

  :elevator(chord) = frame.control else return none
  exact = lever.distance(chord, printed.tail)
  numbers.shortest(exact, 1, text => {
    throw = read_back(text)

    // Half the chord sets just 30°, though its arcsine comes out a hair past a stop that's there.
    throw.is_near(exact, 1e-15 * chord)
      or will_do(frame, balance, speed, Attitude { ..printed, tail: lever.angle(chord, throw) })
  }) else panic("the last text is exact")
}

fn will_do(frame: Airframe, balance: Balance, speed: F64, attitude: Attitude) -> Bool {
  claim result == is_sound(frame, balance, speed, attitude)

  frame.obstacle(attitude) is none and hands_off.flies(frame, balance, attitude.tail, speed)
}
