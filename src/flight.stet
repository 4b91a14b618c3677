// Works out how the glider flies with one set of masses.
import ./airflow { StripLoad }
import ./balance { Balance, Mark }
import ./cruise { Cruise, Stabilizer }
import ./design { Speed }
import ./hands_off { HandsOff }
import ./safe_range { SafeRange }
import ./setting { Setting }
import ./stall
import ./trim { Airframe, Glide, Trim }

pub type Verdict = unstable | tail_heavy | safe | nose_heavy | no_safe_range

pub data SpeedTrim { speed: F64, trim: Trim<Setting> }

pub data CruiseAdvice { speed: F64, advice: Trim<Stabilizer> }

// The slowest glide that the sections allow, and the strip that sets it.
pub data Stall { glide: Glide, load: StripLoad }

// How the glider flies with one set of masses. An unstable one has just its balance and its
// verdict.
pub data Flight {
  balance: Balance,
  verdict: Verdict,
  trims: List<SpeedTrim>,
  hands_off: HandsOff?,       // Only with an elevator.
  stabilizer: CruiseAdvice?,  // Only with a cruise speed.
  stall: Stall?,
}

// Only a stable glider gets settings. Each is within the limits, and flies its speed as it's
// printed.
spec fn sets_only_what_flies(flight: Flight, frame: Airframe) -> Bool {
  every row in flight.trims {
    if row.trim is :set(printed) {
      flight.verdict is not :unstable
        and trim.is_within_limits(frame, printed.glide.attitude)
        and setting.digits_keep_limits_and_speed(frame, flight.balance, row.speed, printed)
    }
  }
}

// Unless the flight is unstable, each speed has its row, in order, and none is wrongly refused.
spec fn answers_each(flight: Flight, frame: Airframe, speeds: [Speed]) -> Bool {
  if flight.verdict is :unstable { return flight.trims.is_empty() }
  flight.trims.size == speeds.size and every i, row in flight.trims {
    identical(row.speed, speeds[i])
      and setting.is_answer(frame, flight.balance, row.speed, row.trim)
  }
}

// Just a stable glider with an elevator is told what it does with that elevator at 0.
spec fn answers_hands_off(flight: Flight, frame: Airframe) -> Bool {
  is_due = flight.verdict is not :unstable and frame.control is :elevator(_)
  answer = flight.hands_off else return not is_due
  is_due and hands_off.is_answer(frame, flight.balance, 0.0, answer)
}

// Just a stable glider with a cruise is advised on it, and any angle and shim that it's given fly
// it.
spec fn answers_cruise(flight: Flight, wish: Cruise?) -> Bool {
  given = flight.stabilizer else return flight.verdict is :unstable or wish is none
  wanted = wish else return false
  if flight.verdict is :unstable or not identical(given.speed, wanted.speed) { return false }
  :set(stabilizer) = given.advice else return true
  cruise.angle_flies_cruise(wanted, flight.balance, stabilizer.angle)
    and cruise.shim_flies_cruise(wanted, flight.balance, stabilizer.shim)
}

pub spec fn keeps_rules(flight: Flight, frame: Airframe, wish: Cruise?, speeds: [Speed]) -> Bool {
  sets_only_what_flies(flight, frame)
    and answers_each(flight, frame, speeds)
    and answers_hands_off(flight, frame)
    and answers_cruise(flight, wish)
}

pub fn judge(load: Balance, neutral_point: Mark, safe: SafeRange) -> Verdict {
  claim if safe is :found(range) and range.aft < neutral_point {
    (result is :safe) == (not load.is_behind(range.aft) and not load.is_ahead_of(range.forward))
  }

  // At the neutral point itself nothing brings the nose back, so that isn't stable either.
  if not load.is_ahead_of(neutral_point) { return :unstable }
  :found(range) = safe else return :no_safe_range
  if load.is_behind(range.aft) { return :tail_heavy }
  if load.is_ahead_of(range.forward) { :nose_heavy } else { :safe }
}

pub fn fly(
  frame: Airframe,
  wish: Cruise?,
  load: Balance,
  verdict: Verdict,
  speeds: [Speed],
) -> Flight {
  claim result.verdict == verdict and result.balance == load
  claim keeps_rules(result, frame, wish, speeds)

  if verdict is :unstable {
    return Flight {
      balance: load,
      verdict,
      trims: [],
      hands_off: none,
      stabilizer: none,
      stall: none,
    }
  }

  trims = speeds.map(speed => SpeedTrim { speed, trim: setting.advise(frame, load, speed) })
  slowest = stall.onset(frame, load.center()).map(onset => {
    Stall { glide: frame.glide_with_lift(load, onset.lift), load: onset.load }
  })

  released = if frame.control is :elevator(_) {
    some(hands_off.find(frame, load, 0.0))
  } else {
    none
  }

  stabilizer = wish.map(wanted => CruiseAdvice { speed: wanted.speed, advice: wanted.advise(load) })
  Flight { balance: load, verdict, trims, hands_off: released, stabilizer, stall: slowest }
}
