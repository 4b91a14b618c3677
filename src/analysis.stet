// Works out all that the report says about a design.
import ./airflow { StripLoad }
import ./balance { Balance, Mark }
import ./design { Design, Refusal, Speed }
import ./planform { Planform }
import ./safe_range { SafeRange }
import ./stall
import ./trim { Airframe, Glide, Trim }

pub type Verdict = unstable | tail_heavy | safe | nose_heavy | no_safe_range

pub data SpeedTrim { speed: F64, trim: Trim }

// The slowest glide that the sections allow, and the strip that sets it.
pub data Stall { glide: Glide, load: StripLoad }

// How the glider flies with one set of masses. An unstable one has no trims and no stall.
pub data Flight { balance: Balance, verdict: Verdict, trims: List<SpeedTrim>, stall: Stall? }

pub data Analysis {
  wing: Planform,
  tail: Planform,
  frame: Airframe,
  neutral_point: Mark,
  safe: SafeRange,
  as_built: Flight,
}

pub fn analyze(glider: Design) -> Analysis {
  claim if succeeds {
    (result.as_built.verdict is :unstable) == balance.tips_back(glider.masses, result.neutral_point)
  }

  wing = Planform.of(glider.wing.surface.value)
  tail = Planform.of(glider.tail.surface.value)
  if not wing.is_ahead_of(tail) and not tail.is_ahead_of(wing) {
    fail Refusal { message: "the wing and the tail overlap, as seen from above" }
  }

  built = Balance.of(glider.masses)
    else fail Refusal { message: "the masses come to more than 1000000 g" }
  frame = Airframe.of(glider)
    else fail Refusal { message: "the lattice has no solution for this shape" }
  neutral_point = balance.mark_ahead_of(frame.flow.neutral_point())
    else fail Refusal { message: "the neutral point is more than 100000 mm from the datum" }
  safe = safe_range.find(frame, neutral_point, wing.mean_chord(), glider.static_margin)
  as_built = fly(frame, built, judge(built, neutral_point, safe), glider.speeds)
  Analysis { wing, tail, frame, neutral_point, safe, as_built }
}

fn judge(load: Balance, neutral_point: Mark, safe: SafeRange) -> Verdict {
  // At the neutral point itself nothing brings the nose back, so that isn't stable either.
  if not load.is_ahead_of(neutral_point) { return :unstable }
  :found(range) = safe else return :no_safe_range
  if load.is_behind(range.aft) { return :tail_heavy }
  if load.is_ahead_of(range.forward) { :nose_heavy } else { :safe }
}

fn fly(frame: Airframe, load: Balance, verdict: Verdict, speeds: [Speed]) -> Flight {
  if verdict is :unstable {
    return Flight { balance: load, verdict, trims: [], stall: none }
  }

  trims = speeds.map(speed => SpeedTrim { speed, trim: frame.trim(load, speed) })
  slowest = stall.onset(frame, load.center()).map(onset => {
    Stall { glide: frame.glide_with_lift(load, onset.lift), load: onset.load }
  })

  Flight { balance: load, verdict, trims, stall: slowest }
}
