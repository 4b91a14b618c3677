// Works out all that the report says about a design.
import ./balance { Balance, Mark }
import ./design { Design, Refusal, Speed }
import ./planform { Planform }
import ./trim { Airframe, Trim }

pub type Verdict = unstable | stable

pub data SpeedTrim { speed: F64, trim: Trim }

// How the glider flies with one set of masses. An unstable one has no trims.
pub data Flight { balance: Balance, verdict: Verdict, trims: List<SpeedTrim> }

pub data Analysis {
  wing: Planform,
  tail: Planform,
  frame: Airframe,
  neutral_point: Mark,
  as_built: Flight,
}

pub fn analyze(glider: Design) -> Analysis {
  claim if succeeds {
    (result.as_built.verdict is :unstable) == balance.tips_back(glider.masses, result.neutral_point)
  }

  wing = Planform.of(glider.wing.surface.value)
  tail = Planform.of(glider.tail.surface.value)
  if not wing.is_ahead_of(tail) and not tail.is_ahead_of(wing) {
    fail Refusal { message: "the wing and the tail overlap, as seen from above" }
  }

  built = Balance.of(glider.masses)
    else fail Refusal { message: "the masses come to more than 1000000 g" }
  frame = Airframe.of(glider) else fail unsolvable()
  neutral_point = balance.mark_ahead_of(frame.flow.neutral_point()) else fail unsolvable()
  as_built = fly(frame, neutral_point, built, glider.speeds)
  Analysis { wing, tail, frame, neutral_point, as_built }
}

fn fly(frame: Airframe, neutral_point: Mark, load: Balance, speeds: [Speed]) -> Flight {
  if not load.is_stable(neutral_point) {
    return Flight { balance: load, verdict: :unstable, trims: [] }
  }

  trims = speeds.map(speed => SpeedTrim { speed, trim: frame.trim(load, speed) })
  Flight { balance: load, verdict: :stable, trims }
}

fn unsolvable() -> Refusal {
  Refusal { message: "the lattice has no solution for this shape" }
}
