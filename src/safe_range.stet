// Finds the balance points at which a glider is safe to fly: stable by the builder's margins, and
// able to hold a landing approach within the tail's travel and the sections' lift limits.
import ./balance { Mark, Range, Tenths }
import ./design { Margins }
import ./interval { Interval }
import ./stall
import ./trim { Airframe, Obstacle }

// An approach is flown at this multiple of the stall speed at the smallest margin.
const approach_factor = 1.2

// Why no balance point is safe.
pub type Lack = always_stalled | no_approach(Obstacle) | too_narrow

pub type SafeRange = found(Range) | lacking(Lack)

pub fn find(frame: Airframe, neutral_point: Mark, mean_chord: F64, margins: Margins) -> SafeRange {
  claim if result is :found(range) { range.forward <= range.aft < neutral_point }

  neutral = balance.millimeters(neutral_point)
  stable_enough = Interval {
    low: neutral - mean_chord * margins.max / 100.0,
    high: neutral - mean_chord * margins.min / 100.0,
  }

  onset = stall.onset(frame, stable_enough.high) else return :lacking(:always_stalled)
  approach_lift = onset.lift / (approach_factor * approach_factor)
  safe = stable_enough.intersection(where_trimmable(frame, approach_lift))
  if safe.is_empty() {
    obstacle = frame.obstacle(frame.attitude(stable_enough.high, approach_lift))
    return :lacking(if obstacle is some(cause) { :no_approach(cause) } else { :too_narrow })
  }

  // Both ends are rounded inward, and even the smallest margin keeps one step from neutral.
  forward = Tenths.from_float(safe.low, :ceiling) else panic("it's within a chord of a mark")
  rounded = Tenths.from_float(safe.high, :floor) else panic("it's within a chord of a mark")
  aft = min(rounded, neutral_point - 0.1)
  if forward > aft { return :lacking(:too_narrow) }
  :found(Range { forward, aft })
}

// Returns the balance points at which the glider can be trimmed to this CL. At one CL, both angles
// are linear in the balance point.
fn where_trimmable(frame: Airframe, lift: F64) -> Interval {
  at_zero = frame.attitude(0.0, lift)
  at_one = frame.attitude(1.0, lift)
  var points = interval.where_between(at_zero.tail, at_one.tail, frame.travel.min, frame.travel.max)
  for load in frame.flow.loads {
    points = points.intersection(stall.where_unstalled(load, at_zero, at_one))
  }

  points
}
