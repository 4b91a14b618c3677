// Finds the balance points at which a glider is safe to fly: stable by the builder's margins, and
// able to hold a landing approach within the limits on a trim setting.
import ./balance { Mark, Range, hair }
import ./design { Margins }
import ./interval { Interval }
import ./stall
import ./trim { Airframe, Obstacle, steepest_body }

// An approach is flown at this multiple of the stall speed at the smallest margin.
const approach_factor = 1.2

// Why no balance point is safe. The stall and the obstacle are those at the smallest margin.
pub type Lack = always_stalled | no_approach(Obstacle) | too_narrow

pub type SafeRange = found(Range) | lacking(Lack)

// Every point of the range has a static margin that the builder accepts.
pub spec fn keeps_margins(range: Range, neutral_point: Mark, chord: F64, margins: Margins) -> Bool {
  neutral = balance.millimeters(neutral_point)
  neutral - chord * margins.max / 100.0 <= balance.millimeters(range.forward) + hair
    and balance.millimeters(range.aft) - hair <= neutral - chord * margins.min / 100.0
}

pub fn find(frame: Airframe, neutral_point: Mark, mean_chord: F64, margins: Margins) -> SafeRange {
  claim if result is :found(range) { range.forward <= range.aft < neutral_point }
  claim if result is :found(range) { keeps_margins(range, neutral_point, mean_chord, margins) }

  neutral = balance.millimeters(neutral_point)
  stable_enough = Interval {
    low: neutral - mean_chord * margins.max / 100.0,
    high: neutral - mean_chord * margins.min / 100.0,
  }

  onset = stall.onset(frame, stable_enough.high) else return :lacking(:always_stalled)
  approach_lift = onset.lift / (approach_factor * approach_factor)
  safe = stable_enough.intersection(where_trimmable(frame, approach_lift))
  if safe.is_empty() {
    obstacle = frame.obstacle(frame.attitude(stable_enough.high, approach_lift))
    return :lacking(if obstacle is some(cause) { :no_approach(cause) } else { :too_narrow })
  }

  // Both ends are rounded inward, and even the smallest margin keeps one step from neutral.
  forward = balance.round_aft(safe.low) else panic("it's within a chord of a mark")
  rounded = balance.round_forward(safe.high) else panic("it's within a chord of a mark")
  aft = min(rounded, neutral_point - 0.1)
  if forward > aft { return :lacking(:too_narrow) }

  prove balance.millimeters(aft) - hair <= balance.millimeters(rounded) - hair
  :found(Range { forward, aft })
}

// Returns the balance points at which the glider can be trimmed to this CL. At one CL, both angles
// are linear in the balance point.
fn where_trimmable(frame: Airframe, lift: F64) -> Interval {
  at_zero = frame.attitude(0.0, lift)
  at_one = frame.attitude(1.0, lift)
  reached = interval.where_between(at_zero.tail, at_one.tail, frame.travel.min, frame.travel.max)
  shallow = interval.where_between(at_zero.body, at_one.body, -steepest_body, steepest_body)
  var points = reached.intersection(shallow)
  for load in frame.flow.loads {
    points = points.intersection(stall.where_unstalled(load, at_zero, at_one))
  }

  points
}
