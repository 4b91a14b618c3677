// Finds where a stall begins, as a glider in trim flies ever slower.
import ./airflow { Attitude, StripLoad }
import ./interval { Interval }
import ./trim { Airframe }

// `load` is the first strip to reach a limit of its section, when the glider's CL is `lift`.
pub data Onset { lift: F64, load: StripLoad }

// Returns none if some strip is past its limits at every speed. The tail's travel plays no part.
pub fn onset(frame: Airframe, center: F64) -> Onset? {
  // In trim, both angles are linear in the glider's CL, and so each strip's cl is too.
  at_zero = frame.attitude(center, 0.0)
  at_one = frame.attitude(center, 1.0)
  lifts = frame.flow.loads.map(load => where_unstalled(load, at_zero, at_one))
  first = try lifts.find_min_by(allowed => allowed.high)
  lift = lifts[first].high
  if lift <= 0.0 or lifts.any(allowed => allowed.low > lift) { return none }
  Onset { lift, load: frame.flow.loads[first] }
}

// Returns where a strip is within its limits, on the line through two attitudes.
pub fn where_unstalled(load: StripLoad, at_zero: Attitude, at_one: Attitude) -> Interval {
  section = load.section
  interval.where_between(load.cl.at(at_zero), load.cl.at(at_one), section.cl_min, section.cl_max)
}
