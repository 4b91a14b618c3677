// The values of a variable for which some limits hold. It's empty if low is above high.
pub data Interval { low: F64, high: F64 }

pub fn Interval.is_empty(self) -> Bool { not (@low <= @high) }

pub fn Interval.intersection(self, other: Interval) -> Interval {
  Interval { low: max(@low, other.low), high: min(@high, other.high) }
}

// Returns where a straight line, given by its values at 0 and at 1, lies between two limits.
pub fn where_between(at_zero: F64, at_one: F64, lowest: F64, highest: F64) -> Interval {
  slope = at_one - at_zero
  if slope == 0.0 {
    reach = if lowest <= at_zero <= highest { F64.infinity() } else { -F64.infinity() }
    return Interval { low: -reach, high: reach }
  }

  first = (lowest - at_zero) / slope
  second = (highest - at_zero) / slope
  Interval { low: min(first, second), high: max(first, second) }
}

expect where_between(1.0, 3.0, -1.0, 5.0) == Interval { low: -1.0, high: 2.0 }
expect where_between(1.0, -1.0, -1.0, 5.0) == Interval { low: -2.0, high: 1.0 }
expect where_between(1.0, 1.0, 0.0, 2.0).high == F64.infinity()
expect where_between(3.0, 3.0, 0.0, 2.0).is_empty()
