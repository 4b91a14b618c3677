// What a hinged trailing edge does to its section, by thin-airfoil theory.
import math { pi }
import ./design { ChordPercent }

// How far the zero-lift angle, in radians, and the cm fall for each radian of trailing edge down.
pub data Flap { zero_lift_drop: F64, cm_drop: F64 }

pub fn Flap.of(chord_percent: ChordPercent) -> Flap {
  // The theory places the hinge by an angle, from 0 at the leading edge to π at the trailing edge.
  hinge = (2.0 * chord_percent / 100.0 - 1.0).acos()
  Flap {
    zero_lift_drop: 1.0 - (hinge - hinge.sin()) / pi,
    cm_drop: hinge.sin() * (1.0 - hinge.cos()) / 2.0,
  }
}

expect Flap.of(100.0) == Flap { zero_lift_drop: 1.0, cm_drop: 0.0 }
expect Flap.of(25.0).zero_lift_drop.is_near(0.6090, 0.0001)
expect Flap.of(25.0).cm_drop.is_near(0.6495, 0.0001)
