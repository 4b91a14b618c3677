// Finds the stabilizer's angle that gives the builder's cruise hands off, and the shim that sets
// it.
//
// A stabilizer with its elevator at 0 flies just as an all-moving tail does at the same angle.
import ./airflow
import ./balance { Balance }
import ./design { Design, Refusal, Tail, Travel }
import ./lever
import ./numbers { read_back }
import ./setting { check_speed, cruise_tolerance, flies_speed, speed_tolerance }
import ./trim { Airframe, Trim }

// `frame` is the glider with an all-moving tail. The angle and the chord are its stabilizer's.
pub data Cruise { speed: F64, frame: Airframe, built_angle: F64, root_chord: F64 }

pub type Edge = leading | trailing

// The edge of the stabilizer to raise, and by how many millimeters, as they're printed.
pub type Shim = not_needed | raise(edge: Edge, millimeters: Text)

// The stabilizer's angle, as it's printed, and the shim that sets it.
pub data Stabilizer { angle: Text, shim: Shim }

// Returns none if the design has no cruise speed.
pub fn Cruise.of(glider: Design) -> Cruise? {
  claim if succeeds { identical(result?.speed, glider.tail.elevator?.cruise_speed) }

  // A shim is measured from the design's own stabilizer.
  claim if succeeds and result is some(cruise) {
    identical(glider.tail.elevator?.stabilizer_angle, some(cruise.built_angle))
      and identical(cruise.root_chord, glider.surface(:tail).root_chord)
  }

  // It's the design's own lattice and air, and any angle that a `stabilizer_angle` may have.
  claim if succeeds and result is some(cruise) {
    airflow.is_around(cruise.frame.flow, glider)
      and identical(cruise.frame.air_density, glider.air_density)
      and cruise.frame.control is :all_moving
      and cruise.frame.travel == Travel { min: -45.0, max: 45.0 }
  }

  elevator = try glider.tail.elevator
  speed = try elevator.cruise_speed
  tail = Tail { surface: glider.tail.surface, travel: Travel { min: -45.0, max: 45.0 } }
  frame = Airframe.of(Design { ..glider, tail })
    else fail Refusal { message: "the lattice has no solution for this shape" }
  root_chord = tail.surface.value.root_chord
  Cruise { speed, frame, built_angle: elevator.stabilizer_angle, root_chord }
}

// Left at the angle that's printed, the stabilizer flies the cruise to within 1%.
pub spec fn angle_flies_cruise(cruise: Cruise, balance: Balance, angle_text: Str) -> Bool {
  angle_text.to_float() is some(angle)
    and flies_speed(cruise.frame, balance, angle, cruise.speed, 0.01)
}

// With the shim that's printed, or as it's built if none is, it flies the cruise to within 5%.
pub spec fn shim_flies_cruise(cruise: Cruise, balance: Balance, shim: Shim) -> Bool {
  :raise(edge, text) =
    shim else return flies_speed(cruise.frame, balance, cruise.built_angle, cruise.speed, 0.05)
  millimeters = text.to_float() else return false
  turn = (millimeters / cruise.root_chord).asin().to_degrees()
  angle = if edge is :leading { cruise.built_angle + turn } else { cruise.built_angle - turn }
  flies_speed(cruise.frame, balance, angle, cruise.speed, 0.05)
}

pub fn Cruise.advise(self, balance: Balance) -> Trim<Stabilizer> {
  claim if result is :set(stabilizer) {
    angle_flies_cruise(self, balance, stabilizer.angle)
      and shim_flies_cruise(self, balance, stabilizer.shim)
  }

  claim if result is :refused(obstacle) {
    obstacle is :too_fine or trim.is_ruled_out(@frame, balance, @speed, obstacle)
  }

  exact = match @frame.trim(balance, @speed) {
    :set(glide) => glide.attitude.tail
    :refused(obstacle) => return :refused(obstacle)
  }

  angle = numbers.shortest(exact, 2, text => {
    check_speed(@frame, balance, read_back(text), @speed, cruise_tolerance)
  }) else return :refused(:too_fine)

  shim = @write_shim(balance, read_back(angle)) else return :refused(:too_fine)
  :set(Stabilizer { angle, shim })
}

// Returns the shim for this angle, to one place or as many more as it takes to fly the cruise.
// Returns none if no number of places will do.
fn Cruise.write_shim(self, balance: Balance, angle: F64) -> Shim? {
  claim if result is some(shim) { shim_flies_cruise(self, balance, shim) }

  edge: Edge = if angle > @built_angle { :leading } else { :trailing }
  exact = lever.distance(@root_chord, (angle - @built_angle).abs())
  if exact.round_to(1) == 0.0
      and check_speed(@frame, balance, @built_angle, @speed, speed_tolerance) {
    return :not_needed
  }

  millimeters = try numbers.shortest(exact, 1, text => {
    turn = lever.angle(@root_chord, read_back(text))
    shimmed = if edge is :leading { @built_angle + turn } else { @built_angle - turn }
    check_speed(@frame, balance, shimmed, @speed, speed_tolerance)
  })

  :raise(edge, millimeters)
}
