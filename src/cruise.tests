import ./design { Elevator, Speed }
import ./hands_off
import ./samples { balanced, coarse_trainer, with_elevator }
import ./stall

fn cruise_at(speed: Speed) -> Cruise {
  elevator = Elevator { chord_percent: 25.0, cruise_speed: speed }
  Cruise.of(with_elevator(coarse_trainer(), elevator, 0.0, 0.0)) else panic("it has a speed")
}

test "a cruise isn't rounded into a stall or a dive, however near it is to one" {
  load = balanced(660, each(335, 340, 345, 350, 355, 360))
  frame = cruise_at(7.0).frame
  onset = stall.onset(frame, load.center()) else panic("it flies")
  speed = frame.glide_with_lift(load, each(1e-4, onset.lift - 1e-7)).speed

  :set(Stabilizer { angle, .. }) = cruise_at(speed).advise(load) else panic("it should cruise")
  :glides(glide) = hands_off.find(frame, load, read_back(angle)) else panic("it should glide")
  expect glide.speed.is_near(speed, 0.01 * speed)
}

test "a cruise beyond the stall or a dive gets the reason" {
  expect cruise_at(4.0).advise(balanced(660, 350)) == :refused(:above_cl_max(:wing))
  expect cruise_at(340.0).advise(balanced(660, 350)) == :refused(:faster_than_dive)
}

test "no angle is given if the margin is so slight that no float would hold the speed" {
  var cruise = cruise_at(7.0)
  cruise.frame.flow.moment.per_body = -(370.0 + 1e-13) * cruise.frame.flow.lift.per_body
  expect cruise.advise(balanced(660, 370)) == :refused(:too_fine)
}

// Returns the shim that would be `exact` millimeters, on the trainer that balances at x.
fn shim_of(exact: F64, x: Int) -> Shim? {
  var cruise = cruise_at(10.0)
  :set(Stabilizer { angle: text, .. }) =
    cruise.advise(balanced(660, x)) else panic("it should cruise")
  cruise.built_angle = read_back(text) - (exact / cruise.root_chord).asin().to_degrees()
  cruise.write_shim(balanced(660, x), read_back(text))
}

// At 372 mm the glider is barely stable, so the stabilizer as built doesn't fly the cruise.
test shim_of {
  0.0501, 340  => :raise(:leading, "0.1")
  0.049, 340   => :not_needed
  -0.049, 340  => :not_needed
  -0.0501, 340 => :raise(:trailing, "0.1")
  0.04, 372    => :raise(:leading, "0.04")
  -0.04, 372   => :raise(:trailing, "0.04")
  0.0, 372     => :not_needed
}
