import ./design { Angle, Elevator }
import ./samples { airframe, balanced, coarse_trainer, with_elevator }

fn stabilized(stabilizer_angle: Angle) -> Airframe {
  airframe(with_elevator(coarse_trainer(), Elevator { chord_percent: 25.0, stabilizer_angle }))
}

test "a glider that's left at a speed's setting settles at that speed" {
  frame = stabilized(1.0)
  speed = each(6.0, 9.0, 20.0)
  :set(trimmed) = frame.trim(balanced(660, 350), speed) else panic("it should trim")
  :glides(glide) =
    find(frame, balanced(660, 350), trimmed.attitude.tail) else panic("it should glide")
  expect glide.speed.is_near(speed, 1e-9)
  expect glide.sink_rate().is_near(trimmed.sink_rate(), 1e-9)
}

test "a glider that pushes down is said to dive, even if it's also past a limit" {
  frame = stabilized(10.0)
  expect frame.obstacle(settled(frame, balanced(660, 350), 0.0)) == :below_cl_min(:wing)
  expect find(frame, balanced(660, 350), 0.0) == :dives
}

test "a glider that rears up into a stall has no glide" {
  expect find(stabilized(-4.0), balanced(660, 350), 0.0) == :blocked(:above_cl_max(:wing))
}

test "an elevator that can't move still has its hands-off glide" {
  frame = Airframe { ..stabilized(0.0), travel: design.Travel { min: 0.0, max: 0.0 } }
  expect find(frame, balanced(660, 350), 0.0) is :glides(_)
}
