import ./design { Design, Section, Surface, Travel }
import ./samples { airframe, balanced, coarse_trainer, rectangle, tapered }

fn with_wing(wing: Surface) -> Design {
  var glider = coarse_trainer()
  glider.surface(:wing) = Surface { ..wing, x: 260.0, rows: 2 }
  glider
}

fn first_to_stall(glider: Design) -> StripLoad {
  frame = airframe(glider)
  found = onset(frame, frame.flow.neutral_point() - 20.0) else panic("it should fly")
  found.load
}

test "trim settings end at the stall speed" {
  frame = Airframe { ..airframe(coarse_trainer()), travel: Travel { min: -45.0, max: 45.0 } }
  load = balanced(660, each(300, 340, 370))
  found = onset(frame, load.center()) else panic("it should fly")
  speed = frame.glide_with_lift(load, found.lift).speed
  expect frame.trim(load, speed * 1.00001) is :set(_)
  expect frame.trim(load, speed * 0.99999) == :refused(:above_cl_max(:wing))
}

test "a rectangular wing stalls at its root" {
  load = first_to_stall(with_wing(rectangle(1000.0, 200.0)))
  expect (load.part, load.strip.inner.along) == (:wing, 0.0)
}

test "a sharply tapered wing stalls near its tip, until it's given washout" {
  var wing = tapered(1000.0, 300.0, 75.0, 56.0)
  expect 700.0 < first_to_stall(with_wing(wing)).strip.middle.along < 850.0

  wing.panels[0].twist = -10.0
  expect first_to_stall(with_wing(wing)).strip.middle.along < 500.0
}

test "a canard stalls before its wing" {
  var glider = coarse_trainer()
  glider.surface(:tail).x = -300.0
  expect first_to_stall(glider).part == :tail
}

test "a wing whose tip is past one limit until its root is past the other never flies" {
  var wing = Surface { ..rectangle(1000.0, 200.0), section: Section { cl_max: 0.5, cl_min: -0.1 } }
  wing.panels[0].twist = -30.0
  expect onset(airframe(with_wing(wing)), 340.0) is none
}

test "a wing that's only unstalled while the glider pushes down never flies" {
  var wing = Surface { ..rectangle(1000.0, 200.0), section: Section { cl_max: 0.05, cl_min: -5.0 } }
  wing.panels[0].twist = 10.0
  frame = airframe(with_wing(wing))
  expect frame.obstacle(frame.attitude(340.0, -0.5)) is none | some(:out_of_travel)
  expect onset(frame, 340.0) is none
}
