import format
import ./design { Angle, Section, Surface, Travel }
import ./samples { airframe, coarse_trainer }

fn range_of(frame: Airframe, margins: Margins = Margins {}) -> SafeRange {
  find(frame, 370.0, 200.0, margins)
}

fn with_travel(min: Angle, max: Angle) -> Airframe {
  Airframe { ..airframe(coarse_trainer()), travel: Travel { min, max } }
}

// What stops a landing approach, this far behind a mark.
fn approach_obstacle(frame: Airframe, mark: Mark, offset: F64) -> Obstacle? {
  onset = stall.onset(frame, 360.0) else panic("it should fly")
  frame.obstacle(frame.attitude(balance.millimeters(mark) + offset, onset.lift / 1.44))
}

test "with travel to spare, the margins set the range" {
  expect range_of(with_travel(-20.0, 20.0)) == :found(Range { forward: 330.0, aft: 360.0 })
}

test "a short travel cuts the range just where an approach can't be held" {
  frame = with_travel(-0.5, 0.5)
  :found(range) = range_of(frame) else panic("some of the range should be left")
  expect 330.0 < range.forward and range.aft < 360.0
  expect approach_obstacle(frame, range.forward, 0.0) is none
  expect approach_obstacle(frame, range.aft, 0.0) is none
  expect approach_obstacle(frame, range.forward, -0.1) == :out_of_travel
  expect approach_obstacle(frame, range.aft, 0.1) == :out_of_travel
}

test "a tail that stalls sets the forward limit" {
  var glider = coarse_trainer()
  section = Section { cl_max: 0.7, cl_min: -0.15 }
  glider.tail.surface = format.Flat(Surface { ..glider.tail.surface.value, section })
  frame = airframe(glider)
  :found(range) = range_of(frame, Margins { max: 40.0 }) else panic("some should be left")
  expect approach_obstacle(frame, range.forward, 0.0) is none
  expect approach_obstacle(frame, range.forward, -0.1) == :below_cl_min(:tail)
}

test "a tail that can't hold an approach leaves no range" {
  expect range_of(with_travel(10.0, 20.0)) == :lacking(:no_approach(:out_of_travel))
}

test "the tightest margins never reach the neutral point" {
  frame = with_travel(-20.0, 20.0)
  expect range_of(frame, Margins { min: 1e-300, max: 1.0 })
    == :found(Range { forward: 368.0, aft: 369.9 })
  expect range_of(frame, Margins { min: 5.01, max: 5.02 }) == :lacking(:too_narrow)
}
