import ./design { Angle, Travel }
import ./samples { airframe, balanced, coarse_trainer }

const load = balanced(660, 335)

// Shifts the frame's moment so that it's in trim with the body at 2° and the tail at this angle.
fn trimmed_at(edit frame: Airframe, tail: F64) -> Glide {
  attitude = Attitude { body: 2.0, tail }
  frame.flow.moment.base -= frame.flow.moment_about(load.center()).at(attitude)
  frame.glide_at(load, attitude, frame.flow.lift.at(attitude))
}

fn tail_text(angle: F64, min: Angle, max: Angle) -> Text? {
  var frame = Airframe { ..airframe(coarse_trainer()), travel: Travel { min, max } }
  glide = trimmed_at(edit frame, angle)
  setting = try write(frame, load, glide)
  expect setting.body.cut('.').1?.size == setting.tail.cut('.').1?.size
  setting.tail
}

test tail_text {
  1.7432, -6.0, 4.0               => "1.74"
  1.7432, 1.74, 4.0               => "1.74"
  1.7432, 1.742, 4.0              => "1.743"
  1.7432, 1.7431, 4.0             => "1.7432"
  -0.996, -0.999, 4.0             => "-0.996"
  3.9961, -6.0, 3.999             => "3.996"
  -0.001, -6.0, 4.0               => "0.00"
  0.1 + 0.2, 0.1 + 0.2, 0.1 + 0.2 => "0.30000000000000004"
}

fn throw_for(take frame: Airframe, angle: F64) -> Text? {
  glide = trimmed_at(edit frame, angle)
  write_throw(frame, load, glide.speed, glide.attitude)
}

fn throw_text(chord: F64, angle: Str, min: Angle, max: Angle) -> Text? {
  travel = Travel { min, max }
  frame = Airframe { ..airframe(coarse_trainer()), control: :elevator(chord), travel }
  throw_for(frame, read_back(angle))
}

test throw_text {
  32.5, "2.98", -2.0, 3.0   => "1.7"
  32.5, "2.98", -2.0, 2.99  => "1.69"
  32.5, "2.98", -2.0, 2.98  => "1.689589"
  32.5, "-2.98", -2.99, 0.0 => "-1.69"
  32.5, "-0.02", -2.0, 0.0  => "0.0"
  32.5, "0.00", 0.0, 0.0    => "0.0"
  40.0, "30.00", 0.0, 30.0  => "20.0"
}

test "a throw isn't rounded to one that stalls the tail" {
  var glider = samples.with_elevator(coarse_trainer(), design.Elevator { chord_percent: 25.0 })
  expect throw_for(airframe(glider), 2.98) == "1.7"

  tail_loads = airframe(glider).flow.loads.filter(strip => strip.part is :tail)
  lifts = tail_loads.map(strip => strip.cl.at(Attitude { body: 2.0, tail: 2.99 }))
  glider.surface(:tail).section.cl_max = lifts.max_by(cl => cl) else panic("it has strips")
  expect throw_for(airframe(glider), 2.98) == "1.69"
}

test "no setting is given if the margin is so slight that no float would fly the speed" {
  var frame = airframe(coarse_trainer())
  frame.flow.moment.per_body = -(370.0 + 1e-13) * frame.flow.lift.per_body
  expect frame.trim(balanced(660, 370), 7.0) is :set(_)
  expect advise(frame, balanced(660, 370), 7.0) == :refused(:too_fine)
}
