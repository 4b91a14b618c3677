import ./design { Angle, Travel }
import ./samples { airframe, coarse_trainer }

fn tail_text(angle: F64, min: Angle, max: Angle) -> Text {
  frame = Airframe { ..airframe(coarse_trainer()), travel: Travel { min, max } }
  write(frame, Attitude { body: 2.0, tail: angle }).tail
}

test tail_text {
  1.7432, -6.0, 4.0               => "1.74"
  1.7432, 1.74, 4.0               => "1.74"
  1.7432, 1.742, 4.0              => "1.743"
  1.7432, 1.7431, 4.0             => "1.7432"
  -0.996, -0.999, 4.0             => "-0.996"
  3.9961, -6.0, 3.999             => "3.996"
  -0.001, -6.0, 4.0               => "0.00"
  0.1 + 0.2, 0.1 + 0.2, 0.1 + 0.2 => "0.30000000000000004"
}

fn throw_text(chord: F64, angle: Str, min: Angle, max: Angle) -> Text? {
  travel = Travel { min, max }
  frame = Airframe { ..airframe(coarse_trainer()), control: :elevator(chord), travel }
  Setting { body: "2.00", tail: angle }.throw(frame)
}

test throw_text {
  32.5, "2.98", -2.0, 3.0   => "1.7"
  32.5, "2.98", -2.0, 2.99  => "1.69"
  32.5, "2.98", -2.0, 2.98  => "1.689589"
  32.5, "-2.98", -2.99, 0.0 => "-1.69"
  32.5, "-0.02", -2.0, 0.0  => "0.0"
  32.5, "0.00", 0.0, 0.0    => "0.0"
  40.0, "30.00", 0.0, 30.0  => "20.0"
}

test "a throw isn't rounded to one that stalls the tail" {
  var glider = samples.with_elevator(coarse_trainer(), design.Elevator { chord_percent: 25.0 })
  angles = Setting { body: "2.00", tail: "2.98" }
  expect angles.throw(airframe(glider)) == "1.7"

  tail_loads = airframe(glider).flow.loads.filter(load => load.part is :tail)
  lifts = tail_loads.map(load => load.cl.at(Attitude { body: 2.0, tail: 2.99 }))
  glider.tail.surface.value.section.cl_max = lifts.max_by(cl => cl) else panic("it has strips")
  expect angles.throw(airframe(glider)) == "1.69"
}
