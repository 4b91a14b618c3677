import ./design { Angle, Travel }
import ./samples { airframe, coarse_trainer }

fn tail_text(angle: F64, min: Angle, max: Angle) -> Text {
  frame = Airframe { ..airframe(coarse_trainer()), travel: Travel { min, max } }
  write(frame, Attitude { body: 2.0, tail: angle }).tail
}

test tail_text {
  1.7432, -6.0, 4.0               => "1.74"
  1.7432, 1.74, 4.0               => "1.74"
  1.7432, 1.742, 4.0              => "1.743"
  1.7432, 1.7431, 4.0             => "1.7432"
  -0.996, -0.999, 4.0             => "-0.996"
  3.9961, -6.0, 3.999             => "3.996"
  -0.001, -6.0, 4.0               => "0.00"
  0.1 + 0.2, 0.1 + 0.2, 0.1 + 0.2 => "0.30000000000000004"
}
