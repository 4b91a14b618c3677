import ./design { Angle, Design, Elevator }
import ./main { report_for }
import ./reading { as_built_in }
import ./samples { airframe, balanced, coarse_trainer, quarter_chord, trainer_at, with_elevator }

fn stabilized(stabilizer_angle: Angle) -> Airframe {
  airframe(with_elevator(coarse_trainer(), Elevator { chord_percent: 25.0, stabilizer_angle }))
}

test "a glider that's left at a speed's setting settles at that speed" {
  frame = stabilized(1.0)
  speed = each(6.0, 9.0, 20.0)
  :set(trimmed) = frame.trim(balanced(660, 350), speed) else panic("it should trim")
  :glides(glide) =
    find(frame, balanced(660, 350), trimmed.attitude.tail) else panic("it should glide")
  expect glide.speed.is_near(speed, 1e-9)
  expect glide.sink_rate().is_near(trimmed.sink_rate(), 1e-9)
}

test "a glider that pushes down is said to dive, even if it's also past a limit" {
  frame = stabilized(10.0)
  expect frame.obstacle(settled(frame, balanced(660, 350), 0.0)) == :below_cl_min(:wing)
  expect find(frame, balanced(660, 350), 0.0) == :dives
}

test "a glider that rears up into a stall has no glide" {
  expect find(stabilized(-4.0), balanced(660, 350), 0.0) == :blocked(:above_cl_max(:wing))
}

test "an elevator that can't move still has its hands-off glide" {
  frame = Airframe { ..stabilized(0.0), travel: design.Travel { min: 0.0, max: 0.0 } }
  expect find(frame, balanced(660, 350), 0.0) is :glides(_)
}

// Returns the paragraphs that stand between the trim tables and their stalls.
pub fn hands_off_of(glider: Design) -> Text {
  parts = report_for(glider).split_text("\n\n").map(part => Text(part))
  var between = List<Text>()
  for i, part in parts {
    if part.starts_with("Speed m/s") and not parts[i + 1].starts_with("Stall begins") {
      expect parts[i + 2].starts_with("Stall begins")
      between.push(parts[i + 1])
    }
  }

  between.join("\n")
}

test "each trim table is followed by a hands-off glide, but only if there's an elevator" {
  expect hands_off_of(samples.example("v-tail")) == ""
  glider = with_elevator(samples.example("v-tail"), Elevator { chord_percent: 30.0 }, -12.0, 12.0)
  expect hands_off_of(glider) == """
    No hands-off glide: wing past its cl_max.
    Hands-off glide: 14.56 m/s, sinking 1.13 m/s.
    """
}

test "an unstable glider gets no hands-off glide until its nose weight is in" {
  glider = with_elevator(trainer_at(380), quarter_chord, -2.0, 2.99)
  expect as_built_in(report_for(glider)).ends_with("Don't fly it like this.\n\n")
  expect hands_off_of(glider) == "Hands-off glide: 6.16 m/s, sinking 0.33 m/s."
}
