import ./analysis
import ./design { Elevator, Speed }
import ./gliders { for_many_elevators }
import ./hands_off { hands_off_of }
import ./main { report_for }
import ./numbers { fixed }
import ./reading { advice_in, as_built_in, number, number_after, trim_rows, unrefined_report }
import ./samples { balanced, coarse_trainer, hinged_canard, quarter_chord, trainer, trainer_at }
import ./samples { with_elevator }
import ./setting { fewest_places, rounded, shim_flies }
import ./stall

fn cruise_at(speed: Speed) -> Cruise {
  elevator = Elevator { chord_percent: 25.0, cruise_speed: speed }
  Cruise.of(with_elevator(coarse_trainer(), elevator, 0.0, 0.0)) else panic("it has a speed")
}

test "a cruise isn't rounded into a stall or a dive, however near it is to one" {
  load = balanced(660, each(335, 340, 345, 350, 355, 360))
  frame = cruise_at(7.0).frame
  onset = stall.onset(frame, load.center()) else panic("it flies")
  speed = frame.glide_with_lift(load, each(1e-4, onset.lift - 1e-7)).speed

  :set(Stabilizer { angle, .. }) = cruise_at(speed).advise(load) else panic("it should cruise")
  :glides(glide) = hands_off.find(frame, load, read_back(angle)) else panic("it should glide")
  expect glide.speed.is_near(speed, 0.01 * speed)
}

test "a cruise beyond the stall or a dive gets the reason" {
  expect cruise_at(4.0).advise(balanced(660, 350)) == :refused(:above_cl_max(:wing))
  expect cruise_at(340.0).advise(balanced(660, 350)) == :refused(:faster_than_dive)
}

test "no angle is given if the margin is so slight that no float would hold the speed" {
  var cruise = cruise_at(7.0)
  cruise.frame.flow.moment.per_body = -(370.0 + 1e-13) * cruise.frame.flow.lift.per_body
  expect cruise.advise(balanced(660, 370)) == :refused(:too_fine)
}

// Returns the shim that would be `exact` millimeters, on the trainer that balances at x.
fn shim_of(exact: F64, x: Int) -> Shim? {
  var cruise = cruise_at(10.0)
  :set(Stabilizer { angle: text, .. }) =
    cruise.advise(balanced(660, x)) else panic("it should cruise")
  cruise.built_angle = read_back(text) - (exact / cruise.root_chord).asin().to_degrees()
  cruise.write_shim(balanced(660, x), read_back(text))
}

// At 372 mm the glider is barely stable, so the stabilizer as built doesn't fly the cruise.
test shim_of {
  0.0501, 340  => :raise(:leading, "0.1")
  0.049, 340   => :not_needed
  -0.049, 340  => :not_needed
  -0.0501, 340 => :raise(:trailing, "0.1")
  0.04, 372    => :raise(:leading, "0.04")
  -0.04, 372   => :raise(:trailing, "0.04")
  0.0, 372     => :not_needed
}

test "the trainer with an elevator gets the report that README.md shows" {
  glider = samples.example("elevator")
  expect advice_in(report_for(glider)).contains("""
         6.00    4.54       -0.88      -0.5  0.772      0.32         18.6
         7.00    2.25        0.33       0.2  0.567      0.40         17.5
    """)
  expect hands_off_of(glider) == """
    No hands-off glide: wing past its cl_max.
    To cruise at 7.00 m/s, set the stabilizer at 1.97°, by raising its leading edge about 4.5 mm.
    Hands-off glide: 6.68 m/s, sinking 0.37 m/s.
    To cruise at 7.00 m/s, set the stabilizer at 0.21°, by raising its leading edge about 0.5 mm.
    """
}

test "a stabilizer that's set too high dives, narrows the safe range, and is shimmed at the back" {
  elevator = Elevator { ..quarter_chord, stabilizer_angle: 2.5, cruise_speed: 6.0 }
  glider = with_elevator(trainer(), elevator, -6.0, 6.0)
  expect as_built_in(report_for(glider)).contains("Safe balance range: x = 339.8 to 362.6 mm")
  expect advice_in(report_for(glider)).starts_with("add 35.7 g at x = 35 mm.")
  expect hands_off_of(glider) == """
    No hands-off glide: it dives.
    To cruise at 6.00 m/s, set the stabilizer at 1.84°, by raising its trailing edge about 1.5 mm.
    No hands-off glide: it dives.
    To cruise at 6.00 m/s, set the stabilizer at -0.06°, by raising its trailing edge about 5.8 mm.
    """
}

test "a canard that glides hands off still gets no angle for a cruise below its stall" {
  elevator = Elevator { chord_percent: 30.0, stabilizer_angle: 1.0, cruise_speed: 2.5 }
  expect hands_off_of(with_elevator(samples.example("canard"), elevator, -10.0, 10.0)) == """
    No hands-off glide: wing past its cl_max.
    No stabilizer angle cruises at 2.50 m/s: wing past its cl_max.
    Hands-off glide: 4.15 m/s, sinking 0.56 m/s.
    No stabilizer angle cruises at 2.50 m/s: wing past its cl_max.
    """
}

test "a barely stable glider's angle has more places, and a shim of 0.0 mm is left out" {
  elevator = Elevator { ..quarter_chord, stabilizer_angle: 1.3, cruise_speed: 10.0 }
  expect hands_off_of(with_elevator(trainer_at(372.8), elevator)) == """
    No hands-off glide: wing past its cl_max.
    To cruise at 10.00 m/s, set the stabilizer at 2.3303°, by raising its leading edge about 2.34 mm.
    Hands-off glide: 10.07 m/s, sinking 0.88 m/s.
    To cruise at 10.00 m/s, set the stabilizer at 1.29°.
    """
}

test "a shim isn't rounded to one that glides at another speed" {
  expect hands_off_of(hinged_canard(0.0, 4.0))
    .ends_with("set the stabilizer at 0.47°, by raising its leading edge about 0.34 mm.")
}

test "a cruise gets an all-moving tail's answer, and a glider that's rebuilt to it glides within 1%" {
  var given = 0, longer = 0, refused = 0
  for_many_elevators((glider, elevator) => {
    text = as_built_in(unrefined_report(glider))
    speed = elevator.cruise_speed else panic("each has one")
    tail = Tail { surface: glider.tail.surface, travel: Travel { min: -45.0, max: 45.0 } }
    all_moving = Design { ..glider, tail, speeds: [speed] }
    [row] = trim_rows(as_built_in(unrefined_report(all_moving))) else {
      expect text.contains("UNSTABLE")
        and not text.contains("cruise")
        and not text.contains("glide")
      return
    }

    if row[1] == "-" {
      expect text.contains("\nNo stabilizer angle cruises at {row[0]} m/s: {row[8..].join(" ")}.\n")
      refused += 1
      return
    }

    advice = text.cut_text("\nTo cruise at {row[0]} m/s, set the stabilizer at ").1
      else panic("it should cruise")
    angle = number(advice.cut_text("°").0)
    expect angle.is_near(number(row[2]), 0.00501)
    shim = tail.surface.value.root_chord * (angle - elevator.stabilizer_angle).to_radians().sin()
    load = Balance.of(glider.masses) else panic("it's light enough")
    fewest = fewest_places(1, tried => shim_flies(glider, load, rounded(shim, tried)))
    edge = if shim > 0.0 { "leading" } else { "trailing" }
    digits = fixed(shim.abs(), fewest)
    ending = if digits == "0.0" { "°." } else { "°, by raising its {edge} edge about {digits} mm." }
    expect advice.lines()[0].ends_with(ending)

    rebuilt = samples.with_elevator(glider, design.Elevator { ..elevator, stabilizer_angle: angle })
    some(:glides(glide)) =
      analysis.analyze(rebuilt).as_built.hands_off else panic("it should glide")
    expect glide.speed.is_near(speed, 0.01 * speed)
    expect glide.speed
      <= number_after(as_built_in(unrefined_report(rebuilt)), "Hands-off glide: ")
      < glide.speed + 0.01
    given += 1
    if angle != angle.round_to(2) { longer += 1 }
  })

  expect given > 50 and longer > 10 and refused > 50
}
