import ./samples { trainer, trainer_with }

fn refusal(piece: Str, replacement: Str) -> Text {
  _ = parse(trainer_with(piece, replacement)) catch e { return e.message }
  "accepted"
}

test "what a design leaves out has a default" {
  glider = trainer()
  expect glider.surface(:wing).panels[0].twist == 0.0
  expect glider.static_margin == Margins { min: 5.0, max: 20.0 }
  expect glider.air_density == 1.225
  expect parse(trainer_with(`"extra_drag_area": 1500,`, "")).extra_drag_area == 0.0
  expect parse(trainer_with(`, "cd": 0.014`, "")).surface(:tail).section.cd == 0.015
}

test "a number out of range is refused by its path" {
  expect refusal(`"root_chord": 230`, `"root_chord": -230`)
    == `"wing.root_chord": must be 0.1 to 100000 mm`
  expect refusal(`"grams": 310`, `"grams": 0`)
    == `"masses[0].grams": must be above 0, and at most 1000000`
  expect refusal(`[4,`, `[0,`) == `"speeds[0]": must be 0.01 to 340 m/s`
  expect refusal(`"cl_min": -0.7`, `"cl_min": 0.7`) == `"tail.section.cl_min": must be -5 to 0`
  expect refusal(`"z": 40`, `"z": "NaN"`).starts_with(`"wing.z"`)
}

test "numbers that contradict each other are refused" {
  expect refusal(`"min": -6`, `"min": 6`) == `"tail.travel": min is above max`
  expect refusal(`"z": 40`, `"strips": 1`) == `"wing": needs at least as many strips as panels`
  expect refusal(`"speeds"`, `"static_margin": {"min": 0}, "speeds"`)
    == `"static_margin": needs 0 < min < max <= 100`
}

test "a misspelled field is refused, and not left at its default" {
  expect refusal(`"twist"`, `"twsit"`).ends_with("twsit isn't allowed here. Did you mean twist?")
}

fn piece_refusal(grams: Str) -> Text {
  refusal(`"speeds"`, "\"nose_weight_piece\": {grams}, \"speeds\"")
}

test "a piece of nose weight is limited like any mass, and null leaves it out" {
  expect piece_refusal(each("0.001", "7", "1000000")) == "accepted"
  expect parse(trainer_with(`"speeds"`, `"nose_weight_piece": null, "speeds"`)) == trainer()

  faulty = each("0", "-7", "1000000.001", "7.0001", "1e400", `"seven"`, "true", "[7]", `{}`)
  expect piece_refusal(faulty).starts_with(`"nose_weight_piece": `)
  expect piece_refusal(faulty).cut(':').1
    == refusal(`"grams": 310`, "\"grams\": {faulty}").cut(':').1
}

fn elevator_refusal(fields: Str, min: F64, max: F64) -> Text {
  refusal(`"min": -6, "max": 4`, "\"min\": {min}, \"max\": {max} }, \"elevator\": \{ {fields}")
}

test elevator_refusal {
  `"chord_percent": 5`, 0.0, 9.0       => "accepted"
  `"chord_percent": 100`, -9.0, 0.0    => "accepted"
  `"chord_percent": 4.99`, -9.0, 9.0   => `"tail.elevator.chord_percent": must be 5 to 100`
  `"chord_percent": 100.01`, -9.0, 9.0 => `"tail.elevator.chord_percent": must be 5 to 100`
  `"cruise_speed": 7`, -9.0, 9.0       => `"tail.elevator.chord_percent": is needed`
  `"chord_percent": 25`, 0.01, 9.0     => `"tail": with an elevator, tail.travel must include 0`
  `"chord_percent": 25`, -9.0, -0.01   => `"tail": with an elevator, tail.travel must include 0`
}

test "a stabilizer's angle and a cruise are limited like any angle and speed" {
  expect elevator_refusal(`"chord_percent": 25, "stabilizer_angle": -45.1`, -9.0, 9.0)
    == `"tail.elevator.stabilizer_angle": must be -45 to 45 degrees`
  expect elevator_refusal(`"chord_percent": 25, "cruise_speed": 0`, -9.0, 9.0)
    == `"tail.elevator.cruise_speed": must be 0.01 to 340 m/s`
}
