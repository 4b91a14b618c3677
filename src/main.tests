// These tests run the real main on a simulated machine.
import json
import server/scenarios { CommandResult, read_file, run_command, write_file }
import ./design { Design, Elevator, Mass, Position }
import ./reading { advice_in, as_built_in, number_after, trim_rows, under_advice }
import ./samples { lone_mass, trainer, trainer_at, trainer_text, trainer_with, with_elevator }

// Returns the report that the command prints for a design.
pub fn report_for(glider: Design) -> Text { report_on(json.encode(glider)) }

pub fn with_tool(scene: fn()) {
  scenarios.run(main, autostart: false, files: [("trainer.json", trainer_text())], scene)
}

test "the trainer gets the report that README.md shows" with scenarios {
  with_tool(() => {
    outcome = run_command("trainer.json")
    expect outcome.exit_code == 0
    expect outcome.stdout.starts_with("Two-meter trainer\n")
    lines = outcome.stdout.lines()
    expect lines.has("Safe balance range: x = 331.4 to 362.6 mm, static margin 20.0% to 5.0%")
    expect lines.has("As built: 660 g, balancing at x = 368.3 mm, static margin 2.3%")
    expect outcome.stdout.contains(
      "add 45.1 g at x = 35 mm. The least that reaches the safe range is 11.5 g."
    )
    expect lines.has("     5.50    6.18   -1.11  0.919      0.30         18.5")
    expect outcome.stdout.contains("Stall begins at 5.09 m/s on the wing, 145 mm from the root")
  })
}

// Each NAME.json there is a design, and NAME.txt is its whole report.
const golden = embed "../test/golden/"

test "each design in test/golden gets the report that's beside it" with scenarios {
  scenarios.run(main, autostart: false, () => {
    for (name, contents) in golden { write_file(name, contents) }

    designs = golden.filter_map(((name, _)) => name.strip_suffix(".json"))
    expect designs.size == 7
    for name in designs {
      stdout = read_file("{name}.txt") else panic("each design has its report")
      expect run_command("{name}.json") == CommandResult { exit_code: 0, stdout }
    }
  })
}

test "a missing or faulty design gets a message and no report" with scenarios {
  with_tool(() => {
    expect run_command("lost.json") == CommandResult {
      exit_code: 2,
      stderr: "glider-trim: \"lost.json\": no such file or folder\n",
    }

    write_file("bad.json", trainer_with(`"x": 260,`, ""))
    expect run_command("bad.json")
      == CommandResult { exit_code: 2, stderr: "glider-trim: bad.json: \"wing.x\": is needed\n" }
    expect run_command("").exit_code == 2
  })
}

test "a glider that balances behind its neutral point is labeled unstable" with scenarios {
  with_tool(() => {
    expect not run_command("trainer.json").stdout.contains("UNSTABLE")
    write_file("heavy.json", trainer_with(`"grams": 48`, `"grams": 90`))
    as_built = as_built_in(run_command("heavy.json").stdout)
    expect as_built.contains("\nUNSTABLE: ")
    expect not as_built.contains("Tail °")
  })
}

test "a tail that overlaps the wing is refused" with scenarios {
  with_tool(() => {
    write_file("bad.json", trainer_with(`"x": 1020`, `"x": 480`))
    expect run_command("bad.json") == CommandResult {
      exit_code: 2,
      stderr: "glider-trim: bad.json: the wing and the tail overlap, as seen from above\n",
    }
  })
}

test "with the advised nose weight among its masses, a glider is safe" with scenarios {
  with_tool(() => {
    heavy = trainer_with(`"grams": 48`, `"grams": 90`)
    write_file("heavy.json", heavy)
    (_, some(advice)) = run_command("heavy.json").stdout.cut_text("Nose weight: add ")
      else panic("it needs nose weight")
    lead = "\{ \"name\": \"lead\", \"grams\": {advice.cut(' ').0}, \"x\": 35 },"
    write_file("cured.json", heavy.replace(`"masses": [`, "\"masses\": [{lead}"))

    cured = run_command("cured.json").stdout
    expect cured.contains("static margin 12.5%\nSAFE: ")
    expect cured.contains("Nose weight: none is needed.")
  })
}

test "the report says when weight has to come out, and when none can help" with scenarios {
  with_tool(() => {
    write_file("nose.json", json.encode(trainer_carrying(62, [lead_at(35, 120)])))
    nose_heavy = run_command("nose.json").stdout
    expect nose_heavy.contains("\nNOSE-HEAVY: ") and nose_heavy.contains("Nose weight: take out ")

    write_file("aft.json", trainer_with(`"nose_weight_x": 35`, `"nose_weight_x": 365`))
    expect run_command("aft.json").stdout.contains("Nose weight: x = 365 mm is too far aft")
  })
}

test "an angle isn't rounded past the end of the tail's travel" with scenarios {
  with_tool(() => {
    write_file("stop.json", trainer_with(`"min": -6`, `"min": 1.742`))
    expect run_command("stop.json").stdout.contains("\n     5.50   5.213   1.743  0.860 ")
  })
}

test "if no weight reaches the middle of the range, the advice is to reach its edge"
    with scenarios {
  with_tool(() => {
    write_file("short.json", trainer_with(`"nose_weight_x": 35`, `"nose_weight_x": 350`))
    [line] = run_command("short.json").stdout
        .lines()
        .filter(line => line.starts_with("Nose weight"))
      else panic("it has one line of advice")
    expect line
      == "Nose weight: add 298.8 g at x = 350 mm. The least that reaches the safe range is 298.8 g."
  })
}

test "a range that no milligram lands in isn't blamed on the nose's place" with scenarios {
  with_tool(() => {
    margins = `"static_margin": {"min": 5, "max": 5.05}, "speeds"`
    write_file("narrow.json", trainer_with(`"speeds"`, margins))
    printed = run_command("narrow.json").stdout
    expect printed.contains("Safe balance range: x = 362.6 to 362.6 mm")
    expect printed.contains("Nose weight: none at x = 35 mm lands in the safe range, in steps of")
  })
}

test "a speed just above the stall isn't printed as one below it" with scenarios {
  with_tool(() => {
    write_file("slow.json", trainer_with("[4,", "[4.85, 4.854,"))
    lines = as_built_in(run_command("slow.json").stdout).lines()
    expect lines.any(line => line.starts_with("     4.85       -") and line.ends_with("cl_max"))
    expect lines.any(line => line.starts_with("    4.854   7.853   1.573"))
  })
}

test "a canard that overlaps the wing is refused, and so is more than a tonne" with scenarios {
  with_tool(() => {
    write_file("canard.json", trainer_with(`"x": 1020`, `"x": 150`))
    expect run_command("canard.json") == CommandResult {
      exit_code: 2,
      stderr: "glider-trim: canard.json: the wing and the tail overlap, as seen from above\n",
    }

    write_file("heavy.json", trainer_with(`"grams": 310`, `"grams": 999651`))
    expect run_command("heavy.json") == CommandResult {
      exit_code: 2,
      stderr: "glider-trim: heavy.json: the masses come to more than 1000000 g\n",
    }
  })
}

test "a glider that's called stable isn't said to balance on its neutral point" {
  text = as_built_in(report_for(trainer_at(373.06)))
  expect text.contains("Neutral point: x = 373.1 mm") and text.contains("it's stable")
  expect number_after(text, "balancing at x = ") < 373.1
}

test "where a weight at the tail would reach the safe range, the report gives the rule against it" {
  glider = Design { ..trainer_at(320), nose_weight_x: 900 }
  lead = Mass { name: "lead", grams: 30, x: 900 }
  expect as_built_in(report_for(Design { ..glider, masses: glider.masses + [lead] }))
    .contains("\nSAFE: ")
  expect advice_in(report_for(glider)).lines()[0]
    == "x = 900 mm is too far aft. It has to be ahead of the balance point and the safe range's aft end."
}

fn lead_at(x: Position, grams: design.Weight) -> Mass { Mass { name: "lead", grams, x } }

fn trainer_carrying(battery: design.Weight, lead: [Mass]) -> Design {
  var glider = design.parse(trainer_with(`"grams": 62`, "\"grams\": {battery}"))
  glider.masses.extend(lead)
  glider
}

test "a glider with nothing at its nose is told to move its balance, and is charted as built" {
  lines = advice_in(report_for(trainer_carrying(200, []))).lines()
  expect lines[..3].join("\n") == """
    only 0 g is listed at x = 35 mm, and 39.6 g would have to come out. Or move the balance point 14.7 mm aft.

    Lift along the span at 6.00 m/s, the best glide of those speeds
    """
  expect lines[6].starts_with("   48.5     229.1     4.954  0.981     1.150 ")
}

test "the masses at the nose count together toward what can come out" {
  advice = advice_in(report_for(trainer_carrying(62, [lead_at(35, 60), lead_at(35, 60)])))
  expect advice.starts_with("""
    take out 75 g at x = 35 mm. The least that reaches the safe range is 37.9 g.

    With that change: 705 g, balancing at x = 347.0 mm, static margin 12.5%
    SAFE: it balances within its safe range.
    """)
}

test "if what's at exactly the nose only just reaches the safe range, all of it comes out" {
  advice = advice_in(report_for(trainer_carrying(120, [lead_at(35, 45.25), lead_at(36, 30)])))
  expect advice.starts_with("""
    take out 45.25 g at x = 35 mm. The least that reaches the safe range is 44.2 g.

    With that change: 748 g, balancing at x = 331.8 mm, static margin 19.8%
    SAFE: it balances within its safe range.
    """)
  expect advice.contains("\n     5.50    7.05   -3.44  0.975      0.30         18.3\n")
}

// Returns the advice to a glider of 600 g that balances at 320 mm, with this much of it at the
// nose, 300 mm ahead. It has to lose 21.966 g to be safe, and 49.542 g to reach the middle.
fn advice_with_lead(grams: design.Weight) -> Text {
  masses: List<Mass> = [lead_at(20, grams), lead_at(620, grams), lead_at(320, 600 - grams * 2)]
  advice_in(report_for(Design { ..trainer(), masses, nose_weight_x: 20 })).lines()[0]
}

test advice_with_lead {
  49.6   => "take out 49.6 g at x = 20 mm. The least that reaches the safe range is 22 g."
  49.601 => "take out 49.6 g at x = 20 mm. The least that reaches the safe range is 22 g."
  49.599 => "take out 49.599 g at x = 20 mm. The least that reaches the safe range is 22 g."
  21.966 => "take out 21.966 g at x = 20 mm. The least that reaches the safe range is 21.966 g."
  21.965 => "only 21.965 g is listed at x = 20 mm, and 22 g would have to come out. Or move the balance point 11.4 mm aft."
}

test "a glider that would need more than its own weight to reach the middle is told the least" {
  advice = advice_in(report_for(Design { ..trainer(), nose_weight_x: 346 }))
  expect advice.lines()[..3].join("\n") == """
    add 226.8 g at x = 346 mm. The least that reaches the safe range is 226.8 g.

    With that change: 886.8 g, balancing at x = 362.599 mm, static margin 5.0%
    """
  expect advice.contains("\n     6.00    6.51    0.87  0.971      0.33         18.2\n")
  expect advice.contains("\nLift along the span at 7.00 m/s")
}

fn advice_with_nose(center: Position, nose_weight_x: Position) -> Text {
  advice_in(report_for(Design { ..trainer_at(center), nose_weight_x })).lines()[0]
}

// The glider weighs 660 g, and the middle of its range is at 347 mm.
test advice_with_nose {
  367, 327     => "add 660 g at x = 327 mm. The least that reaches the safe range is 81.6 g."
  367, 327.001 => "add 81.6 g at x = 327.001 mm. The least that reaches the safe range is 81.6 g."
  400, 346     => "add 1487 g at x = 346 mm. The least that reaches the safe range is 1487 g."
}

// Returns the line on nose weight, and the one that begins the second flight.
fn advice_in_pieces(glider: Design, piece: design.Weight) -> Text {
  lines = advice_in(report_for(Design { ..glider, nose_weight_piece: piece })).lines()
  "{lines[0]}\n{lines[2]}"
}

test "the advised weight is rounded to the nearest whole number of pieces, and a tie goes up" {
  expect advice_in_pieces(trainer(), 7) == """
    add 42 g (6 pieces of 7 g) at x = 35 mm. The least that reaches the safe range is 11.5 g.
    With that change: 702 g, balancing at x = 348.4 mm, static margin 11.9%
    """
  expect advice_in_pieces(trainer(), 8.2) == """
    add 49.2 g (6 pieces of 8.2 g) at x = 35 mm. The least that reaches the safe range is 11.5 g.
    With that change: 709.2 g, balancing at x = 345.2 mm, static margin 13.4%
    """
  expect advice_in_pieces(with_elevator(trainer(), quarter_chord), 10) == """
    add 50 g (5 pieces of 10 g) at x = 35 mm. The least that reaches the safe range is 11.5 g.
    With that change: 710 g, balancing at x = 344.8 mm, static margin 13.6%
    """
  expect advice_in_pieces(trainer_carrying(62, [lead_at(35, 120)]), 7) == """
    take out 77 g (11 pieces of 7 g) at x = 35 mm. The least that reaches the safe range is 37.9 g.
    With that change: 703 g, balancing at x = 347.9 mm, static margin 12.1%
    """
}

test "one is a piece, and the weights and the count are printed in full" {
  expect advice_in_pieces(trainer_at(362.7), 68) == """
    add 68 g (1 piece of 68 g) at x = 35 mm. The least that reaches the safe range is 0.3 g.
    With that change: 728 g, balancing at x = 332.1 mm, static margin 19.7%
    """
  expect advice_in_pieces(trainer(), 0.001).starts_with("add 45.1 g (45100 pieces of 0.001 g) at")

  var repaired = samples.example("canard")
  repaired.masses.push(Mass { name: "repair", grams: 3, x: 305 })
  expect advice_in_pieces(repaired, 0.375) == """
    add 1.875 g (5 pieces of 0.375 g) at x = 5 mm. The least that reaches the safe range is 1.4 g.
    With that change: 15.275 g, balancing at x = 205.0 mm, static margin 15.2%
    """
}

test "the nearest count gives way if it misses the safe range, or takes out more than is there" {
  expect advice_in_pieces(Design { ..trainer(), nose_weight_x: 346 }, 7).starts_with(
    "add 231 g (33 pieces of 7 g) at x = 346 mm. The least that reaches the safe range is 226.8 g."
  )
  expect advice_in_pieces(trainer_carrying(62, [lead_at(35, 76), lead_at(36, 44)]), 7)
    .starts_with("take out 70 g (10 pieces of 7 g) at x = 35 mm.")
}

// Whether the report with pieces is the one without them, but for any lines under the nose weight.
fn pieces_only_add(lines: Str, piece: design.Weight, glider: Design) -> Bool {
  report_for(Design { ..glider, nose_weight_piece: piece })
    == under_advice(report_for(glider), lines)
}

test "if no number of pieces will do, the advice stays in grams, and says so" {
  expect advice_in(report_for(Design { ..trainer(), nose_weight_piece: 100 })).starts_with("""
    add 45.1 g at x = 35 mm. The least that reaches the safe range is 11.5 g.
    No whole number of 100 g pieces will do.

    With that change: 705.1 g,
    """)
  expect advice_in_pieces(trainer(), 82.172).starts_with("add 82.172 g (1 piece of 82.172 g) at")
  expect pieces_only_add("No whole number of 82.173 g pieces will do.\n", 82.173, trainer())
  expect pieces_only_add("No whole number of 1000000 g pieces will do.\n", 1_000_000, trainer())

  nose_heavy = trainer_carrying(120, [lead_at(35, 45.25), lead_at(36, 30)])
  expect pieces_only_add("No whole number of 7 g pieces will do.\n", 7, nose_heavy)
}

test "pieces don't alter a report that advises no change of weight" {
  too_little = Design { ..trainer(), masses: [lead_at(320, 650), lead_at(35, 14)] }
  expect advice_in(report_for(too_little))
    .starts_with("only 14 g is listed at x = 35 mm, and 39 g would")
  expect pieces_only_add("", 7, too_little)
  expect pieces_only_add("", 7, trainer_at(347))
  expect pieces_only_add("", 7, Design { ..trainer(), nose_weight_x: 365 })
}

const quarter_chord = Elevator { chord_percent: 25.0 }

test "where an elevator does the trimming, it's the elevator that's said to run out of travel" {
  text = as_built_in(report_for(with_elevator(trainer(), quarter_chord, 0.0, 0.0)))
  expect text.contains("Body °  Elevator °") and not text.contains("Tail °")
  expect text.contains("  no trim: elevator out of travel\n")
  expect text.contains("\nThe elevator's travel doesn't reach the angle that holds that speed.\n")

  askew = Elevator { ..quarter_chord, stabilizer_angle: 20.0 }
  expect as_built_in(report_for(with_elevator(trainer(), askew)))
    .contains("a landing approach can't be trimmed: elevator out of travel\n")
}

test "a throw gets another place where one would take the elevator past its stop" {
  glider = with_elevator(trainer_at(380), quarter_chord, -2.0, 2.99)
  expect advice_in(report_for(Design { ..glider, speeds: [5.2, 5.5, 7.0, 14.0, 20.0] }))
    .contains("""
      Speed m/s  Body °  Elevator °  Throw mm     CL  Sink m/s  Glide ratio
           5.20    7.55       -1.48      -0.8  1.049      0.29         18.0
           5.50    6.32       -0.93      -0.5  0.938      0.30         18.4
           7.00    2.34        0.84       0.5  0.579      0.40         17.6
          14.00   -2.49        2.98      1.69  0.143      2.19          6.3
          20.00       -           -         -      -         -            -  no trim: elevator out of travel
      """)
}

// Returns the paragraphs that stand between the trim tables and their stalls.
fn hands_off_of(glider: Design) -> Text {
  parts = report_for(glider).split_text("\n\n").map(part => Text(part))
  var between = List<Text>()
  for i, part in parts {
    if part.starts_with("Speed m/s") and not parts[i + 1].starts_with("Stall begins") {
      expect parts[i + 2].starts_with("Stall begins")
      between.push(parts[i + 1])
    }
  }

  between.join("\n")
}

test "each trim table is followed by a hands-off glide, but only if there's an elevator" {
  expect hands_off_of(samples.example("v-tail")) == ""
  glider = with_elevator(samples.example("v-tail"), Elevator { chord_percent: 30.0 }, -12.0, 12.0)
  expect hands_off_of(glider) == """
    No hands-off glide: wing past its cl_max.
    Hands-off glide: 14.56 m/s, sinking 1.13 m/s.
    """
}

test "an unstable glider gets no hands-off glide until its nose weight is in" {
  glider = with_elevator(trainer_at(380), quarter_chord, -2.0, 2.99)
  expect as_built_in(report_for(glider)).ends_with("Don't fly it like this.\n\n")
  expect hands_off_of(glider) == "Hands-off glide: 6.16 m/s, sinking 0.33 m/s."
}

test "the trainer with an elevator gets the report that README.md shows" {
  glider = samples.example("elevator")
  expect advice_in(report_for(glider)).contains("""
         6.00    4.54       -0.88      -0.5  0.772      0.32         18.6
         7.00    2.25        0.33       0.2  0.567      0.40         17.5
    """)
  expect hands_off_of(glider) == """
    No hands-off glide: wing past its cl_max.
    To cruise at 7.00 m/s, set the stabilizer at 1.97°, by raising its leading edge about 4.5 mm.
    Hands-off glide: 6.68 m/s, sinking 0.37 m/s.
    To cruise at 7.00 m/s, set the stabilizer at 0.21°, by raising its leading edge about 0.5 mm.
    """
}

test "a stabilizer that's set too high dives, narrows the safe range, and is shimmed at the back" {
  elevator = Elevator { ..quarter_chord, stabilizer_angle: 2.5, cruise_speed: 6.0 }
  glider = with_elevator(trainer(), elevator, -6.0, 6.0)
  expect as_built_in(report_for(glider)).contains("Safe balance range: x = 339.8 to 362.6 mm")
  expect advice_in(report_for(glider)).starts_with("add 35.7 g at x = 35 mm.")
  expect hands_off_of(glider) == """
    No hands-off glide: it dives.
    To cruise at 6.00 m/s, set the stabilizer at 1.84°, by raising its trailing edge about 1.5 mm.
    No hands-off glide: it dives.
    To cruise at 6.00 m/s, set the stabilizer at -0.06°, by raising its trailing edge about 5.8 mm.
    """
}

test "a canard that glides hands off still gets no angle for a cruise below its stall" {
  elevator = Elevator { chord_percent: 30.0, stabilizer_angle: 1.0, cruise_speed: 2.5 }
  expect hands_off_of(with_elevator(samples.example("canard"), elevator, -10.0, 10.0)) == """
    No hands-off glide: wing past its cl_max.
    No stabilizer angle cruises at 2.50 m/s: wing past its cl_max.
    Hands-off glide: 4.15 m/s, sinking 0.56 m/s.
    No stabilizer angle cruises at 2.50 m/s: wing past its cl_max.
    """
}

test "a barely stable glider's angle has more places, and a shim of 0.0 mm is left out" {
  elevator = Elevator { ..quarter_chord, stabilizer_angle: 1.3, cruise_speed: 10.0 }
  expect hands_off_of(with_elevator(trainer_at(372.8), elevator)) == """
    No hands-off glide: wing past its cl_max.
    To cruise at 10.00 m/s, set the stabilizer at 2.3303°, by raising its leading edge about 2.34 mm.
    Hands-off glide: 10.07 m/s, sinking 0.88 m/s.
    To cruise at 10.00 m/s, set the stabilizer at 1.29°.
    """
}

// Returns the canard with a small elevator, and all of its weight at x = 211, where it's SAFE.
fn hinged_canard(stabilizer_angle: design.Angle, cruise_speed: design.Speed? = none) -> Design {
  elevator = Elevator { chord_percent: 20.0, stabilizer_angle, cruise_speed }
  Design { ..with_elevator(samples.example("canard"), elevator), masses: lone_mass(10.5, 211) }
}

fn throws_in(text: Str) -> Text { trim_rows(text).map(row => row[3]).join(" ") }

test "a throw isn't rounded to one that stalls the glider" {
  expect as_built_in(report_for(Design { ..hinged_canard(3.0), speeds: [2.95, 3.2] })).contains("""
         2.95    8.92       -4.11    -0.602  0.776      0.30          9.9
         3.20    7.58       -4.37     -0.64  0.660      0.33          9.5
    """)
}

test "a throw isn't rounded to one that dives, or glides at another speed" {
  glider = with_elevator(trainer(), quarter_chord)
  expect throws_in(as_built_in(report_for(glider))) == "- 1.6 1.6 1.76 1.84 1.93 2.0 2.05"
  expect throws_in(advice_in(report_for(glider))).ends_with(" 1.87")
  expect throws_in(as_built_in(report_for(Design {
    ..hinged_canard(0.0),
    speeds: [4.0, 8.0, 9.0],
  }))) == "0.13 0.03 0.02"
}

test "a tail angle isn't rounded to one that glides at another speed" {
  expect as_built_in(report_for(Design {
    ..trainer_at(372, grams: 700),
    speeds: [6.0, 10.0, 14.0, 20.0],
  })).contains("\n    20.00  -3.389   2.333  0.065      6.41          3.0\n")
}

test "a shim isn't rounded to one that glides at another speed" {
  expect hands_off_of(hinged_canard(0.0, 4.0))
    .ends_with("set the stabilizer at 0.47°, by raising its leading edge about 0.34 mm.")
}
