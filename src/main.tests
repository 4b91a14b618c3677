// These tests run the real main on a simulated machine.
import json
import server/scenarios { CommandResult, read_file, run_command, write_file }
import ./design { Design, Mass, Position }
import ./reading { advice_in, as_built_in, number_after, under_advice }
import ./samples { quarter_chord, trainer, trainer_at, trainer_text, trainer_with, with_elevator }

// Returns the report that the command prints for a design.
pub fn report_for(glider: Design) -> Text { report_on(json.encode(glider)) }

pub fn with_tool(scene: fn()) {
  scenarios.run(main, autostart: false, files: [("trainer.json", trainer_text())], scene)
}

test "the trainer gets the report that README.md shows" with scenarios {
  with_tool(() => {
    outcome = run_command("trainer.json")
    expect outcome.exit_code == 0
    expect outcome.stdout.starts_with("Two-meter trainer\n")
    lines = outcome.stdout.lines()
    expect lines.has("Safe balance range: x = 331.4 to 362.6 mm, static margin 20.0% to 5.0%")
    expect lines.has("As built: 660 g, balancing at x = 368.3 mm, static margin 2.3%")
    expect outcome.stdout.contains(
      "add 45.1 g at x = 35 mm. The least that reaches the safe range is 11.5 g."
    )
    expect lines.has("     5.50    6.18   -1.11  0.919      0.30         18.5")
    expect outcome.stdout.contains("Stall begins at 5.09 m/s on the wing, 145 mm from the root")
  })
}

// Each NAME.json there is a design, and NAME.txt is its whole report.
const golden = embed "../test/golden/"

test "each design in test/golden gets the report that's beside it" with scenarios {
  scenarios.run(main, autostart: false, () => {
    for (name, contents) in golden { write_file(name, contents) }

    designs = golden.filter_map(((name, _)) => name.strip_suffix(".json"))
    expect designs.size == 7
    for name in designs {
      stdout = read_file("{name}.txt") else panic("each design has its report")
      expect run_command("{name}.json") == CommandResult { exit_code: 0, stdout }
    }
  })
}

test "a missing or faulty design gets a message and no report" with scenarios {
  with_tool(() => {
    expect run_command("lost.json") == CommandResult {
      exit_code: 2,
      stderr: "glider-trim: \"lost.json\": no such file or folder\n",
    }

    write_file("bad.json", trainer_with(`"x": 260,`, ""))
    expect run_command("bad.json")
      == CommandResult { exit_code: 2, stderr: "glider-trim: bad.json: \"wing.x\": is needed\n" }
    expect run_command("").exit_code == 2
  })
}

test "a glider that balances behind its neutral point is labeled unstable" with scenarios {
  with_tool(() => {
    expect not run_command("trainer.json").stdout.contains("UNSTABLE")
    write_file("heavy.json", trainer_with(`"grams": 48`, `"grams": 90`))
    as_built = as_built_in(run_command("heavy.json").stdout)
    expect as_built.contains("\nUNSTABLE: ")
    expect not as_built.contains("Tail °")
  })
}

test "a tail that overlaps the wing is refused" with scenarios {
  with_tool(() => {
    write_file("bad.json", trainer_with(`"x": 1020`, `"x": 480`))
    expect run_command("bad.json") == CommandResult {
      exit_code: 2,
      stderr: "glider-trim: bad.json: the wing and the tail overlap, as seen from above\n",
    }
  })
}

test "with the advised nose weight among its masses, a glider is safe" with scenarios {
  with_tool(() => {
    heavy = trainer_with(`"grams": 48`, `"grams": 90`)
    write_file("heavy.json", heavy)
    (_, some(advice)) = run_command("heavy.json").stdout.cut_text("Nose weight: add ")
      else panic("it needs nose weight")
    lead = "\{ \"name\": \"lead\", \"grams\": {advice.cut(' ').0}, \"x\": 35 },"
    write_file("cured.json", heavy.replace(`"masses": [`, "\"masses\": [{lead}"))

    cured = run_command("cured.json").stdout
    expect cured.contains("static margin 12.5%\nSAFE: ")
    expect cured.contains("Nose weight: none is needed.")
  })
}

test "the report says when weight has to come out, and when none can help" with scenarios {
  with_tool(() => {
    write_file("nose.json", json.encode(trainer_carrying(62, [lead_at(35, 120)])))
    nose_heavy = run_command("nose.json").stdout
    expect nose_heavy.contains("\nNOSE-HEAVY: ") and nose_heavy.contains("Nose weight: take out ")

    write_file("aft.json", trainer_with(`"nose_weight_x": 35`, `"nose_weight_x": 365`))
    expect run_command("aft.json").stdout.contains("Nose weight: x = 365 mm is too far aft")
  })
}

test "if no weight reaches the middle of the range, the advice is to reach its edge"
    with scenarios {
  with_tool(() => {
    write_file("short.json", trainer_with(`"nose_weight_x": 35`, `"nose_weight_x": 350`))
    [line] = run_command("short.json").stdout
        .lines()
        .filter(line => line.starts_with("Nose weight"))
      else panic("it has one line of advice")
    expect line
      == "Nose weight: add 298.8 g at x = 350 mm. The least that reaches the safe range is 298.8 g."
  })
}

test "a range that no milligram lands in isn't blamed on the nose's place" with scenarios {
  with_tool(() => {
    margins = `"static_margin": {"min": 5, "max": 5.05}, "speeds"`
    write_file("narrow.json", trainer_with(`"speeds"`, margins))
    printed = run_command("narrow.json").stdout
    expect printed.contains("Safe balance range: x = 362.6 to 362.6 mm")
    expect printed.contains("Nose weight: none at x = 35 mm lands in the safe range, in steps of")
  })
}

test "a canard that overlaps the wing is refused, and so is more than a tonne" with scenarios {
  with_tool(() => {
    write_file("canard.json", trainer_with(`"x": 1020`, `"x": 150`))
    expect run_command("canard.json") == CommandResult {
      exit_code: 2,
      stderr: "glider-trim: canard.json: the wing and the tail overlap, as seen from above\n",
    }

    write_file("heavy.json", trainer_with(`"grams": 310`, `"grams": 999651`))
    expect run_command("heavy.json") == CommandResult {
      exit_code: 2,
      stderr: "glider-trim: heavy.json: the masses come to more than 1000000 g\n",
    }
  })
}

test "a glider that's called stable isn't said to balance on its neutral point" {
  text = as_built_in(report_for(trainer_at(373.06)))
  expect text.contains("Neutral point: x = 373.1 mm") and text.contains("it's stable")
  expect number_after(text, "balancing at x = ") < 373.1
}

test "where a weight at the tail would reach the safe range, the report gives the rule against it" {
  glider = Design { ..trainer_at(320), nose_weight_x: 900 }
  lead = Mass { name: "lead", grams: 30, x: 900 }
  expect as_built_in(report_for(Design { ..glider, masses: glider.masses + [lead] }))
    .contains("\nSAFE: ")
  expect advice_in(report_for(glider)).lines()[0]
    == "x = 900 mm is too far aft. It has to be ahead of the balance point and the safe range's aft end."
}

fn lead_at(x: Position, grams: design.Weight) -> Mass { Mass { name: "lead", grams, x } }

fn trainer_carrying(battery: design.Weight, lead: [Mass]) -> Design {
  var glider = design.parse(trainer_with(`"grams": 62`, "\"grams\": {battery}"))
  glider.masses.extend(lead)
  glider
}

test "a glider with nothing at its nose is told to move its balance, and is charted as built" {
  lines = advice_in(report_for(trainer_carrying(200, []))).lines()
  expect lines[..3].join("\n") == """
    only 0 g is listed at x = 35 mm, and 39.6 g would have to come out. Or move the balance point 14.7 mm aft.

    Lift along the span at 6.00 m/s, the best glide of those speeds
    """
  expect lines[6].starts_with("   48.5     229.1     4.954  0.981     1.150 ")
}

test "the masses at the nose count together toward what can come out" {
  advice = advice_in(report_for(trainer_carrying(62, [lead_at(35, 60), lead_at(35, 60)])))
  expect advice.starts_with("""
    take out 75 g at x = 35 mm. The least that reaches the safe range is 37.9 g.

    With that change: 705 g, balancing at x = 347.0 mm, static margin 12.5%
    SAFE: it balances within its safe range.
    """)
}

test "if what's at exactly the nose only just reaches the safe range, all of it comes out" {
  advice = advice_in(report_for(trainer_carrying(120, [lead_at(35, 45.25), lead_at(36, 30)])))
  expect advice.starts_with("""
    take out 45.25 g at x = 35 mm. The least that reaches the safe range is 44.2 g.

    With that change: 748 g, balancing at x = 331.8 mm, static margin 19.8%
    SAFE: it balances within its safe range.
    """)
  expect advice.contains("\n     5.50    7.05   -3.44  0.975      0.30         18.3\n")
}

// Returns the advice to a glider of 600 g that balances at 320 mm, with this much of it at the
// nose, 300 mm ahead. It has to lose 21.966 g to be safe, and 49.542 g to reach the middle.
fn advice_with_lead(grams: design.Weight) -> Text {
  masses: List<Mass> = [lead_at(20, grams), lead_at(620, grams), lead_at(320, 600 - grams * 2)]
  advice_in(report_for(Design { ..trainer(), masses, nose_weight_x: 20 })).lines()[0]
}

test advice_with_lead {
  49.6   => "take out 49.6 g at x = 20 mm. The least that reaches the safe range is 22 g."
  49.601 => "take out 49.6 g at x = 20 mm. The least that reaches the safe range is 22 g."
  49.599 => "take out 49.599 g at x = 20 mm. The least that reaches the safe range is 22 g."
  21.966 => "take out 21.966 g at x = 20 mm. The least that reaches the safe range is 21.966 g."
  21.965 => "only 21.965 g is listed at x = 20 mm, and 22 g would have to come out. Or move the balance point 11.4 mm aft."
}

test "a glider that would need more than its own weight to reach the middle is told the least" {
  advice = advice_in(report_for(Design { ..trainer(), nose_weight_x: 346 }))
  expect advice.lines()[..3].join("\n") == """
    add 226.8 g at x = 346 mm. The least that reaches the safe range is 226.8 g.

    With that change: 886.8 g, balancing at x = 362.599 mm, static margin 5.0%
    """
  expect advice.contains("\n     6.00    6.51    0.87  0.971      0.33         18.2\n")
  expect advice.contains("\nLift along the span at 7.00 m/s")
}

fn advice_with_nose(center: Position, nose_weight_x: Position) -> Text {
  advice_in(report_for(Design { ..trainer_at(center), nose_weight_x })).lines()[0]
}

// The glider weighs 660 g, and the middle of its range is at 347 mm.
test advice_with_nose {
  367, 327     => "add 660 g at x = 327 mm. The least that reaches the safe range is 81.6 g."
  367, 327.001 => "add 81.6 g at x = 327.001 mm. The least that reaches the safe range is 81.6 g."
  400, 346     => "add 1487 g at x = 346 mm. The least that reaches the safe range is 1487 g."
}

// Returns the line on nose weight, and the one that begins the second flight.
fn advice_in_pieces(glider: Design, piece: design.Weight) -> Text {
  lines = advice_in(report_for(Design { ..glider, nose_weight_piece: piece })).lines()
  "{lines[0]}\n{lines[2]}"
}

test "the advised weight is rounded to the nearest whole number of pieces, and a tie goes up" {
  expect advice_in_pieces(trainer(), 7) == """
    add 42 g (6 pieces of 7 g) at x = 35 mm. The least that reaches the safe range is 11.5 g.
    With that change: 702 g, balancing at x = 348.4 mm, static margin 11.9%
    """
  expect advice_in_pieces(trainer(), 8.2) == """
    add 49.2 g (6 pieces of 8.2 g) at x = 35 mm. The least that reaches the safe range is 11.5 g.
    With that change: 709.2 g, balancing at x = 345.2 mm, static margin 13.4%
    """
  expect advice_in_pieces(with_elevator(trainer(), quarter_chord), 10) == """
    add 50 g (5 pieces of 10 g) at x = 35 mm. The least that reaches the safe range is 11.5 g.
    With that change: 710 g, balancing at x = 344.8 mm, static margin 13.6%
    """
  expect advice_in_pieces(trainer_carrying(62, [lead_at(35, 120)]), 7) == """
    take out 77 g (11 pieces of 7 g) at x = 35 mm. The least that reaches the safe range is 37.9 g.
    With that change: 703 g, balancing at x = 347.9 mm, static margin 12.1%
    """
}

test "one is a piece, and the weights and the count are printed in full" {
  expect advice_in_pieces(trainer_at(362.7), 68) == """
    add 68 g (1 piece of 68 g) at x = 35 mm. The least that reaches the safe range is 0.3 g.
    With that change: 728 g, balancing at x = 332.1 mm, static margin 19.7%
    """
  expect advice_in_pieces(trainer(), 0.001).starts_with("add 45.1 g (45100 pieces of 0.001 g) at")

  var repaired = samples.example("canard")
  repaired.masses.push(Mass { name: "repair", grams: 3, x: 305 })
  expect advice_in_pieces(repaired, 0.375) == """
    add 1.875 g (5 pieces of 0.375 g) at x = 5 mm. The least that reaches the safe range is 1.4 g.
    With that change: 15.275 g, balancing at x = 205.0 mm, static margin 15.2%
    """
}

test "the nearest count gives way if it misses the safe range, or takes out more than is there" {
  expect advice_in_pieces(Design { ..trainer(), nose_weight_x: 346 }, 7).starts_with(
    "add 231 g (33 pieces of 7 g) at x = 346 mm. The least that reaches the safe range is 226.8 g."
  )
  expect advice_in_pieces(trainer_carrying(62, [lead_at(35, 76), lead_at(36, 44)]), 7)
    .starts_with("take out 70 g (10 pieces of 7 g) at x = 35 mm.")
}

// Whether the report with pieces is the one without them, but for any lines under the nose weight.
fn pieces_only_add(lines: Str, piece: design.Weight, glider: Design) -> Bool {
  report_for(Design { ..glider, nose_weight_piece: piece })
    == under_advice(report_for(glider), lines)
}

test "if no number of pieces will do, the advice stays in grams, and says so" {
  expect advice_in(report_for(Design { ..trainer(), nose_weight_piece: 100 })).starts_with("""
    add 45.1 g at x = 35 mm. The least that reaches the safe range is 11.5 g.
    No whole number of 100 g pieces will do.

    With that change: 705.1 g,
    """)
  expect advice_in_pieces(trainer(), 82.172).starts_with("add 82.172 g (1 piece of 82.172 g) at")
  expect pieces_only_add("No whole number of 82.173 g pieces will do.\n", 82.173, trainer())
  expect pieces_only_add("No whole number of 1000000 g pieces will do.\n", 1_000_000, trainer())

  nose_heavy = trainer_carrying(120, [lead_at(35, 45.25), lead_at(36, 30)])
  expect pieces_only_add("No whole number of 7 g pieces will do.\n", 7, nose_heavy)
}

test "pieces don't alter a report that advises no change of weight" {
  too_little = Design { ..trainer(), masses: [lead_at(320, 650), lead_at(35, 14)] }
  expect advice_in(report_for(too_little))
    .starts_with("only 14 g is listed at x = 35 mm, and 39 g would")
  expect pieces_only_add("", 7, too_little)
  expect pieces_only_add("", 7, trainer_at(347))
  expect pieces_only_add("", 7, Design { ..trainer(), nose_weight_x: 365 })
}
