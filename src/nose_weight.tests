import json
import server/scenarios { run_command, write_file }
import ./analysis
import ./flight { center_with }
import ./gliders { for_many_gliders }
import ./main { report_for, with_tool }
import ./reading { advice_in, as_built_in, first_label, number_after, unrefined_report }
import ./samples { balanced, trainer, trainer_at, trainer_with }

const usual_range = Range { forward: 330.0, aft: 360.0 }

fn grams_for(before: Balance, nose: Position, target: Range = usual_range) -> Grams? {
  to_reach(before, nose, target)?.grams
}

test "a tail-heavy glider needs the weight that levels it at the aft limit" {
  expect grams_for(balanced(600, 380), 60) == 40
  expect grams_for(balanced(600, 380), 50) == 38.8  // 38.71, rounded up.
  expect grams_for(balanced(6, 380), 50) == 0.388
}

test "a glider in its range needs none" {
  expect grams_for(balanced(600, each(330, 345, 360)), 60) == 0
}

test "a nose-heavy glider has weight taken out" {
  expect grams_for(balanced(600, 320), 30) == -20
  expect grams_for(balanced(600, 320), 40) == -20.7
}

test "rounding never carries the balance through a narrow range" {
  expect grams_for(balanced(100, 380), -9000, Range { forward: 359.0, aft: 360.0 }) == 0.214
}

test "no weight helps unless the nose is ahead of the range and of the balance point" {
  expect grams_for(balanced(600, 380), each(360, 370, 900)) is none
  expect grams_for(balanced(600, 320), each(320, 325, 330)) is none
}

test "a lighter glider's weight is rounded to a finer step" {
  expect grams_for(balanced(100, 380), 50) == 6.5  // 6.452
  expect grams_for(balanced(99, 380), 50) == 6.39  // 6.387
  expect grams_for(balanced(10, 380), 50) == 0.65  // 0.645
  expect grams_for(balanced(9, 380), 50) == 0.581  // 0.5806
}

test "a nose is too far aft unless it's ahead of the range's end and of the balance point" {
  expect is_too_far_aft(balanced(600, 380), each(360, 370, 900), usual_range)
  expect is_too_far_aft(balanced(600, 320), each(320, 325, 900), usual_range)
  expect not is_too_far_aft(balanced(600, 380), 359.999, usual_range)
  expect not is_too_far_aft(balanced(600, 320), 319.999, usual_range)
}

test "with the advised nose weight among its masses, a glider is safe" with scenarios {
  with_tool(() => {
    heavy = trainer_with(`"grams": 48`, `"grams": 90`)
    write_file("heavy.json", heavy)
    (_, some(advice)) = run_command("heavy.json").stdout.cut_text("Nose weight: add ")
      else panic("it needs nose weight")
    lead = "\{ \"name\": \"lead\", \"grams\": {advice.cut(' ').0}, \"x\": 35 },"
    write_file("cured.json", heavy.replace(`"masses": [`, "\"masses\": [{lead}"))

    cured = run_command("cured.json").stdout
    expect cured.contains("static margin 12.5%\nSAFE: ")
    expect cured.contains("Nose weight: none is needed.")
  })
}

test "the report says when weight has to come out, and when none can help" with scenarios {
  with_tool(() => {
    write_file("nose.json", json.encode(trainer_carrying(62, [lead_at(35, 120)])))
    nose_heavy = run_command("nose.json").stdout
    expect nose_heavy.contains("\nNOSE-HEAVY: ") and nose_heavy.contains("Nose weight: take out ")

    write_file("aft.json", trainer_with(`"nose_weight_x": 35`, `"nose_weight_x": 365`))
    expect run_command("aft.json").stdout.contains("Nose weight: x = 365 mm is too far aft")
  })
}

test "if no weight reaches the middle of the range, the advice is to reach its edge"
    with scenarios {
  with_tool(() => {
    write_file("short.json", trainer_with(`"nose_weight_x": 35`, `"nose_weight_x": 350`))
    [line] = run_command("short.json").stdout
        .lines()
        .filter(line => line.starts_with("Nose weight"))
      else panic("it has one line of advice")
    expect line
      == "Nose weight: add 298.8 g at x = 350 mm. The least that reaches the safe range is 298.8 g."
  })
}

test "a range that no milligram lands in isn't blamed on the nose's place" with scenarios {
  with_tool(() => {
    margins = `"static_margin": {"min": 5, "max": 5.05}, "speeds"`
    write_file("narrow.json", trainer_with(`"speeds"`, margins))
    printed = run_command("narrow.json").stdout
    expect printed.contains("Safe balance range: x = 362.6 to 362.6 mm")
    expect printed.contains("Nose weight: none at x = 35 mm lands in the safe range, in steps of")
  })
}

test "where a weight at the tail would reach the safe range, the report gives the rule against it" {
  glider = Design { ..trainer_at(320), nose_weight_x: 900 }
  lead = Mass { name: "lead", grams: 30, x: 900 }
  expect as_built_in(report_for(Design { ..glider, masses: glider.masses + [lead] }))
    .contains("\nSAFE: ")
  expect advice_in(report_for(glider)).lines()[0]
    == "x = 900 mm is too far aft. It has to be ahead of the balance point and the safe range's aft end."
}

fn lead_at(x: Position, grams: Weight) -> Mass { Mass { name: "lead", grams, x } }

fn trainer_carrying(battery: Weight, lead: [Mass]) -> Design {
  var glider = design.parse(trainer_with(`"grams": 62`, "\"grams\": {battery}"))
  glider.masses.extend(lead)
  glider
}

test "a glider with nothing at its nose is told to move its balance, and is charted as built" {
  lines = advice_in(report_for(trainer_carrying(200, []))).lines()
  expect lines[..3].join("\n") == """
    only 0 g is listed at x = 35 mm, and 39.6 g would have to come out. Or move the balance point 14.7 mm aft.

    Lift along the span at 6.00 m/s, the best glide of those speeds
    """
  expect lines[6].starts_with("   48.5     229.1     4.954  0.981     1.150 ")
}

test "the masses at the nose count together toward what can come out" {
  advice = advice_in(report_for(trainer_carrying(62, [lead_at(35, 60), lead_at(35, 60)])))
  expect advice.starts_with("""
    take out 75 g at x = 35 mm. The least that reaches the safe range is 37.9 g.

    With that change: 705 g, balancing at x = 347.0 mm, static margin 12.5%
    SAFE: it balances within its safe range.
    """)
}

test "if what's at exactly the nose only just reaches the safe range, all of it comes out" {
  advice = advice_in(report_for(trainer_carrying(120, [lead_at(35, 45.25), lead_at(36, 30)])))
  expect advice.starts_with("""
    take out 45.25 g at x = 35 mm. The least that reaches the safe range is 44.2 g.

    With that change: 748 g, balancing at x = 331.8 mm, static margin 19.8%
    SAFE: it balances within its safe range.
    """)
  expect advice.contains("\n     5.50    7.05   -3.44  0.975      0.30         18.3\n")
}

// Returns the advice to a glider of 600 g that balances at 320 mm, with this much of it at the
// nose, 300 mm ahead. It has to lose 21.966 g to be safe, and 49.542 g to reach the middle.
fn advice_with_lead(grams: Weight) -> Text {
  masses: List<Mass> = [lead_at(20, grams), lead_at(620, grams), lead_at(320, 600 - grams * 2)]
  advice_in(report_for(Design { ..trainer(), masses, nose_weight_x: 20 })).lines()[0]
}

test advice_with_lead {
  49.6   => "take out 49.6 g at x = 20 mm. The least that reaches the safe range is 22 g."
  49.601 => "take out 49.6 g at x = 20 mm. The least that reaches the safe range is 22 g."
  49.599 => "take out 49.599 g at x = 20 mm. The least that reaches the safe range is 22 g."
  21.966 => "take out 21.966 g at x = 20 mm. The least that reaches the safe range is 21.966 g."
  21.965 => "only 21.965 g is listed at x = 20 mm, and 22 g would have to come out. Or move the balance point 11.4 mm aft."
}

test "a glider that would need more than its own weight to reach the middle is told the least" {
  advice = advice_in(report_for(Design { ..trainer(), nose_weight_x: 346 }))
  expect advice.lines()[..3].join("\n") == """
    add 226.8 g at x = 346 mm. The least that reaches the safe range is 226.8 g.

    With that change: 886.8 g, balancing at x = 362.599 mm, static margin 5.0%
    """
  expect advice.contains("\n     6.00    6.51    0.87  0.971      0.33         18.2\n")
  expect advice.contains("\nLift along the span at 7.00 m/s")
}

fn advice_with_nose(center: Position, nose_weight_x: Position) -> Text {
  advice_in(report_for(Design { ..trainer_at(center), nose_weight_x })).lines()[0]
}

// The glider weighs 660 g, and the middle of its range is at 347 mm.
test advice_with_nose {
  367, 327     => "add 660 g at x = 327 mm. The least that reaches the safe range is 81.6 g."
  367, 327.001 => "add 81.6 g at x = 327.001 mm. The least that reaches the safe range is 81.6 g."
  400, 346     => "add 1487 g at x = 346 mm. The least that reaches the safe range is 1487 g."
}

fn grams_at_nose(glider: Design) -> F64 {
  glider.masses.filter(mass => mass.x == glider.nose_weight_x).sum(mass => F64(mass.grams))
}

fn scale_step_in_grams(glider: Design) -> F64 {
  grams = glider.masses.sum(mass => F64(mass.grams))
  if grams < 10.0 { 0.001 } else if grams < 100.0 { 0.01 } else { 0.1 }
}

// All that's at the nose isn't enough, and the weight and the distance each only just are.
fn expect_shortfall(glider: Design, advice: Str, forward: F64) {
  expect number_after(advice, "only ") == grams_at_nose(glider)
  expect number_after(advice, "at x = ") == F64(glider.nose_weight_x)
  expect center_with(glider, -grams_at_nose(glider)) < forward
  expect not advice.contains("With that change")

  needed = number_after(advice, ", and ")
  expect center_with(glider, scale_step_in_grams(glider) - needed)
    < forward
    <= center_with(glider, -needed)
  moved = center_with(glider, 0.0) + number_after(advice, "move the balance point ")
  expect forward <= moved < forward + 0.1
}

// Each weight is the first step of the scale that reaches its aim, or else all that can come out.
fn expect_cure(glider: Design, advice: Str, forward: F64, aft: F64) {
  (action, sign) = if advice.starts_with("add ") { ("add ", 1.0) } else { ("take out ", -1.0) }
  advised = sign * number_after(advice, action)
  least = sign * number_after(advice, "the safe range is ")
  expect number_after(advice, "at x = ") == F64(glider.nose_weight_x)
  expect forward <= center_with(glider, advised) <= aft
  expect forward <= center_with(glider, least) <= aft
  expect first_label(advice) == "SAFE"
  expect least.abs() <= advised.abs() and -advised <= grams_at_nose(glider)

  step = sign * scale_step_in_grams(glider)
  expect not (forward <= center_with(glider, least - step) <= aft)

  // The middle is itself rounded to 0.1 mm.
  middle = (forward + aft) / 2.0
  expect sign * (center_with(glider, advised) - middle) < 0.051 or -advised == grams_at_nose(glider)
  expect sign * (center_with(glider, advised - step) - middle) > -0.051
}

test "the label and the nose weights agree with the range that's printed" {
  var labels = Set<Text>(), too_little = 0, all_out = 0, part_out = 0
  for_many_gliders(glider => {
    text = unrefined_report(glider)
    as_built = as_built_in(text)
    advice = advice_in(text)
    center = center_with(glider, 0.0)
    is_unstable = center >= number_after(text, "Neutral point: x = ")
    expect number_after(as_built, "balancing at x = ").is_near(center, 0.05)
    expect as_built.contains("Tail °") == not is_unstable
    labels.add(first_label(as_built))

    if text.contains("Safe balance range: none") {
      expect first_label(as_built) == if is_unstable { "UNSTABLE" } else { "NOT SAFE" }
      expect advice.starts_with("none helps without a safe range.")
      return
    }

    forward = number_after(text, "Safe balance range: x = ")
    aft = number_after(text, " to ")
    if forward <= center <= aft {
      expect first_label(as_built) == "SAFE" and advice.starts_with("none is needed.")
      return
    }

    heavy_end = if center > aft { "TAIL-HEAVY" } else { "NOSE-HEAVY" }
    expect first_label(as_built) == if is_unstable { "UNSTABLE" } else { heavy_end }
    if forward == aft {
      expect advice.starts_with("none at x = ")
    } else if advice.starts_with("only ") {
      expect_shortfall(glider, advice, forward)
      too_little += 1
    } else {
      expect_cure(glider, advice, forward, aft)
      if not advice.starts_with("take out ") { return }
      is_all = number_after(advice, "take out ") == grams_at_nose(glider)
      if is_all { all_out += 1 } else { part_out += 1 }
    }
  })

  expect labels.size == 5
  expect too_little > 5 and all_out > 5 and part_out > 5
}

test "a weight that would reach the range is only withheld by a rule that the report names" {
  var withheld = 0
  for_many_gliders(drawn => {
    found = analysis.analyze(drawn)
    :found(range) = found.safe else return
    center = center_with(drawn, 0.0)
    grams = F64(found.as_built.balance.grams())
    for place in [-5.0, -0.1, 0.1, 5.0].map(chords => center + chords * found.wing.mean_chord()) {
      nose_weight_x = design.Millimeters.from_float(place, :half_even) else panic("it's finite")
      glider = Design { ..drawn, nose_weight_x }
      advice = advice_in(unrefined_report(glider))
      is_curable = List.filled_by(400, i => grams * (1.01.powi(i - 200) - 1.0)).any(added => {
        F64(range.forward) <= center_with(glider, added) <= F64(range.aft)
      })

      if advice.starts_with("only ") {
        expect_shortfall(glider, advice, F64(range.forward))
      } else if is_curable
          and not advice.contains("SAFE")
          and not advice.contains("none is needed") {
        expect advice.contains("has to be ahead of the balance point and the safe range's aft end")
        expect place >= min(center, F64(range.aft))
        withheld += 1
      }
    }
  })

  expect withheld > 50
}
