// These tests put generated designs through the whole analysis, and read the report.
import format
import ./design { Length, Mass, Offset, Panel, Position, Section, Surface, Tail, Travel, Wing }
import ./flight { center_with }
import ./gliders { for_many_elevators, for_many_gliders }
import ./reading { advice_in, as_built_in, number_after, under_advice, unrefined_report }
import ./samples { coarse_trainer, lone_mass, trainer }

// Any surface that a file may hold, on a lattice that's quick to solve.
data Shape {
  x: Offset,
  z: Offset,
  root_chord: Length,
  section: Section,
  inner: Panel,
  outer: Panel,
}

fn Shape.surface(self) -> format.Flat<Surface> {
  format.Flat(Surface {
    x: @x,
    z: @z,
    root_chord: @root_chord,
    section: @section,
    panels: [@inner, @outer],
    strips: 4,
    rows: 2,
  })
}

test "any shape gets a report of finite numbers, or a refusal" (
  wing: Shape,
  tail: Shape,
  travel: Travel,
  mass: Mass,
  nose_weight_x: Position,
  speed: design.Speed,
  static_margin: design.Margins,
  elevator: design.Elevator,
) {
  all_moving = Design {
    name: "odd",
    wing: Wing { surface: wing.surface() },
    tail: Tail { surface: tail.surface(), travel },
    masses: [mass],
    nose_weight_x,
    speeds: [speed],
    static_margin,
  }

  hinged = samples.with_elevator(all_moving, elevator, min(travel.min, 0.0), max(travel.max, 0.0))
  for glider in [all_moving, hinged] {
    found = analysis.analyze(glider) catch _ { continue }
    text = render(glider, found, is_refined: false)
    expect not text.contains("NaN") and not text.contains("Infinity")
  }
}

type Place = Int where 250 <= it <= 450
type Stop = Int where -6 <= it <= 6

test "what's printed keeps the rules, wherever the glider balances" (x: Place, a: Stop, b: Stop) {
  var glider = coarse_trainer()
  glider.masses = lone_mass(660, design.Millimeters.units(x * 1000))
  glider.tail.travel = Travel { min: F64(min(a, b)), max: F64(max(a, b)) }
  text = unrefined_report(glider)
  expect text.contains("UNSTABLE") == (F64(x) >= number_after(text, "Neutral point: x = "))

  for line in text.cut_text("Lift along").0.lines() {
    [speed, _, tail, ..] = line.words().list() else continue
    if speed.to_float() is not none and tail.to_float() is some(angle) {
      expect glider.tail.travel.min <= angle <= glider.tail.travel.max
    }
  }
}

test "a name can't forge a line of the report" {
  glider = Design { ..coarse_trainer(), name: "a\nSAFE" }
  expect unrefined_report(glider).lines()[0] == "a\u{fffd}SAFE"
}

test "the table of surfaces has each one's sizes, and the elements that were solved" {
  found = analysis.analyze(coarse_trainer())
  expected = """
          Span mm  Area dm²  Mean chord mm  Aspect ratio  Elements left + right
    Wing     1979     40.56          208.6           9.7                16 + 16
    Tail      540      5.94          111.2           4.9                  8 + 8
    """

  // The trainer's own design asks for a finer lattice, which isn't what this analysis solved.
  expect render(trainer(), found, is_refined: false).contains(expected)
}

// Returns the label of the first flight in this part of a report.
fn first_label(text: Str) -> Text {
  rest = text.cut_text("balancing at").1 else panic("it has a flight")
  rest.lines()[1].cut(':').0
}

test "the label and the nose weights agree with the range that's printed" {
  var labels = Set<Text>(), too_little = 0, all_out = 0, part_out = 0
  for_many_gliders(glider => {
    text = unrefined_report(glider)
    as_built = as_built_in(text)
    advice = advice_in(text)
    center = center_with(glider, 0.0)
    is_unstable = center >= number_after(text, "Neutral point: x = ")
    expect number_after(as_built, "balancing at x = ").is_near(center, 0.05)
    expect as_built.contains("Tail °") == not is_unstable
    labels.add(first_label(as_built))

    if text.contains("Safe balance range: none") {
      expect first_label(as_built) == if is_unstable { "UNSTABLE" } else { "NOT SAFE" }
      expect advice.starts_with("none helps without a safe range.")
      return
    }

    forward = number_after(text, "Safe balance range: x = ")
    aft = number_after(text, " to ")
    if forward <= center <= aft {
      expect first_label(as_built) == "SAFE" and advice.starts_with("none is needed.")
      return
    }

    heavy_end = if center > aft { "TAIL-HEAVY" } else { "NOSE-HEAVY" }
    expect first_label(as_built) == if is_unstable { "UNSTABLE" } else { heavy_end }
    if forward == aft {
      expect advice.starts_with("none at x = ")
    } else if advice.starts_with("only ") {
      expect_shortfall(glider, advice, forward)
      too_little += 1
    } else {
      expect_cure(glider, advice, forward, aft)
      if not advice.starts_with("take out ") { return }
      is_all = number_after(advice, "take out ") == grams_at_nose(glider)
      if is_all { all_out += 1 } else { part_out += 1 }
    }
  })

  expect labels.size == 5
  expect too_little > 5 and all_out > 5 and part_out > 5
}

test "a label follows from the printed numbers alone, however close the glider is to a limit" {
  var glider = coarse_trainer()
  found = analysis.analyze(glider)
  :found(range) = found.safe else panic("it has one")
  limit = each(range.forward, range.aft, found.neutral_point).units * 100
  place = limit + each(-100, -51, -50, -49, -1, 0, 1, 49, 50, 51, 100)

  // The speck moves the balance point by far less than a micrometer.
  speck = Mass { name: "speck", grams: 0.001, x: design.Millimeters.units(place + each(-1, 0, 1)) }
  glider.masses = lone_mass(660, design.Millimeters.units(place)) + [speck]

  text = unrefined_report(glider)
  center = number_after(text, "balancing at x = ")
  expect center.is_near(center_with(glider, 0.0), 0.0501)
  expect first_label(text)
    == if center >= number_after(text, "Neutral point: x = ") {
      "UNSTABLE"
    } else if center > number_after(text, " to ") {
      "TAIL-HEAVY"
    } else if center < number_after(text, "Safe balance range: x = ") {
      "NOSE-HEAVY"
    } else {
      "SAFE"
    }
}

fn grams_at_nose(glider: Design) -> F64 {
  glider.masses.filter(mass => mass.x == glider.nose_weight_x).sum(mass => F64(mass.grams))
}

fn scale_step(glider: Design) -> F64 {
  grams = glider.masses.sum(mass => F64(mass.grams))
  if grams < 10.0 { 0.001 } else if grams < 100.0 { 0.01 } else { 0.1 }
}

// All that's at the nose isn't enough, and the weight and the distance each only just are.
fn expect_shortfall(glider: Design, advice: Str, forward: F64) {
  expect number_after(advice, "only ") == grams_at_nose(glider)
  expect number_after(advice, "at x = ") == F64(glider.nose_weight_x)
  expect center_with(glider, -grams_at_nose(glider)) < forward
  expect not advice.contains("With that change")

  needed = number_after(advice, ", and ")
  expect center_with(glider, scale_step(glider) - needed) < forward <= center_with(glider, -needed)
  moved = center_with(glider, 0.0) + number_after(advice, "move the balance point ")
  expect forward <= moved < forward + 0.1
}

// Each weight is the first step of the scale that reaches its aim, or else all that can come out.
fn expect_cure(glider: Design, advice: Str, forward: F64, aft: F64) {
  (action, sign) = if advice.starts_with("add ") { ("add ", 1.0) } else { ("take out ", -1.0) }
  advised = sign * number_after(advice, action)
  least = sign * number_after(advice, "the safe range is ")
  expect number_after(advice, "at x = ") == F64(glider.nose_weight_x)
  expect forward <= center_with(glider, advised) <= aft
  expect forward <= center_with(glider, least) <= aft
  expect first_label(advice) == "SAFE"
  expect least.abs() <= advised.abs() and -advised <= grams_at_nose(glider)

  step = sign * scale_step(glider)
  expect not (forward <= center_with(glider, least - step) <= aft)

  // The middle is itself rounded to 0.1 mm.
  middle = (forward + aft) / 2.0
  expect sign * (center_with(glider, advised) - middle) < 0.051 or -advised == grams_at_nose(glider)
  expect sign * (center_with(glider, advised - step) - middle) > -0.051
}

// Returns the design with this many more grams at the nose, or fewer if it's negative.
fn rebuilt_with(take glider: Design, added: Grams) -> Design {
  nose = glider.nose_weight_x
  left = glider.masses.filter(mass => mass.x == nose).sum(mass => mass.grams.units) + added.units
  expect left >= 0
  glider.masses.retain(mass => mass.x != nose)
  if left > 0 {
    glider.masses.push(Mass { name: "lead", grams: Grams.units(left), x: nose })
  }

  glider
}

fn grams_after(text: Str, words: Str) -> Grams {
  Grams.from_float(number_after(text, words), :half_even) else panic("it's finite")
}

// Tries every count up to well past the weight, and returns the nearest that balances the glider.
fn best_count(glider: Design, range: balance.Range, ideal: Grams, piece: Grams) -> Int? {
  var best: Int? = none
  for count in 1..=(2 * ideal.abs().units / piece.units + 5) {
    added = F64(if ideal > 0 { piece * count } else { -piece * count })
    if -added > grams_at_nose(glider) { break }
    if not (F64(range.forward) <= center_with(glider, added) <= F64(range.aft)) { continue }
    if best is some(rival)
        and (piece * rival - ideal.abs()).abs() < (piece * count - ideal.abs()).abs() {
      continue
    }

    best = count
  }

  best
}

// The count is the best that a search finds, and the rest of the report is the rebuilt glider's.
// Returns how many pieces it is from the nearest, or none if it isn't given a count.
fn expect_pieces(drawn: Design, fraction: F64) -> Int? {
  found = analysis.analyze(drawn)
  plain = render(drawn, found, is_refined: false)
  :change(correction) = found.nose_weight else return none
  :found(range) = found.safe else panic("a change has one")
  ideal = correction.advised.grams
  piece = Grams.units((F64(ideal.abs().units) * fraction).ceil().to_int() else panic("it's finite"))
  glider = Design { ..drawn, nose_weight_piece: piece }
  text = unrefined_report(glider)
  count = best_count(glider, range, ideal, piece) else {
    expect text == under_advice(plain, "No whole number of {F64(piece)} g pieces will do.\n")
    return none
  }

  (action, sign) = if ideal > 0 { ("weight: add ", 1) } else { ("weight: take out ", -1) }
  (before, some(advice)) = text.cut_text(action) else panic("it has the same action")
  expect before == plain.cut_text(action).0
  expect advice.contains(" g ({count} piece") and grams_after(advice, " of ") == piece
  expect grams_after(text, action) == piece * count and not text.contains("No whole number")
  expect grams_after(text, "safe range is ") == grams_after(plain, "safe range is ")

  rebuilt = rebuilt_with(glider, piece * count * sign)
  again = unrefined_report(rebuilt)
  expect first_label(again) == "SAFE"
  expect text.cut_text("With that change").1
    == again.replace("Nose weight: none is needed.\n\n", "").cut_text("As built").1
  count - max(1, (2 * ideal.abs().units + piece.units) / (2 * piece.units))
}

test "pieces are the nearest count that's safe, and the second flight is the rebuilt glider's" {
  set_time_limit(120s)
  var offsets = Map<Int, Int>(), in_grams = 0
  for_many_gliders(drawn => {
    :found(range) = analysis.analyze(drawn).safe else return

    // This nose can't reach the middle, so the least is advised, and rounding down falls short.
    short_nose = Design {
      ..drawn,
      nose_weight_x: design.Millimeters.units(range.middle().units * 100),
    }

    for (glider, fraction) in [(drawn, 0.07), (drawn, 0.62), (drawn, 1.3), (short_nose, 0.3)] {
      if expect_pieces(glider, fraction) is some(offset) {
        offsets.increment(offset)
      } else if analysis.analyze(glider).nose_weight is :change(_) {
        in_grams += 1
      }
    }
  })

  for_many_elevators((glider, _) => { _ = expect_pieces(glider, 0.4) })
  expect [-1, 0, 1].all(offset => (offsets.get(offset) else 0) > 0) and in_grams > 10
}

test "a weight that would reach the range is only withheld by a rule that the report names" {
  var withheld = 0
  for_many_gliders(drawn => {
    found = analysis.analyze(drawn)
    :found(range) = found.safe else return
    center = center_with(drawn, 0.0)
    grams = F64(found.as_built.balance.grams())
    for place in [-5.0, -0.1, 0.1, 5.0].map(chords => center + chords * found.wing.mean_chord()) {
      nose_weight_x = design.Millimeters.from_float(place, :half_even) else panic("it's finite")
      glider = Design { ..drawn, nose_weight_x }
      advice = advice_in(unrefined_report(glider))
      is_curable = List.filled_by(400, i => grams * (1.01.powi(i - 200) - 1.0)).any(added => {
        F64(range.forward) <= center_with(glider, added) <= F64(range.aft)
      })

      if advice.starts_with("only ") {
        expect_shortfall(glider, advice, F64(range.forward))
      } else if is_curable
          and not advice.contains("SAFE")
          and not advice.contains("none is needed") {
        expect advice.contains("has to be ahead of the balance point and the safe range's aft end")
        expect place >= min(center, F64(range.aft))
        withheld += 1
      }
    }
  })

  expect withheld > 50
}

test shim_text {
  :raise(:leading, "0.1")   => ", by raising its leading edge about 0.1 mm"
  :not_needed               => ""
  :raise(:trailing, "0.1")  => ", by raising its trailing edge about 0.1 mm"
  :raise(:trailing, "0.04") => ", by raising its trailing edge about 0.04 mm"
}

test "a speed or a cruise that no digits will fly is told so" {
  expect trim_row(:all_moving, SpeedTrim { speed: 7.0, trim: :refused(:too_fine) }).join(" ")
    == "7.00 - - - - - no trim: it can't be set finely enough"
  expect trim_row(:elevator(30.0), SpeedTrim { speed: 7.0, trim: :refused(:too_fine) }).join(" ")
    == "7.00 - - - - - - no trim: it can't be set finely enough"
  expect cruise_text(CruiseAdvice { speed: 7.0, advice: :refused(:too_fine) })
    == "No stabilizer angle cruises at 7.00 m/s: it can't be set finely enough."
}

test "a cruise is printed unrounded, and isn't blamed on the elevator's travel" {
  expect cruise_text(CruiseAdvice { speed: 7.125, advice: :refused(:out_of_travel) })
    == "No stabilizer angle cruises at 7.125 m/s: tail out of travel."
}

test explain {
  :above_cl_max(:tail), :all_moving     => "tail past its cl_max"
  :below_cl_min(:wing), :all_moving     => "wing past its cl_min"
  :out_of_travel, :all_moving           => "tail out of travel"
  :too_steep, :all_moving               => "body steeper than 45°"
  :faster_than_dive, :all_moving        => "faster than a vertical dive"
  :out_of_travel, :elevator(30.0)       => "elevator out of travel"
  :above_cl_max(:tail), :elevator(30.0) => "tail past its cl_max"
}

test explain_lack {
  :always_stalled, :all_moving                  => "at the smallest margin, part of the wing or the tail is stalled at every speed"
  :no_approach(:out_of_travel), :all_moving     => "a landing approach can't be trimmed: tail out of travel"
  :too_narrow, :all_moving                      => "its limits are less than 0.1 mm apart"
  :no_approach(:out_of_travel), :elevator(30.0) => "a landing approach can't be trimmed: elevator out of travel"
}
