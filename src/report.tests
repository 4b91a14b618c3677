// These tests put generated designs through the whole analysis, and read the report.
import format
import ./airflow { Airflow, Attitude }
import ./balance { Balance }
import ./design { Length, Mass, Offset, Panel, Position, Section, Surface, Tail, Travel, Wing }
import ./flight { center_with, loaded_flights }
import ./gliders { for_many_elevators, for_many_gliders, newtons_per_gram }
import ./reading { advice_in, as_built_in, number, number_after, trim_rows, under_advice }
import ./reading { unrefined_report }
import ./samples { coarse_trainer, keeps_limits, lone_mass, trainer }
import ./setting { Setting }

// Any surface that a file may hold, on a lattice that's quick to solve.
data Shape {
  x: Offset,
  z: Offset,
  root_chord: Length,
  section: Section,
  inner: Panel,
  outer: Panel,
}

fn Shape.surface(self) -> format.Flat<Surface> {
  format.Flat(Surface {
    x: @x,
    z: @z,
    root_chord: @root_chord,
    section: @section,
    panels: [@inner, @outer],
    strips: 4,
    rows: 2,
  })
}

test "any shape gets a report of finite numbers, or a refusal" (
  wing: Shape,
  tail: Shape,
  travel: Travel,
  mass: Mass,
  nose_weight_x: Position,
  speed: design.Speed,
  static_margin: design.Margins,
  elevator: design.Elevator,
) {
  all_moving = Design {
    name: "odd",
    wing: Wing { surface: wing.surface() },
    tail: Tail { surface: tail.surface(), travel },
    masses: [mass],
    nose_weight_x,
    speeds: [speed],
    static_margin,
  }

  hinged = samples.with_elevator(all_moving, elevator, min(travel.min, 0.0), max(travel.max, 0.0))
  for glider in [all_moving, hinged] {
    found = analysis.analyze(glider) catch _ { continue }
    text = render(glider, found, is_refined: false)
    expect not text.contains("NaN") and not text.contains("Infinity")
  }
}

type Place = Int where 250 <= it <= 450
type Stop = Int where -6 <= it <= 6

test "what's printed keeps the rules, wherever the glider balances" (x: Place, a: Stop, b: Stop) {
  var glider = coarse_trainer()
  glider.masses = lone_mass(660, design.Millimeters.units(x * 1000))
  glider.tail.travel = Travel { min: F64(min(a, b)), max: F64(max(a, b)) }
  text = unrefined_report(glider)
  expect text.contains("UNSTABLE") == (F64(x) >= number_after(text, "Neutral point: x = "))

  for line in text.cut_text("Lift along").0.lines() {
    [speed, _, tail, ..] = line.words().list() else continue
    if speed.to_float() is not none and tail.to_float() is some(angle) {
      expect glider.tail.travel.min <= angle <= glider.tail.travel.max
    }
  }
}

test "a name can't forge a line of the report" {
  glider = Design { ..coarse_trainer(), name: "a\nSAFE" }
  expect unrefined_report(glider).lines()[0] == "a\u{fffd}SAFE"
}

// Returns the glider with a speed just above its stall, and the tail's stops just beyond the
// angles that it needs, which is where rounding could carry an angle past a limit.
fn at_its_limits(take glider: Design) -> Design {
  slowest = analysis.analyze(glider).as_built.stall else return glider
  glider.speeds.push(slowest.glide.speed * 1.00001)

  var angles = List<F64>()
  for row in analysis.analyze(glider).as_built.trims {
    if row.trim is :set(Setting { glide, .. }) { angles.push(glide.attitude.tail) }
  }

  if glider.tail.elevator is not none { angles.push(0.0) }
  angles.sort_by(angle => angle)
  if angles is [least, .., most] { glider.tail.travel = Travel { min: least, max: most } }
  glider
}

fn rounded(exact: F64, places: Int) -> F64 { number(fixed(exact, places)) }

// Returns the fewest places, from `least` up, that pass the check.
fn fewest_places(least: Int, passes: fn(Int) -> Bool) -> Int {
  for places in least..=15 {
    if passes(places) { return places }
  }

  panic("no number of places passes")
}

test "each printed setting is its glide's, rounded to angles that keep the design's limits" {
  var longer = 0
  for_many_gliders(drawn => {
    for glider in [drawn, at_its_limits(drawn)] {
      found = analysis.analyze(glider)
      trims = loaded_flights(glider, found).flat_map(loaded => loaded.flight.trims)
      rows = trim_rows(render(glider, found, is_refined: false))
      expect rows.size == trims.size
      for i, row in rows {
        expect number(row[0]) == glider.speeds[i % glider.speeds.size]
        :set(Setting { glide, .. }) = trims[i].trim else {
          expect row[1..8].join(" ") == "- - - - - no trim:"
          continue
        }

        printed = Attitude { body: number(row[1]), tail: number(row[2]) }
        expect keeps_limits(glider, found.frame.flow, printed)
        expect printed.body.is_near(glide.attitude.body, 0.005)
        expect printed.tail.is_near(glide.attitude.tail, 0.005)
        expect number(row[3]).is_near(glide.lift, 0.0005)
        expect number(row[4]).is_near(glide.sink_rate(), 0.005)
        expect number(row[5]).is_near(glide.ratio(), 0.05)
        if row[2] != fixed(glide.attitude.tail, 2) { longer += 1 }
      }
    }
  })

  expect longer > 50
}

// Each angle and throw has the fewest places that keep the limits with the printed body angle, and
// fly the speed. Returns the places of each row's last number.
fn expect_fewest_places(glider: Design, flight: Flight, found: Analysis) -> List<Int> {
  flow = found.frame.flow
  var counts = List<Int>()
  for i, row in trim_rows(flight_text("It", flight, found)) {
    :set(Setting { glide, .. }) = flight.trims[i].trim else {
      dashes = if glider.tail.elevator is none { 5 } else { 6 }
      expect row[1..dashes + 3].join(" ") == "- ".repeat(dashes) + "no trim:"
      continue
    }

    var places = fewest_places(2, tried => {
      body = rounded(glide.attitude.body, tried)
      tail = rounded(glide.attitude.tail, tried)
      keeps_limits(glider, flow, Attitude { body, tail })
        and flies_speed(glider, flow, flight.balance, tail, glide.speed)
    })

    expect row[1] == fixed(glide.attitude.body, places)
    expect row[2] == fixed(glide.attitude.tail, places)

    if glider.tail.elevator is some(elevator) {
      chord = glider.surface(:tail).root_chord * elevator.chord_percent / 100.0
      exact = chord * number(row[2]).to_radians().sin()
      places = fewest_places(1, tried => {
        tail = (rounded(exact, tried) / chord).asin().to_degrees()
        keeps_limits(glider, flow, Attitude { body: number(row[1]), tail })
          and flies_speed(glider, flow, flight.balance, tail, glide.speed)
      })

      expect row[3] == fixed(exact, places)
    }

    counts.push(places)
  }

  counts
}

fn places_in_tables(drawn: Design) -> List<Int> {
  [drawn, at_its_limits(drawn)].flat_map(glider => {
    found = analysis.analyze(glider)
    loaded_flights(glider, found)
      .flat_map(loaded => expect_fewest_places(glider, loaded.flight, found))
  })
}

test "a tail's printed angle keeps the design's limits and flies, in the fewest places" {
  var angles = List<Int>()
  for_many_gliders(drawn => angles.append(places_in_tables(drawn)))
  expect angles.size > 1000 and angles.count(places => places > 2) > 50
}

test "an elevator's printed angle keeps the design's limits, and so does its throw, in the fewest places" {
  var throws = List<Int>()
  for_many_elevators((drawn, _) => throws.append(places_in_tables(drawn)))
  expect throws.size > 1000 and throws.count(places => places > 1) > 50
}

// Sets only the tail, and lets the body pitch until it's in balance. Returns whether that's an
// upright glide within the design's limits, and within 5% of the speed.
fn flies_speed(glider: Design, flow: Airflow, load: Balance, tail: F64, speed: F64) -> Bool {
  moment = flow.moment_about(load.center())
  attitude = Attitude { body: -(moment.base + moment.per_tail * tail) / moment.per_body, tail }
  lift = flow.lift.at(attitude)
  force = 0.5 * glider.air_density * lift.hypot(flow.drag(attitude)) * flow.area / 1e6
  lift > 0.0
    and attitude.body.abs() <= 45.0
    and keeps_limits(glider, flow, attitude)
    and (F64(load.grams()) * newtons_per_gram / force).sqrt().is_near(speed, 0.05 * speed)
}

// The same, of the glider that's rebuilt with this shim, and flown with its elevator at 0.
fn shim_flies(glider: Design, load: Balance, shim: F64) -> Bool {
  elevator = glider.tail.elevator else panic("only a stabilizer is shimmed")
  speed = elevator.cruise_speed else panic("a shim is for a cruise")
  raised = (shim / glider.surface(:tail).root_chord).asin().to_degrees()
  shimmed = design.Elevator { ..elevator, stabilizer_angle: elevator.stabilizer_angle + raised }
  rebuilt = samples.with_elevator(glider, shimmed)
  flies_speed(rebuilt, samples.airframe(rebuilt).flow, load, 0.0, speed)
}

// Returns the shim in a flight's text, which is 0 if it's left out, or none if there's no cruise.
fn shim_in(text: Str) -> F64? {
  line = try text.lines().first_where(line => line.starts_with("To cruise at "))
  if not line.contains(" about ") { return 0.0 }
  number_after(line, " about ") * if line.contains("leading") { 1.0 } else { -1.0 }
}

// Flies each number that the report gives to set, and counts them by kind.
fn expect_each_flies(glider: Design, edit flown: Map<Text, Int>) {
  found = analysis.analyze(glider)
  for loaded in loaded_flights(glider, found) {
    flight = loaded.flight
    text = flight_text("It", flight, found)
    for row in trim_rows(text).filter(row => row[1] != "-") {
      expect flies_speed(glider, found.frame.flow, flight.balance, number(row[2]), number(row[0]))
      flown.increment("angle")

      elevator = glider.tail.elevator else continue
      chord = glider.surface(:tail).root_chord * elevator.chord_percent / 100.0
      thrown = (number(row[3]) / chord).asin().to_degrees()
      expect flies_speed(glider, found.frame.flow, flight.balance, thrown, number(row[0]))
      flown.increment("throw")
    }

    shim = shim_in(text) else continue
    expect shim_flies(glider, flight.balance, shim)
    flown.increment(if shim == 0.0 { "no shim" } else { "shim" })
  }
}

// Returns the glider with its stabilizer built a little way from the angle for its cruise.
fn nearly_shimmed(take glider: Design, elevator: design.Elevator) -> Design {
  angle =
    as_built_in(unrefined_report(glider)).cut_text("set the stabilizer at ").1 else return glider
  stabilizer_angle = number(angle.cut_text("°").0) + 0.02
  glider.tail.elevator = design.Elevator { ..elevator, stabilizer_angle }
  glider
}

test "each printed tail angle flies its speed, when it's set alone" {
  var flown = Map<Text, Int>()
  for_many_gliders(drawn => {
    for glider in [drawn, at_its_limits(drawn)] { expect_each_flies(glider, edit flown) }
  })

  expect flown.get("angle") is some(count) and count > 1000
}

test "each printed elevator angle, throw and shim flies its speed, when it's set alone" {
  set_time_limit(120s)
  var flown = Map<Text, Int>()
  for_many_elevators((drawn, elevator) => {
    for glider in [drawn, at_its_limits(drawn), nearly_shimmed(drawn, elevator)] {
      expect_each_flies(glider, edit flown)
    }
  })

  expect flown.size == 4 and flown.all((_, count) => count > 20)
}

test "the table of surfaces has each one's sizes, and the elements that were solved" {
  found = analysis.analyze(coarse_trainer())
  expected = """
          Span mm  Area dm²  Mean chord mm  Aspect ratio  Elements left + right
    Wing     1979     40.56          208.6           9.7                16 + 16
    Tail      540      5.94          111.2           4.9                  8 + 8
    """

  // The trainer's own design asks for a finer lattice, which isn't what this analysis solved.
  expect render(trainer(), found, is_refined: false).contains(expected)
}

// Returns the label of the first flight in this part of a report.
fn first_label(text: Str) -> Text {
  rest = text.cut_text("balancing at").1 else panic("it has a flight")
  rest.lines()[1].cut(':').0
}

test "the label and the nose weights agree with the range that's printed" {
  var labels = Set<Text>(), too_little = 0, all_out = 0, part_out = 0
  for_many_gliders(glider => {
    text = unrefined_report(glider)
    as_built = as_built_in(text)
    advice = advice_in(text)
    center = center_with(glider, 0.0)
    is_unstable = center >= number_after(text, "Neutral point: x = ")
    expect number_after(as_built, "balancing at x = ").is_near(center, 0.05)
    expect as_built.contains("Tail °") == not is_unstable
    labels.add(first_label(as_built))

    if text.contains("Safe balance range: none") {
      expect first_label(as_built) == if is_unstable { "UNSTABLE" } else { "NOT SAFE" }
      expect advice.starts_with("none helps without a safe range.")
      return
    }

    forward = number_after(text, "Safe balance range: x = ")
    aft = number_after(text, " to ")
    if forward <= center <= aft {
      expect first_label(as_built) == "SAFE" and advice.starts_with("none is needed.")
      return
    }

    heavy_end = if center > aft { "TAIL-HEAVY" } else { "NOSE-HEAVY" }
    expect first_label(as_built) == if is_unstable { "UNSTABLE" } else { heavy_end }
    if forward == aft {
      expect advice.starts_with("none at x = ")
    } else if advice.starts_with("only ") {
      expect_shortfall(glider, advice, forward)
      too_little += 1
    } else {
      expect_cure(glider, advice, forward, aft)
      if not advice.starts_with("take out ") { return }
      is_all = number_after(advice, "take out ") == grams_at_nose(glider)
      if is_all { all_out += 1 } else { part_out += 1 }
    }
  })

  expect labels.size == 5
  expect too_little > 5 and all_out > 5 and part_out > 5
}

test "a label follows from the printed numbers alone, however close the glider is to a limit" {
  var glider = coarse_trainer()
  found = analysis.analyze(glider)
  :found(range) = found.safe else panic("it has one")
  limit = each(range.forward, range.aft, found.neutral_point).units * 100
  place = limit + each(-100, -51, -50, -49, -1, 0, 1, 49, 50, 51, 100)

  // The speck moves the balance point by far less than a micrometer.
  speck = Mass { name: "speck", grams: 0.001, x: design.Millimeters.units(place + each(-1, 0, 1)) }
  glider.masses = lone_mass(660, design.Millimeters.units(place)) + [speck]

  text = unrefined_report(glider)
  center = number_after(text, "balancing at x = ")
  expect center.is_near(center_with(glider, 0.0), 0.0501)
  expect first_label(text)
    == if center >= number_after(text, "Neutral point: x = ") {
      "UNSTABLE"
    } else if center > number_after(text, " to ") {
      "TAIL-HEAVY"
    } else if center < number_after(text, "Safe balance range: x = ") {
      "NOSE-HEAVY"
    } else {
      "SAFE"
    }
}

fn grams_at_nose(glider: Design) -> F64 {
  glider.masses.filter(mass => mass.x == glider.nose_weight_x).sum(mass => F64(mass.grams))
}

fn scale_step(glider: Design) -> F64 {
  grams = glider.masses.sum(mass => F64(mass.grams))
  if grams < 10.0 { 0.001 } else if grams < 100.0 { 0.01 } else { 0.1 }
}

// All that's at the nose isn't enough, and the weight and the distance each only just are.
fn expect_shortfall(glider: Design, advice: Str, forward: F64) {
  expect number_after(advice, "only ") == grams_at_nose(glider)
  expect number_after(advice, "at x = ") == F64(glider.nose_weight_x)
  expect center_with(glider, -grams_at_nose(glider)) < forward
  expect not advice.contains("With that change")

  needed = number_after(advice, ", and ")
  expect center_with(glider, scale_step(glider) - needed) < forward <= center_with(glider, -needed)
  moved = center_with(glider, 0.0) + number_after(advice, "move the balance point ")
  expect forward <= moved < forward + 0.1
}

// Each weight is the first step of the scale that reaches its aim, or else all that can come out.
fn expect_cure(glider: Design, advice: Str, forward: F64, aft: F64) {
  (action, sign) = if advice.starts_with("add ") { ("add ", 1.0) } else { ("take out ", -1.0) }
  advised = sign * number_after(advice, action)
  least = sign * number_after(advice, "the safe range is ")
  expect number_after(advice, "at x = ") == F64(glider.nose_weight_x)
  expect forward <= center_with(glider, advised) <= aft
  expect forward <= center_with(glider, least) <= aft
  expect first_label(advice) == "SAFE"
  expect least.abs() <= advised.abs() and -advised <= grams_at_nose(glider)

  step = sign * scale_step(glider)
  expect not (forward <= center_with(glider, least - step) <= aft)

  // The middle is itself rounded to 0.1 mm.
  middle = (forward + aft) / 2.0
  expect sign * (center_with(glider, advised) - middle) < 0.051 or -advised == grams_at_nose(glider)
  expect sign * (center_with(glider, advised - step) - middle) > -0.051
}

// Returns the design with this many more grams at the nose, or fewer if it's negative.
fn rebuilt_with(take glider: Design, added: Grams) -> Design {
  nose = glider.nose_weight_x
  left = glider.masses.filter(mass => mass.x == nose).sum(mass => mass.grams.units) + added.units
  expect left >= 0
  glider.masses.retain(mass => mass.x != nose)
  if left > 0 {
    glider.masses.push(Mass { name: "lead", grams: Grams.units(left), x: nose })
  }

  glider
}

fn grams_after(text: Str, words: Str) -> Grams {
  Grams.from_float(number_after(text, words), :half_even) else panic("it's finite")
}

// Tries every count up to well past the weight, and returns the nearest that balances the glider.
fn best_count(glider: Design, range: balance.Range, ideal: Grams, piece: Grams) -> Int? {
  var best: Int? = none
  for count in 1..=(2 * ideal.abs().units / piece.units + 5) {
    added = F64(if ideal > 0 { piece * count } else { -piece * count })
    if -added > grams_at_nose(glider) { break }
    if not (F64(range.forward) <= center_with(glider, added) <= F64(range.aft)) { continue }
    if best is some(rival)
        and (piece * rival - ideal.abs()).abs() < (piece * count - ideal.abs()).abs() {
      continue
    }

    best = count
  }

  best
}

// The count is the best that a search finds, and the rest of the report is the rebuilt glider's.
// Returns how many pieces it is from the nearest, or none if it isn't given a count.
fn expect_pieces(drawn: Design, fraction: F64) -> Int? {
  found = analysis.analyze(drawn)
  plain = render(drawn, found, is_refined: false)
  :change(correction) = found.nose_weight else return none
  :found(range) = found.safe else panic("a change has one")
  ideal = correction.advised.grams
  piece = Grams.units((F64(ideal.abs().units) * fraction).ceil().to_int() else panic("it's finite"))
  glider = Design { ..drawn, nose_weight_piece: piece }
  text = unrefined_report(glider)
  count = best_count(glider, range, ideal, piece) else {
    expect text == under_advice(plain, "No whole number of {F64(piece)} g pieces will do.\n")
    return none
  }

  (action, sign) = if ideal > 0 { ("weight: add ", 1) } else { ("weight: take out ", -1) }
  (before, some(advice)) = text.cut_text(action) else panic("it has the same action")
  expect before == plain.cut_text(action).0
  expect advice.contains(" g ({count} piece") and grams_after(advice, " of ") == piece
  expect grams_after(text, action) == piece * count and not text.contains("No whole number")
  expect grams_after(text, "safe range is ") == grams_after(plain, "safe range is ")

  rebuilt = rebuilt_with(glider, piece * count * sign)
  again = unrefined_report(rebuilt)
  expect first_label(again) == "SAFE"
  expect text.cut_text("With that change").1
    == again.replace("Nose weight: none is needed.\n\n", "").cut_text("As built").1
  count - max(1, (2 * ideal.abs().units + piece.units) / (2 * piece.units))
}

test "pieces are the nearest count that's safe, and the second flight is the rebuilt glider's" {
  set_time_limit(120s)
  var offsets = Map<Int, Int>(), in_grams = 0
  for_many_gliders(drawn => {
    :found(range) = analysis.analyze(drawn).safe else return

    // This nose can't reach the middle, so the least is advised, and rounding down falls short.
    short_nose = Design {
      ..drawn,
      nose_weight_x: design.Millimeters.units(range.middle().units * 100),
    }

    for (glider, fraction) in [(drawn, 0.07), (drawn, 0.62), (drawn, 1.3), (short_nose, 0.3)] {
      if expect_pieces(glider, fraction) is some(offset) {
        offsets.increment(offset)
      } else if analysis.analyze(glider).nose_weight is :change(_) {
        in_grams += 1
      }
    }
  })

  for_many_elevators((glider, _) => { _ = expect_pieces(glider, 0.4) })
  expect [-1, 0, 1].all(offset => (offsets.get(offset) else 0) > 0) and in_grams > 10
}

test "a weight that would reach the range is only withheld by a rule that the report names" {
  var withheld = 0
  for_many_gliders(drawn => {
    found = analysis.analyze(drawn)
    :found(range) = found.safe else return
    center = center_with(drawn, 0.0)
    grams = F64(found.as_built.balance.grams())
    for place in [-5.0, -0.1, 0.1, 5.0].map(chords => center + chords * found.wing.mean_chord()) {
      nose_weight_x = design.Millimeters.from_float(place, :half_even) else panic("it's finite")
      glider = Design { ..drawn, nose_weight_x }
      advice = advice_in(unrefined_report(glider))
      is_curable = List.filled_by(400, i => grams * (1.01.powi(i - 200) - 1.0)).any(added => {
        F64(range.forward) <= center_with(glider, added) <= F64(range.aft)
      })

      if advice.starts_with("only ") {
        expect_shortfall(glider, advice, F64(range.forward))
      } else if is_curable
          and not advice.contains("SAFE")
          and not advice.contains("none is needed") {
        expect advice.contains("has to be ahead of the balance point and the safe range's aft end")
        expect place >= min(center, F64(range.aft))
        withheld += 1
      }
    }
  })

  expect withheld > 50
}

test shim_text {
  :raise(:leading, "0.1")   => ", by raising its leading edge about 0.1 mm"
  :not_needed               => ""
  :raise(:trailing, "0.1")  => ", by raising its trailing edge about 0.1 mm"
  :raise(:trailing, "0.04") => ", by raising its trailing edge about 0.04 mm"
}

test "a speed or a cruise that no digits will fly is told so" {
  expect trim_row(:all_moving, SpeedTrim { speed: 7.0, trim: :refused(:too_fine) }).join(" ")
    == "7.00 - - - - - no trim: it can't be set finely enough"
  expect trim_row(:elevator(30.0), SpeedTrim { speed: 7.0, trim: :refused(:too_fine) }).join(" ")
    == "7.00 - - - - - - no trim: it can't be set finely enough"
  expect cruise_text(CruiseAdvice { speed: 7.0, advice: :refused(:too_fine) })
    == "No stabilizer angle cruises at 7.00 m/s: it can't be set finely enough."
}

test "a cruise is printed unrounded, and isn't blamed on the elevator's travel" {
  expect cruise_text(CruiseAdvice { speed: 7.125, advice: :refused(:out_of_travel) })
    == "No stabilizer angle cruises at 7.125 m/s: tail out of travel."
}

test "a cruise gets an all-moving tail's answer, and a glider that's rebuilt to it glides within 1%" {
  var given = 0, longer = 0, refused = 0
  for_many_elevators((glider, elevator) => {
    text = as_built_in(unrefined_report(glider))
    speed = elevator.cruise_speed else panic("each has one")
    tail = Tail { surface: glider.tail.surface, travel: Travel { min: -45.0, max: 45.0 } }
    [row] = trim_rows(as_built_in(unrefined_report(Design {
      ..glider,
      tail,
      speeds: [speed],
    }))) else {
      expect text.contains("UNSTABLE")
        and not text.contains("cruise")
        and not text.contains("glide")
      return
    }

    if row[1] == "-" {
      expect text.contains("\nNo stabilizer angle cruises at {row[0]} m/s: {row[8..].join(" ")}.\n")
      refused += 1
      return
    }

    advice = text.cut_text("\nTo cruise at {row[0]} m/s, set the stabilizer at ").1
      else panic("it should cruise")
    angle = number(advice.cut_text("°").0)
    expect angle.is_near(number(row[2]), 0.00501)
    shim = tail.surface.value.root_chord * (angle - elevator.stabilizer_angle).to_radians().sin()
    load = Balance.of(glider.masses) else panic("it's light enough")
    fewest = fewest_places(1, tried => shim_flies(glider, load, rounded(shim, tried)))
    edge = if shim > 0.0 { "leading" } else { "trailing" }
    digits = fixed(shim.abs(), fewest)
    ending = if digits == "0.0" { "°." } else { "°, by raising its {edge} edge about {digits} mm." }
    expect advice.lines()[0].ends_with(ending)

    rebuilt = samples.with_elevator(glider, design.Elevator { ..elevator, stabilizer_angle: angle })
    some(:glides(glide)) =
      analysis.analyze(rebuilt).as_built.hands_off else panic("it should glide")
    expect glide.speed.is_near(speed, 0.01 * speed)
    expect glide.speed
      <= number_after(as_built_in(unrefined_report(rebuilt)), "Hands-off glide: ")
      < glide.speed + 0.01
    given += 1
    if angle != angle.round_to(2) { longer += 1 }
  })

  expect given > 50 and longer > 10 and refused > 50
}

test explain {
  :above_cl_max(:tail), :all_moving     => "tail past its cl_max"
  :below_cl_min(:wing), :all_moving     => "wing past its cl_min"
  :out_of_travel, :all_moving           => "tail out of travel"
  :too_steep, :all_moving               => "body steeper than 45°"
  :faster_than_dive, :all_moving        => "faster than a vertical dive"
  :out_of_travel, :elevator(30.0)       => "elevator out of travel"
  :above_cl_max(:tail), :elevator(30.0) => "tail past its cl_max"
}

test explain_lack {
  :always_stalled, :all_moving                  => "at the smallest margin, part of the wing or the tail is stalled at every speed"
  :no_approach(:out_of_travel), :all_moving     => "a landing approach can't be trimmed: tail out of travel"
  :too_narrow, :all_moving                      => "its limits are less than 0.1 mm apart"
  :no_approach(:out_of_travel), :elevator(30.0) => "a landing approach can't be trimmed: elevator out of travel"
}
