import server/scenarios { run_command, write_file }
import ./airflow { Airflow }
import ./analysis
import ./design { Angle, Design, Elevator, Travel }
import ./flight { Flight, loaded_flights }
import ./gliders { for_many_elevators, for_many_gliders, newtons_per_gram }
import ./main { report_for, with_tool }
import ./numbers { fixed }
import ./reading { advice_in, as_built_in, flights_in, number, number_after, trim_rows }
import ./reading { unrefined_report }
import ./report
import ./samples { airframe, balanced, coarse_trainer, hinged_canard, keeps_limits, quarter_chord }
import ./samples { trainer, trainer_at, trainer_with, with_elevator }

const trainer_load = balanced(660, 335)

// Shifts the frame's moment so that it's in trim with the body at 2° and the tail at this angle.
fn trimmed_at(edit frame: Airframe, tail: F64) -> Glide {
  attitude = Attitude { body: 2.0, tail }
  frame.flow.moment.base -= frame.flow.moment_about(trainer_load.center()).at(attitude)
  frame.glide_at(trainer_load, attitude, frame.flow.lift.at(attitude))
}

fn tail_text(angle: F64, min: Angle, max: Angle) -> Text? {
  var frame = Airframe { ..airframe(coarse_trainer()), travel: Travel { min, max } }
  glide = trimmed_at(edit frame, angle)
  setting = try write(frame, trainer_load, glide)
  expect setting.body.cut('.').1?.size == setting.tail.cut('.').1?.size
  setting.tail
}

test tail_text {
  1.7432, -6.0, 4.0               => "1.74"
  1.7432, 1.74, 4.0               => "1.74"
  1.7432, 1.742, 4.0              => "1.743"
  1.7432, 1.7431, 4.0             => "1.7432"
  -0.996, -0.999, 4.0             => "-0.996"
  3.9961, -6.0, 3.999             => "3.996"
  -0.001, -6.0, 4.0               => "0.00"
  0.1 + 0.2, 0.1 + 0.2, 0.1 + 0.2 => "0.30000000000000004"
}

fn throw_for(take frame: Airframe, angle: F64) -> Text? {
  glide = trimmed_at(edit frame, angle)
  write_throw(frame, trainer_load, glide.speed, glide.attitude)
}

fn throw_text(chord: F64, angle: Str, min: Angle, max: Angle) -> Text? {
  travel = Travel { min, max }
  frame = Airframe { ..airframe(coarse_trainer()), control: :elevator(chord), travel }
  throw_for(frame, read_back(angle))
}

test throw_text {
  32.5, "2.98", -2.0, 3.0   => "1.7"
  32.5, "2.98", -2.0, 2.99  => "1.69"
  32.5, "2.98", -2.0, 2.98  => "1.689589"
  32.5, "-2.98", -2.99, 0.0 => "-1.69"
  32.5, "-0.02", -2.0, 0.0  => "0.0"
  32.5, "0.00", 0.0, 0.0    => "0.0"
  40.0, "30.00", 0.0, 30.0  => "20.0"
}

test "a throw isn't rounded to one that stalls the tail" {
  var glider = samples.with_elevator(coarse_trainer(), design.Elevator { chord_percent: 25.0 })
  expect throw_for(airframe(glider), 2.98) == "1.7"

  tail_loads = airframe(glider).flow.loads.filter(strip => strip.part is :tail)
  lifts = tail_loads.map(strip => strip.cl.at(Attitude { body: 2.0, tail: 2.99 }))
  glider.surface(:tail).section.cl_max = lifts.max_by(cl => cl) else panic("it has strips")
  expect throw_for(airframe(glider), 2.98) == "1.69"
}

test "no setting is given if the margin is so slight that no float would fly the speed" {
  var frame = airframe(coarse_trainer())
  frame.flow.moment.per_body = -(370.0 + 1e-13) * frame.flow.lift.per_body
  expect frame.trim(balanced(660, 370), 7.0) is :set(_)
  expect advise(frame, balanced(660, 370), 7.0) == :refused(:too_fine)
}

test "an angle isn't rounded past the end of the tail's travel" with scenarios {
  with_tool(() => {
    write_file("stop.json", trainer_with(`"min": -6`, `"min": 1.742`))
    expect run_command("stop.json").stdout.contains("\n     5.50   5.213   1.743  0.860 ")
  })
}

test "a speed just above the stall isn't printed as one below it" with scenarios {
  with_tool(() => {
    write_file("slow.json", trainer_with("[4,", "[4.85, 4.854,"))
    lines = as_built_in(run_command("slow.json").stdout).lines()
    expect lines.any(line => line.starts_with("     4.85       -") and line.ends_with("cl_max"))
    expect lines.any(line => line.starts_with("    4.854   7.853   1.573"))
  })
}

test "where an elevator does the trimming, it's the elevator that's said to run out of travel" {
  text = as_built_in(report_for(with_elevator(trainer(), quarter_chord, 0.0, 0.0)))
  expect text.contains("Body °  Elevator °") and not text.contains("Tail °")
  expect text.contains("  no trim: elevator out of travel\n")
  expect text.contains("\nThe elevator's travel doesn't reach the angle that holds that speed.\n")

  askew = Elevator { ..quarter_chord, stabilizer_angle: 20.0 }
  expect as_built_in(report_for(with_elevator(trainer(), askew)))
    .contains("a landing approach can't be trimmed: elevator out of travel\n")
}

test "a throw gets another place where one would take the elevator past its stop" {
  glider = with_elevator(trainer_at(380), quarter_chord, -2.0, 2.99)
  expect advice_in(report_for(Design { ..glider, speeds: [5.2, 5.5, 7.0, 14.0, 20.0] }))
    .contains("""
      Speed m/s  Body °  Elevator °  Throw mm     CL  Sink m/s  Glide ratio
           5.20    7.55       -1.48      -0.8  1.049      0.29         18.0
           5.50    6.32       -0.93      -0.5  0.938      0.30         18.4
           7.00    2.34        0.84       0.5  0.579      0.40         17.6
          14.00   -2.49        2.98      1.69  0.143      2.19          6.3
          20.00       -           -         -      -         -            -  no trim: elevator out of travel
      """)
}

fn throws_in(text: Str) -> Text { trim_rows(text).map(row => row[3]).join(" ") }

test "a throw isn't rounded to one that stalls the glider" {
  expect as_built_in(report_for(Design { ..hinged_canard(3.0), speeds: [2.95, 3.2] })).contains("""
         2.95    8.92       -4.11    -0.602  0.776      0.30          9.9
         3.20    7.58       -4.37     -0.64  0.660      0.33          9.5
    """)
}

test "a throw isn't rounded to one that dives, or glides at another speed" {
  glider = with_elevator(trainer(), quarter_chord)
  expect throws_in(as_built_in(report_for(glider))) == "- 1.6 1.6 1.76 1.84 1.93 2.0 2.05"
  expect throws_in(advice_in(report_for(glider))).ends_with(" 1.87")

  canard = Design { ..hinged_canard(0.0), speeds: [4.0, 8.0, 9.0] }
  expect throws_in(as_built_in(report_for(canard))) == "0.13 0.03 0.02"
}

test "a tail angle isn't rounded to one that glides at another speed" {
  glider = Design { ..trainer_at(372, grams: 700), speeds: [6.0, 10.0, 14.0, 20.0] }
  expect as_built_in(report_for(glider))
    .contains("\n    20.00  -3.389   2.333  0.065      6.41          3.0\n")
}

// Sets only the tail, and lets the body pitch until it's in balance. Returns whether that's an
// upright glide within the design's limits, and within 5% of the speed.
fn settles_at_speed(glider: Design, flow: Airflow, load: Balance, tail: F64, speed: F64) -> Bool {
  moment = flow.moment_about(load.center())
  attitude = Attitude { body: -(moment.base + moment.per_tail * tail) / moment.per_body, tail }
  lift = flow.lift.at(attitude)
  force = 0.5 * glider.air_density * lift.hypot(flow.drag(attitude)) * flow.area / 1e6
  lift > 0.0
    and attitude.body.abs() <= 45.0
    and keeps_limits(glider, flow, attitude)
    and (F64(load.grams()) * newtons_per_gram / force).sqrt().is_near(speed, 0.05 * speed)
}

// Returns the glider with a speed just above its stall, and the tail's stops just beyond the
// angles that it needs, which is where rounding could carry an angle past a limit.
fn at_its_limits(take glider: Design) -> Design {
  slowest = analysis.analyze(glider).as_built.stall else return glider
  glider.speeds.push(slowest.glide.speed * 1.00001)

  var angles = List<F64>()
  for row in analysis.analyze(glider).as_built.trims {
    if row.trim is :set(Setting { glide, .. }) { angles.push(glide.attitude.tail) }
  }

  if glider.tail.elevator is not none { angles.push(0.0) }
  angles.sort_by(angle => angle)
  if angles is [least, .., most] { glider.tail.travel = Travel { min: least, max: most } }
  glider
}

pub fn rounded(exact: F64, places: Int) -> F64 { number(fixed(exact, places)) }

// Returns the fewest places, from `least` up, that pass the check.
pub fn fewest_places(least: Int, passes: fn(Int) -> Bool) -> Int {
  for places in least..=15 {
    if passes(places) { return places }
  }

  panic("no number of places passes")
}

test "each printed setting is its glide's, rounded to angles that keep the design's limits" {
  var longer = 0
  for_many_gliders(drawn => {
    for glider in [drawn, at_its_limits(drawn)] {
      found = analysis.analyze(glider)
      trims = loaded_flights(glider, found).flat_map(loaded => loaded.flight.trims)
      rows = trim_rows(report.render(glider, found, is_refined: false))
      expect rows.size == trims.size
      for i, row in rows {
        expect number(row[0]) == glider.speeds[i % glider.speeds.size]
        :set(Setting { glide, .. }) = trims[i].trim else {
          expect row[1..8].join(" ") == "- - - - - no trim:"
          continue
        }

        printed = Attitude { body: number(row[1]), tail: number(row[2]) }
        expect keeps_limits(glider, found.frame.flow, printed)
        expect printed.body.is_near(glide.attitude.body, 0.005)
        expect printed.tail.is_near(glide.attitude.tail, 0.005)
        expect number(row[3]).is_near(glide.lift, 0.0005)
        expect number(row[4]).is_near(glide.sink_rate(), 0.005)
        expect number(row[5]).is_near(glide.ratio(), 0.05)
        if row[2] != fixed(glide.attitude.tail, 2) { longer += 1 }
      }
    }
  })

  expect longer > 50
}

// Each angle and throw has the fewest places that keep the limits with the printed body angle, and
// fly the speed. Returns the places of each row's last number.
fn expect_fewest_places(glider: Design, flow: Airflow, flight: Flight, text: Str) -> List<Int> {
  var counts = List<Int>()
  for i, row in trim_rows(text) {
    :set(Setting { glide, .. }) = flight.trims[i].trim else {
      dashes = if glider.tail.elevator is none { 5 } else { 6 }
      expect row[1..dashes + 3].join(" ") == "- ".repeat(dashes) + "no trim:"
      continue
    }

    var places = fewest_places(2, tried => {
      body = rounded(glide.attitude.body, tried)
      tail = rounded(glide.attitude.tail, tried)
      keeps_limits(glider, flow, Attitude { body, tail })
        and settles_at_speed(glider, flow, flight.balance, tail, glide.speed)
    })

    expect row[1] == fixed(glide.attitude.body, places)
    expect row[2] == fixed(glide.attitude.tail, places)

    if glider.tail.elevator is some(elevator) {
      chord = glider.surface(:tail).root_chord * elevator.chord_percent / 100.0
      exact = chord * number(row[2]).to_radians().sin()
      places = fewest_places(1, tried => {
        tail = (rounded(exact, tried) / chord).asin().to_degrees()
        keeps_limits(glider, flow, Attitude { body: number(row[1]), tail })
          and settles_at_speed(glider, flow, flight.balance, tail, glide.speed)
      })

      expect row[3] == fixed(exact, places)
    }

    counts.push(places)
  }

  counts
}

fn places_in_tables(drawn: Design) -> List<Int> {
  var counts = List<Int>()
  for glider in [drawn, at_its_limits(drawn)] {
    found = analysis.analyze(glider)
    texts = flights_in(report.render(glider, found, is_refined: false))
    for i, loaded in loaded_flights(glider, found) {
      counts.append(expect_fewest_places(glider, found.frame.flow, loaded.flight, texts[i]))
    }
  }

  counts
}

test "a tail's printed angle keeps the design's limits and flies, in the fewest places" {
  var angles = List<Int>()
  for_many_gliders(drawn => angles.append(places_in_tables(drawn)))
  expect angles.size > 1000 and angles.count(places => places > 2) > 50
}

test "an elevator's printed angle keeps the design's limits, and so does its throw, in the fewest places" {
  var throws = List<Int>()
  for_many_elevators((drawn, _) => throws.append(places_in_tables(drawn)))
  expect throws.size > 1000 and throws.count(places => places > 1) > 50
}

// Whether the glider that's rebuilt with this shim settles at its cruise, with its elevator at 0.
pub fn shim_flies(glider: Design, load: Balance, shim: F64) -> Bool {
  elevator = glider.tail.elevator else panic("only a stabilizer is shimmed")
  speed = elevator.cruise_speed else panic("a shim is for a cruise")
  raised = (shim / glider.surface(:tail).root_chord).asin().to_degrees()
  shimmed = design.Elevator { ..elevator, stabilizer_angle: elevator.stabilizer_angle + raised }
  rebuilt = samples.with_elevator(glider, shimmed)
  settles_at_speed(rebuilt, samples.airframe(rebuilt).flow, load, 0.0, speed)
}

// Returns the shim in a flight's text, which is 0 if it's left out, or none if there's no cruise.
fn shim_in(text: Str) -> F64? {
  line = try text.lines().first_where(line => line.starts_with("To cruise at "))
  if not line.contains(" about ") { return 0.0 }
  number_after(line, " about ") * if line.contains("leading") { 1.0 } else { -1.0 }
}

// Flies each number that the report gives to set, and counts them by kind.
fn expect_each_flies(glider: Design, edit flown: Map<Text, Int>) {
  found = analysis.analyze(glider)
  texts = flights_in(report.render(glider, found, is_refined: false))
  for i, loaded in loaded_flights(glider, found) {
    flight = loaded.flight
    text = texts[i]
    for row in trim_rows(text).filter(row => row[1] != "-") {
      speed = number(row[0])
      expect settles_at_speed(glider, found.frame.flow, flight.balance, number(row[2]), speed)
      flown.increment("angle")

      elevator = glider.tail.elevator else continue
      chord = glider.surface(:tail).root_chord * elevator.chord_percent / 100.0
      thrown = (number(row[3]) / chord).asin().to_degrees()
      expect settles_at_speed(glider, found.frame.flow, flight.balance, thrown, speed)
      flown.increment("throw")
    }

    shim = shim_in(text) else continue
    expect shim_flies(glider, flight.balance, shim)
    flown.increment(if shim == 0.0 { "no shim" } else { "shim" })
  }
}

// Returns the glider with its stabilizer built a little way from the angle for its cruise.
fn nearly_shimmed(take glider: Design, elevator: design.Elevator) -> Design {
  angle =
    as_built_in(unrefined_report(glider)).cut_text("set the stabilizer at ").1 else return glider
  stabilizer_angle = number(angle.cut_text("°").0) + 0.02
  glider.tail.elevator = design.Elevator { ..elevator, stabilizer_angle }
  glider
}

test "each printed tail angle flies its speed, when it's set alone" {
  var flown = Map<Text, Int>()
  for_many_gliders(drawn => {
    for glider in [drawn, at_its_limits(drawn)] { expect_each_flies(glider, edit flown) }
  })

  expect flown.get("angle") is some(count) and count > 1000
}

test "each printed elevator angle, throw and shim flies its speed, when it's set alone" {
  set_time_limit(120s)
  var flown = Map<Text, Int>()
  for_many_elevators((drawn, elevator) => {
    for glider in [drawn, at_its_limits(drawn), nearly_shimmed(drawn, elevator)] {
      expect_each_flies(glider, edit flown)
    }
  })

  expect flown.size == 4 and flown.all((_, count) => count > 20)
}
