import ./analysis { Analysis }
import ./design { Angle, Design, Panel, Section, Surface, Travel }
import ./gliders { for_many_gliders }
import ./main { report_for }
import ./reading { as_built_in, trim_rows }
import ./report
import ./samples { airframe, coarse_trainer, keeps_limits, trainer_at }

fn range_of(frame: Airframe, margins: Margins = Margins {}) -> SafeRange {
  find(frame, 370.0, 200.0, margins)
}

fn with_travel(min: Angle, max: Angle) -> Airframe {
  Airframe { ..airframe(coarse_trainer()), travel: Travel { min, max } }
}

// What stops a landing approach, this far behind a mark.
fn approach_obstacle(frame: Airframe, mark: Mark, offset: F64) -> Obstacle? {
  onset = stall.onset(frame, 360.0) else panic("it should fly")
  frame.obstacle(frame.attitude(balance.millimeters(mark) + offset, onset.lift / 1.44))
}

test "with travel to spare, the margins set the range" {
  expect range_of(with_travel(-20.0, 20.0)) == :found(Range { forward: 330.0, aft: 360.0 })
}

test "a short travel cuts the range just where an approach can't be held" {
  frame = with_travel(-0.5, 0.5)
  :found(range) = range_of(frame) else panic("some of the range should be left")
  expect 330.0 < range.forward and range.aft < 360.0
  expect approach_obstacle(frame, range.forward, 0.0) is none
  expect approach_obstacle(frame, range.aft, 0.0) is none
  expect approach_obstacle(frame, range.forward, -0.1) == :out_of_travel
  expect approach_obstacle(frame, range.aft, 0.1) == :out_of_travel
}

test "a tail that stalls sets the forward limit" {
  var glider = coarse_trainer()
  glider.surface(:tail).section = Section { cl_max: 0.7, cl_min: -0.15 }
  frame = airframe(glider)
  :found(range) = range_of(frame, Margins { max: 40.0 }) else panic("some should be left")
  expect approach_obstacle(frame, range.forward, 0.0) is none
  expect approach_obstacle(frame, range.forward, -0.1) == :below_cl_min(:tail)
}

test "a tail that can't hold an approach leaves no range" {
  expect range_of(with_travel(10.0, 20.0)) == :lacking(:no_approach(:out_of_travel))
}

test "the tightest margins never reach the neutral point" {
  frame = with_travel(-20.0, 20.0)
  expect range_of(frame, Margins { min: 1e-300, max: 1.0 })
    == :found(Range { forward: 368.0, aft: 369.9 })
  expect range_of(frame, Margins { min: 5.01, max: 5.02 }) == :lacking(:too_narrow)
}

// Whether a glider that balances at x is safe, by the words of NOTES.md.
fn is_safe_at(glider: Design, found: Analysis, x: F64) -> Bool {
  neutral = F64(found.neutral_point)
  percent = found.wing.mean_chord() / 100.0
  margins = glider.static_margin
  if not (margins.min <= (neutral - x) / percent <= margins.max) { return false }

  onset = stall.onset(found.frame, neutral - margins.min * percent) else return false
  approach = found.frame.attitude(x, onset.lift / 1.44)
  keeps_limits(glider, found.frame.flow, approach)
}

test "a range is just the points with the design's margins that can hold an approach" {
  var whole = 0, cut = 0, lacking = 0
  for_many_gliders(glider => {
    found = analysis.analyze(glider)
    chord = found.wing.mean_chord()
    var safe = List<Mark>()
    for tenths in reverse 0..chord.to_int_clamped() * 5 {
      mark = found.neutral_point - balance.Tenths.units(tenths)
      if is_safe_at(glider, found, F64(mark)) { safe.push(mark) }
    }

    :found(range) = found.safe else {
      expect safe.is_empty()
      lacking += 1
      return
    }

    expect (safe.first(), safe.last()) == (some(range.forward), some(range.aft))
    expect safe.size == (range.aft - range.forward).units + 1

    allowed = (glider.static_margin.max - glider.static_margin.min) * chord / 100.0
    if F64(range.aft - range.forward) > allowed - 0.2 { whole += 1 } else { cut += 1 }
  })

  expect whole > 20 and cut > 20 and lacking > 20
}

test "a wing that only lifts enough when it's flown backward gets no setting, and isn't safe" {
  var glider = trainer_at(249, grams: 20)
  glider.surface(:wing).panels = [Panel { span: 20.0, tip_chord: 230.0 }]
  glider.surface(:tail) = Surface { ..samples.rectangle(15.0, 100.0), x: 1020.0, z: 40.0 }
  glider.tail.travel = design.Travel { min: -45.0, max: 45.0 }
  glider.speeds = [5.0, 6.0]

  text = as_built_in(report_for(glider))
  expect trim_rows(text).map(row => row[1]) == ["-", "-"]
  expect text.contains("\nNOT SAFE: ")
  expect text.contains("a landing approach can't be trimmed: body steeper than 45°")
  expect text.contains("That speed needs a body steeper than 45°, so don't trust it.")
}

test "a glider that gets a setting within its margins is only said to be stalled at the smallest" {
  var glider = trainer_at(335)
  glider.surface(:wing).section.cl_min = 0.0
  glider.surface(:wing).section.cm = 0.05
  glider.surface(:wing).panels[1].twist = -4.0
  glider.surface(:tail).section.cl_max = 0.2

  text = as_built_in(report_for(glider))
  expect text.contains("static margin 18.3%") and text.contains("\n     8.00    0.42    3.60 ")
  expect text.lines().has(
    "Safe balance range: none, since at the smallest margin, part of the wing or the tail is stalled at every speed"
  )
}

// Whether some speed leaves every strip within its limits, at this static margin.
fn flies_at(found: Analysis, margin: F64) -> Bool {
  center = F64(found.neutral_point) - found.wing.mean_chord() * margin / 100.0
  List.filled_by(200, i => found.frame.attitude(center, 0.01 * F64(i + 1))).any(attitude => {
    found.frame.obstacle(attitude) is not some(:above_cl_max(_) | :below_cl_min(_))
  })
}

test "a glider is stalled at every speed, at each margin where the report says so" {
  var stalled = 0, flies_further_forward = 0
  for_many_gliders(drawn => {
    var glider = copy drawn
    glider.surface(:wing).section.cl_min = 0.0
    glider.surface(:wing).section.cm += 0.1
    glider.surface(:tail).section.cl_max *= 0.15
    glider.static_margin = design.Margins { min: 1.0, max: 40.0 }
    found = analysis.analyze(glider)
    text = report.render(glider, found, is_refined: false)
    reason = text.lines().first_where(line => line.starts_with("Safe balance range: "))
      else panic("it's always there")
    if not reason.contains("stalled at every speed") { return }

    stalled += 1
    expect not flies_at(found, glider.static_margin.min)
    if flies_at(found, glider.static_margin.max) {
      expect reason.contains("at the smallest margin")
      flies_further_forward += 1
    }
  })

  expect stalled > 20 and flies_further_forward > 5
}
