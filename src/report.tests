// Tests of the report's wording and layout, and of what holds for any report. Those of what it
// says about nose weight, stalls, settings or lattices are with the modules that decide that.
import format
import ./design { Length, Mass, Offset, Panel, Position, Section, Surface, Tail, Travel, Wing }
import ./reading { number_after, unrefined_report }
import ./samples { coarse_trainer, lone_mass, trainer }

// Any surface that a file may hold, on a lattice that's quick to solve.
data Shape {
  x: Offset,
  z: Offset,
  root_chord: Length,
  section: Section,
  inner: Panel,
  outer: Panel,
}

fn Shape.surface(self) -> format.Flat<Surface> {
  format.Flat(Surface {
    x: @x,
    z: @z,
    root_chord: @root_chord,
    section: @section,
    panels: [@inner, @outer],
    strips: 4,
    rows: 2,
  })
}

test "any shape gets a report of finite numbers, or a refusal" (
  wing: Shape,
  tail: Shape,
  travel: Travel,
  mass: Mass,
  nose_weight_x: Position,
  speed: design.Speed,
  static_margin: design.Margins,
  elevator: design.Elevator,
) {
  all_moving = Design {
    name: "odd",
    wing: Wing { surface: wing.surface() },
    tail: Tail { surface: tail.surface(), travel },
    masses: [mass],
    nose_weight_x,
    speeds: [speed],
    static_margin,
  }

  hinged = samples.with_elevator(all_moving, elevator, min(travel.min, 0.0), max(travel.max, 0.0))
  for glider in [all_moving, hinged] {
    found = analysis.analyze(glider) catch _ { continue }
    text = render(glider, found, is_refined: false)
    expect not text.contains("NaN") and not text.contains("Infinity")
  }
}

type Place = Int where 250 <= it <= 450
type Stop = Int where -6 <= it <= 6

test "what's printed keeps the rules, wherever the glider balances" (x: Place, a: Stop, b: Stop) {
  var glider = coarse_trainer()
  glider.masses = lone_mass(660, design.Millimeters.units(x * 1000))
  glider.tail.travel = Travel { min: F64(min(a, b)), max: F64(max(a, b)) }
  text = unrefined_report(glider)
  expect text.contains("UNSTABLE") == (F64(x) >= number_after(text, "Neutral point: x = "))

  for line in text.cut_text("Lift along").0.lines() {
    [speed, _, tail, ..] = line.words().list() else continue
    if speed.to_float() is not none and tail.to_float() is some(angle) {
      expect glider.tail.travel.min <= angle <= glider.tail.travel.max
    }
  }
}

test "a name can't forge a line of the report" {
  glider = Design { ..coarse_trainer(), name: "a\nSAFE" }
  expect unrefined_report(glider).lines()[0] == "a\u{fffd}SAFE"
}

test "the table of surfaces has each one's sizes, and the elements that were solved" {
  found = analysis.analyze(coarse_trainer())
  expected = """
          Span mm  Area dm²  Mean chord mm  Aspect ratio  Elements left + right
    Wing     1979     40.56          208.6           9.7                16 + 16
    Tail      540      5.94          111.2           4.9                  8 + 8
    """

  // The trainer's own design asks for a finer lattice, which isn't what this analysis solved.
  expect render(trainer(), found, is_refined: false).contains(expected)
}

test shim_text {
  :raise(:leading, "0.1")   => ", by raising its leading edge about 0.1 mm"
  :not_needed               => ""
  :raise(:trailing, "0.1")  => ", by raising its trailing edge about 0.1 mm"
  :raise(:trailing, "0.04") => ", by raising its trailing edge about 0.04 mm"
}

test "a speed or a cruise that no digits will fly is told so" {
  expect trim_row(:all_moving, SpeedTrim { speed: 7.0, trim: :refused(:too_fine) }).join(" ")
    == "7.00 - - - - - no trim: it can't be set finely enough"
  expect trim_row(:elevator(30.0), SpeedTrim { speed: 7.0, trim: :refused(:too_fine) }).join(" ")
    == "7.00 - - - - - - no trim: it can't be set finely enough"
  expect cruise_text(CruiseAdvice { speed: 7.0, advice: :refused(:too_fine) })
    == "No stabilizer angle cruises at 7.00 m/s: it can't be set finely enough."
}

test "a cruise is printed unrounded, and isn't blamed on the elevator's travel" {
  expect cruise_text(CruiseAdvice { speed: 7.125, advice: :refused(:out_of_travel) })
    == "No stabilizer angle cruises at 7.125 m/s: tail out of travel."
}

test explain {
  :above_cl_max(:tail), :all_moving     => "tail past its cl_max"
  :below_cl_min(:wing), :all_moving     => "wing past its cl_min"
  :out_of_travel, :all_moving           => "tail out of travel"
  :too_steep, :all_moving               => "body steeper than 45°"
  :faster_than_dive, :all_moving        => "faster than a vertical dive"
  :out_of_travel, :elevator(30.0)       => "elevator out of travel"
  :above_cl_max(:tail), :elevator(30.0) => "tail past its cl_max"
}

test explain_lack {
  :always_stalled, :all_moving                  => "at the smallest margin, part of the wing or the tail is stalled at every speed"
  :no_approach(:out_of_travel), :all_moving     => "a landing approach can't be trimmed: tail out of travel"
  :too_narrow, :all_moving                      => "its limits are less than 0.1 mm apart"
  :no_approach(:out_of_travel), :elevator(30.0) => "a landing approach can't be trimmed: elevator out of travel"
}
