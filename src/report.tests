// These tests put generated designs through the whole analysis, and read the report.
import format
import ./design { Length, Mass, Offset, Panel, Position, Section, Tail, Travel, Wing }
import ./samples { coarse_trainer }

// Any surface that a file may hold, on a lattice that's quick to solve.
data Shape {
  x: Offset,
  z: Offset,
  root_chord: Length,
  section: Section,
  inner: Panel,
  outer: Panel,
}

fn Shape.surface(self) -> format.Flat<Surface> {
  format.Flat(Surface {
    x: @x,
    z: @z,
    root_chord: @root_chord,
    section: @section,
    panels: [@inner, @outer],
    strips: 4,
    rows: 2,
  })
}

test "any shape gets a report of finite numbers, or a refusal" (
  wing: Shape,
  tail: Shape,
  travel: Travel,
  mass: Mass,
  nose_weight_x: Position,
  speed: design.Speed,
  static_margin: design.Margins,
) {
  glider = Design {
    name: "odd",
    wing: Wing { surface: wing.surface() },
    tail: Tail { surface: tail.surface(), travel },
    masses: [mass],
    nose_weight_x,
    speeds: [speed],
    static_margin,
  }

  found = analysis.analyze(glider) catch _ { return }
  text = render(glider, found)
  expect not text.contains("NaN") and not text.contains("Infinity")
}

type Place = Int where 250 <= it <= 450
type Stop = Int where -6 <= it <= 6

test "what's printed keeps the rules, wherever the glider balances" (x: Place, a: Stop, b: Stop) {
  var glider = coarse_trainer()
  glider.masses = [Mass { name: "all", grams: 660, x: design.Millimeters.units(x * 1000) }]
  glider.tail.travel = Travel { min: F64(min(a, b)), max: F64(max(a, b)) }
  text = render(glider, analysis.analyze(glider))
  expect text.contains("UNSTABLE") == (F64(x) >= number_after(text, "Neutral point: x = "))

  for line in text.cut_text("Lift along").0.lines() {
    [speed, _, tail, ..] = line.words().list() else continue
    if speed.to_float() is not none and tail.to_float() is some(angle) {
      expect glider.tail.travel.min <= angle <= glider.tail.travel.max
    }
  }
}

fn number_after(text: Str, words: Str) -> F64 {
  rest = text.cut_text(words).1 else panic("the report has no {words}")
  rest.cut(' ').0.to_float() else panic("a number follows")
}

test "a name can't forge a line of the report" {
  glider = Design { ..coarse_trainer(), name: "a\nSAFE" }
  expect render(glider, analysis.analyze(glider)).lines()[0] == "a\u{fffd}SAFE"
}
