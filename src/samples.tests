// Designs that the tests of several modules share.
import ./airflow { Airflow, Attitude }
import ./balance { Balance }
import ./design { Angle, Design, Elevator, Length, Mass, Offset, Panel, Position, Section, Speed }
import ./design { Surface, Tail, Travel, Weight }
import ./trim { Airframe }

const examples = embed "../examples/"

fn example_text(name: Str) -> Text {
  (_, contents) = examples.first_where(((file, _)) => file == "{name}.json")
    else panic("there's no example named {name}")
  contents.utf8() else panic("the example is UTF-8")
}

pub fn example(name: Str) -> Design { design.parse(example_text(name)) }

pub fn trainer() -> Design { example("trainer") }

pub fn trainer_text() -> Text { example_text("trainer") }

// Returns the trainer's file with one piece of it replaced.
pub fn trainer_with(piece: Str, replacement: Str) -> Text {
  expect trainer_text().count(piece) == 1
  trainer_text().replace(piece, replacement)
}

pub fn lone_mass(grams: Weight, x: Position) -> List<Mass> { [Mass { name: "all", grams, x }] }

// Returns the trainer with all of its weight at x.
pub fn trainer_at(x: Position, grams: Weight = 660) -> Design {
  Design { ..trainer(), masses: lone_mass(grams, x) }
}

pub const quarter_chord = Elevator { chord_percent: 25.0 }

// `min` and `max` are the elevator's travel.
pub fn with_elevator(
  take glider: Design,
  elevator: Elevator,
  min: Angle = -15.0,
  max: Angle = 15.0,
) -> Design {
  glider.tail = Tail { ..glider.tail, travel: Travel { min, max }, elevator }
  glider
}

// A symmetric airfoil.
pub const plain_section = Section { cl_max: 1.0, cl_min: -1.0 }

// Returns a surface of one flat panel, with its root's leading edge at the origin.
pub fn tapered(half_span: Length, root_chord: Length, tip_chord: Length, sweep: Offset) -> Surface {
  Surface {
    x: 0.0,
    root_chord,
    section: plain_section,
    panels: [Panel { span: half_span, tip_chord, sweep }],
  }
}

pub fn rectangle(half_span: Length, chord: Length) -> Surface {
  tapered(half_span, chord, chord, 0.0)
}

// The trainer on a lattice that's quick to solve.
pub fn coarse_trainer() -> Design {
  var glider = trainer()
  glider.surface(:wing).strips = 8
  glider.surface(:wing).rows = 2
  glider.surface(:tail).strips = 4
  glider.surface(:tail).rows = 2
  glider
}

pub fn airframe(glider: Design) -> Airframe { Airframe.of(glider) else panic("it has a solution") }

pub fn balanced(grams: Int, x: Int) -> Balance {
  Balance { milligrams: grams * 1000, moment: grams * 1000 * x * 1000 }
}

// Whether these angles are within the travel and the lift limits that the design itself gives.
pub fn keeps_limits(glider: Design, flow: Airflow, attitude: Attitude) -> Bool {
  glider.tail.travel.min <= attitude.tail <= glider.tail.travel.max and flow.loads.all(load => {
    section = glider.surface(load.part).section
    section.cl_min <= load.cl.at(attitude) <= section.cl_max
  })
}

// Returns the canard with a small elevator, and all of its weight at x = 211, where it's SAFE.
pub fn hinged_canard(stabilizer_angle: Angle, cruise_speed: Speed? = none) -> Design {
  elevator = Elevator { chord_percent: 20.0, stabilizer_angle, cruise_speed }
  Design { ..with_elevator(example("canard"), elevator), masses: lone_mass(10.5, 211) }
}
