// Designs, and readers of a report, that the tests of several modules share.
import format
import ./airflow { Airflow, Attitude }
import ./balance { Balance }
import ./design { Angle, Design, Elevator, Length, Offset, Panel, Section, Surface, Tail, Travel }
import ./trim { Airframe }

pub const trainer_file: [u8] = embed "../examples/trainer.json"

pub fn trainer_text() -> Text { trainer_file.utf8() else panic("the example is UTF-8") }

// Returns the trainer's file with one piece of it replaced.
pub fn trainer_with(piece: Str, replacement: Str) -> Text {
  expect trainer_text().count(piece) == 1
  trainer_text().replace(piece, replacement)
}

pub fn trainer() -> Design { design.parse(trainer_text()) }

const canard_file: [u8] = embed "../examples/canard.json"

pub fn canard() -> Design {
  design.parse(canard_file.utf8() else panic("the example is UTF-8"))
}

const v_tail_file: [u8] = embed "../examples/v-tail.json"

pub fn v_tail() -> Design {
  design.parse(v_tail_file.utf8() else panic("the example is UTF-8"))
}

// `min` and `max` are the elevator's travel.
pub fn with_elevator(
  take glider: Design,
  elevator: Elevator,
  min: Angle = -15.0,
  max: Angle = 15.0,
) -> Design {
  glider.tail = Tail { ..glider.tail, travel: Travel { min, max }, elevator }
  glider
}

// A symmetric airfoil.
pub const plain_section = Section { cl_max: 1.0, cl_min: -1.0 }

// Returns a surface of one flat panel, with its root's leading edge at the origin.
pub fn tapered(half_span: Length, root_chord: Length, tip_chord: Length, sweep: Offset) -> Surface {
  Surface {
    x: 0.0,
    root_chord,
    section: plain_section,
    panels: [Panel { span: half_span, tip_chord, sweep }],
  }
}

pub fn rectangle(half_span: Length, chord: Length) -> Surface {
  tapered(half_span, chord, chord, 0.0)
}

// The trainer on a lattice that's quick to solve.
pub fn coarse_trainer() -> Design {
  var glider = trainer()
  glider.wing.surface = format.Flat(Surface { ..glider.wing.surface.value, strips: 8, rows: 2 })
  glider.tail.surface = format.Flat(Surface { ..glider.tail.surface.value, strips: 4, rows: 2 })
  glider
}

pub fn airframe(glider: Design) -> Airframe { Airframe.of(glider) else panic("it has a solution") }

pub fn balanced(grams: Int, x: Int) -> Balance {
  Balance { milligrams: grams * 1000, moment: grams * 1000 * x * 1000 }
}

// Whether these angles are within the travel and the lift limits that the design itself gives.
pub fn keeps_limits(glider: Design, flow: Airflow, attitude: Attitude) -> Bool {
  glider.tail.travel.min <= attitude.tail <= glider.tail.travel.max and flow.loads.all(load => {
    surface = if load.part is :wing { glider.wing.surface } else { glider.tail.surface }
    surface.value.section.cl_min <= load.cl.at(attitude) <= surface.value.section.cl_max
  })
}

pub fn number_after(text: Str, words: Str) -> F64 {
  rest = text.cut_text(words).1 else panic("the report has no {words}")
  rest.cut(' ').0.to_float() else panic("a number follows")
}

// Returns the words of each row of the trim tables.
pub fn trim_rows(text: Str) -> List<List<Text>> {
  var rows = List<List<Text>>()
  for line in text.cut_text("Lift along").0.lines() {
    words = line.words().map(word => Text(word))
    if words.first()?.to_float() is not none { rows.push(words) }
  }

  rows
}

// Returns each stall of a report, with the lines that are under it.
pub fn stalls(text: Str) -> List<Text> {
  text.split_text("\n\n").filter(part => part.starts_with("Stall begins")).map(part => Text(part))
}

pub fn number(text: Str) -> F64 { text.to_float() else panic("{text} should be a number") }
