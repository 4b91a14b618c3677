// A glider as its builder describes it, in a JSON file.
//
// Lengths are in millimeters and angles in degrees. x runs aft from any datum, y toward the right
// tip, and z up. The ranges here are far wider than any model needs. They keep the arithmetic
// finite, and catch some slips of unit or sign.
import format
import json { Json }

pub type Length = F64 where 0.1 <= it <= 100_000.0, "must be 0.1 to 100000 mm"
pub type Offset = F64 where -100_000.0 <= it <= 100_000.0, "must be -100000 to 100000 mm"
pub type Angle = F64 where -45.0 <= it <= 45.0, "must be -45 to 45 degrees"
pub type Dihedral = F64 where -89.0 <= it <= 89.0, "must be -89 to 89 degrees"
pub type Speed = F64 where 0.01 <= it <= 340.0, "must be 0.01 to 340 m/s"
pub type Density = F64 where 0.001 <= it <= 10.0, "must be 0.001 to 10 kg/m³"
pub type DragArea = F64 where 0.0 <= it <= 1e10, "must be 0 to 1e10 mm²"
pub type MaxLift = F64 where 0.0 < it <= 5.0, "must be above 0, and at most 5"
pub type MinLift = F64 where -5.0 <= it <= 0.0, "must be -5 to 0"
pub type SectionMoment = F64 where -1.0 <= it <= 1.0, "must be -1 to 1"
pub type SectionDrag = F64 where 0.0 < it <= 1.0, "must be above 0, and at most 1"
pub type ChordPercent = F64 where 5.0 <= it <= 100.0, "must be 5 to 100"

// The lattice's memory grows as the square of its element count, and its time as the cube. The
// strips leave room for the fine lattice of a surface with the most panels.
pub type StripCount = Int where 1 <= it <= 264
pub type RowCount = Int where 1 <= it <= 10

// Masses and their positions are exact, so that rounding never decides which side of a limit a
// glider balances on.
pub type Grams = Decimal(3)
pub type Millimeters = Decimal(3)
pub type Weight = Grams where 0 < it <= 1_000_000, "must be above 0, and at most 1000000"
pub type Position = Millimeters where -100_000 <= it <= 100_000, "must be -100000 to 100000 mm"

pub type Panels = List<Panel> where 1 <= it.size <= 200, "needs 1 to 200 panels"
pub type Masses = List<Mass> where it.size > 0, "needs at least one mass"
pub type Speeds = List<Speed> where it.size > 0, "needs at least one speed"

// An airfoil, by the numbers that its polar gives.
pub data Section is Json {
  cl_max: MaxLift,
  cl_min: MinLift,
  zero_lift_angle: Angle = 0.0,
  cm: SectionMoment = 0.0,  // About the quarter chord, and positive when it lifts the nose.
  cd: SectionDrag = 0.015,
}

// A straight-edged piece of a right half, which begins where the one before it ends.
pub data Panel is Json {
  span: Length,  // Measured along the panel, as it lies flat on the bench.
  tip_chord: Length,
  sweep: Offset = 0.0,       // How far the leading edge moves aft across this panel.
  dihedral: Dihedral = 0.0,  // From the horizontal, and not from the panel before.
  twist: Angle = 0.0,        // Of this panel's tip, from the surface's root. Washout is negative.
}

// What wings and tails have in common. x and z place the leading edge of the root.
pub data Surface is Json {
  x: Offset,
  z: Offset = 0.0,
  root_chord: Length,
  section: Section,
  panels: Panels,
  strips: StripCount = 16,  // Across each half's span.
  rows: RowCount = 6,       // Along the chord.
} where panels.size <= strips, "needs at least as many strips as panels"

// The angles from the body's axis that the tail can be set to, with its leading edge up positive.
// If it has an elevator, they're the elevator's, with its trailing edge down positive.
pub data Travel is Json { min: Angle, max: Angle } where min <= max, "min is above max"

// The hinged rear of a tail, along its whole span. The rest, the stabilizer, is then fixed.
pub data Elevator is Json {
  chord_percent: ChordPercent,
  stabilizer_angle: Angle = 0.0,  // From the body's axis, with the leading edge up positive.
  cruise_speed: Speed? = none,    // The speed that the builder wants with the elevator at 0.
}

pub data Wing is Json { surface: format.Flat<Surface>, incidence: Angle = 0.0 }

pub data Tail is Json { surface: format.Flat<Surface>, travel: Travel, elevator: Elevator? = none }
  where elevator is none or travel.min <= 0.0 <= travel.max,
    "with an elevator, tail.travel must include 0"

pub data Mass is Json { name: Text, grams: Weight, x: Position }

// The static margins that the builder accepts, in percent of the wing's mean chord.
pub data Margins is Json { min: F64 = 5.0, max: F64 = 20.0 }
  where 0.0 < min < max <= 100.0, "needs 0 < min < max <= 100"

pub data Design is Json {
  name: Text,
  wing: Wing,
  tail: Tail,
  masses: Masses,
  nose_weight_x: Position,
  nose_weight_piece: Weight? = none,  // If nose weight comes in equal pieces, the grams in one.
  speeds: Speeds,
  static_margin: Margins = Margins {},
  extra_drag_area: DragArea = 0.0,  // Drag over dynamic pressure, of the fuselage and the fin.
  air_density: Density = 1.225,
}

pub table Part | title: Str {
  wing         | "Wing"
  tail         | "Tail"
}

pub fn Design.surface(self, part: Part) -> edit Surface {
  match part {
    :wing => @wing.surface.value
    :tail => @tail.surface.value
  }
}

// Other claims name the surfaces through that function, so it mustn't mix them up.
claim every glider: Design {
  identical(glider.surface(:wing), glider.wing.surface.value)
    and identical(glider.surface(:tail), glider.tail.surface.value)
}

// Why a design gets no report, in words for its builder.
pub data Refusal { message: Text }

pub fn parse(text: Str) -> Design {
  json.decode_strict<Design>(text, accepts_non_finite: false) catch e {
    fail Refusal { message: "{e}" }
  }
}
