// Checks the lattice that a design asks for against a fine one, which takes its place if the two
// disagree. A coarse lattice can put the neutral point half a chord too far aft.
//
// The masses and the speeds play no part, so adding nose weight never moves the safe range.
import format
import ./airflow { Airflow }
import ./balance { Mark }
import ./design { Design, Surface, Tail, Wing }
import ./planform { Planform }
import ./stall
import ./trim { Airframe }

// The fine lattice has this many strips, and one more for each panel, since a panel takes a strip
// however small it is.
const fine_strips = 64
const fine_rows = 6

// With fewer strips than this, a lattice can agree where it's compared and still miss a lift limit.
const fewest_strips = 8

// How far the lattices may differ in a glide's CL, in its moment over the wing's mean chord, and in
// the CL of the stall as a fraction of itself.
const lift_tolerance = 0.02
const moment_tolerance = 0.01
const stall_tolerance = 0.02

// Beyond this fraction of the half span, a pointed tip's cl grows with the number of strips.
pub const settled_fraction = 0.99

spec fn only_refines(finer: Surface, surface: Surface) -> Bool {
  finer.strips >= surface.strips
    and finer.rows >= surface.rows
    and identical(finer, Surface { ..surface, strips: finer.strips, rows: finer.rows })
}

// By more than 0.5% of the wing's mean chord.
pub spec fn is_behind_fine_neutral_point(glider: Design, mark: Mark) -> Bool {
  chord = Planform.of(glider.wing.surface.value).mean_chord()
  Airframe.of(refined(glider)) is some(fine)
    and chord > 0.0
    and fine.flow.neutral_point() + chord / 200.0 <= balance.millimeters(mark)
}

// Returns the design with a lattice that's fine enough for its shape.
pub fn fine_enough(glider: Design) -> Design {
  // It's the same glider, and has at least the elements that were asked for.
  claim only_refines(result.wing.surface.value, glider.wing.surface.value)
  claim only_refines(result.tail.surface.value, glider.tail.surface.value)
  claim {
    wing = Wing { ..glider.wing, surface: result.wing.surface }
    tail = Tail { ..glider.tail, surface: result.tail.surface }
    identical(result, Design { ..glider, wing, tail })
  }

  // Neither surface is left with fewer than 8 strips. If one had, both get the fine lattice.
  claim result.wing.surface.value.strips >= 8 and result.tail.surface.value.strips >= 8
  claim if glider.wing.surface.value.strips < 8 or glider.tail.surface.value.strips < 8 {
    identical(result, refined(glider))
  }

  claim every mark: Mark {
    if is_behind_fine_neutral_point(glider, mark) and Airframe.of(result) is some(used) {
      used.flow.neutral_point() <= balance.millimeters(mark)
    }
  }

  finer = refined(glider)
  if min(glider.wing.surface.value.strips, glider.tail.surface.value.strips) < fewest_strips {
    return finer
  }

  if is_fine(glider.wing.surface.value) and is_fine(glider.tail.surface.value) { return finer }
  asked = Airframe.of(glider) else return finer
  fine = Airframe.of(finer) else return finer
  if agrees(asked, fine, glider) { glider } else { finer }
}

// Returns the design with the fine lattice, or its own wherever that's finer.
fn refined(take glider: Design) -> Design {
  claim every surface in [result.wing.surface.value, result.tail.surface.value] {
    surface.strips >= 64 + surface.panels.size and surface.rows >= 6
  }

  glider.wing.surface = format.Flat(refined_surface(glider.wing.surface.value))
  glider.tail.surface = format.Flat(refined_surface(glider.tail.surface.value))
  glider
}

fn refined_surface(take surface: Surface) -> Surface {
  strips = max(surface.strips, fine_strips + surface.panels.size)
  Surface { ..surface, strips, rows: max(surface.rows, fine_rows) }
}

fn is_fine(surface: Surface) -> Bool { surface == refined_surface(surface) }

// To within 0.5% of the wing's mean chord, and closely enough to leave the whole safe range stable.
fn has_same_neutral_point(asked: Airflow, fine: Airflow, glider: Design) -> Bool {
  chord = Planform.of(glider.wing.surface.value).mean_chord()
  neutral = fine.neutral_point()
  neutral - chord / 200.0 < asked.neutral_point() < neutral + chord / 200.0
    and asked.neutral_point() < neutral + chord * glider.static_margin.min / 100.0
}

fn agrees(asked: Airframe, fine: Airframe, glider: Design) -> Bool {
  claim if result { has_same_neutral_point(asked.flow, fine.flow, glider) }

  chord = Planform.of(glider.wing.surface.value).mean_chord()
  margins = [glider.static_margin.min, glider.static_margin.max]
  has_same_neutral_point(asked.flow, fine.flow, glider) and margins.all(margin => {
    flies_alike(asked, fine, fine.flow.neutral_point() - chord * margin / 100.0, chord)
  })
}

// Whether both stall at the same CL, and the angles that one finds would trim the other. All is
// linear in CL, so it's enough to try a dive and the stall.
fn flies_alike(asked: Airframe, fine: Airframe, center: F64, chord: F64) -> Bool {
  onset = stall.onset(asked, center) else return stall.onset(fine, center) is none
  earliest = stall.onset(fine, center) else return false
  latest = stall.onset(without_tips(fine), center) else return false
  earliest.lift * (1.0 - stall_tolerance) <= onset.lift <= latest.lift * (1.0 + stall_tolerance)
    and [0.0, onset.lift].all(lift => {
      attitude = asked.attitude(center, lift)
      fine.flow.lift.at(attitude).is_near(lift, lift_tolerance)
        and fine.flow.moment_about(center).at(attitude).is_near(0.0, moment_tolerance * chord)
    })
}

fn without_tips(take frame: Airframe) -> Airframe {
  for surface in frame.flow.surfaces {
    tip = surface.lattice.strips.last() else panic("a surface has a strip")
    edge = settled_fraction * tip.outer.along
    frame.flow.loads.retain(load => load.part != surface.part or load.strip.middle.along <= edge)
  }

  frame
}
