// Checks the lattice that a design asks for against a fine one, which takes its place if the two
// disagree. A coarse lattice can put the neutral point half a chord too far aft.
//
// The masses and the speeds play no part, so adding nose weight never moves the safe range.
import ./airflow { Airflow }
import ./balance { Mark }
import ./design { Design, Part, Surface, Tail, Wing }
import ./planform { Planform }
import ./stall
import ./trim { Airframe }

// The fine lattice has this many strips, and one more for each panel, since a panel takes a strip
// however small it is.
const fine_strips = 64
const fine_rows = 6

// With fewer strips than this, a lattice can agree where it's compared and still miss a lift limit.
const fewest_strips = 8

// How far the lattices may differ in the neutral point, in percent of the wing's mean chord.
const neutral_point_tolerance = 0.5

// How far they may differ in a glide's CL, in its moment over the wing's mean chord, and in the CL
// of the stall as a fraction of itself.
const lift_tolerance = 0.02
const moment_tolerance = 0.01
const stall_tolerance = 0.02

// Beyond this fraction of the half span, a pointed tip's cl grows with the number of strips.
pub const settled_fraction = 0.99

// The design that's to be solved. It's refined if it has more elements than were asked for.
pub data Choice { glider: Design, is_refined: Bool }

spec fn only_refines(finer: Surface, surface: Surface) -> Bool {
  finer.strips >= surface.strips
    and finer.rows >= surface.rows
    and identical(finer, Surface { ..surface, strips: finer.strips, rows: finer.rows })
}

// By more than 0.5% of the wing's mean chord.
pub spec fn is_behind_fine_neutral_point(glider: Design, mark: Mark) -> Bool {
  chord = Planform.of(glider.surface(:wing)).mean_chord()
  Airframe.of(refined(glider)) is some(fine)
    and chord > 0.0
    and fine.flow.neutral_point() + chord * 0.5 / 100.0 <= balance.millimeters(mark)
}

// Returns the design with a lattice that's fine enough for its shape.
pub fn fine_enough(glider: Design) -> Choice {
  // It's the same glider, and has at least the elements that were asked for.
  claim every part: Part {
    only_refines(result.glider.surface(part), glider.surface(part))
  }

  claim {
    wing = Wing { ..glider.wing, surface: result.glider.wing.surface }
    tail = Tail { ..glider.tail, surface: result.glider.tail.surface }
    identical(result.glider, Design { ..glider, wing, tail })
  }

  // Neither surface is left with fewer than 8 strips. If one had, both get the fine lattice.
  claim every part: Part { result.glider.surface(part).strips >= 8 }
  claim every part: Part {
    if glider.surface(part).strips < 8 { identical(result.glider, refined(glider)) }
  }

  claim every mark: Mark {
    if is_behind_fine_neutral_point(glider, mark) and Airframe.of(result.glider) is some(used) {
      used.flow.neutral_point() <= balance.millimeters(mark)
    }
  }

  if is_fine(glider) or (has_enough_strips(glider) and agrees_with_fine(glider)) {
    Choice { glider, is_refined: false }
  } else {
    Choice { glider: refined(glider), is_refined: true }
  }
}

fn is_fine(glider: Design) -> Bool {
  claim if result { identical(refined(glider), glider) }

  Part.all.all(part => glider.surface(part) == refined_surface(glider.surface(part)))
}

fn has_enough_strips(glider: Design) -> Bool {
  Part.all.all(part => glider.surface(part).strips >= fewest_strips)
}

fn agrees_with_fine(glider: Design) -> Bool {
  Airframe.of(glider) is some(asked)
    and Airframe.of(refined(glider)) is some(fine)
    and agrees(asked, fine, glider)
}

// Returns the design with the fine lattice, or its own wherever that's finer.
fn refined(take glider: Design) -> Design {
  claim every part: Part {
    surface = result.surface(part)
    surface.strips >= 64 + surface.panels.size and surface.rows >= 6
  }

  glider.surface(:wing) = refined_surface(glider.surface(:wing))
  glider.surface(:tail) = refined_surface(glider.surface(:tail))
  glider
}

fn refined_surface(take surface: Surface) -> Surface {
  strips = max(surface.strips, fine_strips + surface.panels.size)
  Surface { ..surface, strips, rows: max(surface.rows, fine_rows) }
}

// To within its tolerance, and closely enough to leave the whole safe range stable.
fn has_same_neutral_point(asked: Airflow, fine: Airflow, glider: Design) -> Bool {
  chord = Planform.of(glider.surface(:wing)).mean_chord()
  neutral = fine.neutral_point()
  allowed = chord * neutral_point_tolerance / 100.0
  neutral - allowed < asked.neutral_point() < neutral + allowed
    and asked.neutral_point() < neutral + chord * glider.static_margin.min / 100.0
}

fn agrees(asked: Airframe, fine: Airframe, glider: Design) -> Bool {
  claim if result { has_same_neutral_point(asked.flow, fine.flow, glider) }

  chord = Planform.of(glider.surface(:wing)).mean_chord()
  margins = [glider.static_margin.min, glider.static_margin.max]
  has_same_neutral_point(asked.flow, fine.flow, glider) and margins.all(margin => {
    flies_alike(asked, fine, fine.flow.neutral_point() - chord * margin / 100.0, chord)
  })
}

// Whether both stall at the same CL, and the angles that one finds would trim the other. All is
// linear in CL, so it's enough to try a dive and the stall.
fn flies_alike(asked: Airframe, fine: Airframe, center: F64, chord: F64) -> Bool {
  onset = stall.onset(asked, center) else return stall.onset(fine, center) is none
  earliest = stall.onset(fine, center) else return false
  latest = stall.onset(without_tips(fine), center) else return false
  earliest.lift * (1.0 - stall_tolerance) <= onset.lift <= latest.lift * (1.0 + stall_tolerance)
    and [0.0, onset.lift].all(lift => {
      attitude = asked.attitude(center, lift)
      fine.flow.lift.at(attitude).is_near(lift, lift_tolerance)
        and fine.flow.moment_about(center).at(attitude).is_near(0.0, moment_tolerance * chord)
    })
}

fn without_tips(take frame: Airframe) -> Airframe {
  for surface in frame.flow.surfaces {
    tip = surface.lattice.strips.last() else panic("a surface has a strip")
    edge = settled_fraction * tip.outer.along
    frame.flow.loads.retain(load => load.part != surface.part or load.strip.middle.along <= edge)
  }

  frame
}
