// Draws gliders that someone might build. Those that Stet generates from the design's types are
// mostly absurd, so few of them get as far as a trim setting.
import format
import random { Rng }
import ./design { Design, Elevator, Grams, Margins, Mass, Millimeters, Panel, Section, Surface }
import ./design { Tail, Travel, Wing }
import ./planform { Planform }
import ./samples { airframe }

pub const newtons_per_gram = 0.00980665

// Calls `check` on a few hundred gliders, which are the same on each run.
pub fn for_many_gliders(check: fn(Design)) {
  for seed in 0..300 { check(random_glider(seed)) }
}

// The same, with an elevator on each tail, and one of the glider's speeds as its cruise.
pub fn for_many_elevators(check: fn(Design, Elevator)) {
  for seed in 0..300 {
    glider = random_glider(seed)
    var rng = random.new(seed + 2000)
    elevator = Elevator {
      chord_percent: between(edit rng, 5.0, 100.0),
      stabilizer_angle: between(edit rng, -3.0, 5.0),
      cruise_speed: glider.speeds[rng.below(glider.speeds.size)],
    }

    up = between(edit rng, -20.0, 0.0)
    check(samples.with_elevator(glider, elevator, up, between(edit rng, 0.0, 20.0)), elevator)
  }
}

// Returns a glider with a plain tail, a V-tail or a canard. It may be stable or not, and its speeds
// run from below the stall to beyond a dive. Most have some weight that can come out of the nose.
pub fn random_glider(seed: Int) -> Design {
  var rng = random.new(seed)
  chord = between(edit rng, 50.0, 300.0)
  wing = Surface { ..surface(edit rng, chord, 12.0), strips: 8 }
  var tail = surface(edit rng, chord * between(edit rng, 0.4, 0.7), 40.0)
  tail.x = chord * between(edit rng, 2.5, 5.0) * if rng.chance(0.25) { -1.0 } else { 1.0 }
  tail.z = chord * between(edit rng, -0.3, 0.6)

  area = Planform.of(wing).area()
  grams = area / 10_000.0 * between(edit rng, 3.0, 40.0)
  air_density = between(edit rng, 0.6, 1.4)
  slow = (2.0 * grams * newtons_per_gram / (air_density * area / 1e6)).sqrt()
  least_margin = between(edit rng, 1.0, 12.0)
  var glider = Design {
    name: "Glider {seed}",
    wing: Wing { surface: format.Flat(wing), incidence: between(edit rng, -1.0, 4.0) },
    tail: Tail { surface: format.Flat(tail), travel: travel(edit rng) },
    masses: [mass(grams, 0.0)],
    nose_weight_x: millimeters(min(tail.x, 0.0) - chord * between(edit rng, 0.2, 1.5)),
    speeds: [0.9, 1.1, 1.3, 1.8, 3.0, 6.0].map(times => slow * times * between(edit rng, 0.9, 1.1)),
    static_margin: Margins { min: least_margin, max: least_margin + between(edit rng, 2.0, 30.0) },
    extra_drag_area: area * between(edit rng, 0.0, 0.02),
    air_density,
  }

  center = airframe(glider).flow.neutral_point() - chord * between(edit rng, -0.1, 0.4)
  glider.masses = [mass(0.75 * grams, center + chord), mass(0.25 * grams, center - 3.0 * chord)]
  if rng.chance(0.9) {
    move_to_nose(edit glider, grams * between(edit rng, 0.01, 0.2))
  }

  glider
}

// Moves part of the first mass to the nose, and the rest of it aft, to keep the same balance.
fn move_to_nose(edit glider: Design, grams: F64) {
  nose = F64(glider.nose_weight_x)
  x = F64(glider.masses[0].x)
  rest = F64(glider.masses[0].grams) - grams
  glider.masses[0] = mass(rest, x + (x - nose) * grams / rest)
  glider.masses.push(mass(grams, nose))
}

// Returns a glider whose wing may be well swept, with a tail that may be as wide as the wing. Each
// surface may have a tip of many panels, and a lattice from the coarsest allowed to the usual.
pub fn with_any_lattice(seed: Int) -> Design {
  var glider = random_glider(seed)
  var rng = random.new(seed + 1000)
  var wing = copy glider.surface(:wing), tail = copy glider.surface(:tail)
  slope = between(edit rng, 0.0, 0.25)
  for edit panel in wing.panels { panel.sweep = slope * panel.span }
  if rng.chance(0.25) { tail = Surface { ..wing, x: tail.x, z: 0.0 } }

  glider.surface(:wing) = divided(edit rng, wing)
  glider.surface(:tail) = divided(edit rng, tail)
  glider
}

fn divided(edit rng: Rng, take whole: Surface) -> Surface {
  var panels = copy whole.panels
  for _ in 0..if rng.chance(0.3) { rng.between(1, 13) } else { 0 } {
    last = panels[panels.size - 1]
    span = 0.05 * whole.root_chord
    panels.push(Panel { ..last, span, tip_chord: 0.95 * last.tip_chord, sweep: 0.5 * span })
  }

  strips = if rng.chance(0.4) { 16 } else { panels.size + rng.below(5) }
  Surface { ..whole, panels, strips, rows: rng.between(1, 6) }
}

fn surface(edit rng: Rng, root_chord: F64, most_dihedral: F64) -> Surface {
  count = rng.between(1, 3)
  var panels = List<Panel>()
  for _ in 0..count {
    panels.push(Panel {
      span: root_chord * between(edit rng, 1.5, 5.0) / F64(count),
      tip_chord: root_chord * between(edit rng, 0.4, 1.0),
      sweep: root_chord * between(edit rng, -0.05, 0.25),
      dihedral: between(edit rng, 0.0, most_dihedral),
      twist: between(edit rng, -3.0, 1.0),
    })
  }

  section = Section {
    cl_max: between(edit rng, 0.6, 1.4),
    cl_min: between(edit rng, -0.9, -0.1),
    zero_lift_angle: between(edit rng, -4.0, 0.0),
    cm: between(edit rng, -0.1, 0.02),
    cd: between(edit rng, 0.008, 0.04),
  }

  Surface { x: 0.0, root_chord, section, panels, strips: 4, rows: 2 }
}

fn travel(edit rng: Rng) -> Travel {
  low = between(edit rng, -12.0, 0.0)
  Travel { min: low, max: low + between(edit rng, 2.0, 20.0) }
}

fn mass(grams: F64, x: F64) -> Mass {
  weight = Grams.from_float(grams, :half_even) else panic("it's finite")
  Mass { name: "part", grams: weight, x: millimeters(x) }
}

fn millimeters(x: F64) -> Millimeters {
  Millimeters.from_float(x, :half_even) else panic("it's finite")
}

fn between(edit rng: Rng, low: F64, high: F64) -> F64 { low + (high - low) * rng.float() }
