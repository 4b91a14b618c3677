// Tests of a wing and a tail that touch, or only just overlap.
import format
import random { Rng }
import ./analysis
import ./design { Design, Panel, Surface }
import ./main { report_for }
import ./reading { as_built_in }
import ./samples { lone_mass }

// Returns a flying wing that runs from x = 0 to 200, with a tail whose chord is 50 mm.
fn plank(tail_x: design.Offset) -> Design {
  section = design.Section { cl_max: 1.0, cl_min: -0.8 }
  tail = Surface { ..samples.rectangle(200.0, 50.0), x: tail_x, section }
  Design {
    name: "Plank",
    wing: design.Wing {
      surface: format.Flat(Surface { ..samples.rectangle(750.0, 200.0), section }),
    },
    tail: design.Tail {
      surface: format.Flat(tail),
      travel: design.Travel { min: -20.0, max: 20.0 },
    },
    masses: lone_mass(400, 40),
    nose_weight_x: -80,
    speeds: [6.0, 8.0],
  }
}

test "a tail that begins where the wing ends gets a report" {
  text = as_built_in(report_for(plank(200.0)))
  expect text.contains("\nNeutral point: x = 51.8 mm\n") and text.contains("\nSAFE: ")
  expect text.contains("\n     6.00    8.43   -8.10  0.592      0.33         18.1\n")
}

test "a canard that ends where the wing begins is still warned of a stall on its wing" {
  var glider = Design { ..plank(-49.9), masses: lone_mass(400, 25) }
  glider.surface(:wing).x = 0.1
  glider.surface(:tail).section.cl_max = 5.0
  expect as_built_in(report_for(glider)).contains("\nWARNING: the wing stalls before the canard")
}

test "a tail or a canard that overlaps the wing by 0.001 mm is refused" {
  expect report_for(plank(each(199.999, -49.999))) fails design.Refusal {
    message: "the wing and the tail overlap, as seen from above",
  }
}

// A straight step along an edge, in micrometers.
data Step { span: Int, sweep: Int, dihedral: F64 }

// Returns two surfaces that touch along the whole span that they share, by their decimal numbers,
// and then moves the second forward by `overlap` micrometers. Each has its own joints and tip.
// They're nothing like a glider, since they're drawn to strain the floats.
fn touching(seed: Int, overlap: Int) -> (Surface, Surface) {
  var rng = random.new(seed + 3000)
  reach = [2_000, 300_000, 5_000_000][rng.below(3)]
  var edge = List<Step>()
  for _ in 0..rng.between(1, 4) {
    step = Step {
      span: if rng.chance(0.2) { 100 } else { rng.between(100, reach) },
      sweep: if rng.chance(0.3) { 0 } else { rng.between(-reach, reach) / 4 },
      dihedral: if rng.chance(0.5) { 0.0 } else { F64(rng.between(-89, 89)) },
    }

    edge.grow_by(rng.between(1, 4), step)
  }

  x = rng.between(-10 * reach, 10 * reach)
  front = along(edit rng, edge, x, reach, is_in_front: true)
  (front, along(edit rng, edge, x - overlap, reach, is_in_front: false))
}

// Returns a surface on one side of an edge that begins at x.
fn along(edit rng: Rng, edge: [Step], x: Int, reach: Int, is_in_front: Bool) -> Surface {
  root_chord = rng.between(100, reach)
  count = rng.between(1, edge.size)
  var panels = List<Panel>(), chord = root_chord, length = 0
  for i, step in edge[..count] {
    length += 1
    if i + 1 < count and edge[i + 1] == step and rng.chance(0.7) { continue }

    tip_chord = rng.between(100, reach)
    sweep = length * step.sweep + if is_in_front { chord - tip_chord } else { 0 }
    panels.push(Panel {
      span: F64(length * step.span) / 1000.0,
      tip_chord: F64(tip_chord) / 1000.0,
      sweep: F64(sweep) / 1000.0,
      dihedral: step.dihedral,
    })

    chord = tip_chord
    length = 0
  }

  Surface {
    x: F64(if is_in_front { x - root_chord } else { x }) / 1000.0,
    root_chord: F64(root_chord) / 1000.0,
    section: samples.plain_section,
    panels,
    strips: panels.size,
    rows: 1,
  }
}

fn is_said_to_overlap(wing: Surface, tail: Surface) -> Bool {
  var glider = samples.trainer()
  glider.surface(:wing) = wing
  glider.surface(:tail) = tail
  _ = analysis.analyze(glider) catch e { return e.message.contains("overlap") }
  false
}

test "surfaces that touch never overlap, and do when they're 0.001 mm closer, whichever is ahead" {
  overlap = each(0, 1)
  for seed in 0..2000 {
    (front, back) = touching(seed, overlap)
    expect is_said_to_overlap(front, back) == (overlap > 0)
    expect is_said_to_overlap(back, front) == (overlap > 0)
  }
}
