import math { pi }
import ./design { Elevator, Panel }
import ./samples { plain_section, rectangle, tapered, trainer }

const degrees_per_radian = 180.0 / pi

fn alone(wing: Surface) -> Airflow {
  solve([mount(:wing, wing, 0.0)], Planform.of(wing).area(), 0.0) else panic("it has a solution")
}

fn together(wing: Surface, tail: Surface) -> Airflow {
  solve([mount(:wing, wing, 0.0), mount(:tail, tail, 0.0)], Planform.of(wing).area(), 0.0)
    else panic("it has a solution")
}

fn Airflow.lift_slope(self) -> F64 { @lift.per_body * degrees_per_radian }

// An ellipse with a straight line of half chords.
fn ellipse(half_span: F64, root_chord: F64) -> Surface {
  var panels = List<Panel>()
  for i in 0..40 {
    from = F64(i) * pi / 80.0
    to = F64(i + 1) * pi / 80.0
    panels.push(Panel {
      span: half_span * (to.sin() - from.sin()),
      tip_chord: max(root_chord * to.cos(), 0.1),
      sweep: root_chord * (from.cos() - to.cos()) / 2.0,
    })
  }

  Surface { ..rectangle(half_span, root_chord), panels, strips: 40 }
}

test "a very long wing acts as its section does" {
  section = Section { ..plain_section, zero_lift_angle: -3.0, cm: -0.08 }
  flow = alone(Surface { ..rectangle(100_000.0, 10.0), section })
  expect flow.lift_slope().is_near(2.0 * pi, 0.01)
  expect flow.neutral_point().is_near(2.5, 0.001)
  expect flow.lift.at(Attitude { body: -3.0, tail: 0.0 }).is_near(0.0, 1e-12)
  expect (flow.moment_about(2.5).at(Attitude { body: 4.0, tail: 0.0 }) / 10.0).is_near(-0.08, 1e-4)
  expect flow.profile_drag.is_near(section.cd, 1e-12)
}

test "a rectangle of aspect ratio 2 has its published slope and neutral point" {
  flow = alone(rectangle(100.0, 100.0))
  expect flow.lift_slope().is_near(2.474, 0.005)
  expect (flow.neutral_point() / 100.0).is_near(0.2094, 0.002)
}

test "the swept and tapered Warren 12 wing has its published lift and moment" {
  flow = alone(Surface { ..tapered(141.42, 150.0, 50.0, 191.42), strips: 24, rows: 6 })
  expect flow.lift_slope().is_near(2.743, 0.015)
  expect (flow.moment.per_body * degrees_per_radian / 100.0).is_near(-3.10, 0.02)
}

test "a circular wing has its exact lift slope" {
  expect alone(ellipse(1000.0, 2000.0)).lift_slope().is_near(1.790, 0.005)
}

test "a long elliptic wing lifts evenly, and has Prandtl's induced drag" {
  wing = ellipse(2000.0, 200.0)
  flow = alone(wing)
  attitude = Attitude { body: 5.0, tail: 0.0 }
  lift = flow.lift.at(attitude)
  aspect_ratio = 4000.0 * 4000.0 / flow.area
  expect (flow.induced_drag(attitude) * pi * aspect_ratio / (lift * lift)).is_near(1.0, 0.005)
  for load in flow.loads[..28] { expect (load.cl.at(attitude) / lift).is_near(1.0, 0.02) }
}

test "dihedral costs a long wing the cosine of its slope" {
  panels: List<Panel> = [Panel { span: 100_000.0, tip_chord: 10.0, dihedral: 35.0 }]
  flow = alone(Surface { ..rectangle(1.0, 10.0), panels })
  expect flow.lift_slope().is_near(2.0 * pi * 35.0.to_radians().cos(), 0.01)
}

test "a tail far behind an elliptic wing meets twice the wing's own downwash" {
  wing = ellipse(2000.0, 200.0)
  flow = together(wing, Surface { ..rectangle(200.0, 50.0), x: 50_000.0 })
  downwash = 2.0 * alone(wing).lift_slope() / (pi * 4000.0 * 4000.0 / flow.area)
  tail_root = flow.loads[40].cl
  expect (1.0 - tail_root.per_body / tail_root.per_tail).is_near(downwash, 0.03 * downwash)
}

test "a tail in the plane of the wake doesn't feel where the strips happen to fall" {
  tail = Surface { ..rectangle(250.0, 110.0), x: 750.0, strips: 8, rows: 2 }
  wing = Surface { ..rectangle(1000.0, 200.0), rows: 2 }
  fine = together(Surface { ..wing, strips: 100 }, tail).neutral_point()
  for strips in 12..=30 {
    expect together(Surface { ..wing, strips }, tail).neutral_point().is_near(fine, 1.0)
  }
}

test "the tail's lift also changes the wing's" {
  flow = Airflow.of(trainer()) else panic("it has a solution")
  expect flow.loads[0].part == :wing
  expect flow.loads[0].cl.per_tail > 0.0
}

test "shimming both surfaces is the same as pitching the body" {
  var shimmed = trainer()
  shimmed.wing.incidence += 2.0
  before = Airflow.of(trainer()) else panic("it has a solution")
  after = Airflow.of(shimmed) else panic("it has a solution")
  pitched = Attitude { body: 5.0, tail: -1.0 }
  level = Attitude { body: 3.0, tail: 1.0 }
  expect after.lift.at(level).is_near(before.lift.at(pitched), 1e-12)
  expect after.moment.at(level).is_near(before.moment.at(pitched), 1e-9)
}

test "a tail that's close to the wake has the same neutral point on a fine lattice" {
  panels: List<Panel> = [
    Panel { span: 427.0, tip_chord: 91.0, dihedral: 8.0 },
    Panel { span: 656.0, tip_chord: 143.0, dihedral: 10.0 },
  ]

  wing = Surface { ..rectangle(1.0, 171.0), panels, rows: 2 }
  tail = Surface {
    ..rectangle(1.0, 87.0),
    x: 1314.0,
    panels: [Panel { span: 234.0, tip_chord: 70.0, dihedral: 9.0 }],
    rows: 2,
  }

  fine = together(Surface { ..wing, strips: 128 }, tail).neutral_point()
  expect together(wing, tail).neutral_point().is_near(fine, 0.7)
}

test "a panel with dihedral drags by its own area, and not its shadow's" {
  panels: List<Panel> = [Panel { span: 500.0, tip_chord: 100.0, dihedral: 60.0 }]
  flow = alone(Surface { ..rectangle(1.0, 100.0), panels })
  expect flow.profile_drag.is_near(2.0 * plain_section.cd, 1e-12)
}

test "an elevator acts as a change of section would, on a tail that's set at the stabilizer's angle" {
  var glider = each(trainer(), samples.example("v-tail"), samples.example("canard"))
  elevator = Elevator { chord_percent: 50.0, stabilizer_angle: 2.0 }
  hinged = samples.airframe(samples.with_elevator(glider, elevator)).flow
  deflected = Attitude { body: 3.0, tail: 8.0 }

  // With the hinge at half the chord, t is a right angle.
  glider.surface(:tail).section.zero_lift_angle -= 8.0 * (0.5 + 1.0 / pi)
  glider.surface(:tail).section.cm -= 8.0.to_radians() / 2.0
  cambered = samples.airframe(glider).flow
  set = Attitude { body: 3.0, tail: 2.0 }

  expect hinged.neutral_point() == cambered.neutral_point()
  expect hinged.lift.at(deflected).is_near(cambered.lift.at(set), 1e-12)
  expect hinged.moment.at(deflected).is_near(cambered.moment.at(set), 1e-9)
  expect hinged.drag(deflected).is_near(cambered.drag(set), 1e-12)
  for i, load in hinged.loads {
    expect load.cl.at(deflected).is_near(cambered.loads[i].cl.at(set), 1e-12)
  }
}
