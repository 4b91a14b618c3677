import ./airflow { Attitude }
import ./design { Panel }
import ./gliders { newtons_per_gram }
import ./main { report_for }
import ./reading { as_built_in, number, number_after, trim_rows }
import ./samples { airframe, coarse_trainer, trainer, trainer_at }

test "the trainer keeps the usual lattice" {
  expect fine_enough(trainer()) == Choice { glider: trainer(), is_refined: false }
}

test "the trainer keeps 8 strips on either surface, and gets the fine lattice for 7" {
  (wing, tail, is_kept) = each((8, 8, true), (7, 16, false), (16, 7, false))
  var glider = trainer()
  glider.surface(:wing).strips = wing
  glider.surface(:tail).strips = tail
  expect fine_enough(glider).glider == if is_kept { glider } else { refined(glider) }
  expect fine_enough(glider).is_refined == not is_kept
}

test "a lattice that's already fine isn't said to be refined" {
  glider = refined(trainer())
  expect fine_enough(glider) == Choice { glider, is_refined: false }
}

test "refining adds a strip for each panel, and keeps whatever is already finer" {
  var glider = coarse_trainer()
  glider.surface(:tail).strips = 99
  glider.surface(:tail).rows = 7
  finer = refined(glider)
  expect (finer.surface(:wing).strips, finer.surface(:wing).rows) == (66, 6)
  expect finer.tail == glider.tail
}

// Whether a lattice agrees with itself, once `change` has been made to the fine one.
fn agrees_after(change: fn(edit Airflow)) -> Bool {
  asked = airframe(coarse_trainer())
  var fine = copy asked
  change(edit fine.flow)
  agrees(asked, fine, coarse_trainer())
}

// The trainer's mean chord is 208.6 mm.
test "lattices disagree once the neutral point, the lift or the moment is past its tolerance" {
  sign = each(-1.0, 1.0)
  (share, is_within) = each((0.9, true), (1.1, false))
  expect is_within == agrees_after((edit flow) => {
    flow.moment.per_body += sign * share * 0.005 * 208.6 * flow.lift.per_body
  })

  expect is_within
    == agrees_after((edit flow) => { flow.moment.base += sign * share * 0.01 * 208.6 })
  expect is_within == agrees_after((edit flow) => {
    lift = sign * share * 0.02
    flow.lift.base += lift
    flow.moment.base -= lift * flow.neutral_point()
  })
}

test "a neutral point can't be further aft than the smallest margin allows for" {
  glider = Design { ..coarse_trainer(), static_margin: design.Margins { min: 0.2 } }
  fine = airframe(glider).flow
  (percent, is_within) = each((-0.3, true), (0.19, true), (0.21, false))
  var asked = copy fine
  asked.moment.per_body -= percent * 2.086 * asked.lift.per_body
  expect has_same_neutral_point(asked, fine, glider) == is_within
}

test "lattices disagree if one stalls 3% sooner than the other, or can't fly at all" {
  (factor, is_within) = each((0.97, false), (0.99, true), (1.01, true), (1.03, false), (1e3, false))
  expect is_within == agrees_after((edit flow) => {
    for edit load in flow.loads { load.cl = load.cl * factor }
  })
}

test "a stall in the last 1% of the fine lattice's span is no disagreement" {
  (along, is_within) = each((989.0, false), (991.0, true))
  expect is_within == agrees_after((edit flow) => {
    var sliver = flow.loads[0]
    sliver.strip.middle.along = along
    sliver.cl = sliver.cl * 1.5
    flow.loads.push(sliver)
  })
}

test "a glider behind its neutral point is unstable, however few strips it asks for" {
  var glider = trainer_at(432)
  glider.surface(:wing).panels = [Panel { span: 1000.0, tip_chord: 140.0, sweep: 150.0 }]
  glider.surface(:wing).strips = each(1, 2, 16, 100)
  expect as_built_in(report_for(glider)).contains("\nUNSTABLE: ")
}

test "a glider behind its neutral point is unstable, though its tip takes up the usual strips" {
  var panels: List<Panel> = [Panel { span: 850.0, tip_chord: 170.0, sweep: 150.0 }]
  for i in 1..=15 {
    panels.push(Panel { span: 10.0, tip_chord: 170.0 - 6.0 * F64(i), sweep: 6.0 })
  }

  strips = each(16, 100)
  var glider = trainer_at(444)
  glider.surface(:wing).strips = strips
  glider.surface(:wing).panels = panels
  text = as_built_in(report_for(glider))
  expect text.contains("\nUNSTABLE: ")
  expect text.contains("too few for this shape, so a finer lattice was solved") == (strips == 16)
}

// The truth here is a lattice that the design has no say in, and that the program never solves.
test "whatever lattice a design asks for, its report is true of a fine one" {
  set_time_limit(400s)
  var settings = 0, kept = 0
  for seed in 0..20 {
    var glider = gliders.with_any_lattice(seed)
    chord = Planform.of(glider.surface(:wing)).mean_chord()
    var fine = copy glider
    fine.surface(:wing).strips = 100
    fine.surface(:wing).rows = 5
    fine.surface(:tail).strips = 90
    fine.surface(:tail).rows = 5
    flow = airframe(fine).flow

    center = flow.neutral_point() - 0.1 * chord
    x = design.Millimeters.from_float(center, :half_even) else panic("it's finite")
    for edit mass in glider.masses { mass.x = x }
    weight = glider.masses.sum(mass => F64(mass.grams)) * newtons_per_gram
    glider.speeds = List.filled_by(60, i => glider.speeds[0] * 1.015.powi(i))

    // Most of the drawn lattices are too coarse to be kept, so each is tried a little finer too.
    var keepable = copy glider
    for part in design.Part.all {
      keepable.surface(part).strips += 7
      keepable.surface(part).rows += 2
    }

    for asked in [glider, keepable] {
      text = as_built_in(report_for(asked))
      if not text.contains("a finer lattice was solved") { kept += 1 }
      expect number_after(text, "Neutral point: x = ").is_near(flow.neutral_point(), 0.01 * chord)
      for row in trim_rows(text).filter(row => row[1] != "-") {
        attitude = Attitude { body: number(row[1]), tail: number(row[2]) }
        force = 0.5 * glider.air_density * number(row[0]).powi(2) * flow.area / 1e6
        expect flow.lift.at(attitude).hypot(flow.drag(attitude)).is_near(weight / force, 0.03)
        expect (flow.moment_about(center).at(attitude) / chord).is_near(0.0, 0.015)
        expect flow.loads.all(load => load.cl.at(attitude) <= 1.05 * load.section.cl_max)
        settings += 1
      }
    }
  }

  expect settings > 1000 and kept >= 5
}

test "a wing with 5 strips gets no setting past its cl_min" {
  var glider = Design {
    ..trainer_at(347, grams: 700),
    speeds: [20.0, 21.0, 22.0, 23.0, 24.0, 25.0],
  }

  edit wing = glider.surface(:wing)
  wing.strips = 5
  wing.section.cl_min = -0.05
  wing.panels[1].twist = -4.0

  text = as_built_in(report_for(glider))
  expect text.contains("\n    20.00   -3.05    1.98  0.065      6.47          2.9\n")
  expect text.count("no trim: wing past its cl_min\n") == 5
  expect text.contains("too few for this shape, so a finer lattice was solved")
}

test "a tail with 2 strips gets no setting below its stall" {
  var glider = Design { ..trainer_at(270, grams: 700), speeds: [5.9, 6.0, 6.2, 6.3] }
  glider.tail.travel = design.Travel { min: -20.0, max: 20.0 }
  glider.surface(:tail).strips = 2
  glider.surface(:tail).panels = [Panel { span: 270.0, tip_chord: 30.0, sweep: 70.0 }]

  text = as_built_in(report_for(glider))
  expect text.count("no trim: tail past its cl_min\n") == 3
  expect text.contains("\n     6.30    4.57   -9.25  0.695      0.36         17.7\n")
  expect text.contains("\nStall begins at 6.27 m/s on the tail, 204 mm from the root")
}
