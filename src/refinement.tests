import ./samples { airframe, coarse_trainer, trainer }

test "the trainer keeps the usual lattice" {
  expect fine_enough(trainer()) == Choice { glider: trainer(), is_refined: false }
}

test "the trainer keeps 8 strips on either surface, and gets the fine lattice for 7" {
  (wing, tail, is_kept) = each((8, 8, true), (7, 16, false), (16, 7, false))
  var glider = trainer()
  glider.surface(:wing).strips = wing
  glider.surface(:tail).strips = tail
  expect fine_enough(glider).glider == if is_kept { glider } else { refined(glider) }
  expect fine_enough(glider).is_refined == not is_kept
}

test "a lattice that's already fine isn't said to be refined" {
  glider = refined(trainer())
  expect fine_enough(glider) == Choice { glider, is_refined: false }
}

test "refining adds a strip for each panel, and keeps whatever is already finer" {
  var glider = coarse_trainer()
  glider.surface(:tail).strips = 99
  glider.surface(:tail).rows = 7
  finer = refined(glider)
  expect (finer.surface(:wing).strips, finer.surface(:wing).rows) == (66, 6)
  expect finer.tail == glider.tail
}

// Whether a lattice agrees with itself, once `change` has been made to the fine one.
fn agrees_after(change: fn(edit Airflow)) -> Bool {
  asked = airframe(coarse_trainer())
  var fine = copy asked
  change(edit fine.flow)
  agrees(asked, fine, coarse_trainer())
}

// The trainer's mean chord is 208.6 mm.
test "lattices disagree once the neutral point, the lift or the moment is past its tolerance" {
  sign = each(-1.0, 1.0)
  (share, is_within) = each((0.9, true), (1.1, false))
  expect is_within == agrees_after((edit flow) => {
    flow.moment.per_body += sign * share * 0.005 * 208.6 * flow.lift.per_body
  })

  expect is_within
    == agrees_after((edit flow) => { flow.moment.base += sign * share * 0.01 * 208.6 })
  expect is_within == agrees_after((edit flow) => {
    lift = sign * share * 0.02
    flow.lift.base += lift
    flow.moment.base -= lift * flow.neutral_point()
  })
}

test "a neutral point can't be further aft than the smallest margin allows for" {
  glider = Design { ..coarse_trainer(), static_margin: design.Margins { min: 0.2 } }
  fine = airframe(glider).flow
  (percent, is_within) = each((-0.3, true), (0.19, true), (0.21, false))
  var asked = copy fine
  asked.moment.per_body -= percent * 2.086 * asked.lift.per_body
  expect has_same_neutral_point(asked, fine, glider) == is_within
}

test "lattices disagree if one stalls 3% sooner than the other, or can't fly at all" {
  (factor, is_within) = each((0.97, false), (0.99, true), (1.01, true), (1.03, false), (1e3, false))
  expect is_within == agrees_after((edit flow) => {
    for edit load in flow.loads { load.cl = load.cl * factor }
  })
}

test "a stall in the last 1% of the fine lattice's span is no disagreement" {
  (along, is_within) = each((989.0, false), (991.0, true))
  expect is_within == agrees_after((edit flow) => {
    var sliver = flow.loads[0]
    sliver.strip.middle.along = along
    sliver.cl = sliver.cl * 1.5
    flow.loads.push(sliver)
  })
}
