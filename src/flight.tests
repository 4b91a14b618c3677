import ./analysis { Analysis }
import ./balance { Range }
import ./design { Design, Mass }
import ./gliders { for_many_elevators, for_many_gliders, newtons_per_gram }
import ./main { report_for }
import ./reading { as_built_in, first_label, number_after, unrefined_report }
import ./samples { balanced, coarse_trainer, lone_mass, trainer_at }

test "each balance point gets its verdict, and the ends of the safe range are safe" {
  safe: SafeRange = :found(Range { forward: 330.0, aft: 360.0 })
  verdicts = [329, 330, 360, 361, 369, 370, 371].map(x => judge(balanced(500, x), 370.0, safe))
  expect verdicts == [:nose_heavy, :safe, :safe, :tail_heavy, :tail_heavy, :unstable, :unstable]
}

test "a glider with no safe range is still labeled unstable" {
  expect judge(balanced(500, 371), 370.0, :lacking(:always_stalled)) == :unstable
  expect judge(balanced(500, 350), 370.0, :lacking(:always_stalled)) == :no_safe_range
}

// Where the design's masses balance, with this many more grams at the nose.
pub fn center_with(glider: Design, added: F64) -> F64 {
  moment = glider.masses.sum(mass => F64(mass.grams) * F64(mass.x))
  (moment + added * F64(glider.nose_weight_x))
    / (glider.masses.sum(mass => F64(mass.grams)) + added)
}

// A flight, with the weight and the balance point that the design and the advice give it.
pub data Loaded { flight: Flight, grams: F64, center: F64 }

pub fn loaded_flights(glider: Design, found: Analysis) -> List<Loaded> {
  grams = glider.masses.sum(mass => F64(mass.grams))
  built = Loaded { flight: found.as_built, grams, center: center_with(glider, 0.0) }
  :change(correction) = found.nose_weight else return [built]
  corrected = found.corrected else panic("a change has its flight")
  added = F64(correction.advised.grams)
  [built, Loaded { flight: corrected, grams: grams + added, center: center_with(glider, added) }]
}

fn expect_steady(glider: Design, found: Analysis, loaded: Loaded, glide: Glide) {
  flow = found.frame.flow
  weight = loaded.grams * newtons_per_gram
  pressure = 0.5 * glider.air_density * glide.speed * glide.speed
  weights = pressure * found.wing.area() / 1e6 / weight
  lift = flow.lift.at(glide.attitude) * weights
  drag = flow.drag(glide.attitude) * weights
  path = (glide.sink_rate() / glide.speed).asin()
  expect path > 0.0
  expect (lift * path.cos() + drag * path.sin()).is_near(1.0, 1e-9)
  expect (lift * path.sin() - drag * path.cos()).is_near(0.0, 1e-9)
  expect flow.moment_about(loaded.center).at(glide.attitude).is_near(0.0, 1e-9)
  expect (glide.ratio() * path.tan()).is_near(1.0, 1e-6)
}

test "each setting and each stall is a steady glide, in the design's own air" {
  var settings = 0
  for_many_gliders(glider => {
    found = analysis.analyze(glider)
    for loaded in loaded_flights(glider, found) {
      if loaded.flight.stall is some(slowest) {
        expect_steady(glider, found, loaded, slowest.glide)
      }

      for row in loaded.flight.trims {
        :set(Setting { glide, .. }) = row.trim else continue
        expect glide.speed == row.speed
        expect_steady(glider, found, loaded, glide)
        settings += 1
      }
    }
  })

  expect settings > 500
}

test "an elevator's settings are steady, and a hands-off glide is also stable and unstalled" {
  var settings = 0, glides = 0
  for_many_elevators((glider, _) => {
    found = analysis.analyze(glider)
    for loaded in loaded_flights(glider, found) {
      for row in loaded.flight.trims {
        :set(Setting { glide, .. }) = row.trim else continue
        expect_steady(glider, found, loaded, glide)
        settings += 1
      }

      some(:glides(glide)) = loaded.flight.hands_off else continue
      expect glide.attitude.tail == 0.0 and glide.lift > 0.0
      expect_steady(glider, found, loaded, glide)
      expect found.frame.flow.moment_about(loaded.center).per_body < 0.0
      expect samples.keeps_limits(glider, found.frame.flow, glide.attitude)
      glides += 1
    }
  })

  expect settings > 500 and glides > 50
}

test "a glider that's called stable isn't said to balance on its neutral point" {
  text = as_built_in(report_for(trainer_at(373.06)))
  expect text.contains("Neutral point: x = 373.1 mm") and text.contains("it's stable")
  expect number_after(text, "balancing at x = ") < 373.1
}

test "a label follows from the printed numbers alone, however close the glider is to a limit" {
  var glider = coarse_trainer()
  found = analysis.analyze(glider)
  :found(range) = found.safe else panic("it has one")
  limit = each(range.forward, range.aft, found.neutral_point).units * 100
  place = limit + each(-100, -51, -50, -49, -1, 0, 1, 49, 50, 51, 100)

  // The speck moves the balance point by far less than a micrometer.
  speck = Mass { name: "speck", grams: 0.001, x: design.Millimeters.units(place + each(-1, 0, 1)) }
  glider.masses = lone_mass(660, design.Millimeters.units(place)) + [speck]

  text = unrefined_report(glider)
  center = number_after(text, "balancing at x = ")
  expect center.is_near(center_with(glider, 0.0), 0.0501)
  expect first_label(text)
    == if center >= number_after(text, "Neutral point: x = ") {
      "UNSTABLE"
    } else if center > number_after(text, " to ") {
      "TAIL-HEAVY"
    } else if center < number_after(text, "Safe balance range: x = ") {
      "NOSE-HEAVY"
    } else {
      "SAFE"
    }
}
