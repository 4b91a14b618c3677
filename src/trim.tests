import ./design { Section }
import ./gliders { for_many_gliders, newtons_per_gram }
import ./samples { airframe, balanced, coarse_trainer, keeps_limits }

// Returns the coarse trainer with a tail that can reach any angle.
fn free_tailed() -> Design {
  var glider = coarse_trainer()
  glider.tail.travel = Travel { min: -45.0, max: 45.0 }
  glider
}

fn tail_angle(frame: Airframe, balance: Balance, speed: F64) -> F64 {
  :set(glide) = frame.trim(balance, speed) else panic("{speed} m/s should trim")
  glide.attitude.tail
}

test "a setting carries the weight, and leaves no moment about the balance point" {
  frame = airframe(free_tailed())
  grams = each(400, 700)
  x = each(330, 360)
  speed = each(6.5, 9.0, 14.0)
  :set(glide) = frame.trim(balanced(grams, x), speed) else panic("it should trim")

  newtons = 0.5 * 1.225 * speed * speed * frame.flow.area / 1e6
  lift = frame.flow.lift.at(glide.attitude) * newtons
  drag = frame.flow.drag(glide.attitude) * newtons
  path = (glide.sink_rate() / speed).asin()
  expect (lift * path.cos() + drag * path.sin()).is_near(F64(grams) * 0.00980665, 1e-9)
  expect (lift * path.sin() - drag * path.cos()).is_near(0.0, 1e-9)
  expect frame.flow.moment_about(F64(x)).at(glide.attitude).is_near(0.0, 1e-9)
}

test "flying slower, or balancing further forward, takes more up tail" {
  frame = airframe(free_tailed())
  cruise = tail_angle(frame, balanced(660, 350), 9.0)
  expect tail_angle(frame, balanced(660, 350), 7.0) < cruise
  expect tail_angle(frame, balanced(660, 335), 9.0) < cruise
}

test "at the neutral point, one tail angle holds every lift" {
  frame = airframe(free_tailed())
  center = frame.flow.neutral_point()
  expect frame.attitude(center, 0.2).tail.is_near(frame.attitude(center, 0.9).tail, 1e-9)
}

test "a speed that stalls the wing gets no setting" {
  expect airframe(free_tailed()).trim(balanced(660, 350), each(0.01, 4.0))
    == :refused(:above_cl_max(:wing))
}

test "a speed that stalls only the tail gets no setting" {
  var glider = free_tailed()
  glider.surface(:tail).section = Section { cl_max: 0.7, cl_min: -0.05 }
  expect airframe(glider).trim(balanced(660, 350), 14.0) == :refused(:below_cl_min(:tail))
}

test "a tail angle is given up to each end of the travel, and not past it" {
  frame = airframe(free_tailed())
  load = balanced(660, 350)
  needed = tail_angle(frame, load, 8.0)
  expect Airframe { ..frame, travel: Travel { min: needed, max: needed } }.trim(load, 8.0)
    is :set(_)

  travel = each(Travel { min: needed + 1e-9, max: 45.0 }, Travel { min: -45.0, max: needed - 1e-9 })
  expect Airframe { ..frame, travel }.trim(load, 8.0) == :refused(:out_of_travel)
}

test "nothing glides faster than it dives" {
  frame = airframe(free_tailed())
  load = balanced(660, 350)
  dive = frame.glide_with_lift(load, 0.0).speed
  expect frame.trim(load, dive * 1.001) == :refused(:faster_than_dive)

  :set(glide) = frame.trim(load, dive * 0.999) else panic("a steep dive should trim")
  expect glide.sink_rate() > 0.99 * glide.speed
}

// This goes from a CL to its speed, which takes no search, and then asks for that speed.
test "the speed of any steady glide gets its angles, just if they keep the design's limits" {
  var given = 0, refused = 0
  for_many_gliders(glider => {
    frame = airframe(glider)
    load = Balance.of(glider.masses) else panic("it's light enough")
    weight = F64(load.grams()) * newtons_per_gram
    for lift in [0.02, 0.1, 0.3, 0.5, 0.7, 0.9, 1.1, 1.3] {
      attitude = frame.attitude(load.center(), lift)
      force = lift.hypot(frame.flow.drag(attitude)) * frame.flow.area / 1e6
      answer = frame.trim(load, (2.0 * weight / (glider.air_density * force)).sqrt())
      expect (answer is :set(_)) == keeps_limits(glider, frame.flow, attitude)
      if answer is :set(glide) {
        expect glide.attitude.body.is_near(attitude.body, 1e-6)
        expect glide.attitude.tail.is_near(attitude.tail, 1e-6)
        given += 1
      } else {
        refused += 1
      }
    }
  })

  expect given > 500 and refused > 500
}
