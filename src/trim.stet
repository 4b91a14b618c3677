// Finds the body and tail angles that hold a steady glide.
import ./airflow { Airflow, Attitude, StripLoad }
import ./balance { Balance }
import ./design { Design, Part, Tail, Travel }

const newtons_per_milligram = 9.80665e-6

// In degrees. The lattice's lift grows with the body's angle without end, and a real wing's
// doesn't.
pub const steepest_body = 45.0

// What moves to trim the glider: the whole tail, or an elevator with this root chord.
pub type Control = all_moving | elevator(root_chord: F64)

fn Control.of(tail: Tail) -> Control {
  elevator = tail.elevator else return :all_moving
  :elevator(tail.surface.value.root_chord * elevator.chord_percent / 100.0)
}

// All that decides how a glider flies, apart from its masses.
pub data Airframe { flow: Airflow, control: Control, travel: Travel, air_density: F64 }

// The surfaces, the control, the travel and the air are the design's own.
pub spec fn is_built_from(frame: Airframe, glider: Design) -> Bool {
  airflow.is_around(frame.flow, glider)
    and identical(frame.control, Control.of(glider.tail))
    and identical(frame.travel, glider.tail.travel)
    and identical(frame.air_density, glider.air_density)
}

// Returns none if the lattice has no solution, or no angles can set both lift and moment.
pub fn Airframe.of(glider: Design) -> Airframe? {
  claim if result is some(frame) { is_built_from(frame, glider) }

  flow = try Airflow.of(glider)
  control = Control.of(glider.tail)
  frame = Airframe { flow, control, travel: glider.tail.travel, air_density: glider.air_density }
  attitude = frame.attitude(0.0, 1.0)
  if not attitude.body.is_finite() or not attitude.tail.is_finite() { return none }
  frame
}

// Returns the attitude that gives this lift coefficient, with no moment about `center`.
pub fn Airframe.attitude(self, center: F64, lift: F64) -> Attitude {
  lift_wanted = lift - @flow.lift.base
  moment_wanted = -lift * center - @flow.moment.base
  determinant =
    @flow.lift.per_body * @flow.moment.per_tail - @flow.lift.per_tail * @flow.moment.per_body
  Attitude {
    body: (lift_wanted * @flow.moment.per_tail - moment_wanted * @flow.lift.per_tail) / determinant,
    tail: (moment_wanted * @flow.lift.per_body - lift_wanted * @flow.moment.per_body) / determinant,
  }
}

// The force coefficient that carries the weight at 1 m/s. It falls as the square of the speed.
fn Airframe.loading(self, balance: Balance) -> F64 {
  F64(balance.milligrams) * newtons_per_milligram / (0.5 * @air_density * @flow.area * 1e-6)
}

// lift and drag are coefficients, and speed is along the flight path in m/s.
pub data Glide { speed: F64, attitude: Attitude, lift: F64, drag: F64 }

pub fn Glide.sink_rate(self) -> F64 { @speed * @drag / @lift.hypot(@drag) }

pub fn Glide.ratio(self) -> F64 { @lift / @drag }

// Returns the glide at this lift coefficient, whatever limits it breaks.
pub fn Airframe.glide_with_lift(self, balance: Balance, lift: F64) -> Glide {
  @glide_at(balance, @attitude(balance.center(), lift), lift)
}

// Returns the glide at an attitude that has this lift coefficient. Lift and drag carry the weight
// together, which matters in a steep dive.
pub fn Airframe.glide_at(self, balance: Balance, attitude: Attitude, lift: F64) -> Glide {
  drag = @flow.drag(attitude)
  Glide { speed: (@loading(balance) / lift.hypot(drag)).sqrt(), attitude, lift, drag }
}

// Returns the glide at this speed, whatever limits it breaks, or none if even a vertical dive is
// slower.
fn Airframe.glide_at_speed(self, balance: Balance, speed: F64) -> Glide? {
  claim (result is none) == (@glide_with_lift(balance, 0.0).speed <= speed)
  claim if result is some(glide) {
    identical(glide.speed, speed)
      and identical(glide.attitude, @attitude(balance.center(), glide.lift))
  }

  if @glide_with_lift(balance, 0.0).speed <= speed { return none }

  var too_little = 0.0, enough = @loading(balance) / (speed * speed)
  for _ in 0..100 {
    lift = (too_little + enough) / 2.0
    if @glide_with_lift(balance, lift).speed > speed { too_little = lift } else { enough = lift }
  }

  Glide { ..@glide_with_lift(balance, enough), speed }
}

// Why a speed gets no trim setting. It's too fine if it has a glide within the limits, but no
// printed digits fly that glide.
pub type Obstacle =
  | above_cl_max(Part)
  | below_cl_min(Part)
  | out_of_travel
  | too_steep
  | faster_than_dive
  | too_fine

// The answer for one speed. T is its glide, or what the builder sets to get that glide.
pub type Trim<T> = set(T) | refused(Obstacle)

// No strip is past its section's lift limits, the tail is within its travel, and the body points
// more along the flight path than across it.
pub spec fn is_within_limits(frame: Airframe, attitude: Attitude) -> Bool {
  -45.0 <= attitude.body <= 45.0
    and frame.travel.min <= attitude.tail <= frame.travel.max
    and every load in frame.flow.loads {
      load.section.cl_min <= load.cl.at(attitude) <= load.section.cl_max
    }
}

// The attitude really breaks the limit that the obstacle names.
pub spec fn runs_into(frame: Airframe, attitude: Attitude, obstacle: Obstacle) -> Bool {
  match obstacle {
    :above_cl_max(part) => any load in frame.flow.loads {
      load.part == part and not (load.cl.at(attitude) <= load.section.cl_max)
    }
    :below_cl_min(part) => any load in frame.flow.loads {
      load.part == part and load.cl.at(attitude) < load.section.cl_min
    }
    :out_of_travel => not (frame.travel.min <= attitude.tail <= frame.travel.max)
    :too_steep => not (-45.0 <= attitude.body <= 45.0)
    :faster_than_dive | :too_fine => false
  }
}

pub spec fn is_solved_for(frame: Airframe, balance: Balance, speed: F64, glide: Glide) -> Bool {
  frame.glide_at_speed(balance, speed) is some(solved) and identical(glide, solved)
}

// The speed has no glide, or the one that was solved for it runs into this obstacle.
pub spec fn is_ruled_out(
  frame: Airframe,
  balance: Balance,
  speed: F64,
  obstacle: Obstacle,
) -> Bool {
  glide = frame.glide_at_speed(balance, speed) else return obstacle is :faster_than_dive
  runs_into(frame, glide.attitude, obstacle)
}

pub fn Airframe.trim(self, balance: Balance, speed: F64) -> Trim<Glide> {
  // A speed gets the glide that was solved for it, unless there's a true reason to refuse it.
  claim match result {
    :set(glide) =>
      is_solved_for(self, balance, speed, glide) and is_within_limits(self, glide.attitude)
    :refused(obstacle) => is_ruled_out(self, balance, speed, obstacle)
  }

  glide = @glide_at_speed(balance, speed) else return :refused(:faster_than_dive)
  if @obstacle(glide.attitude) is some(obstacle) { :refused(obstacle) } else { :set(glide) }
}

pub fn Airframe.obstacle(self, attitude: Attitude) -> Obstacle? {
  claim (result is none) == is_within_limits(self, attitude)
  claim if result is some(obstacle) { runs_into(self, attitude, obstacle) }

  for load in @flow.loads {
    if lift_obstacle(load, attitude) is some(obstacle) { return obstacle }
  }

  if not @can_reach(attitude.tail) { return :out_of_travel }
  if is_too_steep(attitude) { :too_steep } else { none }
}

pub fn is_too_steep(attitude: Attitude) -> Bool {
  not (-steepest_body <= attitude.body <= steepest_body)
}

pub fn Airframe.can_reach(self, tail_angle: F64) -> Bool {
  @travel.min <= tail_angle <= @travel.max
}

fn lift_obstacle(load: StripLoad, attitude: Attitude) -> Obstacle? {
  cl = load.cl.at(attitude)
  if load.section.cl_min <= cl <= load.section.cl_max { return none }
  if cl < load.section.cl_min { :below_cl_min(load.part) } else { :above_cl_max(load.part) }
}
