// Finds the glide that a stable glider settles into when nothing moves its tail.
import ./airflow { Attitude }
import ./balance { Balance }
import ./trim { Airframe, Glide, Obstacle }

pub type HandsOff = glides(Glide) | dives | blocked(Obstacle)

// The glide is given just if it lifts and keeps the limits. If not, the reason is a true one.
pub spec fn is_answer(frame: Airframe, balance: Balance, tail: F64, answer: HandsOff) -> Bool {
  attitude = settled(frame, balance, tail)
  lifts = frame.flow.lift.at(attitude) > 0.0
  match answer {
    :glides(glide) =>
      lifts and identical(glide.attitude, attitude) and trim.is_within_limits(frame, attitude)
    :dives => not lifts
    :blocked(obstacle) => lifts and trim.runs_into(frame, attitude, obstacle)
  }
}

// `tail` is the angle that the frame's control stays at.
pub fn find(frame: Airframe, balance: Balance, tail: F64) -> HandsOff {
  claim is_answer(frame, balance, tail, result)

  attitude = settled(frame, balance, tail)
  lift = frame.flow.lift.at(attitude)
  if not (lift > 0.0) { return :dives }
  if frame.obstacle(attitude) is some(obstacle) { return :blocked(obstacle) }
  :glides(frame.glide_at(balance, attitude, lift))
}

// The body pitches until there's no moment about the balance point.
pub fn settled(frame: Airframe, balance: Balance, tail: F64) -> Attitude {
  moment = frame.flow.moment_about(balance.center())
  Attitude { body: -moment.at(Attitude { body: 0.0, tail }) / moment.per_body, tail }
}
