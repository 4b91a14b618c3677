// Works out how much weight to add to the nose, or to take out of it.
part pieces

import ./balance { Balance, Mark, Milligrams, Range, Tenths }
import ./design { Design, Grams, Mass, Position, Weight }
import ./safe_range { SafeRange }

// `grams` is negative if weight comes out. `after` is the glider with the change made.
pub data Change { grams: Grams, after: Balance, pieces: Pieces? = none }

// `least` reaches the safe range, and `ideal` reaches its middle if that's practical. `advised` is
// the ideal, in whole pieces if it can be.
pub data Correction { least: Grams, ideal: Grams, advised: Change }

// `needed` would have to come out of the nose, where the design has only `listed`. The balance
// point is `distance` millimeters ahead of the safe range.
pub data Shortfall { listed: Grams, needed: Grams, distance: Tenths }

pub type Advice =
  | not_needed
  | change(Correction)
  | too_little(Shortfall)
  | no_safe_range
  | nose_too_far_aft
  | none_lands_in_range  // Every whole number of milligrams misses it, up to a tonne in all.

// Whether this many more milligrams at the nose leave a glider that balances in the range.
pub spec fn is_cure(before: Balance, nose: Position, range: Range, added: Int) -> Bool {
  total = before.milligrams + added
  moment = before.moment + added * nose.units
  1 <= total <= 1_000_000_000
    and range.forward.units * 100 * total <= moment <= range.aft.units * 100 * total
}

// A weight that lies between two cures is one too.
proof fn cures_between(before: Balance, nose: Position, range: Range, low: Int, middle: Int) {
  require low <= middle, is_cure(before, nose, range, low)
  claim every high: Int {
    if middle <= high and is_cure(before, nose, range, high) {
      is_cure(before, nose, range, middle)
    }
  }
}

spec fn is_with(after: Balance, before: Balance, nose: Position, added: Int) -> Bool {
  after.milligrams == before.milligrams + added
    and after.moment == before.moment + added * nose.units
}

// Whether the glider is tail-heavy and adding this much cures it, or it's nose-heavy and taking
// this much out of a nose that's ahead of the range does.
spec fn can_help(before: Balance, nose: Position, range: Range, added: Int) -> Bool {
  is_cure(before, nose, range, added)
    and if added >= 0 {
      before.is_behind(range.aft)
    } else {
      before.is_ahead_of(range.forward) and nose.units < range.forward.units * 100
    }
}

// Either weight, put with the design's masses, balances the glider in the range.
spec fn cures(correction: Correction, built: Balance, nose: Position, range: Range) -> Bool {
  is_cure(built, nose, range, correction.least.units)
    and is_cure(built, nose, range, correction.advised.grams.units)
    and is_with(correction.advised.after, built, nose, correction.advised.grams.units)
}

// Whether the design lists at least this many milligrams at the place for nose weight.
spec fn can_spare(glider: Design, milligrams: Int) -> Bool {
  milligrams
    <= glider.masses.sum(mass => if mass.x == glider.nose_weight_x { mass.grams.units } else { 0 })
}

// Just `listed` is there, and that's less than `needed`, which would balance the glider.
spec fn falls_short(shortfall: Shortfall, glider: Design, built: Balance, range: Range) -> Bool {
  can_spare(glider, shortfall.listed.units)
    and not can_spare(glider, shortfall.listed.units + 1)
    and shortfall.listed < shortfall.needed
    and is_cure(built, glider.nose_weight_x, range, -shortfall.needed.units)
}

// Before it's rounded to pieces, the advice only outweighs the glider if no weight that's 0.1 g
// lighter would do.
spec fn is_light_enough(
  correction: Correction,
  built: Balance,
  nose: Position,
  range: Range,
) -> Bool {
  correction.ideal.units <= built.milligrams or every added: Int {
    if added >= 0 and is_cure(built, nose, range, added) { correction.ideal.units < added + 100 }
  }
}

// `built` is the balance of the design's masses.
pub fn advise(glider: Design, built: Balance, safe: SafeRange) -> Advice {
  claim (result is :not_needed)
    == (safe is :found(range) and is_cure(built, glider.nose_weight_x, range, 0))
  claim if result is :change(correction) {
    safe is :found(range) and cures(correction, built, glider.nose_weight_x, range)
  }

  // Neither weight takes out more than is there.
  claim if result is :change(correction) {
    can_spare(glider, -correction.advised.grams.units)
      and can_spare(glider, -correction.least.units)
  }

  claim if safe is :found(range) and result is :change(correction) {
    is_light_enough(correction, built, glider.nose_weight_x, range)
  }

  claim if safe is :found(range) and result is :change(correction) {
    adds_up(correction, glider) and has_nearest_count(correction, glider, built, range)
  }

  // If some weight would do it, the glider is given one, unless that much isn't there to come out.
  claim every added: Int {
    if safe is :found(range) and can_help(built, glider.nose_weight_x, range, added) {
      result is :change(_) or (result is :too_little(_) and not can_spare(glider, -added))
    }
  }

  claim if result is :too_little(shortfall) {
    safe is :found(range) and falls_short(shortfall, glider, built, range)
  }

  :found(range) = safe else return :no_safe_range
  if not built.is_behind(range.aft) and not built.is_ahead_of(range.forward) { return :not_needed }

  nose = glider.nose_weight_x
  listed = listed_at(glider.masses, nose)
  least = to_reach(built, nose, range) else {
    return if is_too_far_aft(built, nose, range) { :nose_too_far_aft } else { :none_lands_in_range }
  }

  wanted = to_middle(built, nose, range) else least
  ideal = limited_to_listed(built, nose, range, listed, wanted) else {
    distance = built.distance_ahead_of(range.forward)
    return :too_little(Shortfall { listed, needed: -least.grams, distance })
  }

  advised = if glider.nose_weight_piece is some(piece) {
    in_pieces(built, nose, range, listed, ideal.grams, piece) else ideal
  } else {
    ideal
  }

  // Rounding up can carry the least past what's listed, though all of that would do.
  :change(Correction { least: max(least.grams, -listed), ideal: ideal.grams, advised })
}

// Returns the change that reaches the middle of the range. Returns none if no weight does, or if it
// would add more than the glider weighs.
fn to_middle(before: Balance, nose: Position, range: Range) -> Change? {
  claim if result is some(change) {
    is_cure(before, nose, range, change.grams.units)
      and is_with(change.after, before, nose, change.grams.units)
  }

  far_half = if before.is_behind(range.aft) {
    Range { ..range, aft: range.middle() }
  } else {
    Range { ..range, forward: range.middle() }
  }

  change = try to_reach(before, nose, far_half)
  if change.grams > before.grams() { none } else { change }
}

// If a cure takes out more than is listed, all that's listed comes out in its place. Returns none
// if that doesn't reach the range.
fn limited_to_listed(
  before: Balance,
  nose: Position,
  range: Range,
  listed: Grams,
  cure: Change,
) -> Change? {
  // If all of it is too little, so is any part of it.
  claim every added: Int {
    if result is none
        and is_cure(before, nose, range, cure.grams.units)
        and is_cure(before, nose, range, added) {
      added < -listed.units
    }
  }

  if cure.grams >= -listed { return cure }
  proof if is_cure(before, nose, range, cure.grams.units) {
    cures_between(before, nose, range, cure.grams.units, -listed.units)
  }

  try_change(before, nose, range, -listed.units)
}

// Returns the change that brings the balance into the range. It's the least that will do, rounded
// up to what a builder's scale can weigh unless that would carry the balance out the other side.
fn to_reach(before: Balance, nose: Position, range: Range) -> Change? {
  claim if result is some(change) {
    is_cure(before, nose, range, change.grams.units)
      and is_with(change.after, before, nose, change.grams.units)
  }

  claim every added: Int {
    if can_help(before, nose, range, added) { result is not none }
  }

  // If any added weight would cure a tail-heavy glider, one is found, less than 0.1 g above it.
  claim every added: Int {
    if added >= 0 and before.is_behind(range.aft) and is_cure(before, nose, range, added) {
      result is some(change) and 0 < change.grams.units < added + 100
    }
  }

  least = try least_milligrams(before, nose, range)
  rounded = least.sign() * least.abs().round_up(scale_step(before))
  try_change(before, nose, range, rounded) else try_change(before, nose, range, least)
}

// Returns all that can come out, which is the masses at exactly this place.
fn listed_at(masses: [Mass], nose: Position) -> Grams {
  Grams.units(masses.sum(mass => if mass.x == nose { mass.grams.units } else { 0 }))
}

// Weight only moves the balance forward if it's put ahead of it, and only as far as its own place.
fn is_too_far_aft(before: Balance, nose: Position, range: Range) -> Bool {
  nose.units >= balance.micrometers(range.aft) or nose.units * before.milligrams >= before.moment
}

// Returns the milligrams that bring the balance just inside the nearer end of the range, or none if
// the nose isn't ahead of that end.
fn least_milligrams(before: Balance, nose: Position, range: Range) -> Int? {
  claim every added: Int {
    if added >= 0 and before.is_behind(range.aft) and is_cure(before, nose, range, added) {
      result is some(found) and 0 < found <= added and is_cure(before, nose, range, found)
    }
  }

  claim every added: Int {
    if added < 0 and can_help(before, nose, range, added) {
      result is some(found) and added <= found < 0 and is_cure(before, nose, range, found)
    }
  }

  if before.is_behind(range.aft) {
    least = try milligrams_to_level(before, nose, range.aft)

    // If a weight stops short of the forward limit, so does any smaller one.
    prove every added: Int {
      if added >= least and is_cure(before, nose, range, added) {
        is_cure(before, nose, range, least)
      }
    }

    return least
  }

  if before.is_ahead_of(range.forward) {
    return -try milligrams_to_level(before, nose, range.forward)
  }

  0
}

// Returns the weight at the nose whose moment about the pivot is just as large as the glider's.
fn milligrams_to_level(before: Balance, nose: Position, pivot: Mark) -> Int? {
  arm = balance.micrometers(pivot) - nose.units
  if arm <= 0 { return none }
  (before.moment - balance.micrometers(pivot) * before.milligrams).abs().ceil_div(arm)
}

// In milligrams. A light glider needs a finer scale.
fn scale_step(glider: Balance) -> Int {
  if glider.milligrams >= 100_000 { 100 } else if glider.milligrams >= 10_000 { 10 } else { 1 }
}

// Returns none unless this many more milligrams at the nose balance the glider in the range.
fn try_change(before: Balance, nose: Position, range: Range, added: Int) -> Change? {
  claim (result is not none) == is_cure(before, nose, range, added)

  milligrams = try Milligrams.of(before.milligrams + added)
  after = Balance { milligrams, moment: before.moment + added * nose.units }
  if after.is_behind(range.aft) or after.is_ahead_of(range.forward) { return none }
  Change { grams: Grams.units(added), after }
}
