// Works out all that the report says about a design.
import ./airflow { Part }
import ./balance { Balance, Mark, Range, Tenths }
import ./cruise { Cruise }
import ./design { Design, Grams, Position, Refusal }
import ./flight { Flight, fly, judge }
import ./nose_weight { Pieces }
import ./planform { Planform }
import ./safe_range { SafeRange }
import ./trim { Airframe }

// A change of nose weight, which is negative if weight comes out. `least` reaches the safe range.
// `ideal` reaches its middle if that's practical. `advised` is that one, rounded to `pieces` if
// there are any, and `flight` is with it in place.
pub data Correction { least: Grams, ideal: Grams, advised: Grams, pieces: Pieces?, flight: Flight }

// `needed` would have to come out of the nose, where the design has only `listed`. The balance
// point is `distance` millimeters ahead of the safe range.
pub data Shortfall { listed: Grams, needed: Grams, distance: Tenths }

pub type NoseWeight = not_needed | change(Correction) | too_little(Shortfall) | cannot_help

pub data Analysis {
  wing: Planform,
  tail: Planform,
  frame: Airframe,
  neutral_point: Mark,
  safe: SafeRange,
  as_built: Flight,
  nose_weight: NoseWeight,
}

pub fn Analysis.outline(self, part: Part) -> read Planform {
  match part {
    :wing => @wing
    :tail => @tail
  }
}

// The glider as it's built, and then with its nose weight in, if a change is advised.
spec fn Analysis.flights(self) -> [Flight] {
  :change(correction) = @nose_weight else return [@as_built]
  [@as_built, correction.flight]
}

spec fn cures(correction: Correction, built: Balance, nose: Position, range: Range) -> Bool {
  nose_weight.is_cure(built, nose, range, correction.least.units)
    and nose_weight.is_cure(built, nose, range, correction.advised.units)
    and nose_weight.is_with(correction.flight.balance, built, nose, correction.advised.units)
}

// Whether the design lists at least this many milligrams at the place for nose weight.
spec fn can_spare(glider: Design, milligrams: Int) -> Bool {
  milligrams
    <= glider.masses.sum(mass => if mass.x == glider.nose_weight_x { mass.grams.units } else { 0 })
}

// Just `listed` is there, and that's less than `needed`, which would balance the glider.
spec fn falls_short(shortfall: Shortfall, glider: Design, built: Balance, range: Range) -> Bool {
  can_spare(glider, shortfall.listed.units)
    and not can_spare(glider, shortfall.listed.units + 1)
    and shortfall.listed < shortfall.needed
    and nose_weight.is_cure(built, glider.nose_weight_x, range, -shortfall.needed.units)
}

// Any pieces are the design's, and weigh just what's advised. Without them, nothing is rounded.
spec fn adds_up(correction: Correction, glider: Design) -> Bool {
  pieces = correction.pieces else return correction.advised == correction.ideal
  glider.nose_weight_piece == pieces.piece
    and pieces.count >= 1
    and pieces.count * pieces.piece.units == correction.advised.units.abs()
}

// If any count of the design's pieces would do, one is advised, and none that would is nearer.
spec fn has_nearest_count(
  correction: Correction,
  glider: Design,
  built: Balance,
  range: Range,
) -> Bool {
  piece = glider.nose_weight_piece else return true
  listed = nose_weight.listed_at(glider.masses, glider.nose_weight_x)
  every count: Int {
    rival = Pieces { count, piece }
    if nose_weight.is_usable(built, glider.nose_weight_x, range, listed, correction.ideal, rival) {
      correction.pieces is not none
        and nose_weight.is_nearer(correction.advised, count * piece.units, correction.ideal)
    }
  }
}

spec fn is_light_enough(
  correction: Correction,
  built: Balance,
  nose: Position,
  range: Range,
) -> Bool {
  correction.ideal.units <= built.milligrams or every added: Int {
    if added >= 0 and nose_weight.is_cure(built, nose, range, added) {
      correction.ideal.units < added + 100
    }
  }
}

pub fn analyze(glider: Design) -> Analysis {
  claim if succeeds {
    (result.as_built.verdict is :unstable) == balance.tips_back(glider.masses, result.neutral_point)
  }

  claim every pivot: Mark {
    if succeeds
        and result.frame.flow.neutral_point() <= balance.millimeters(pivot)
        and balance.tips_back(glider.masses, pivot) {
      result.as_built.verdict is :unstable
    }
  }

  // The neutral point that's reported is the lattice's, rounded forward.
  claim if succeeds {
    balance.is_just_ahead_of(result.neutral_point, result.frame.flow.neutral_point())
  }

  claim if succeeds and result.safe is :found(range) { range.aft < result.neutral_point }
  claim if succeeds and result.safe is :found(range) {
    chord = Planform.of(glider.wing.surface.value).mean_chord()
    safe_range.keeps_margins(range, result.neutral_point, chord, glider.static_margin)
  }

  claim if succeeds {
    identical(result.wing, Planform.of(glider.wing.surface.value))
      and identical(result.tail, Planform.of(glider.tail.surface.value))
  }

  claim if succeeds { trim.is_built_from(result.frame, glider) }
  claim if succeeds {
    Airframe.of(glider) is some(frame) and identical(result.frame, frame)
  }

  claim if succeeds {
    every flown in result.flights() {
      flight.keeps_rules(flown, result.frame, Cruise.of(glider), glider.speeds)
    }
  }

  // Either weight, put with the design's masses, balances the glider in its safe range.
  claim if succeeds { Balance.of(glider.masses) == result.as_built.balance }
  claim if succeeds and result.nose_weight is :change(correction) {
    result.safe is :found(range)
      and cures(correction, result.as_built.balance, glider.nose_weight_x, range)
      and correction.flight.verdict is :safe
  }

  // Neither takes out more than is there.
  claim if succeeds and result.nose_weight is :change(correction) {
    can_spare(glider, -correction.advised.units) and can_spare(glider, -correction.least.units)
  }

  // Before it's rounded to pieces, the advice only outweighs the glider if no weight that's 0.1 g
  // lighter would do.
  claim if succeeds and result.safe is :found(range) and result.nose_weight is :change(correction) {
    is_light_enough(correction, result.as_built.balance, glider.nose_weight_x, range)
  }

  // A count of pieces weighs what's advised, and is the nearest that would do.
  claim if succeeds and result.nose_weight is :change(correction) { adds_up(correction, glider) }
  claim if succeeds and result.safe is :found(range) and result.nose_weight is :change(correction) {
    has_nearest_count(correction, glider, result.as_built.balance, range)
  }

  // If some weight would do it, the glider is given one, unless that much isn't there to come out.
  claim if succeeds and result.safe is :found(range) {
    every added: Int {
      if nose_weight.can_help(result.as_built.balance, glider.nose_weight_x, range, added) {
        result.nose_weight is :change(_)
          or (result.nose_weight is :too_little(_) and not can_spare(glider, -added))
      }
    }
  }

  claim if succeeds and result.nose_weight is :too_little(shortfall) {
    result.safe is :found(range) and falls_short(shortfall, glider, result.as_built.balance, range)
  }

  // A glider is called safe, and told that it needs no weight, only in its safe range.
  claim if succeeds {
    (result.as_built.verdict is :safe)
      == (result.safe is :found(range)
        and nose_weight.is_cure(result.as_built.balance, glider.nose_weight_x, range, 0))
  }

  claim if succeeds {
    (result.nose_weight is :not_needed) == (result.as_built.verdict is :safe)
  }

  wing = Planform.of(glider.wing.surface.value)
  tail = Planform.of(glider.tail.surface.value)
  if not wing.is_ahead_of(tail) and not tail.is_ahead_of(wing) {
    fail Refusal { message: "the wing and the tail overlap, as seen from above" }
  }

  built = Balance.of(glider.masses)
    else fail Refusal { message: "the masses come to more than 1000000 g" }
  frame = Airframe.of(glider)
    else fail Refusal { message: "the lattice has no solution for this shape" }
  neutral_point = balance.mark_ahead_of(frame.flow.neutral_point())
    else fail Refusal { message: "the neutral point is more than 100000 mm from the datum" }
  safe = safe_range.find(frame, neutral_point, wing.mean_chord(), glider.static_margin)
  wish = Cruise.of(glider)
  as_built = fly(frame, wish, built, judge(built, neutral_point, safe), glider.speeds)
  advice: NoseWeight = match safe {
    :found(_) if as_built.verdict is :safe => :not_needed
    :found(range) => correct(glider, frame, wish, built, neutral_point, range)
    :lacking(_) => :cannot_help
  }

  Analysis { wing, tail, frame, neutral_point, safe, as_built, nose_weight: advice }
}

fn correct(
  glider: Design,
  frame: Airframe,
  wish: Cruise?,
  built: Balance,
  neutral_point: Mark,
  range: Range,
) -> NoseWeight {
  claim result is not :not_needed
  claim every added: Int {
    if nose_weight.can_help(built, glider.nose_weight_x, range, added) {
      result is :change(_) or (result is :too_little(_) and not can_spare(glider, -added))
    }
  }

  claim if result is :change(correction) {
    can_spare(glider, -correction.advised.units) and can_spare(glider, -correction.least.units)
  }

  claim if result is :change(correction) {
    cures(correction, built, glider.nose_weight_x, range)
      and flight.keeps_rules(correction.flight, frame, wish, glider.speeds)
  }

  claim if result is :change(correction) {
    is_light_enough(correction, built, glider.nose_weight_x, range)
  }

  claim if result is :change(correction) { adds_up(correction, glider) }
  claim if result is :change(correction) { has_nearest_count(correction, glider, built, range) }
  claim if result is :too_little(shortfall) { falls_short(shortfall, glider, built, range) }
  claim if result is :change(correction) and range.aft < neutral_point {
    correction.flight.verdict is :safe
  }

  least = nose_weight.to_reach(built, glider.nose_weight_x, range) else return :cannot_help
  far_half = if built.is_behind(range.aft) {
    Range { ..range, aft: range.middle() }
  } else {
    Range { ..range, forward: range.middle() }
  }

  var advised = nose_weight.to_reach(built, glider.nose_weight_x, far_half) else least

  // A weight that lands in half of the range lands in the range.
  prove nose_weight.is_cure(built, glider.nose_weight_x, range, advised.grams.units)
  if advised.grams > built.grams() { advised = least }

  listed = nose_weight.listed_at(glider.masses, glider.nose_weight_x)
  if advised.grams < -listed {
    proof nose_weight.cures_between(
      built,
      glider.nose_weight_x,
      range,
      advised.grams.units,
      -listed.units,
    )
    advised = nose_weight.try_change(built, glider.nose_weight_x, range, -listed.units) else {
      distance = built.distance_ahead_of(range.forward)
      return :too_little(Shortfall { listed, needed: -least.grams, distance })
    }
  }

  ideal = advised.grams
  if glider.nose_weight_piece is some(piece) {
    advised =
      nose_weight.in_pieces(built, glider.nose_weight_x, range, listed, ideal, piece) else advised
  }

  verdict = judge(advised.after, neutral_point, :found(range))
  flown = fly(frame, wish, advised.after, verdict, glider.speeds)
  :change(Correction {
    least: max(least.grams, -listed),
    ideal,
    advised: advised.grams,
    pieces: advised.pieces,
    flight: flown,
  })
}
