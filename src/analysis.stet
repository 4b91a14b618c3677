// Works out all that the report says about a design.
import ./balance { Balance, Mark }
import ./cruise { Cruise }
import ./design { Design, Part, Refusal }
import ./flight { Flight, fly, judge }
import ./nose_weight
import ./planform { Planform }
import ./safe_range { SafeRange }
import ./trim { Airframe }

pub data Analysis {
  wing: Planform,
  tail: Planform,
  frame: Airframe,
  neutral_point: Mark,
  safe: SafeRange,
  as_built: Flight,
  nose_weight: nose_weight.Advice,
  corrected: Flight?,  // With the change of nose weight made, if one is advised.
}

pub fn Analysis.outline(self, part: Part) -> read Planform {
  match part {
    :wing => @wing
    :tail => @tail
  }
}

spec fn Analysis.flights(self) -> [Flight] {
  if @corrected is some(second) { [@as_built, second] } else { [@as_built] }
}

pub fn analyze(glider: Design) -> Analysis {
  // The outlines, the lattice and the balance are the design's own.
  claim if succeeds {
    identical(result.wing, Planform.of(glider.surface(:wing)))
      and identical(result.tail, Planform.of(glider.surface(:tail)))
      and Airframe.of(glider) is some(frame)
      and identical(result.frame, frame)
      and trim.is_built_from(result.frame, glider)
      and Balance.of(glider.masses) == result.as_built.balance
  }

  // The neutral point that's reported is the lattice's, rounded forward.
  claim if succeeds {
    balance.is_just_ahead_of(result.neutral_point, result.frame.flow.neutral_point())
  }

  // A glider is unstable just if it balances at or behind that point.
  claim if succeeds {
    (result.as_built.verdict is :unstable) == balance.tips_back(glider.masses, result.neutral_point)
  }

  // So it's unstable if it balances behind the lattice's own.
  claim every pivot: Mark {
    if succeeds
        and result.frame.flow.neutral_point() <= balance.millimeters(pivot)
        and balance.tips_back(glider.masses, pivot) {
      result.as_built.verdict is :unstable
    }
  }

  // The safe range is stable, by the design's margins.
  claim if succeeds and result.safe is :found(range) {
    chord = Planform.of(glider.surface(:wing)).mean_chord()
    range.aft < result.neutral_point
      and safe_range.keeps_margins(range, result.neutral_point, chord, glider.static_margin)
  }

  // A glider is called safe just if it balances in that range.
  claim if succeeds {
    (result.as_built.verdict is :safe)
      == (result.safe is :found(range)
        and nose_weight.is_cure(result.as_built.balance, glider.nose_weight_x, range, 0))
  }

  // All that nose_weight.advise claims holds of this glider's advice.
  claim if succeeds {
    result.nose_weight == nose_weight.advise(glider, result.as_built.balance, result.safe)
  }

  // Just a change of weight gets a second flight, which has that weight in, and is safe.
  claim if succeeds {
    if result.nose_weight is :change(correction) {
      result.corrected is some(second)
        and second.balance == correction.advised.after
        and second.verdict is :safe
    } else {
      result.corrected is none
    }
  }

  claim if succeeds {
    every flown in result.flights() {
      flight.keeps_rules(flown, result.frame, Cruise.of(glider), glider.speeds)
    }
  }

  wing = Planform.of(glider.surface(:wing))
  tail = Planform.of(glider.surface(:tail))
  if not wing.is_ahead_of(tail) and not tail.is_ahead_of(wing) {
    fail Refusal { message: "the wing and the tail overlap, as seen from above" }
  }

  built = Balance.of(glider.masses)
    else fail Refusal { message: "the masses come to more than 1000000 g" }
  frame = Airframe.of(glider)
    else fail Refusal { message: "the lattice has no solution for this shape" }
  neutral_point = balance.mark_ahead_of(frame.flow.neutral_point())
    else fail Refusal { message: "the neutral point is more than 100000 mm from the datum" }

  // Rounding forward never leaves the neutral point behind a mark that the lattice's is ahead of.
  prove every pivot: Mark {
    if frame.flow.neutral_point() <= balance.millimeters(pivot) { neutral_point <= pivot }
  }

  safe = safe_range.find(frame, neutral_point, wing.mean_chord(), glider.static_margin)
  wish = Cruise.of(glider)
  as_built = fly(frame, wish, built, judge(built, neutral_point, safe), glider.speeds)
  advice = nose_weight.advise(glider, built, safe)
  corrected: Flight? = if advice is :change(correction) {
    after = correction.advised.after
    fly(frame, wish, after, judge(after, neutral_point, safe), glider.speeds)
  } else {
    none
  }

  Analysis { wing, tail, frame, neutral_point, safe, as_built, nose_weight: advice, corrected }
}
