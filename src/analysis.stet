// Works out all that the report says about a design.
import ./airflow { Airflow }
import ./balance { Balance, Mark }
import ./design { Design, Refusal }
import ./planform { Planform }

pub type Verdict = unstable | stable

pub data Analysis {
  wing: Planform,
  tail: Planform,
  neutral_point: Mark,
  balance: Balance,
  verdict: Verdict,
}

pub fn analyze(glider: Design) -> Analysis {
  claim if succeeds {
    (result.verdict is :unstable) == balance.tips_back(glider.masses, result.neutral_point)
  }

  wing = Planform.of(glider.wing.surface.value)
  tail = Planform.of(glider.tail.surface.value)
  if not wing.is_ahead_of(tail) and not tail.is_ahead_of(wing) {
    fail Refusal { message: "the wing and the tail overlap, as seen from above" }
  }

  built = Balance.of(glider.masses)
    else fail Refusal { message: "the masses come to more than 1000000 g" }
  flow = Airflow.of(glider) else fail unsolvable()
  neutral_point = balance.mark_ahead_of(flow.neutral_point()) else fail unsolvable()
  verdict: Verdict = if built.is_stable(neutral_point) { :stable } else { :unstable }
  Analysis { wing, tail, neutral_point, balance: built, verdict }
}

fn unsolvable() -> Refusal {
  Refusal { message: "the lattice has no solution for this shape" }
}
