// Where a glider balances, and whether it's stable there. All of this is exact, in milligrams and
// micrometers.
import ./design { Grams, Mass, Millimeters, Offset }

// A place along the body that the report names, in millimeters. What's printed is what's compared.
pub type Tenths = Decimal(1)
pub type Mark = Tenths where -1_000_000 <= it <= 1_000_000

// In millimeters. It allows for the rounding of floats, in a claim that compares one with a mark.
pub const hair = 1e-6

pub data Range { forward: Mark, aft: Mark } where forward <= aft

pub fn Range.middle(self) -> Mark {
  claim @forward <= result <= @aft

  @forward + (@aft - @forward).div(2, :down)
}

pub spec fn is_just_ahead_of(mark: Mark, x: F64) -> Bool {
  millimeters(mark) - hair <= x <= millimeters(mark) + 0.1 + hair
}

// Returns the nearest mark that isn't behind x, or none if x is outside a design's own range.
// That leaves room among the marks for a safe range that's a whole chord further forward.
pub fn mark_ahead_of(x: F64) -> Mark? {
  claim (result is not none) == (-100_000.0 <= x <= 100_000.0)
  claim if result is some(mark) { is_just_ahead_of(mark, x) }

  round_forward(try Offset.of(x))
}

// These return none if x is beyond the marks.
pub fn round_forward(x: F64) -> Mark? {
  claim if -100_000.0 <= x <= 100_000.0 { result is not none }
  claim if result is some(mark) { is_just_ahead_of(mark, x) }

  if not (x.abs() <= 1_000_000.0) { return none }
  Mark.of(Tenths.units(try (x * 10.0).floor().to_int()))
}

pub fn round_aft(x: F64) -> Mark? {
  claim if result is some(mark) {
    millimeters(mark) - 0.1 - hair <= x <= millimeters(mark) + hair
  }

  if not (x.abs() <= 1_000_000.0) { return none }
  Mark.of(Tenths.units(try (x * 10.0).ceil().to_int()))
}

pub fn millimeters(mark: Mark) -> F64 { F64(mark.units) / 10.0 }

pub fn micrometers(mark: Mark) -> Int { mark.units * 100 }

pub type Milligrams = Int where 1 <= it <= 1_000_000_000

// The center of gravity is at moment / milligrams.
pub data Balance { milligrams: Milligrams, moment: Int }

// Returns none if there are no masses, or they come to more than a tonne.
pub fn Balance.of(masses: [Mass]) -> Balance? {
  claim (result is not none) == (1 <= masses.sum(mass => mass.grams.units) <= 1_000_000_000)
  claim if result is some(total) {
    total.milligrams == masses.sum(mass => mass.grams.units)
      and total.moment == masses.sum(mass => mass.grams.units * mass.x.units)
  }

  milligrams = try Milligrams.of(masses.sum(mass => mass.grams.units))
  Balance { milligrams, moment: masses.sum(mass => mass.grams.units * mass.x.units) }
}

pub fn Balance.grams(self) -> Grams { Grams.units(@milligrams) }

// In millimeters. This is rounded, so it's for the margin and the trim, and decides no label.
pub fn Balance.center(self) -> F64 { F64(@moment) / F64(@milligrams) / 1000.0 }

// Returns the center to the nearest 0.1 mm. If that's one of the limits, it's to 0.001 mm instead,
// and rounded away from that limit.
pub fn Balance.center_among(self, limits: [Mark]) -> Millimeters {
  claim every limit in limits {
    (result.units > micrometers(limit)) == @is_behind(limit)
      and (result.units < micrometers(limit)) == @is_ahead_of(limit)
  }

  nearest = 100 * (@moment + 50 * @milligrams).floor_div(100 * @milligrams)
  if not limits.any(limit => micrometers(limit) == nearest) { return Millimeters.units(nearest) }

  is_aft = @moment > nearest * @milligrams
  Millimeters.units(
    if is_aft { @moment.ceil_div(@milligrams) } else { @moment.floor_div(@milligrams) }
  )
}

pub fn Balance.is_behind(self, mark: Mark) -> Bool { @moment > micrometers(mark) * @milligrams }

pub fn Balance.is_ahead_of(self, mark: Mark) -> Bool { @moment < micrometers(mark) * @milligrams }

// Returns how far the center has to move aft to reach the mark, rounded up to 0.1 mm.
pub fn Balance.distance_ahead_of(self, mark: Mark) -> Tenths {
  claim @moment + 100 * result.units * @milligrams >= micrometers(mark) * @milligrams
  claim @moment + 100 * (result.units - 1) * @milligrams < micrometers(mark) * @milligrams

  Tenths.units(mark.units - @moment.floor_div(100 * @milligrams))
}

// Whether the masses would tip the tail down, or stay level, on a pivot at this mark.
pub spec fn tips_back(masses: [Mass], pivot: Mark) -> Bool {
  masses.sum(mass => mass.grams.units * mass.x.units)
    >= pivot.units * 100 * masses.sum(mass => mass.grams.units)
}
