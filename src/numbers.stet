// How the report writes its numbers.

// Rounding first keeps a tiny negative number from printing as -0.0.
pub fn fixed(number: F64, places: Int) -> Text { number.round_to(places).to_fixed(places) }

expect fixed(-0.001, 2) == "0.00"
expect fixed(-1.256, 2) == "-1.26"
expect fixed(0.05, 1) == "0.1" and fixed(-0.05, 1) == "-0.1"

// Writes at least this many places, and any more that the number has.
pub fn unrounded(number: F64, places: Int) -> Text {
  short = fixed(number, places)
  if short.to_float() == number { short } else { number.without_exponent() }
}

expect unrounded(5.5, 2) == "5.50"
expect unrounded(4.854, 2) == "4.854"

// Writes a number to this many places, then to each further place, and last with no rounding.
pub fn ever_finer(number: F64, places: Int) -> List<Text> {
  List.filled_by(16 - places, more => fixed(number, places + more)) + [unrounded(number, places)]
}

expect ever_finer(1.256, 1)[..4].join(" ") == "1.3 1.26 1.256 1.2560"
expect ever_finer(0.1 + 0.2, 15).join(" ") == "0.300000000000000 0.30000000000000004"

// Writes a number to the fewest places, from `least` up, at which its text passes the check.
// Returns none if it doesn't pass even with no rounding.
pub fn shortest(number: F64, least: Int, passes: fn(Str) -> Bool) -> Text? {
  ever_finer(number, least).first_where(text => passes(text))
}

expect shortest(1.256, 1, text => read_back(text) < 1.3) == "1.26"
expect shortest(1.256, 1, text => read_back(text) < 1.25) is none

// Writes a number to as many places as another has. Any beyond the 15th are zeros.
pub fn fixed_like(number: F64, other: Str) -> Text {
  decimals = other.cut('.').1 else panic("it was written with a point")
  places = min(decimals.size, 15)
  fixed(number, places) + "0".repeat(decimals.size - places)
}

expect fixed_like(-3.3886, "12.333") == "-3.389"
expect fixed_like(2.0, "0.30000000000000004") == "2.00000000000000000"

// Returns the number that a reader sees in what one of these functions wrote.
pub fn read_back(text: Str) -> F64 { text.to_float() else panic("it was written from a number") }
