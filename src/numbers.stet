// How the report writes its numbers.

// Rounding first keeps a tiny negative number from printing as -0.0.
pub fn fixed(number: F64, places: Int) -> Text { number.round_to(places).to_fixed(places) }

expect fixed(-0.001, 2) == "0.00"
expect fixed(-1.256, 2) == "-1.26"

// Writes at least this many places, and any more that the number has.
pub fn unrounded(number: F64, places: Int) -> Text {
  short = fixed(number, places)
  if short.to_float() == number { short } else { number.without_exponent() }
}

expect unrounded(5.5, 2) == "5.50"
expect unrounded(4.854, 2) == "4.854"
