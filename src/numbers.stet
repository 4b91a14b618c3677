// How the report writes its numbers.

// Rounding first keeps a tiny negative number from printing as -0.0.
pub fn fixed(number: F64, places: Int) -> Text { number.round_to(places).to_fixed(places) }

expect fixed(-0.001, 2) == "0.00"
expect fixed(-1.256, 2) == "-1.26"
