import ./design

fn mass(grams: design.Weight, x: design.Position) -> Mass { Mass { name: "part", grams, x } }

fn balance_of(masses: [Mass]) -> Balance { Balance.of(masses) else panic("they're light enough") }

test "the center of gravity is the masses' weighted mean" {
  total = balance_of([mass(300, 100), mass(100, 500), mass(100, -50)])
  expect total.grams() == 500
  expect total.center() == 150.0
}

test "masses of more than a tonne are refused" {
  expect Balance.of([mass(1_000_000, 100_000)]) is not none
  expect Balance.of([mass(1_000_000, 100_000), mass(0.001, 0)]) is none
}

test "the smallest step onto a mark is no longer ahead of it" {
  expect balance_of([mass(900, 100), mass(0.001, 99.999)]).is_ahead_of(100)
  expect not balance_of([mass(900, 100)]).is_ahead_of(100)
  expect not balance_of([mass(900, 100), mass(0.001, 100.001)]).is_ahead_of(100)
}

test "a neutral point is rounded forward, on either side of the datum" {
  expect mark_ahead_of(12.39) == 12.3
  expect mark_ahead_of(-12.31) == -12.4
  expect mark_ahead_of(F64.nan()) is none
  expect mark_ahead_of(-100_001.0) is none
}

test "a mark's own place rounds to that mark" (mark: Mark) {
  expect round_forward(millimeters(mark)) == mark
  expect round_aft(millimeters(mark)) == mark
}

test "the distance to a mark is rounded up from the exact center, and has one decimal place" {
  expect balance_of([mass(900, 100)]).distance_ahead_of(103).text() == "3.0"
  expect balance_of([mass(900, 100), mass(0.001, 99.999)]).distance_ahead_of(103) == 3.1
  expect balance_of([mass(900, -100.01)]).distance_ahead_of(-100) == 0.1
}
