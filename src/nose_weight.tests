import ./samples { balanced }

const range = Range { forward: 330.0, aft: 360.0 }

fn grams_for(before: Balance, nose: Position, target: Range = range) -> Grams? {
  to_reach(before, nose, target)?.grams
}

test "a tail-heavy glider needs the weight that levels it at the aft limit" {
  expect grams_for(balanced(600, 380), 60) == 40
  expect grams_for(balanced(600, 380), 50) == 38.8  // 38.71, rounded up.
  expect grams_for(balanced(6, 380), 50) == 0.388
}

test "a glider in its range needs none" {
  expect grams_for(balanced(600, each(330, 345, 360)), 60) == 0
}

test "a nose-heavy glider has weight taken out" {
  expect grams_for(balanced(600, 320), 30) == -20
  expect grams_for(balanced(600, 320), 40) == -20.7
}

test "rounding never carries the balance through a narrow range" {
  expect grams_for(balanced(100, 380), -9000, Range { forward: 359.0, aft: 360.0 }) == 0.214
}

test "no weight helps unless the nose is ahead of the range and of the balance point" {
  expect grams_for(balanced(600, 380), each(360, 370, 900)) is none
  expect grams_for(balanced(600, 320), each(320, 325, 330)) is none
}

test "a lighter glider's weight is rounded to a finer step" {
  expect grams_for(balanced(100, 380), 50) == 6.5  // 6.452
  expect grams_for(balanced(99, 380), 50) == 6.39  // 6.387
  expect grams_for(balanced(10, 380), 50) == 0.65  // 0.645
  expect grams_for(balanced(9, 380), 50) == 0.581  // 0.5806
}

test "a nose is too far aft unless it's ahead of the range's end and of the balance point" {
  expect is_too_far_aft(balanced(600, 380), each(360, 370, 900), range)
  expect is_too_far_aft(balanced(600, 320), each(320, 325, 900), range)
  expect not is_too_far_aft(balanced(600, 380), 359.999, range)
  expect not is_too_far_aft(balanced(600, 320), 319.999, range)
}

// This glider is cured by adding 40 to 111.111 g.
fn pieces_to_add(ideal: Grams, piece: Weight) -> Int? {
  in_pieces(balanced(600, 380), 60, range, 0, ideal, piece)?.pieces?.count
}

test pieces_to_add {
  70, 7       => 10
  73.499, 7   => 10
  73.5, 7     => 11  // A tie goes up, whether that's to an odd number or an even one.
  66.5, 7     => 10
  70, 0.001   => 70_000
  40, 111.111 => 1  // The nearest would be none at all.
  40, 111.112 => none
  40, 13      => 4  // Three would leave it tail-heavy.
  100, 60     => 1  // Two would make it nose-heavy.
}

// This one is cured by taking out 20 to 72.727 g.
fn pieces_to_take_out(listed: Grams, ideal: Grams, piece: Weight) -> Int? {
  in_pieces(balanced(600, 320), 30, range, listed, -ideal, piece)?.pieces?.count
}

test pieces_to_take_out {
  100, 45.499, 7  => 6
  100, 45.5, 7    => 7
  49, 45.5, 7     => 7
  48.999, 45.5, 7 => 6     // Seven aren't there.
  20.5, 20.5, 7   => none  // Two are too few, and three aren't there.
  100, 20, 9      => 3
  100, 60, 40     => 1
  100, 45, 72.728 => none
}

test "pieces never take a glider past a tonne, or take out all of it" {
  expect in_pieces(balanced(900_000, 380), 60, range, 0, 60_000, 100_001) is none
  expect in_pieces(balanced(900_000, 380), 60, range, 0, 60_000, 100_000) is not none
  expect in_pieces(balanced(600, 320), 30, range, 1000, -45, each(600, 1000)) is none
}
