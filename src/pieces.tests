import ./analysis
import ./flight { center_with }
import ./gliders { for_many_elevators, for_many_gliders }
import ./main { report_for }
import ./reading { advice_in, first_label, number_after, under_advice, unrefined_report }
import ./report
import ./samples { balanced, quarter_chord, trainer, trainer_at, with_elevator }

// This glider is cured by adding 40 to 111.111 g.
fn pieces_to_add(ideal: Grams, piece: Weight) -> Int? {
  in_pieces(balanced(600, 380), 60, usual_range, 0, ideal, piece)?.pieces?.count
}

test pieces_to_add {
  70, 7       => 10
  73.499, 7   => 10
  73.5, 7     => 11  // A tie goes up, whether that's to an odd number or an even one.
  66.5, 7     => 10
  70, 0.001   => 70_000
  40, 111.111 => 1  // The nearest would be none at all.
  40, 111.112 => none
  40, 13      => 4  // Three would leave it tail-heavy.
  100, 60     => 1  // Two would make it nose-heavy.
}

// This one is cured by taking out 20 to 72.727 g.
fn pieces_to_take_out(listed: Grams, ideal: Grams, piece: Weight) -> Int? {
  in_pieces(balanced(600, 320), 30, usual_range, listed, -ideal, piece)?.pieces?.count
}

test pieces_to_take_out {
  100, 45.499, 7  => 6
  100, 45.5, 7    => 7
  49, 45.5, 7     => 7
  48.999, 45.5, 7 => 6     // Seven aren't there.
  20.5, 20.5, 7   => none  // Two are too few, and three aren't there.
  100, 20, 9      => 3
  100, 60, 40     => 1
  100, 45, 72.728 => none
}

test "pieces never take a glider past a tonne, or take out all of it" {
  expect in_pieces(balanced(900_000, 380), 60, usual_range, 0, 60_000, 100_001) is none
  expect in_pieces(balanced(900_000, 380), 60, usual_range, 0, 60_000, 100_000) is not none
  expect in_pieces(balanced(600, 320), 30, usual_range, 1000, -45, each(600, 1000)) is none
}

// Returns the line on nose weight, and the one that begins the second flight.
fn advice_in_pieces(glider: Design, piece: Weight) -> Text {
  lines = advice_in(report_for(Design { ..glider, nose_weight_piece: piece })).lines()
  "{lines[0]}\n{lines[2]}"
}

test "the advised weight is rounded to the nearest whole number of pieces, and a tie goes up" {
  expect advice_in_pieces(trainer(), 7) == """
    add 42 g (6 pieces of 7 g) at x = 35 mm. The least that reaches the safe range is 11.5 g.
    With that change: 702 g, balancing at x = 348.4 mm, static margin 11.9%
    """
  expect advice_in_pieces(trainer(), 8.2) == """
    add 49.2 g (6 pieces of 8.2 g) at x = 35 mm. The least that reaches the safe range is 11.5 g.
    With that change: 709.2 g, balancing at x = 345.2 mm, static margin 13.4%
    """
  expect advice_in_pieces(with_elevator(trainer(), quarter_chord), 10) == """
    add 50 g (5 pieces of 10 g) at x = 35 mm. The least that reaches the safe range is 11.5 g.
    With that change: 710 g, balancing at x = 344.8 mm, static margin 13.6%
    """
  expect advice_in_pieces(trainer_carrying(62, [lead_at(35, 120)]), 7) == """
    take out 77 g (11 pieces of 7 g) at x = 35 mm. The least that reaches the safe range is 37.9 g.
    With that change: 703 g, balancing at x = 347.9 mm, static margin 12.1%
    """
}

test "one is a piece, and the weights and the count are printed in full" {
  expect advice_in_pieces(trainer_at(362.7), 68) == """
    add 68 g (1 piece of 68 g) at x = 35 mm. The least that reaches the safe range is 0.3 g.
    With that change: 728 g, balancing at x = 332.1 mm, static margin 19.7%
    """
  expect advice_in_pieces(trainer(), 0.001).starts_with("add 45.1 g (45100 pieces of 0.001 g) at")

  var repaired = samples.example("canard")
  repaired.masses.push(Mass { name: "repair", grams: 3, x: 305 })
  expect advice_in_pieces(repaired, 0.375) == """
    add 1.875 g (5 pieces of 0.375 g) at x = 5 mm. The least that reaches the safe range is 1.4 g.
    With that change: 15.275 g, balancing at x = 205.0 mm, static margin 15.2%
    """
}

test "the nearest count gives way if it misses the safe range, or takes out more than is there" {
  expect advice_in_pieces(Design { ..trainer(), nose_weight_x: 346 }, 7).starts_with(
    "add 231 g (33 pieces of 7 g) at x = 346 mm. The least that reaches the safe range is 226.8 g."
  )
  expect advice_in_pieces(trainer_carrying(62, [lead_at(35, 76), lead_at(36, 44)]), 7)
    .starts_with("take out 70 g (10 pieces of 7 g) at x = 35 mm.")
}

// Whether the report with pieces is the one without them, but for any lines under the nose weight.
fn pieces_only_add(lines: Str, piece: Weight, glider: Design) -> Bool {
  report_for(Design { ..glider, nose_weight_piece: piece })
    == under_advice(report_for(glider), lines)
}

test "if no number of pieces will do, the advice stays in grams, and says so" {
  expect advice_in(report_for(Design { ..trainer(), nose_weight_piece: 100 })).starts_with("""
    add 45.1 g at x = 35 mm. The least that reaches the safe range is 11.5 g.
    No whole number of 100 g pieces will do.

    With that change: 705.1 g,
    """)
  expect advice_in_pieces(trainer(), 82.172).starts_with("add 82.172 g (1 piece of 82.172 g) at")
  expect pieces_only_add("No whole number of 82.173 g pieces will do.\n", 82.173, trainer())
  expect pieces_only_add("No whole number of 1000000 g pieces will do.\n", 1_000_000, trainer())

  nose_heavy = trainer_carrying(120, [lead_at(35, 45.25), lead_at(36, 30)])
  expect pieces_only_add("No whole number of 7 g pieces will do.\n", 7, nose_heavy)
}

test "pieces don't alter a report that advises no change of weight" {
  too_little = Design { ..trainer(), masses: [lead_at(320, 650), lead_at(35, 14)] }
  expect advice_in(report_for(too_little))
    .starts_with("only 14 g is listed at x = 35 mm, and 39 g would")
  expect pieces_only_add("", 7, too_little)
  expect pieces_only_add("", 7, trainer_at(347))
  expect pieces_only_add("", 7, Design { ..trainer(), nose_weight_x: 365 })
}

// Returns the design with this many more grams at the nose, or fewer if it's negative.
fn rebuilt_with(take glider: Design, added: Grams) -> Design {
  nose = glider.nose_weight_x
  left = glider.masses.filter(mass => mass.x == nose).sum(mass => mass.grams.units) + added.units
  expect left >= 0
  glider.masses.retain(mass => mass.x != nose)
  if left > 0 {
    glider.masses.push(Mass { name: "lead", grams: Grams.units(left), x: nose })
  }

  glider
}

fn grams_after(text: Str, words: Str) -> Grams {
  Grams.from_float(number_after(text, words), :half_even) else panic("it's finite")
}

// Tries every count up to well past the weight, and returns the nearest that balances the glider.
fn best_count(glider: Design, range: Range, ideal: Grams, piece: Grams) -> Int? {
  var best: Int? = none
  for count in 1..=(2 * ideal.abs().units / piece.units + 5) {
    added = F64(if ideal > 0 { piece * count } else { -piece * count })
    if -added > grams_at_nose(glider) { break }
    if not (F64(range.forward) <= center_with(glider, added) <= F64(range.aft)) { continue }
    if best is some(rival)
        and (piece * rival - ideal.abs()).abs() < (piece * count - ideal.abs()).abs() {
      continue
    }

    best = count
  }

  best
}

// The count is the best that a search finds, and the rest of the report is the rebuilt glider's.
// Returns how many pieces it is from the nearest, or none if it isn't given a count.
fn expect_pieces(drawn: Design, fraction: F64) -> Int? {
  found = analysis.analyze(drawn)
  plain = report.render(drawn, found, is_refined: false)
  :change(correction) = found.nose_weight else return none
  :found(range) = found.safe else panic("a change has one")
  ideal = correction.advised.grams
  piece = Grams.units((F64(ideal.abs().units) * fraction).ceil().to_int() else panic("it's finite"))
  glider = Design { ..drawn, nose_weight_piece: piece }
  text = unrefined_report(glider)
  count = best_count(glider, range, ideal, piece) else {
    expect text == under_advice(plain, "No whole number of {F64(piece)} g pieces will do.\n")
    return none
  }

  (action, sign) = if ideal > 0 { ("weight: add ", 1) } else { ("weight: take out ", -1) }
  (before, some(advice)) = text.cut_text(action) else panic("it has the same action")
  expect before == plain.cut_text(action).0
  expect advice.contains(" g ({count} piece") and grams_after(advice, " of ") == piece
  expect grams_after(text, action) == piece * count and not text.contains("No whole number")
  expect grams_after(text, "safe range is ") == grams_after(plain, "safe range is ")

  rebuilt = rebuilt_with(glider, piece * count * sign)
  again = unrefined_report(rebuilt)
  expect first_label(again) == "SAFE"
  expect text.cut_text("With that change").1
    == again.replace("Nose weight: none is needed.\n\n", "").cut_text("As built").1
  count - max(1, (2 * ideal.abs().units + piece.units) / (2 * piece.units))
}

test "pieces are the nearest count that's safe, and the second flight is the rebuilt glider's" {
  set_time_limit(120s)
  var offsets = Map<Int, Int>(), in_grams = 0
  for_many_gliders(drawn => {
    :found(range) = analysis.analyze(drawn).safe else return

    // This nose can't reach the middle, so the least is advised, and rounding down falls short.
    short_nose = Design {
      ..drawn,
      nose_weight_x: design.Millimeters.units(range.middle().units * 100),
    }

    for (glider, fraction) in [(drawn, 0.07), (drawn, 0.62), (drawn, 1.3), (short_nose, 0.3)] {
      if expect_pieces(glider, fraction) is some(offset) {
        offsets.increment(offset)
      } else if analysis.analyze(glider).nose_weight is :change(_) {
        in_grams += 1
      }
    }
  })

  for_many_elevators((glider, _) => { _ = expect_pieces(glider, 0.4) })
  expect [-1, 0, 1].all(offset => (offsets.get(offset) else 0) > 0) and in_grams > 10
}
