// Puts an analysis into words and tables.
import printf
import unicode
import ./airflow { Mounted }
import ./analysis { Analysis }
import ./balance { Mark }
import ./cruise { Shim }
import ./design { Design, Grams }
import ./flight { CruiseAdvice, Flight, SpeedTrim, Stall, Verdict }
import ./hands_off { HandsOff }
import ./nose_weight { Pieces }
import ./numbers { fixed, unrounded }
import ./planform { Planform }
import ./refinement
import ./safe_range { Lack }
import ./span_chart
import ./trim { Control, Obstacle }

// A stall that begins further out than this on the wing gets a warning.
const tip_stall_fraction = 0.6

const refinement_note =
  "The design's strips and rows are too few for this shape, so a finer lattice was solved.\n"

// The tail is in front, and the flight has a stall that begins on the wing.
spec fn rears_up(flight: Flight, found: Analysis) -> Bool {
  found.tail.is_ahead_of(found.wing)
    and flight.verdict is not :unstable
    and flight.stall is some(stall)
    and stall.load.part is :wing
}

// The design has pieces, and a change of weight is advised with no count of them.
spec fn drops_pieces(glider: Design, found: Analysis) -> Bool {
  glider.nose_weight_piece is not none
    and found.nose_weight is :change(correction)
    and correction.advised.pieces is none
}

// `is_refined` says that a finer lattice was solved than the builder asked for.
pub fn render(glider: Design, found: Analysis, is_refined: Bool) -> Text {
  claim if found.as_built.verdict is :unstable { result.contains("UNSTABLE") }

  claim if rears_up(found.as_built, found)
      or (found.corrected is some(corrected) and rears_up(corrected, found)) {
    result.contains("WARNING: the wing stalls before the canard")
  }

  claim if drops_pieces(glider, found) { result.contains("No whole number of ") }

  // Once nose weight is advised, the chart is of the glider with that weight in place.
  claim if found.corrected is some(corrected)
      and span_chart.render(found.frame, corrected) is some(chart) {
    result.ends_with(chart)
  }

  var sections: List<Text> = [
    "{printf.replace_control_chars(glider.name)}\n",
    surfaces(found) + if is_refined { refinement_note } else { "" },
    "Neutral point: x = {found.neutral_point} mm\n{range_text(found)}\n",
    flight_text("As built", found.as_built, found),
    nose_weight_text(glider, found),
  ]

  if found.corrected is some(corrected) {
    sections.push(flight_text("With that change", corrected, found))
  }

  last = found.corrected else found.as_built
  if span_chart.render(found.frame, last) is some(chart) { sections.push(chart) }
  sections.join("\n")
}

fn surfaces(found: Analysis) -> Text {
  header: List<Text> = [
    "",
    "Span mm",
    "Area dm²",
    "Mean chord mm",
    "Aspect ratio",
    "Elements left + right",
  ]
  rows = found.frame.flow.surfaces.map(surface => surface_row(surface, found.outline(surface.part)))
  unicode.format_table([header] + rows, [:left, :right, :right, :right, :right, :right])
}

fn surface_row(surface: Mounted, outline: Planform) -> List<Text> {
  // Both counts are the same, and they're those of the lattice that was solved.
  claim result.size == 6
    and result[5] == "{surface.lattice.right_half.size} + {surface.lattice.right_half.size}"

  [
    surface.part.title,
    fixed(outline.span(), 0),
    fixed(outline.area() / 10_000.0, 2),
    fixed(outline.mean_chord(), 1),
    fixed(outline.span() * outline.span() / outline.area(), 1),
    "{surface.lattice.left_half.size} + {surface.lattice.right_half.size}",
  ]
}

fn range_text(found: Analysis) -> Text {
  match found.safe {
    :found(range) => {
      largest = margin(found, balance.millimeters(range.forward))
      smallest = margin(found, balance.millimeters(range.aft))
      "Safe balance range: x = {range.forward} to {range.aft} mm, static margin {largest} to {smallest}"
    }
    :lacking(lack) => "Safe balance range: none, since {explain_lack(lack, found.frame.control)}"
  }
}

fn explain_lack(lack: Lack, control: Control) -> Text {
  match lack {
    :always_stalled =>
      "at the smallest margin, part of the wing or the tail is stalled at every speed"
    :no_approach(obstacle) => "a landing approach can't be trimmed: {explain(obstacle, control)}"
    :too_narrow => "its limits are less than 0.1 mm apart"
  }
}

// The static margin: how far x is ahead of the neutral point, in the wing's mean chords.
fn margin(found: Analysis, x: F64) -> Text {
  "{fixed(100.0 * (balance.millimeters(found.neutral_point) - x) / found.wing.mean_chord(), 1)}%"
}

fn nose_weight_text(glider: Design, found: Analysis) -> Text {
  claim if drops_pieces(glider, found) { result.contains("No whole number of ") }

  place = "x = {glider.nose_weight_x.text().without_trailing_zeros()} mm"
  match found.nose_weight {
    :not_needed => "Nose weight: none is needed.\n"
    :no_safe_range => "Nose weight: none helps without a safe range.\n"
    :nose_too_far_aft => "Nose weight: {place} is too far aft. "
      + "It has to be ahead of the balance point and the safe range's aft end.\n"
    :none_lands_in_range => "Nose weight: none at {place} lands in the safe range, "
      + "in steps of 0.001 g up to a tonne in all.\n"
    :too_little(shortfall) => "Nose weight: only {grams(shortfall.listed)} is listed at {place}, "
      + "and {grams(shortfall.needed)} would have to come out. "
      + "Or move the balance point {shortfall.distance} mm aft.\n"
    :change(correction) => {
      advised = correction.advised
      action = if advised.grams > 0 { "add" } else { "take out" }
      weight = grams(advised.grams.abs()) + pieces_text(advised.pieces)
      no_count = if advised.pieces is none and glider.nose_weight_piece is some(piece) {
        "No whole number of {grams(piece)} pieces will do.\n"
      } else {
        ""
      }

      "Nose weight: {action} {weight} at {place}. "
        + "The least that reaches the safe range is {grams(correction.least.abs())}.\n{no_count}"
    }
  }
}

fn pieces_text(counted: Pieces?) -> Text {
  pieces = counted else return ""
  noun = if pieces.count == 1 { "piece" } else { "pieces" }
  " ({pieces.count} {noun} of {grams(pieces.piece)})"
}

fn flight_text(title: Str, flight: Flight, found: Analysis) -> Text {
  claim if flight.verdict is :unstable { result.contains("UNSTABLE") }
  claim if rears_up(flight, found) {
    result.contains("WARNING: the wing stalls before the canard")
  }

  var limits: List<Mark> = [found.neutral_point]
  if found.safe is :found(range) { limits += [range.forward, range.aft] }
  place = unrounded(F64(flight.balance.center_among(limits)), 1)
  prove if flight.verdict is :unstable { label(flight.verdict).contains("UNSTABLE") }
  var text = "{title}: {grams(flight.balance.grams())}, balancing at x = {place} mm, "
  text.add("static margin {margin(found, flight.balance.center())}\n{label(flight.verdict)}\n")
  if flight.verdict is :unstable { return text }

  text.add("\n{trim_table(found.frame.control, flight.trims)}")
  if flight.hands_off is some(answer) {
    text.add("\n{hands_off_text(answer, found.frame.control)}\n")
  }

  if flight.stabilizer is some(given) { text.add("{cruise_text(given)}\n") }
  "{text}\n{stall_text(flight.stall, found)}"
}

table label(verdict: Verdict) -> Str {
  :unstable      => "UNSTABLE: it doesn't balance ahead of its neutral point. Don't fly it like this."
  :tail_heavy    => "TAIL-HEAVY: it's stable, but balances behind its safe range."
  :safe          => "SAFE: it balances within its safe range."
  :nose_heavy    => "NOSE-HEAVY: it's stable, but balances ahead of its safe range."
  :no_safe_range => "NOT SAFE: it's stable, but has no safe range to balance in."
}

fn trim_table(control: Control, trims: [SpeedTrim]) -> Text {
  header = trim_header(control)
  rows = trims.map(row => trim_row(control, row))
  unicode.format_table([header] + rows, List.filled(header.size, unicode.Align.right))
}

fn trim_header(control: Control) -> List<Text> {
  match control {
    :all_moving => ["Speed m/s", "Body °", "Tail °", "CL", "Sink m/s", "Glide ratio"]
    :elevator(_) => [
      "Speed m/s", "Body °", "Elevator °", "Throw mm", "CL", "Sink m/s", "Glide ratio",
    ]
  }
}

fn trim_row(control: Control, row: SpeedTrim) -> List<Text> {
  // The angles are the digits that were checked, and a speed with no setting has none.
  claim result.size >= 3 and match row.trim {
    :set(setting) => result[1] == setting.body and result[2] == setting.tail
    :refused(_) => result[1] == "-" and result[2] == "-"
  }

  // The same goes for an elevator's throw.
  claim if control is :elevator(_) {
    result.size >= 4 and match row.trim {
      :set(setting) => if setting.throw is some(throw) { result[3] == throw }
      :refused(_) => result[3] == "-"
    }
  }

  // Rounding could show a setting beside a speed that's stalled.
  var cells: List<Text> = [unrounded(row.speed, 2)]
  match row.trim {
    :set(setting) => {
      glide = setting.glide
      cells += [setting.body, setting.tail]
      if setting.throw is some(throw) { cells.push(throw) }
      cells += [fixed(glide.lift, 3), fixed(glide.sink_rate(), 2), fixed(glide.ratio(), 1)]
    }
    :refused(obstacle) => cells += no_trim_cells(control, explain(obstacle, control))
  }

  cells
}

// Returns a dash for each column after the speed, and then the reason.
fn no_trim_cells(control: Control, reason: Str) -> List<Text> {
  List.filled(trim_header(control).size - 1, Text("-")) + ["no trim: {reason}"]
}

table control_name(control: Control) -> Str {
  :all_moving  => "tail"
  :elevator(_) => "elevator"
}

fn explain(obstacle: Obstacle, control: Control) -> Text {
  match obstacle {
    :above_cl_max(part) => "{part.name} past its cl_max"
    :below_cl_min(part) => "{part.name} past its cl_min"
    :out_of_travel => "{control_name(control)} out of travel"
    :too_steep => "body steeper than {trim.steepest_body}°"
    :faster_than_dive => "faster than a vertical dive"
    :too_fine => "it can't be set finely enough"
  }
}

fn hands_off_text(answer: HandsOff, control: Control) -> Text {
  match answer {
    :glides(glide) =>
      "Hands-off glide: {rounded_up(glide.speed)} m/s, sinking {fixed(glide.sink_rate(), 2)} m/s."
    :dives => "No hands-off glide: it dives."
    :blocked(obstacle) => "No hands-off glide: {explain(obstacle, control)}."
  }
}

fn cruise_text(given: CruiseAdvice) -> Text {
  speed = "{unrounded(given.speed, 2)} m/s"
  match given.advice {
    :set(stabilizer) =>
      "To cruise at {speed}, set the stabilizer at {stabilizer.angle}°{shim_text(stabilizer.shim)}."
    :refused(obstacle) =>
      "No stabilizer angle cruises at {speed}: {explain(obstacle, :all_moving)}."
  }
}

fn shim_text(shim: Shim) -> Text {
  :raise(edge, millimeters) = shim else return ""
  ", by raising its {edge.name} edge about {millimeters} mm"
}

// A speed is rounded up, so that the one that's printed isn't stalled.
fn rounded_up(speed: F64) -> Text { fixed((speed * 100.0).ceil() / 100.0, 2) }

fn stall_text(slowest: Stall?, found: Analysis) -> Text {
  stall = slowest else return "Part of the wing or the tail is stalled at every speed.\n"
  part = stall.load.part
  along = stall.load.strip.middle.along
  fraction = along / found.outline(part).tip().along

  var text = "Stall begins at {rounded_up(stall.glide.speed)} m/s on the {part.name}, "
  text.add("{fixed(along, 0)} mm from the root ({fixed(100.0 * fraction, 0)}% of the half span).\n")
  if part is :wing and fraction > tip_stall_fraction {
    text.add("That's a tip stall, which drops a wing. Washout or a wider tip moves it inboard.\n")
  }

  control = found.frame.control
  if not found.frame.can_reach(stall.glide.attitude.tail) {
    text.add(
      "The {control_name(control)}'s travel doesn't reach the angle that holds that speed.\n"
    )
  }

  if trim.is_too_steep(stall.glide.attitude) {
    text.add("That speed needs a {explain(:too_steep, control)}, so don't trust it.\n")
  }

  if fraction > refinement.settled_fraction {
    text.add("That's in the last 1% of the half span, where the lattice is rough, ")
    text.add("so the real stall may be much slower.\n")
  }

  if part is :wing and found.tail.is_ahead_of(found.wing) {
    text.add(
      "WARNING: the wing stalls before the canard, so the nose will rise into a deeper stall.\n"
    )
  }

  text
}

fn grams(weight: Grams) -> Text { "{weight.text().without_trailing_zeros()} g" }
