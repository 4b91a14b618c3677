// Rounds a change of nose weight to a whole number of equal pieces.
part of nose_weight

// Equal weights, of `piece` grams each.
pub data Pieces { count: Int, piece: Weight }

// Whether this many pieces, put in or taken out as `ideal` is, are a cure that can be carried out.
spec fn is_usable(
  before: Balance,
  nose: Position,
  range: Range,
  listed: Grams,
  ideal: Grams,
  pieces: Pieces,
) -> Bool {
  weight = pieces.count * pieces.piece.units
  added = if ideal > 0 { weight } else { -weight }
  pieces.count >= 1 and -added <= listed.units and is_cure(before, nose, range, added)
}

// Whether `chosen` is nearer the ideal's size than this many milligrams are, or as near and no
// less.
spec fn is_nearer(chosen: Grams, rival: Int, ideal: Grams) -> Bool {
  miss = (chosen.units.abs() - ideal.units.abs()).abs()
  rival_miss = (rival - ideal.units.abs()).abs()
  miss < rival_miss or (miss == rival_miss and chosen.units.abs() >= rival)
}

// Any pieces are the design's, and weigh just what's advised. Without them, nothing is rounded.
spec fn adds_up(correction: Correction, glider: Design) -> Bool {
  pieces = correction.advised.pieces else return correction.advised.grams == correction.ideal
  glider.nose_weight_piece == pieces.piece
    and pieces.count >= 1
    and pieces.count * pieces.piece.units == correction.advised.grams.units.abs()
}

// If any count of the design's pieces would do, one is advised, and none that would is nearer.
spec fn has_nearest_count(
  correction: Correction,
  glider: Design,
  built: Balance,
  range: Range,
) -> Bool {
  piece = glider.nose_weight_piece else return true
  listed = listed_at(glider.masses, glider.nose_weight_x)
  every count: Int {
    rival = Pieces { count, piece }
    if is_usable(built, glider.nose_weight_x, range, listed, correction.ideal, rival) {
      correction.advised.pieces is not none
        and is_nearer(correction.advised.grams, count * piece.units, correction.ideal)
    }
  }
}

// Rounds a cure to the nearest whole number of pieces that's a cure too, and takes out no more than
// is listed. A tie goes to the larger number. Returns none if no number of them will do.
fn in_pieces(
  before: Balance,
  nose: Position,
  range: Range,
  listed: Grams,
  ideal: Grams,
  piece: Weight,
) -> Change? {
  claim if result is some(change) {
    is_cure(before, nose, range, change.grams.units)
      and is_with(change.after, before, nose, change.grams.units)
      and -change.grams <= listed
      and change.pieces is some(pieces)
      and pieces.piece == piece
      and pieces.count >= 1
      and pieces.count * piece.units == change.grams.units.abs()
  }

  claim every count: Int {
    if -ideal <= listed
        and is_cure(before, nose, range, ideal.units)
        and is_usable(before, nose, range, listed, ideal, Pieces { count, piece }) {
      result is some(change) and is_nearer(change.grams, count * piece.units, ideal)
    }
  }

  // The cures have no gaps, so if the counts on both sides of the ideal fail, all the others do.
  fewer = ideal.units.abs() / piece.units
  prove every count: Int {
    neighbor = Pieces { count: count.clamp(fewer, fewer + 1), piece }
    if -ideal <= listed
        and is_cure(before, nose, range, ideal.units)
        and is_usable(before, nose, range, listed, ideal, Pieces { count, piece }) {
      is_usable(before, nose, range, listed, ideal, neighbor)
    }
  }

  is_nearer_fewer = 2 * (ideal.units.abs() % piece.units) < piece.units
  for count in if is_nearer_fewer { [fewer, fewer + 1] } else { [fewer + 1, fewer] } {
    added = if ideal > 0 { count * piece.units } else { -count * piece.units }
    if count >= 1
        and -added <= listed.units
        and try_change(before, nose, range, added) is some(change) {
      return Change { ..change, pieces: Pieces { count, piece } }
    }
  }

  none
}
