// What makes one construction better than another.
import ./dictionary { Dictionary }
import ./listing { max_score }
import ./pieces { Piece }

// Lower is better, and an earlier field outweighs a later one. Each is a sum over the pieces, so
// the best construction of a span is made from the best constructions of its parts. The chart
// has one for every span, so two fields share eight bytes.
pub data Cost {
  pieces: Int = 0,
  obscurity: Int = 0,
  shortenings: u32 = 0,
  reversals: u32 = 0,
  list_positions: Int = 0,
}

pub Cost is Ordered

// This is the order that README.md promises, with each of its ways to settle a tie.
pub proof fn fewer_and_more_familiar_win(ours: Cost, theirs: Cost) {
  claim if ours.pieces < theirs.pieces { ours < theirs }
  claim if ours.pieces == theirs.pieces and ours.obscurity < theirs.obscurity { ours < theirs }

  spec are_level = ours.pieces == theirs.pieces and ours.obscurity == theirs.obscurity
  claim if are_level and ours.shortenings < theirs.shortenings { ours < theirs }

  spec are_still_level = are_level and ours.shortenings == theirs.shortenings
  claim if are_still_level and ours.reversals < theirs.reversals { ours < theirs }
  claim if are_still_level and ours.reversals == theirs.reversals {
    (ours < theirs) == (ours.list_positions < theirs.list_positions)
  }
}

pub fn Cost.of_piece(dictionary: Dictionary, piece: Piece) -> Cost {
  Cost {
    pieces: 1,
    obscurity: max_score - dictionary.score(piece.entry),
    shortenings: u32(Int(piece.is_shortened())),
    reversals: u32(Int(piece.is_reversed)),
    list_positions: dictionary.position(piece.entry),
  }
}

pub fn Cost.plus(self, other: Cost) -> Cost {
  Cost {
    pieces: @pieces + other.pieces,
    obscurity: @obscurity + other.obscurity,
    shortenings: @shortenings + other.shortenings,
    reversals: @reversals + other.reversals,
    list_positions: @list_positions + other.list_positions,
  }
}
