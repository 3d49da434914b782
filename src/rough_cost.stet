// A Cost in 32 bits, for answers of up to 15 letters, so that sixteen can be added at once.
//
// The fields are in a Cost's order, and each has room for the sum over 15 pieces. Only the top
// eight bits of a list position are kept, so two costs that are nearly level may be in the wrong
// order.
import ./cost { Cost }
import ./dictionary { Dictionary }
import ./listing { max_score }
import ./pieces { Piece }

pub const max_letters = 15

const pieces_shift = 26
const obscurity_shift = 15
const reversals_shift = 12

// This is above every real cost, and three of it still fit in a u32.
pub const unbuildable: u32 = 1 << 30

// Returns a rough cost that's no lower than that of any construction which is really as good as one
// with this rough cost. Each piece lost less than 1 when its position was rounded down.
pub inline fn with_margin(cost: u32) -> u32 { cost +% (cost >> pieces_shift) }

// Returns the highest rough cost of a construction that the setter allows.
pub fn highest_cost(max_pieces: Int?) -> u32 {
  u32(((min(max_pieces else max_letters, max_letters) + 1) << pieces_shift) - 1)
}

// A piece, apart from its size, with its costs. The default stands for no piece.
pub type Priced {
  pub readonly rough: u32 = unbuildable,
  position: u32 = 0,
  pub readonly number: u32 = 0,
}

pub inline fn Priced.missing() -> Priced { Priced {} }

pub inline fn Priced.of(dictionary: Dictionary, piece: Piece) -> Priced {
  proved require not piece.is_shortened()
  claim result.is_for(dictionary, piece) and result.is_rounded(position_shift(dictionary))

  obscurity = u32(max_score - dictionary.score(piece.entry))
  position = dictionary.position(piece.entry)
  rough = (1 << pieces_shift)
    | (obscurity << obscurity_shift)
    | (u32(Int(piece.is_reversed)) << reversals_shift)
    | u32(u8(position >> position_shift(dictionary)))
  Priced { rough, position, number: piece.entry.number }
}

// How many bits of a list position a rough cost drops.
pub inline fn position_shift(dictionary: Dictionary) -> Shift {
  max(dictionary.listed.bit_width() - 8, 0)
}

pub type Shift = Int where 0 <= it <= 24

// It's one piece, and its rough cost is its exact one with the position rounded down.
pub spec fn Priced.is_rounded(self, shift: Shift) -> Bool {
  1 << 26 <= @rough < (1 << 26) + 101 * (1 << 15)
    and @rough % 4096 == @position / (1 << shift) < 256
}

pub spec fn Priced.list_position(self) -> Int { @position }

// Returns a rough cost that's no lower than that of any construction with at most that exact cost.
pub inline fn rough_ceiling(exact: u64, shift: Shift) -> Int {
  Int(exact >> 36) * 4096 + Int(exact & ((1 << 36) - 1)) / (1 << shift)
}

// It stands for that piece, and has the cost that the search for long answers would give it.
pub spec fn Priced.is_for(self, dictionary: Dictionary, piece: Piece) -> Bool {
  @rough < unbuildable
    and @number == piece.entry.number
    and has_reversal(@exact()) == piece.is_reversed
    and is_cost_of(@exact(), dictionary, piece)
}

pub spec fn is_cost_of(exact: u64, dictionary: Dictionary, piece: Piece) -> Bool {
  1 << 50 <= exact < (1 << 50) + 101 * (1 << 39)
    and not piece.is_shortened()
    and Cost.of_piece(dictionary, piece) returns _
    and exact == packed(Cost.of_piece(dictionary, piece))
}

// A Cost with no shortening, as one number.
pub spec fn packed(cost: Cost) -> Int {
  cost.pieces * (1 << 50)
    + cost.obscurity * (1 << 39)
    + cost.reversals * (1 << 36)
    + cost.list_positions
}

// Each field has room for the sum over a short answer. A reversed piece has two letters or more.
spec fn fits_packed(cost: Cost) -> Bool {
  0 <= cost.obscurity <= max_score * max_letters
    and cost.shortenings == 0
    and 0 <= 2 * cost.reversals <= max_letters
    and 0 <= cost.list_positions < max_letters * (1 << 32)
}

pub proof fn packing_keeps_order(ours: Cost, theirs: Cost) {
  require fits_packed(ours), fits_packed(theirs)
  claim (packed(ours) < packed(theirs)) == (ours < theirs)
}

// An exact Cost takes 54 bits, since the positions of 15 pieces need 36.
pub inline fn Priced.exact(self) -> u64 { (u64(@rough >> reversals_shift) << 36) | u64(@position) }

pub inline fn has_reversal(exact: u64) -> Bool { (exact >> 36) & 7 != 0 }

pub inline fn piece_count(exact: u64) -> Int { Int(exact >> (36 + pieces_shift - reversals_shift)) }
