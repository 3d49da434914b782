// A Cost packed into one number, for answers of up to 15 letters. There are two packings, which
// differ only in their room for list positions. These are the bits of each field:
//
//             pieces    obscurity    reversals    positions
//     rough   26 up     15 to 25     12 to 14     0 to 11
//     exact   50 up     39 to 49     36 to 38     0 to 35
//
// The fields are in a Cost's order, and each has room for the sum over 15 pieces. A rough cost fits
// 32 bits, so that sixteen can be added at once. It keeps only the top eight bits of each position,
// so two that are nearly level may be in the wrong order. An exact cost keeps all 32.
import ./cost { Cost }
import ./dictionary { Dictionary }
import ./listing { max_score }
import ./pieces { Piece }

pub const max_letters = 15

// How many bits of one list position each packing keeps, and how many more a sum of them needs.
const rough_position_bits = 8
const exact_position_bits = 32
const sum_bits = 4

const reversals_bits = 3
const obscurity_bits = 11

// What 1 in each field adds to the packed number. For positions, the lowest field, that is 1.
pub data Units { reversal: Int, obscurity: Int, piece: Int }

fn Units.above(position_bits: Int) -> Units {
  reversal = 1 << (position_bits + sum_bits)
  obscurity = reversal << reversals_bits
  Units { reversal, obscurity, piece: obscurity << obscurity_bits }
}

pub const rough_units = Units.above(rough_position_bits)
pub const exact_units = Units.above(exact_position_bits)

// One piece's rounded position, rough cost and exact cost are below these.
pub const rounded_position_end = 1 << rough_position_bits
pub const rough_piece_end = rough_units.piece + (max_score + 1) * rough_units.obscurity
pub const exact_piece_end = exact_units.piece + (max_score + 1) * exact_units.obscurity

// This is above every real cost, and three of it still fit in a u32.
pub const unbuildable = u32((max_letters + 1) * rough_units.piece)

// Returns a rough cost that's no lower than that of any construction which is really as good as one
// with this rough cost. Each piece lost less than 1 when its position was rounded down.
pub inline fn with_margin(cost: u32) -> u32 { cost +% cost / u32(rough_units.piece) }

// Returns the highest rough cost of a construction that the setter allows.
pub fn highest_cost(max_pieces: Int?) -> u32 {
  u32((min(max_pieces else max_letters, max_letters) + 1) * rough_units.piece - 1)
}

// A piece, apart from its size, with its costs. The default stands for no piece.
pub type Priced {
  pub readonly rough: u32 = unbuildable,
  position: u32 = 0,
  pub readonly number: u32 = 0,
}

pub inline fn Priced.missing() -> Priced { Priced {} }

pub inline fn Priced.of(dictionary: Dictionary, piece: Piece) -> Priced {
  proved require not piece.is_shortened()
  claim result.is_for(dictionary, piece) and result.is_rounded(position_shift(dictionary))

  obscurity = u32(max_score - dictionary.score(piece.entry))
  position = dictionary.position(piece.entry)
  rough = u32(rough_units.piece)
    | (obscurity * u32(rough_units.obscurity))
    | (u32(Int(piece.is_reversed)) * u32(rough_units.reversal))
    | u32(u8(position >> position_shift(dictionary)))
  Priced { rough, position, number: piece.entry.number }
}

// How many bits of a list position a rough cost drops.
pub inline fn position_shift(dictionary: Dictionary) -> Shift {
  max(dictionary.listed.bit_width() - rough_position_bits, 0)
}

pub type Shift = Int where 0 <= it <= exact_position_bits - rough_position_bits

// It's one piece, and its rough cost is its exact one with the position rounded down.
pub spec fn Priced.is_rounded(self, shift: Shift) -> Bool {
  rough_units.piece <= @rough < rough_piece_end
    and @rough % rough_units.reversal == @position / (1 << shift) < rounded_position_end
}

pub spec fn Priced.list_position(self) -> Int { @position }

// Returns a rough cost that's no lower than that of any construction with at most that exact cost.
pub inline fn rough_ceiling(exact: u64, shift: Shift) -> Int {
  (upper_fields, positions) = (exact / u64(exact_units.reversal), exact % u64(exact_units.reversal))
  Int(upper_fields) * rough_units.reversal + Int(positions) / (1 << shift)
}

// It stands for that piece, and has the cost that the search for long answers would give it.
pub spec fn Priced.is_for(self, dictionary: Dictionary, piece: Piece) -> Bool {
  @rough < unbuildable
    and @number == piece.entry.number
    and has_reversal(@exact()) == piece.is_reversed
    and is_cost_of(@exact(), dictionary, piece)
}

pub spec fn is_cost_of(exact: u64, dictionary: Dictionary, piece: Piece) -> Bool {
  exact_units.piece <= exact < exact_piece_end
    and not piece.is_shortened()
    and Cost.of_piece(dictionary, piece) returns _
    and exact == packed(Cost.of_piece(dictionary, piece))
}

// A Cost with no shortening, as one number.
pub spec fn packed(cost: Cost) -> Int {
  cost.pieces * exact_units.piece
    + cost.obscurity * exact_units.obscurity
    + cost.reversals * exact_units.reversal
    + cost.list_positions
}

// Each field has room for the sum over a lane answer. A reversed piece has two letters or more.
spec fn fits_packed(cost: Cost) -> Bool {
  0 <= cost.obscurity <= max_score * max_letters
    and cost.shortenings == 0
    and 0 <= 2 * cost.reversals <= max_letters
    and 0 <= cost.list_positions < max_letters * (1 << 32)
}

pub proof fn packing_keeps_order(ours: Cost, theirs: Cost) {
  require fits_packed(ours), fits_packed(theirs)
  claim (packed(ours) < packed(theirs)) == (ours < theirs)
}

// The fields above the positions are the same in both packings.
pub inline fn Priced.exact(self) -> u64 {
  upper_fields = @rough / u32(rough_units.reversal)
  (u64(upper_fields) * u64(exact_units.reversal)) | u64(@position)
}

pub inline fn has_reversal(exact: u64) -> Bool {
  exact / u64(exact_units.reversal) % (1 << reversals_bits) != 0
}

pub inline fn piece_count(exact: u64) -> Int { Int(exact / u64(exact_units.piece)) }
