// A Cost in 32 bits, for answers of up to 15 letters, so that sixteen can be added at once.
//
// The fields are in a Cost's order, and each has room for the sum over 15 pieces. Only the top
// eight bits of a list position are kept, so two costs that are nearly level may be in the wrong
// order.
import ./dictionary { Dictionary, EntryId }
import ./listing { max_score }
import ./pieces { Piece }

pub const max_letters = 15

const pieces_shift = 26
const obscurity_shift = 15
const reversals_shift = 12

// This is above every real cost, and three of it still fit in a u32.
pub const unbuildable: u32 = 1 << 30

pub inline fn rough_cost(dictionary: Dictionary, piece: Piece) -> u32 {
  widened(narrow_cost(dictionary, piece))
}

// A piece's exact Cost, in 54 bits, with the same room for sums.
pub inline fn packed_cost(dictionary: Dictionary, piece: Piece) -> u64 {
  (u64(rough_cost(dictionary, piece) >> reversals_shift) << 36)
    | u64(dictionary.position(piece.entry))
}

// Returns a rough cost that's no lower than that of any construction which is really as good as one
// with this rough cost. Each piece lost less than 1 when its position was rounded down.
pub inline fn with_margin(cost: u32) -> u32 { cost +% (cost >> pieces_shift) }

// Returns the highest rough cost of a construction that the setter allows.
pub fn highest_cost(max_pieces: Int?) -> u32 {
  u32(((min(max_pieces else max_letters, max_letters) + 1) << pieces_shift) - 1)
}

// One piece's cost fits in 16 bits. It's inverted, so that 0 can mean that there's no piece.
inline fn narrow_cost(dictionary: Dictionary, piece: Piece) -> u32 {
  obscurity = u32(max_score - dictionary.score(piece.entry))
  position = dictionary.position(piece.entry) >> max(dictionary.listed.bit_width() - 8, 0)
  0xffff ^ ((obscurity << 9) | (u32(Int(piece.is_reversed)) << 8) | position)
}

inline fn widened(narrow: u32) -> u32 {
  fields = narrow ^ 0xffff
  (1 << pieces_shift)
    | ((fields >> 9) <<% obscurity_shift)
    | (((fields >> 8) & 1) << reversals_shift)
    | (fields & 0xff)
}

// With this base, and A to Z as 1 to 26, no two strings of a few letters have the same hash.
pub const short_base: u32 = 26

pub inline fn short_digit(letter: u32) -> u32 { letter & 31 }

// The cost of every string of up to `longest` letters as one piece, in its better direction. Many
// such strings are entries, so a filter wouldn't help.
pub type ShortCosts { pub readonly longest: Size, by_hash: List<u16> } where by_hash.size > 0

pub fn ShortCosts.new(dictionary: Dictionary, longest: Size) -> ShortCosts {
  var by_hash = List.filled(Int(short_hash("Z".repeat(longest), false)) + 1, u16(0))
  for size in 1..=longest {
    for number in 0..dictionary.count_of_size(size) {
      entry = EntryId { size, number }
      for is_reversed in [false, true] {
        edit best = by_hash[short_hash(dictionary.spelling(entry), is_reversed)]
        best = max(best, u16(narrow_cost(dictionary, Piece { entry, is_reversed })))
      }
    }
  }

  ShortCosts { longest, by_hash }
}

inline fn short_hash(letters: [u8], is_reversed: Bool) -> u32 {
  var hash: u32 = 0
  for at in 0..letters.size {
    hash =
      hash * short_base + short_digit(letters[if is_reversed { letters.size - 1 - at } else { at }])
  }

  hash
}

pub inline fn ShortCosts.costs_of<n>(self, hashes: [u32; n]) -> [u32; n] {
  var costs = [u32(0); n]
  for k in 0..n { costs[k] = u32(@by_hash[hashes[k]]) }
  for k in 0..n {
    costs[k] = if costs[k] == 0 { unbuildable } else { widened(costs[k]) }
  }

  costs
}
