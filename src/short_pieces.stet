// The pieces that every string of a few letters can be. Many such strings are entries, so a filter
// wouldn't help, and they're few enough for each to have a hash of its own.
import ./dictionary { Dictionary, EntryId }
import ./pieces { Piece }
import ./rough_cost { Priced, unbuildable }

// With this base, and A to Z as 1 to 26, no two strings of a few letters have the same hash.
pub const short_base: u32 = 26

pub const max_tabled = 4

pub inline fn short_digit(letter: u32) -> u32 { letter & 31 }

// The entry that spells a string, and the one that spells it backward, unless it's a palindrome.
pub data Readings { forward: Priced = Priced.missing(), backward: Priced = Priced.missing() }

// `slots` has each hash's position in the other two lists, or 0 if the string isn't a piece.
pub type ShortPieces {
  pub readonly longest: Size,
  slots: List<u16>,
  readings: List<Readings> = [Readings {}],
  best_costs: List<u32> = [unbuildable],
}

// The table is for up to `wanted` letters, or fewer if a slot couldn't tell that many entries
// apart.
pub fn ShortPieces.new(dictionary: Dictionary, wanted: Size) -> ShortPieces {
  require wanted <= max_tabled

  var longest = 0, entry_count = 0
  while longest < wanted {
    entry_count += dictionary.count_of_size(longest + 1)
    if 2 * entry_count > u16.max_value() { break }
    longest += 1
  }

  last_hash = short_hash("Z".repeat(longest), is_reversed: false)
  var table = ShortPieces { longest, slots: List.filled(Int(last_hash) + 1, u16(0)) }
  for size in 1..=longest {
    for number in 0..dictionary.count_of_size(size) {
      table.add(dictionary, EntryId { size, number })
    }
  }

  table
}

fn ShortPieces.add(edit self, dictionary: Dictionary, entry: EntryId) {
  slot = @slot_for(short_hash(dictionary.spelling(entry), is_reversed: false))
  if @readings[slot].forward.rough != unbuildable { return }  // It's a repeat.

  forward = Priced.of(dictionary, Piece { entry, is_reversed: false })
  @readings[slot].forward = forward
  @best_costs[slot] = min(@best_costs[slot], forward.rough)

  mirror = @slot_for(short_hash(dictionary.spelling(entry), is_reversed: true))
  if mirror == slot { return }

  backward = Priced.of(dictionary, Piece { entry, is_reversed: true })
  @readings[mirror].backward = backward
  @best_costs[mirror] = min(@best_costs[mirror], backward.rough)
}

inline fn ShortPieces.slot_for(edit self, hash: u32) -> u16 {
  if @slots[hash] == 0 {
    @slots[hash] = u16(@readings.size)
    @readings.push(Readings {})
    @best_costs.push(unbuildable)
  }

  @slots[hash]
}

inline fn short_hash(letters: [u8], is_reversed: Bool) -> u32 {
  var hash: u32 = 0
  for at in 0..letters.size {
    hash =
      hash * short_base + short_digit(letters[if is_reversed { letters.size - 1 - at } else { at }])
  }

  hash
}

pub inline fn ShortPieces.slot_of(self, hash: u32) -> u16 { @slots[hash] }

pub inline fn ShortPieces.readings_in(self, slot: u16) -> Readings { @readings[slot] }

pub inline fn ShortPieces.prefetch(self, slot: u16) { @readings.prefetch(slot) }

// Returns the rough cost of the better reading.
pub inline fn ShortPieces.best_cost(self, hash: u32) -> u32 { @best_costs[@slots[hash]] }
