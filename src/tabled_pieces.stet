// A table of the pieces that every string of up to four letters can be. Many such strings are
// entries, so a filter wouldn't help, and they're few enough for each to have a hash of its own.
import ./dictionary { Dictionary, EntryId }
import ./pieces { Piece }
import ./rough_cost { Priced, unbuildable }

// With this base, and A to Z as 1 to 26, no two strings of a few letters have the same hash.
pub const tabled_base: u32 = 26

pub const max_tabled = 4

pub inline fn tabled_digit(letter: u32) -> u32 { letter & 31 }

pub type Capital = u8 where 'A' <= it <= 'Z'

pub spec fn are_capitals(letters: [u8]) -> Bool {
  every letter in letters { 'A' <= letter <= 'Z' }
}

// What a string's hash would be if it never wrapped.
pub spec fn exact_hash(letters: [u8]) -> Int {
  claim if are_capitals(letters) { result >= letters.size }

  last = letters.last() else return 0
  26 * exact_hash(letters[..letters.size - 1]) + (last - 64)
}

pub proof fn hashes_differ(ours: [u8], theirs: [u8]) {
  require are_capitals(ours), are_capitals(theirs), exact_hash(ours) == exact_hash(theirs)
  claim ours == theirs

  if ours.size > 0 and theirs.size > 0 {
    hashes_differ(ours[..ours.size - 1], theirs[..theirs.size - 1])
  }
}

// The entry that spells a string, and the one that spells it backward, unless it's a palindrome.
pub data Readings { forward: Priced = Priced.missing(), backward: Priced = Priced.missing() }

pub spec fn Readings.are_for(self, dictionary: Dictionary, hash: Int) -> Bool {
  opaque

  (@forward.rough == unbuildable
      or any size in 1..5 { is_reading(@forward, dictionary, size, false, hash) })
    and (@backward.rough == unbuildable
      or any size in 1..5 { is_reading(@backward, dictionary, size, true, hash) })
}

// Read in that direction, the priced entry of that size has the hash.
pub spec fn is_reading(
  priced: Priced,
  dictionary: Dictionary,
  size: Size,
  is_reversed: Bool,
  hash: Int,
) -> Bool {
  entry = EntryId { size, number: priced.number }
  word = dictionary.spelling(entry)
  priced.is_for(dictionary, Piece { entry, is_reversed })
    and word.size == size
    and are_capitals(word)
    and if is_reversed {
      exact_hash(word.reversed()) == hash and exact_hash(word) != hash
    } else {
      exact_hash(word) == hash
    }
}

// `slots` has each hash's position in the other two lists, or 0 if the string isn't a piece.
pub type TabledPieces {
  pub readonly longest: Size,
  slots: List<u16>,
  readings: List<Readings> = [Readings {}],
  best_costs: List<u32> = [unbuildable],
}
  claim @readings.size > 0 and every slot in @slots { slot < @readings.size }

  // Strings don't share a slot.
  claim every hash in 0..@slots.size {
    every other in 0..@slots.size {
      if @slots[hash] == @slots[other] and @slots[hash] != 0 { hash == other }
    }
  }

// Every piece that the table gives for a hash is an entry that has the hash.
pub spec fn TabledPieces.is_for(self, dictionary: Dictionary) -> Bool {
  @readings[0].forward.rough == unbuildable
    and @readings[0].backward.rough == unbuildable
    and every hash in 0..@slots.size { @readings[@slots[hash]].are_for(dictionary, hash) }
}

// The table is for up to `wanted` letters, or fewer if a slot couldn't tell that many entries
// apart.
pub fn TabledPieces.new(dictionary: Dictionary, wanted: Size) -> TabledPieces {
  require wanted <= max_tabled
  claim result.is_for(dictionary)

  var longest = 0, entry_count = 0
  while longest < wanted {
    entry_count += dictionary.count_of_size(longest + 1)
    if 2 * entry_count > u16.max_value() { break }
    longest += 1
  }

  last_hash = tabled_hash("Z".repeat(longest), is_reversed: false)
  var table = TabledPieces { longest, slots: List.filled(Int(last_hash) + 1, u16(0)) }
  for size in 1..longest + 1 {
    invariant table.is_for(dictionary)

    for number in 0..dictionary.count_of_size(size) {
      invariant table.is_for(dictionary)

      table.add(dictionary, EntryId { size, number })
    }
  }

  table
}

fn TabledPieces.add(edit self, dictionary: Dictionary, entry: EntryId) {
  require 1 <= entry.size <= max_tabled, dictionary.spelling(entry).size == entry.size
  proved require @is_for(dictionary)
  claim @is_for(dictionary)

  word = dictionary.spelling(entry)
  slot = @slot_for(tabled_hash(word, is_reversed: false))
  prove @is_for(dictionary)
  if @readings[slot].forward.rough != unbuildable { return }  // It's a repeat.

  forward = Priced.of(dictionary, Piece { entry, is_reversed: false })
  @readings[slot].forward = forward
  prove @is_for(dictionary)
  @best_costs[slot] = min(@best_costs[slot], forward.rough)

  mirror = @slot_for(tabled_hash(word, is_reversed: true))
  prove @is_for(dictionary)
  if mirror == slot { return }

  backward = Priced.of(dictionary, Piece { entry, is_reversed: true })
  prove is_reading(backward, dictionary, entry.size, true, exact_hash(word.reversed()))
  @readings[mirror].backward = backward
  @best_costs[mirror] = min(@best_costs[mirror], backward.rough)
}

inline fn TabledPieces.slot_for(edit self, hash: u32) -> u16 {
  if @slots[hash] == 0 {
    @slots[hash] = u16(@readings.size)
    @readings.push(Readings {})
    @best_costs.push(unbuildable)
  }

  @slots[hash]
}

inline fn tabled_hash(letters: [u8], is_reversed: Bool) -> u32 {
  claim are_capitals(letters)
  claim result == exact_hash(if is_reversed { letters.reversed() } else { letters })

  spec as_read = if is_reversed { letters.reversed() } else { letters }
  var hash: u32 = 0
  for at in 0..letters.size {
    invariant are_capitals(as_read[..at]) and hash == exact_hash(as_read[..at])

    letter = Capital(letters[if is_reversed { letters.size - 1 - at } else { at }])
    hash = hash * tabled_base + tabled_digit(letter)
  }

  hash
}

pub spec fn TabledPieces.gives(self, hash: u32, slot: u16) -> Bool {
  hash < @slots.size and @slots[hash] == slot
}

pub inline fn TabledPieces.slot_of(self, hash: u32) -> u16 { @slots[hash] }

pub inline fn TabledPieces.readings_in(self, slot: u16) -> Readings { @readings[slot] }

pub inline fn TabledPieces.prefetch(self, slot: u16) { @readings.prefetch(slot) }

// Returns the rough cost of the better reading.
pub inline fn TabledPieces.best_cost(self, hash: u32) -> u32 { @best_costs[@slots[hash]] }
