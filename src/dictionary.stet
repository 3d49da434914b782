// The words and abbreviations that pieces come from, in a flat table for each number of letters.
import ./hash_index { FewIds, HashIndex }
import ./hashing { Hashes }
import ./key_filter { KeyFilter }
import ./listing { Listing, Score, Shelf }
import ./shortening { Shortening }

const filter_bits_per_entry = 12

// A note can be read in blocks of this size, since the last is followed by padding.
pub const note_block = 64

// An entry's number of letters, and its number among the entries of that size.
pub data EntryId { size: Size, number: u32 }

// The entries of one size. The index has only the first with each spelling, which takes the best
// score and all the meanings of its repeats. The shortened index has each way to shorten a word,
// under the key of the letters that are left.
type Section {
  shelf: Shelf,
  index: HashIndex = HashIndex.new(0),
  filter: KeyFilter = KeyFilter.new(0),
  shortened_index: HashIndex = HashIndex.new(0),
  shortened_filter: KeyFilter = KeyFilter.new(0),
  notes: List<u8> = [],
  note_bounds: List<Size> = [0],
}

fn Section.prepare(edit self, shortens: Bool) {
  @index_entries()
  if shortens { @index_shortened() }
  @write_notes()
}

simd fn Section.index_entries(edit self) {
  // Most lookups are for the shorter entries, so those get the emptier buckets.
  @index = HashIndex.new(@shelf.count, per_bucket: if @shelf.size <= 7 { 3 } else { 5 })
  @filter = KeyFilter.new(filter_bits_per_entry * @shelf.count)
  for number in 0..@shelf.count {
    key = Hashes.of(@shelf.spelling(number)).key()
    if @first_spelled_like(number, key) is some(first) {
      @shelf.raise_score(first, @shelf.score(number))
    } else {
      @index.add(key, number)
      @filter.add(key)
    }
  }
}

// The best go in first, so they're the first to be found. Those that lose are kept too, since the
// best may be the answer, which is never shortened.
fn Section.index_shortened(edit self) {
  var words = List.filled_by(@shelf.word_count(), number => u32(number)), left = List<u8>()
  words.retain(number => {
    @first_spelled_like(number, Hashes.of(@shelf.spelling(number)).key()) == number
  })

  words.sort_by_int(number => -Int(@shelf.score(number)))
  ways = shortening_count * @shelf.word_count()
  @shortened_index = HashIndex.new(ways, per_bucket: 4)
  @shortened_filter = KeyFilter.new(filter_bits_per_entry * ways)
  for number in words {
    word = @shelf.spelling(number)
    for shortening in Shortening.all {
      if not shortening.suits(word) { continue }

      left.clear()
      for index in 0..word.size - 1 { left.push(shortening.letter(word, index)) }
      key = Hashes.of(left).key()
      @shortened_index.add(key, way_id(number, shortening))
      @shortened_filter.add(key)
    }
  }
}

const shortening_count = u32(Shortening.all.size)

inline fn way_id(number: u32, shortening: Shortening) -> u32 {
  claim way_with_id(result) == (number, shortening)

  number * shortening_count + u32(Int(shortening))
}

inline fn way_with_id(id: u32) -> (u32, Shortening) {
  (id / shortening_count, Shortening.all[id % shortening_count])
}

// A note is what's printed after an entry, such as " [east, energy]". The entries after the last
// that has one share an empty note.
fn Section.write_notes(edit self) {
  var meanings = List<(u32, Str)>(), seen = Set<(u32, Text)>()
  for (number, meaning) in @shelf.meanings {
    first = @first_spelled_like(number, Hashes.of(@shelf.spelling(number)).key())
      else panic("every spelling was indexed")
    if seen.add((first, meaning)) { meanings.push((first, meaning[..])) }
  }

  meanings.sort_by_int(((first, _)) => Int(first))
  for group in meanings.chunks_by(((first, _)) => first) {
    @note_bounds.grow_to(Int(group[0].0) + 1, @notes.size)
    for at, meaning in group {
      @notes.extend(if at == 0 { " [" } else { ", " })
      @notes.extend(meaning.1)
    }

    @notes.push(']')
    @note_bounds.push(@notes.size)
  }

  @note_bounds.push(@notes.size)
  @notes.grow_by(note_block, 0)
}

inline fn Section.first_spelled_like(self, number: u32, key: u32) -> u32? {
  @index.find(key, other => @shelf.spelling(other) == @shelf.spelling(number))
}

// Two ids that were looked up are equal if their letters are. `listed` counts every entry in the
// lists, even those that weren't kept.
pub type Dictionary {
  sections: List<Section>,
  pub readonly listed: u32,
  pub readonly shortens: Bool,           // whether a word may lose a letter
  pub readonly piece_sizes: List<Size>,  // each that a piece may have, from the lowest
}

pub fn Dictionary.new(take listing: Listing, shortens: Bool = false) -> Dictionary {
  listed = listing.count
  var sections = List<Section>()
  for shelf in take listing.into_shelves() { sections.push(Section { shelf }) }

  // Starting threads would take longer than indexing a few entries.
  is_large = sections.sum(section => Int(section.shelf.count)) > 2000
  if is_large {
    sections.parallel_each((_, edit section) => section.prepare(shortens))
  } else {
    for edit section in sections { section.prepare(shortens) }
  }

  var piece_sizes = List<Size>()
  for size, section in sections {
    longer_words = sections.get(size + 1)?.shelf.word_count() else 0
    if section.shelf.count > 0 or (shortens and longer_words > 0) { piece_sizes.push(size) }
  }

  Dictionary { sections, listed, shortens, piece_sizes }
}

pub inline fn Dictionary.longest_entry(self) -> Size { max(@sections.size - 1, 0) }

// This counts repeats too, which are never better than the first entry with their spelling.
pub fn Dictionary.count_of_size(self, size: Size) -> u32 { @sections.get(size)?.shelf.count else 0 }

pub inline fn Dictionary.spelling(self, id: EntryId) -> [u8] {
  @sections[id.size].shelf.spelling(id.number)
}

pub inline fn Dictionary.score(self, id: EntryId) -> Score {
  @sections[id.size].shelf.score(id.number)
}

// The entry's position in the lists, counted from their first.
pub inline fn Dictionary.position(self, id: EntryId) -> u32 {
  @sections[id.size].shelf.position(id.number)
}

// Whether the entry is in a word list, as it may be even if it's also an abbreviation.
pub inline fn Dictionary.is_word(self, id: EntryId) -> Bool {
  id.number < @sections[id.size].shelf.word_count()
}

pub inline fn Dictionary.padded_spelling(self, id: EntryId) -> [u8] {
  @sections[id.size].shelf.padded_spelling(id.number)
}

pub inline fn Dictionary.spelling_window(self, id: EntryId) -> [u8] {
  @sections[id.size].shelf.spelling_window(id.number)
}

pub fn Dictionary.note(self, id: EntryId) -> Str {
  (padded, size) = @padded_note(id)
  padded[..size].utf8() else panic("meanings are text")
}

// Returns bytes that begin with the entry's note, and the note's size.
pub inline fn Dictionary.padded_note(self, id: EntryId) -> ([u8], Int) {
  section = @sections[id.size]
  at = min(Int(id.number), section.note_bounds.size - 2)
  start = section.note_bounds[at]
  (section.notes[start..], section.note_bounds[at + 1] - start)
}

// Returns false for nearly every key that no entry of that size has.
pub inline fn Dictionary.may_have(self, size: Size, key: u32) -> Bool {
  size < @sections.size and @sections[size].filter.may_have(key)
}

// Reads the filter's word for each key, which is for `key_filter.passes` to test.
pub inline fn Dictionary.fetch_filter_words(
  self,
  edit words: [u32; 16],
  size: Size,
  keys: [u32; 16],
) {
  if @sections.get(size) is some(section) {
    section.filter.fetch_words(edit words, keys)
  } else {
    words = [0; 16]
  }
}

pub inline fn Dictionary.few_candidates(self, size: Size, key: u32) -> FewIds? {
  @sections[size].index.few_candidates(key)
}

// Calls `visit` with every entry of that size which has the key, and seldom with another.
pub inline fn Dictionary.each_candidate(self, size: Size, key: u32, visit: fn(EntryId)) {
  @sections[size].index.each_candidate(key, number => visit(EntryId { size, number }))
}

pub inline fn Dictionary.prefetch_index(self, size: Size, key: u32) {
  @sections[size].index.prefetch(key)
}

pub inline fn Dictionary.prefetch_entry(self, id: EntryId) {
  @sections[id.size].shelf.prefetch(id.number)
}

// Finds the entry of that size whose letters `is_wanted` accepts. The key only says where to look.
pub inline fn Dictionary.find(
  self,
  size: Size,
  key: u32,
  is_wanted: pure fn([u8]) -> Bool,
) -> EntryId? {
  claim if result is some(id) { is_wanted(@spelling(id)) }

  section = try @sections.get(size)
  number = try section.index.find(key, number => is_wanted(section.shelf.spelling(number)))
  EntryId { size, number }
}

// Finds a word that has `size` letters once it's shortened. Of the ways with that key which
// `is_wanted` accepts, it has the highest score, then the earliest entry, then the first
// Shortening.
pub inline fn Dictionary.find_shortened(
  self,
  size: Size,
  key: u32,
  is_wanted: pure fn([u8], Shortening) -> Bool,
) -> (EntryId, Shortening)? {
  claim if result is some((id, shortening)) {
    @is_word(id) and is_wanted(@spelling(id), shortening)
  }

  section = try @sections.get(size + 1)
  if not section.shortened_filter.may_have(key) { return none }

  found = try section.shortened_index.find(key, id => {
    (number, shortening) = way_with_id(id)
    number < section.shelf.word_count() and is_wanted(section.shelf.spelling(number), shortening)
  })

  (number, shortening) = way_with_id(found)
  (EntryId { size: size + 1, number }, shortening)
}
