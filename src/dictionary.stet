// The words and abbreviations that pieces come from. All of their letters share one list.
import ./hash_index { HashIndex }
import ./hashing { hash_of }
import ./letters { append_grid_letters }

pub const max_score = 100
const prefetch_distance = 16

// How familiar an entry is. Higher is more familiar.
pub type Score = u8 where it <= max_score

// An entry's position in the lists, counted from their first.
pub type EntryId = u32

// An entry's letters start where those of the one before it end.
type Entry { hash: u64, end: Size, score: Score }

// The entries as they were listed, repeats and all. Only abbreviations have meanings.
pub type Listing {
  letters: List<u8> = [],
  entries: List<Entry> = [],
  meanings: List<(EntryId, Text)> = [],
}

pub fn Listing.new() -> Listing { Listing {} }

// Returns false, and adds nothing, if a grid can't hold the text.
pub fn Listing.add(edit self, text: [u8], score: Score, meaning: Str? = none) -> Bool {
  start = @letters.size
  if not append_grid_letters(edit @letters, text) { return false }

  if meaning is some(given) { @meanings.push((u32(@entries.size), given)) }
  @entries.push(Entry { hash: hash_of(@letters[start..]), end: @letters.size, score })
  true
}

// The index has only the first entry with each spelling, which takes the best score and all the
// meanings of its repeats. So two ids that were looked up are equal if their letters are.
pub type Dictionary {
  letters: List<u8>,
  entries: List<Entry>,
  index: HashIndex,
  meanings: Map<EntryId, List<Text>> = Map(),
  pub readonly longest_entry: Size = 0,
}

pub fn Dictionary.new(take listing: Listing) -> Dictionary {
  Listing { letters, entries, meanings } = take listing
  count = entries.size
  var dictionary = Dictionary { letters, entries, index: HashIndex.new(count) }
  for id in 0..count {
    if dictionary.entries.get(id + prefetch_distance) is some(later) {
      dictionary.index.prefetch(later.hash)
    }

    dictionary.index_entry(u32(id))
  }

  for (id, meaning) in take meanings {
    first = dictionary.first_spelled_like(id) else panic("every spelling was indexed")
    dictionary.meanings.get_or_insert(first, []).push_unique(meaning)
  }

  dictionary
}

fn Dictionary.index_entry(edit self, id: EntryId) {
  if @first_spelled_like(id) is some(first) {
    @entries[first].score = max(@score(first), @score(id))
  } else {
    @index.add(@entries[id].hash, id)
    @longest_entry = max(@longest_entry, @spelling(id).size)
  }
}

fn Dictionary.first_spelled_like(self, id: EntryId) -> EntryId? {
  @index.find(@entries[id].hash, other => @spelling(other) == @spelling(id))
}

pub fn Dictionary.spelling(self, id: EntryId) -> [u8] {
  start = if id == 0 { 0 } else { @entries[id - 1].end }
  @letters[start..@entries[id].end]
}

pub fn Dictionary.score(self, id: EntryId) -> Score { @entries[id].score }

pub fn Dictionary.meanings_of(self, id: EntryId) -> [Text] { @meanings.get(id) else [] }

// Finds the entry whose letters `is_wanted` accepts. The hash only says where to look.
pub inline fn Dictionary.find(self, hash: u64, is_wanted: pure fn([u8]) -> Bool) -> EntryId? {
  claim if result is some(id) { is_wanted(@spelling(id)) }

  @index.find(hash, id => is_wanted(@spelling(id)))
}
