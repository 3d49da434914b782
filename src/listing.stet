// The entries as they were listed, repeats and all, on a shelf for each number of letters.
import ./letters { append_grid_letters }
import ./sieve { Sieve }

pub const max_score = 100

// How familiar an entry is. Higher is more familiar.
pub type Score = u8 where it <= max_score

// A shelf's entries are records of one size: the letters, a byte for the score, and four for the
// entry's position in the lists. So one fetch from memory usually brings all that's known of it.
const trailer_size = 5
const spare_room = 32

// A guess at a shelf's size can be far out, so beyond this it grows as it fills.
const most_reserved = 2_000_000

// A spelling can be read in blocks of this size, since the records have padding on each side.
pub const spelling_block = 16

// Only abbreviations have meanings. Each is paired with the number of its entry on the shelf.
pub type Shelf {
  pub readonly size: Size,
  records: List<u8> = List.filled(spelling_block, 0),
  pub readonly count: u32 = 0,
  pub readonly meanings: List<(u32, Text)> = [],
}

// Word lists are read first, so their entries are those before the first abbreviation.
pub inline fn Shelf.word_count(self) -> u32 { @meanings.first()?.0 else @count }

// What follows the last entry may look like letters, and mustn't pass for a word.
pub inline fn Shelf.spelling(self, number: u32) -> [u8] {
  require number < @count

  start = @start_of(number)
  @records[start..start + @size]
}

pub inline fn Shelf.padded_spelling(self, number: u32) -> [u8] { @records[@start_of(number)..] }

// Returns the spelling with a block on each side.
pub inline fn Shelf.spelling_window(self, number: u32) -> [u8] {
  require number < @count

  start = @start_of(number)
  @records[start - spelling_block..start + @size + spelling_block]
}

pub inline fn Shelf.score(self, number: u32) -> Score { @records[@start_of(number) + @size] }

pub inline fn Shelf.position(self, number: u32) -> u32 {
  @records.load_le32(@start_of(number) + @size + 1)
}

pub inline fn Shelf.prefetch(self, number: u32) {
  @records.prefetch(@start_of(number) + @size - spelling_block)
  @records.prefetch(@start_of(number) + spelling_block)
}

pub fn Shelf.raise_score(edit self, number: u32, score: Score) {
  @records[@start_of(number) + @size] = max(@score(number), score)
}

inline fn Shelf.start_of(self, number: u32) -> Int {
  spelling_block + Int(number) * (@size + trailer_size)
}

// `shelves[size]` has the entries with that many letters.
pub type Listing { shelves: List<Shelf> = [], pub readonly count: u32 = 0, letters: List<u8> = [] }

pub fn Listing.new() -> Listing { Listing {} }

// Returns false, and adds nothing, if a grid can't hold the text.
pub fn Listing.add(
  edit self,
  text: [u8],
  score: Score,
  meaning: Str? = none,
  sieve: Sieve = Sieve.up_to(Int.max_value()),
) -> Bool {
  @letters.clear()
  if not append_grid_letters(edit @letters, text) { return false }

  if not sieve.keeps(@letters) {
    @pass_over(1)
    return true
  }

  letters = @letters.take()
  @add_with(letters.size, score, (edit room) => room[..letters.size].copy_from(letters))
  if meaning is some(given) {
    edit shelf = @shelves[letters.size]
    shelf.meanings.push((shelf.count - 1, given))
  }

  @letters = letters
  true
}

// Counts entries that aren't stored, since they still take up positions.
pub inline fn Listing.pass_over(edit self, count: Size) { @count += u32(count) }

// `spell` writes the entry's letters, and may write up to `spare_room` bytes past them.
pub inline fn Listing.add_with(edit self, size: Size, score: Score, spell: fn(edit [u8])) {
  @add_shelves(size)
  edit shelf = @shelves[size]
  start = shelf.start_of(shelf.count)
  if start + size + spare_room > shelf.records.size {
    shelf.records.grow_to(2 * (start + size + spare_room), 0)
  }

  edit room = shelf.records[start..start + size + spare_room]
  spell(edit room)
  room[size] = score
  room.store_le32(size + 1, @count)
  shelf.count += 1
  @count += 1
}

// Adds entries that were listed after these. About `parts_left` more such parts will follow, and a
// shelf makes room for those when it gets its first, since what it outgrew would stay in memory.
pub fn Listing.append(edit self, later: Listing, parts_left: Size) {
  for more in later.shelves {
    @add_shelves(more.size)
    edit shelf = @shelves[more.size]
    for (number, meaning) in more.meanings { shelf.meanings.push((shelf.count + number, meaning)) }

    shelf.records.truncate(shelf.start_of(shelf.count))
    records = more.records[spelling_block..more.start_of(more.count)]
    if shelf.count == 0 {
      shelf.records.reserve(min(records.size * (parts_left + 1) * 3 / 2, most_reserved))
    }

    shelf.records.extend(records)
    for number in shelf.count..shelf.count + more.count {
      shelf.records.store_le32(
        shelf.start_of(number) + shelf.size + 1,
        @count + shelf.position(number),
      )
    }

    shelf.count += more.count
  }

  @count += later.count
}

inline fn Listing.add_shelves(edit self, size: Size) {
  while @shelves.size <= size { @shelves.push(Shelf { size: @shelves.size }) }
}

pub fn Listing.into_shelves(take self) -> List<Shelf> {
  for edit shelf in @shelves { shelf.records.grow_by(spelling_block, 0) }
  take @shelves
}
