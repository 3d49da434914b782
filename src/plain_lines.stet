// Reads the usual lines of a word list with vectors, and leaves any others to lists.stet.
//
// A plain line starts with a letter, and has only ASCII letters and the marks that are ignored. It
// may go on with a semicolon and a score from 0 to 100, and it ends with LF or CR LF.
import masks

// Text has to be followed by this many zeros, so that it can be read a vector at a time.
pub const padding = 96

// Lines are taken about this many at a time, so that what's known of them stays in the cache.
pub const run_size = 512

// Where each line of a run starts, and then where the line after them does.
pub type LineStarts = [Size; run_size + 64]

// Each step tests this many bytes, and looks at the two that follow them.
const step = 62

// Finds a run of plain lines from `start`, and returns how many there are.
pub simd fn find_plain_lines(edit starts: LineStarts, text: [u8], start: Size) -> Size {
  starts[0] = start
  if not text[start].is_letter() { return 0 }

  // The lines are noted before their block is known to be plain, so that neither waits for the
  // other.
  var count = 0, at = start
  while count < run_size {
    (feeds, faults) = test_block(text[at..at + 64])
    note_starts(edit starts[count + 1..count + 1 + step + 1], feeds, at)
    if faults != 0 {
      return count + (feeds & (faults ^ (faults - 1))).count_ones()
    }

    count += feeds.count_ones()
    at += step
  }

  count
}

// Six starts are written whether or not there are so many, which usually saves a loop.
inline fn note_starts(edit starts: [Size], feeds: u64, block_start: Size) {
  var rest = feeds, count = 6
  for k in 0..6 {
    starts[k] = block_start + rest.trailing_zeros() + 1
    rest &= rest -% 1
  }

  while rest != 0 {
    starts[count] = block_start + rest.trailing_zeros() + 1
    rest &= rest - 1
    count += 1
  }
}

// Returns a bit for each line feed, and a bit for each byte that's followed by what can't follow
// it.
inline fn test_block(block: [u8]) -> (u64, u64) {
  require block.size == 64

  letters = masks.bitmask_x64(k => is_letter(block[k]))
  entry = letters | masks.bitmask_x64(k => is_ignored(block[k]))
  semicolons = masks.bitmask_x64(k => block[k] == ';')
  digits = masks.bitmask_x64(k => block[k] -% '0' < 10)
  returns = masks.bitmask_x64(k => block[k] == '\r')
  feeds = masks.bitmask_x64(k => block[k] == '\n')
  ones = masks.bitmask_x64(k => block[k] == '1')
  zeros = masks.bitmask_x64(k => block[k] == '0')

  endings = returns | feeds
  well_followed = (feeds & (letters >> 1))
    | (entry & ((entry | semicolons | endings) >> 1))
    | (semicolons & (digits >> 1))
    | (digits & ((digits | endings) >> 1))
    | (returns & (feeds >> 1))
  too_high = digits & (digits >> 1) & (digits >> 2) & ~(ones & (zeros >> 1) & (zeros >> 2))
  (feeds & ((1 << step) - 1), (~well_followed | too_high) & ((1 << step) - 1))
}

inline fn is_letter(byte: u8) -> Bool { (byte | 0x20) -% 'a' < 26 }

// These are the marks that letters.stet ignores.
inline fn is_ignored(byte: u8) -> Bool {
  (byte -% ' ' < 3) | (byte -% ',' < 3) | (byte == '\'') | (byte == '?')
}

// Where the letters of a plain entry are. It takes `length` bytes, of which those in `gaps` aren't
// letters.
pub data Spelling { length: Size, gaps: u32 }

pub inline fn Spelling.size(self) -> Int { @length - @gaps.count_ones() }

// Returns none if the entry that the text begins with is too long for a vector.
pub inline fn Spelling.of(text: [u8]) -> Spelling? {
  window = text[..32]
  gaps = masks.bitmask_x32(k => is_ignored(window[k]))
  others = ~(masks.bitmask_x32(k => is_letter(window[k])) | gaps)
  if others == 0 { return none }

  Spelling { length: others.trailing_zeros(), gaps: gaps & (others ^ (others - 1)) }
}

// Writes the letters as capitals. At each gap, the rest is written again further left, so it may
// write 32 bytes past them.
pub inline fn Spelling.put(self, edit out: [u8], text: [u8]) {
  put_capitals(edit out[..32], text[..32])
  var gaps = @gaps, dropped = 0
  while gaps != 0 {
    gap = gaps.trailing_zeros()
    put_capitals(edit out[gap - dropped..gap - dropped + 32], text[gap + 1..gap + 33])
    gaps &= gaps - 1
    dropped += 1
  }
}

inline fn put_capitals(edit out: [u8], text: [u8]) {
  require out.size == 32, text.size == 32

  for k in 0..32 { out[k] = text[k] & 0xdf }
}

// Reads the score, if any, from what follows a plain line's entry.
pub inline fn plain_score(rest: [u8], default: u8) -> u8 {
  bytes = rest[..4]
  (first, second) = (bytes[1] -% '0', bytes[2] -% '0')
  two_digits = if bytes[3] == '0' { u8(100) } else { first *% 10 +% second }
  score = if second < 10 { two_digits } else { first }
  if bytes[0] == ';' { score } else { default }
}
