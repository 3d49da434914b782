// Turns away entries that can't be a piece of any of the answers, so that they needn't be stored.
//
// If a word is a piece at some site, its first six letters are at a site too. So for a grid's few
// answers, a filter of what's at each site of up to six letters keeps about one word in eighty.
import masks
import ./key_filter { KeyFilter, passes }

const head_size = 6
const filter_bits_per_head = 12

// With no filter, it only turns away entries that are longer than every answer.
pub type Sieve { pub readonly longest: Int, heads: KeyFilter? = none }

pub fn Sieve.up_to(longest: Int) -> Sieve { Sieve { longest } }

// Returns a number that's no less than the number of sites of up to six letters in an answer.
pub fn most_sites(answer_size: Size) -> Int { 8 * answer_size * answer_size }

pub fn Sieve.for_answers(answers: [[u8]]) -> Sieve {
  var heads = KeyFilter.new(filter_bits_per_head * answers.sum(answer => most_sites(answer.size)))
  for answer in answers {
    eights = List.filled_by(answer.size, at => answer[at..].load_le64_padded())
    for start in 0..answer.size {
      for first_size in 1..=min(head_size, answer.size - start) {
        first = eights[start] & low_bytes(first_size)
        add_both_ways(edit heads, first, first_size)
        for size in first_size + 1..=head_size {
          for resume in start + first_size + 1..=answer.size - (size - first_size) {
            add_both_ways(
              edit heads,
              (first | (eights[resume] <<% (8 * first_size))) & low_bytes(size),
              size,
            )
          }
        }
      }
    }
  }

  Sieve { longest: answers.map(answer => answer.size).max() else 0, heads }
}

inline fn add_both_ways(edit heads: KeyFilter, letters: u64, size: Int) {
  heads.add(head_key(letters))
  heads.add(head_key(letters.swap_bytes() >> (64 - 8 * size)))
}

inline fn low_bytes(count: Int) -> u64 { (u64(1) << (8 * count)) - 1 }

// The key of the first six of some letters, in either case, which are followed by zeros.
inline fn head_key(letters: u64) -> u32 {
  u32(((letters & 0x1f1f_1f1f_1f1f) *% 0x9e37_79b9_7f4a_7c15) >> 32)
}

pub fn Sieve.keeps(self, letters: [u8]) -> Bool {
  if letters.size > @longest { return false }

  heads = @heads else return true
  heads.may_have(head_key(letters.load_le64_padded()))
}

// Returns a bit for each of 64 plain lines whose entry may be kept. Each stage is a loop of its
// own, which keeps the processor busier than one long loop would.
pub fn Sieve.may_keep_lines(self, text: [u8], starts: [Size]) -> u64 {
  require starts.size == 64

  heads = @heads else return u64.max_value()
  var lines = [u64(0); 64], keys = [[u32(0); 16]; 4], words = [[u32(0); 16]; 4]
  for k in 0..64 { lines[k] = text.load_le64(starts[k]) }
  find_keys(edit keys, lines)
  for row in 0..4 { heads.fetch_words(edit words[row], keys[row]) }
  passing(words, keys)
}

simd fn find_keys(edit keys: [[u32; 16]; 4], lines: [u64; 64]) {
  for row in 0..4 {
    for k in 0..16 {
      keys[row][k] = head_key(leading_letters(without_mark(without_mark(lines[16 * row + k]))))
    }
  }
}

simd fn passing(words: [[u32; 16]; 4], keys: [[u32; 16]; 4]) -> u64 {
  var lines: u64 = 0
  for row in 0..4 {
    lines |= u64(masks.bitmask_x16(k => passes(words[row][k], keys[row][k]))) << (16 * row)
  }

  lines
}

// In a plain line, only letters have this bit. Line endings are alone in also lacking the one
// below.
const letter_bits: u64 = 0x4040_4040_4040_4040

// Drops the first byte that's neither a letter nor a line ending. If that's a semicolon, a digit
// takes its place, so the entry would still end there.
inline fn without_mark(bytes: u64) -> u64 {
  before = bytes_before(~bytes & (bytes <<% 1) & letter_bits)
  (bytes & before) | ((bytes >> 8) & ~before)
}

// If a mark is left, this is less than the entry's head. But it's at a site too if the entry is.
inline fn leading_letters(bytes: u64) -> u64 { bytes & bytes_before(~bytes & letter_bits) }

// Returns a mask of the bytes before the first that has its bit set, or of all but the last.
inline fn bytes_before(flags: u64) -> u64 { ((flags -% 1) & ~flags) >> 6 }
