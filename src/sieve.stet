// Turns away entries that can't be a piece of any of the answers, so that they needn't be stored.
//
// If a word is a piece at some site, its first six letters are at a site too. So for a grid's few
// answers, a filter of what's at each site of up to six letters keeps about one word in eighty.
part proofs/sieve, proofs/sieve_lines

import masks
import ./key_filter { KeyFilter, passes }
import ./pieces { Site }

const head_size = 6
const filter_bits_per_head = 12

// With no filter, it only turns away entries that are longer than every answer.
pub type Sieve { pub readonly longest: Int, heads: KeyFilter? = none }

// No word that's at a site of the answer, in either direction, is turned away.
pub spec fn Sieve.serves(self, answer: [u8]) -> Bool {
  opaque

  every word: List<u8> {
    every site: Site {
      if lies_at(word, answer, site) { @admits(word) }
    }
  }
}

spec fn lies_at(word: [u8], answer: [u8], site: Site) -> Bool {
  Site { start, cut, resume, end } = site
  if not start <= cut <= resume <= end <= answer.size { return false }

  letters = answer[start..cut] + answer[resume..end]
  word == letters or word.reversed() == letters
}

// The word is kept, however many of its first letters are looked at.
pub spec fn Sieve.admits(self, word: [u8]) -> Bool {
  word.size <= @longest
    and if @heads is some(heads) {
      every size in 1..min(word.size, head_size) + 1 { has_head(heads, word[..size]) }
    }
}

pub fn Sieve.up_to(longest: Int) -> Sieve {
  claim every answer: List<u8> {
    if answer.size <= longest { result.serves(answer) }
  }

  Sieve { longest }
}

// Returns a number that's no less than the number of sites of up to six letters in an answer.
pub fn most_sites(answer_size: Size) -> Int { 8 * answer_size * answer_size }

pub fn Sieve.for_answers(answers: [[u8]]) -> Sieve {
  claim every answer in answers { result.serves(answer) }

  var heads = KeyFilter.new(filter_bits_per_head * answers.sum(answer => most_sites(answer.size)))
  var longest = 0
  for answer in answers {
    add_answer(edit heads, answer)
    longest = max(longest, answer.size)
  }

  spec filter = heads
  sieve = Sieve { longest, heads }
  prove every answer in answers { sieve.serves(answer) } by {
    heads_are_enough(sieve, filter, answer)
  }

  sieve
}

inline fn add_answer(edit heads: KeyFilter, answer: [u8]) {
  claim heads.includes(old heads) and has_sites(heads, answer)

  eights = List.filled_by(answer.size, at => answer[at..].load_le64_padded())
  for start in 0..answer.size {
    invariant every done in 0..start {
      every cut in done + 1..min(done + head_size, answer.size) + 1 {
        has_tails(heads, answer, done, cut)
      }
    }

    spec before = heads
    for cut in start + 1..min(start + head_size, answer.size) + 1 {
      invariant heads.includes(before)
      invariant every done in start + 1..cut { has_tails(heads, answer, start, done) }

      add_tails(edit heads, answer, eights, start, cut)
    }
  }
}

// Adds `start..cut` by itself, and with each tail that fits in a head.
inline fn add_tails(edit heads: KeyFilter, answer: [u8], eights: [u64], start: Size, cut: Size) {
  require start < cut <= answer.size, cut - start <= head_size, eights.size == answer.size
  proved require every at in 0..answer.size { holds(eights[at], answer[at..]) }
  claim heads.includes(old heads) and has_tails(heads, answer, start, cut)

  first_size = cut - start
  first = joined(0, 0, eights[start], first_size)
  add_both_ways(edit heads, first, first_size, proof_only(answer[start..cut]))
  for tail_size in 1..head_size - first_size + 1 {
    invariant every size in 1..tail_size {
      every resume in cut + 1..answer.size - size + 1 {
        has_tail(heads, answer, start, cut, resume, size)
      }
    }

    spec before = heads
    for resume in cut + 1..answer.size - tail_size + 1 {
      invariant heads.includes(before)
      invariant every done in cut + 1..resume {
        has_tail(heads, answer, start, cut, done, tail_size)
      }

      spec word = answer[start..cut] + answer[resume..resume + tail_size]
      letters = joined(first, first_size, eights[resume], tail_size)
      add_both_ways(edit heads, letters, first_size + tail_size, proof_only(word))
    }
  }
}

// Puts the first bytes of `tail` after those of `first`, which has no others.
inline fn joined(first: u64, first_size: Int, tail: u64, tail_size: Int) -> u64 {
  require 0 <= first_size, 0 <= tail_size, first_size + tail_size <= head_size
  claim every k in 0..8 {
    byte_of(result, k)
      == if k < first_size {
        byte_of(first, k)
      } else if k < first_size + tail_size {
        byte_of(first, k) | byte_of(tail, k - first_size)
      } else {
        0
      }
  }

  (first | (tail <<% (8 * first_size))) & low_bytes(first_size + tail_size)
}

inline fn add_both_ways(edit heads: KeyFilter, letters: u64, size: Int, word: ProofOnly<List<u8>>) {
  require 1 <= size <= head_size
  proved require word.size == size, holds(letters, word)
  claim heads.includes(old heads) and has_both_ways(heads, word)

  backward = reversed_bytes(letters, size)
  proof {
    head_is_read(letters, word)
    head_is_read(backward, word.reversed())
  }

  heads.add(head_key(letters))
  heads.add(head_key(backward))
}

inline fn reversed_bytes(bytes: u64, size: Int) -> u64 {
  require 1 <= size <= head_size
  claim every k in 0..8 {
    byte_of(result, k) == if k < size { byte_of(bytes, size - 1 - k) } else { 0 }
  }

  bytes.swap_bytes() >> (64 - 8 * size)
}

inline fn low_bytes(count: Int) -> u64 { (u64(1) << (8 * count)) - 1 }

// The key of the first six of some letters, in either case, which are followed by zeros.
inline fn head_key(letters: u64) -> u32 { scrambled(letters & head_bits) }

const head_bits: u64 = 0x1f1f_1f1f_1f1f

inline fn scrambled(head: u64) -> u32 { u32((head *% 0x9e37_79b9_7f4a_7c15) >> 32) }

pub fn Sieve.keeps(self, letters: [u8]) -> Bool {
  claim if letters.size > 0 and @admits(letters) { result }

  if letters.size > @longest { return false }

  heads = @heads else return true
  eight = letters.load_le64_padded()
  proof head_is_read(eight, letters[..min(letters.size, head_size)])
  heads.may_have(head_key(eight))
}

// The text begins with a line that has only ASCII letters, digits and the usual punctuation.
spec fn is_plain(text: [u8]) -> Bool {
  first = text.first() else return false
  first is '\n' | '\r' or ((first.is_letter() or first is ' '..='?') and is_plain(text[1..]))
}

// The letters of the first line, as capitals.
spec fn letters_of_line(text: [u8]) -> [u8] {
  first = text.first() else return []
  if first is '\n' | '\r' { return [] }
  if first.is_letter() {
    [first.upper_ascii()] + letters_of_line(text[1..])
  } else {
    letters_of_line(text[1..])
  }
}

spec fn Sieve.admits_line(self, text: [u8], start: Int) -> Bool {
  0 <= start < text.size
    and text[start].is_letter()
    and is_plain(text[start..])
    and @admits(letters_of_line(text[start..]))
}

// Returns a bit for each of 64 plain lines whose entry may be kept. Each stage is a loop of its
// own, which keeps the processor busier than one long loop would.
pub fn Sieve.may_keep_lines(self, text: [u8], starts: [Size]) -> u64 {
  require starts.size == 64
  claim every k in 0..64 {
    if @admits_line(text, starts[k]) { has_bit(result, k) }
  }

  heads = @heads else return u64.max_value()
  var lines = [u64(0); 64], keys = [[u32(0); 16]; 4], words = [[u32(0); 16]; 4]
  for k in 0..64 {
    lines[k] = text.load_le64(starts[k])
    proof load_is_bytes(text, starts[k])
  }

  find_keys(edit keys, lines)
  for row in 0..4 {
    invariant every done in 0..row {
      every k in 0..16 {
        passes(words[done][k], keys[done][k]) == heads.may_have(keys[done][k])
      }
    }

    heads.fetch_words(edit words[row], keys[row])
  }

  prove every k in 0..64 {
    if @admits_line(text, starts[k]) { heads.may_have(line_key(lines[k])) }
  } by {
    line_is_kept(self, heads, text[starts[k]..], lines[k])
  }

  passing(words, keys)
}

simd fn find_keys(edit keys: [[u32; 16]; 4], lines: [u64; 64]) {
  claim every line in 0..64 { keys[line / 16][line % 16] == line_key(lines[line]) }

  for row in 0..4 {
    for k in 0..16 {
      invariant every line in 0..16 * row + k {
        keys[line / 16][line % 16] == line_key(lines[line])
      }

      keys[row][k] = line_key(lines[16 * row + k])
    }
  }
}

inline fn line_key(bytes: u64) -> u32 {
  head_key(leading_letters(without_mark(without_mark(bytes))))
}

simd fn passing(words: [[u32; 16]; 4], keys: [[u32; 16]; 4]) -> u64 {
  claim every line in 0..64 {
    has_bit(result, line) == passes(words[line / 16][line % 16], keys[line / 16][line % 16])
  }

  var lines: u64 = 0
  for row in 0..4 {
    invariant every line in 0..64 {
      has_bit(lines, line)
        == (line < 16 * row and passes(words[line / 16][line % 16], keys[line / 16][line % 16]))
    }

    passed = masks.bitmask_x16(k => passes(words[row][k], keys[row][k]))
    lines |= u64(passed) << (16 * row)
  }

  lines
}

// In a plain line, only letters have this bit. Line endings are alone in also lacking the one
// below.
const letter_bits: u64 = 0x4040_4040_4040_4040

// Drops the first byte that's neither a letter nor a line ending. If that's a semicolon, a digit
// takes its place, so the entry would still end there.
inline fn without_mark(bytes: u64) -> u64 {
  before = bytes_before(~bytes & (bytes <<% 1) & letter_bits)
  (bytes & before) | ((bytes >> 8) & ~before)
}

// If a mark is left, this is less than the entry's head. But it's at a site too if the entry is.
inline fn leading_letters(bytes: u64) -> u64 { bytes & bytes_before(~bytes & letter_bits) }

// Returns a mask of the bytes before the first that has its bit set, or of all but the last.
inline fn bytes_before(flags: u64) -> u64 { ((flags -% 1) & ~flags) >> 6 }
