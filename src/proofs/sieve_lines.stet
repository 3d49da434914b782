// Why the key that's read from a line's first eight bytes is that of its first few letters.
part of sieve

spec fn begins(bytes: u64, text: [u8], count: Int) -> Bool {
  count <= text.size and every k in 0..8 {
    if k < count { byte_of(bytes, k) == text[k] }
  }
}

spec fn is_mark(byte: u8) -> Bool { byte & 0x60 == 0x20 }

spec fn first_mark(bytes: u64) -> Int {
  claim 0 <= result <= 7 and (result == 7 or is_mark(byte_of(bytes, result)))
  claim every k in 0..7 {
    if k < result { not is_mark(byte_of(bytes, k)) }
  }

  for k in 0..7 {
    if is_mark(byte_of(bytes, k)) { return k }
  }

  7
}

spec fn letter_count(bytes: u64) -> Int {
  claim 0 <= result <= 6 and (result == 6 or byte_of(bytes, result) & 0x40 == 0)
  claim every k in 0..6 {
    if k < result { byte_of(bytes, k) & 0x40 != 0 }
  }

  for k in 0..6 {
    if byte_of(bytes, k) & 0x40 == 0 { return k }
  }

  6
}

proof fn load_is_bytes(text: [u8], start: Int) {
  require 0 <= start, start + 8 <= text.size
  claim begins(text.load_le64(start), text[start..], 8)
}

proof fn mark_is_dropped(bytes: u64, at: Int) {
  require 0 <= at <= 7, at == 7 or is_mark(byte_of(bytes, at))
  require every k in 0..7 {
    if k < at { not is_mark(byte_of(bytes, k)) }
  }

  claim every k in 0..7 {
    byte_of(without_mark(bytes), k)
      == if k < at { byte_of(bytes, k) } else { byte_of(bytes, k + 1) }
  } by {
    cases at
  }
}

proof fn rest_is_cleared(bytes: u64, count: Int) {
  require 0 <= count <= 6, count == 6 or byte_of(bytes, count) & 0x40 == 0
  require every k in 0..6 {
    if k < count { byte_of(bytes, k) & 0x40 != 0 }
  }

  claim every k in 0..6 {
    byte_of(leading_letters(bytes), k) == if k < count { byte_of(bytes, k) } else { 0 }
  } by {
    cases count
  }
}

proof fn marks_dont_count(text: [u8], at: Int) {
  require is_plain(text), 0 <= at < text.size, is_mark(text[at])
  claim is_plain(text.without(at)) and letters_of_line(text.without(at)) == letters_of_line(text)

  if at > 0 and text[0] is not '\n' | '\r' { marks_dont_count(text[1..], at - 1) }
}

// The text as `without_mark` leaves it, when `count` of the bytes are the text's.
spec fn unmarked(text: [u8], bytes: u64, count: Int) -> [u8] {
  at = first_mark(bytes)
  if at < min(count - 1, text.size) { text.without(at) } else { text }
}

proof fn line_is_unchanged(text: [u8], bytes: u64, count: Int) {
  require 2 <= count <= 8, begins(bytes, text, count), is_plain(text), text[0].is_letter()

  spec after = unmarked(text, bytes, count)
  claim begins(without_mark(bytes), after, count - 1) and after[0] == text[0]
  claim is_plain(after) and letters_of_line(after) == letters_of_line(text)

  mark_is_dropped(bytes, first_mark(bytes))
  if first_mark(bytes) < count - 1 { marks_dont_count(text, first_mark(bytes)) }
}

proof fn letters_lead(text: [u8], count: Int) {
  require is_plain(text), 0 <= count <= text.size, every k in 0..count { text[k] & 0x40 != 0 }
  claim count <= letters_of_line(text).size
  claim every k in 0..count { letters_of_line(text)[k] & 31 == text[k] & 31 }

  if count > 0 { letters_lead(text[1..], count - 1) }
}

proof fn line_is_kept(sieve: Sieve, heads: KeyFilter, text: [u8], bytes: u64) {
  require sieve.heads == heads, begins(bytes, text, 8), is_plain(text), text[0].is_letter()
  require sieve.admits(letters_of_line(text))
  claim heads.may_have(line_key(bytes))

  spec once = unmarked(text, bytes, 8)
  spec twice = unmarked(once, without_mark(bytes), 7)
  spec left = without_mark(without_mark(bytes))
  spec count = letter_count(left)
  line_is_unchanged(text, bytes, 8)
  line_is_unchanged(once, without_mark(bytes), 7)
  letters_lead(twice, count)
  rest_is_cleared(left, count)
  head_is_read(leading_letters(left), letters_of_line(text)[..count])
}
