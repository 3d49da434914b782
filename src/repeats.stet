// Drops the answers that were given before, in place.
import ./hash_index { HashIndex }

const prefetch_distance = 16

// The text is `count` lines of capitals, and only the first of any that are equal is kept. Returns
// where each of those now starts, and then where the last ends.
pub simd fn drop_repeats(edit text: List<u8>, count: u32) -> List<Size> {
  var index = HashIndex.new(count, per_bucket: 4)
  var (keys, starts) = keys_and_starts(edit text, count)

  // The lines that are kept move up over the repeats, and so do their starts.
  var kept = 0, start = 0
  for number, key in keys {
    if keys.get(number + prefetch_distance) is some(later) { index.prefetch(later) }

    end = starts[number + 1]
    if index.find(key, other => text[starts[other]..starts[Int(other) + 1]] == text[start..end])
        is none {
      index.add(key, u32(kept))
      if kept < number { text.copy_items(start, starts[kept], end - start) }
      starts[kept + 1] = starts[kept] + (end - start)
      kept += 1
    }

    start = end
  }

  text.truncate(starts[kept])
  starts.truncate(kept + 1)
  starts
}

// It pads the text, so that eight bytes can be read from anywhere in a line.
inline fn keys_and_starts(edit text: List<u8>, count: u32) -> (List<u32>, List<Size>) {
  text.grow_by(8, 0)
  var keys = List<u32>(), starts = List<Size>()
  keys.reserve_exact(count)
  starts.reserve_exact(Int(count) + 1)
  starts.push(0)
  for _ in 0..count {
    (key, size) = key_of_line(text[starts[starts.size - 1]..])
    keys.push(key)
    starts.push(starts[starts.size - 1] + size + 1)
  }

  (keys, starts)
}

// Returns a key for the first line, and its size. Eight bytes are hashed at a time.
inline fn key_of_line(text: [u8]) -> (u32, Size) {
  var hash: u64 = 0, size = 0
  loop {
    bytes = text.load_le64(size)
    feeds = ~bytes & 0x4040_4040_4040_4040  // Capitals have that bit, and a line feed doesn't.
    hash = (hash.rotate_left(29) ^ (bytes & (feeds ^ (feeds -% 1)))) *% 0x9e37_79b9_7f4a_7c15
    size += feeds.trailing_zeros() / 8
    if feeds != 0 { return (u32(hash >> 32), size) }
  }
}
