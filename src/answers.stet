// The answers that a run reports on.
import ./given { Given }
import ./hash_index { HashIndex }
import ./headings { Headings }
import ./sieve { Sieve, most_sites }

const prefetch_distance = 16

// Each answer once, in the order that they first came, in batches.
pub type Answers {
  letters: List<u8>,
  batch_bounds: List<Size>,
  longest: Size,
  pub readonly headings: Headings,
}

// A repeat is dropped, so that its breakdowns aren't listed twice.
pub simd fn Answers.new(take given: Given, batch_size: Size) -> Answers {
  require batch_size > 0

  (headings, count, longest) = (given.headings(), given.count, given.longest)
  var index = HashIndex.new(count, per_bucket: 4), letters = given.into_lines()
  letters.grow_by(8, 0)
  var keys = List<u32>(), starts = List<Size>()
  keys.reserve_exact(count)
  starts.reserve_exact(Int(count) + 1)
  starts.push(0)
  for _ in 0..count {
    (key, size) = key_of_line(letters[starts[starts.size - 1]..])
    keys.push(key)
    starts.push(starts[starts.size - 1] + size + 1)
  }

  // The answers that are kept move up over the repeats, and so do their starts.
  var kept = 0, start = 0
  for number, key in keys {
    if keys.get(number + prefetch_distance) is some(later) { index.prefetch(later) }

    end = starts[number + 1]
    if index.find(
      key,
      other => letters[starts[other]..starts[Int(other) + 1]] == letters[start..end],
    ) is none {
      index.add(key, u32(kept))
      if kept < number { letters.copy_items(start, starts[kept], end - start) }
      starts[kept + 1] = starts[kept] + (end - start)
      kept += 1
    }

    start = end
  }

  batch_bounds =
    List.filled_by(kept.ceil_div(batch_size) + 1, batch => starts[min(batch * batch_size, kept)])
  Answers { letters, batch_bounds, longest, headings }
}

// Returns a key for the first line, and its size. Eight bytes are hashed at a time.
inline fn key_of_line(text: [u8]) -> (u32, Size) {
  var hash: u64 = 0, size = 0
  loop {
    bytes = text.load_le64(size)
    feeds = ~bytes & 0x4040_4040_4040_4040  // Capitals have that bit, and a line feed doesn't.
    hash = (hash.rotate_left(29) ^ (bytes & (feeds ^ (feeds -% 1)))) *% 0x9e37_79b9_7f4a_7c15
    size += feeds.trailing_zeros() / 8
    if feeds != 0 { return (u32(hash >> 32), size) }
  }
}

pub fn Answers.batch_count(self) -> Size { @batch_bounds.size - 1 }

pub fn Answers.batch(self, number: Size) -> List<[u8]> {
  claim every answer in result { answer.size <= @longest }

  batch = @letters[@batch_bounds[number]..@batch_bounds[number + 1] - 1].split('\n').list()
  if batch.any(answer => answer.size > @longest) { panic("an answer is longer than the longest") }

  batch
}

// A filter is only made if that's much quicker than storing lists of that many bytes would be.
pub fn Answers.sieve(self, list_bytes: Int) -> Sieve {
  claim every number in 0..@batch_count() {
    if @batch(number) returns batch {
      every answer in batch { result.serves(answer) }
    }
  }

  var answers = List<[u8]>(), sites = 0
  for number in 0..@batch_count() {
    invariant every done in 0..number {
      if @batch(done) returns batch {
        every answer in batch { answers.has(answer) }
      }
    }

    batch = @batch(number)
    sites += batch.sum(answer => most_sites(answer.size))
    if sites > list_bytes / 16 { return Sieve.up_to(@longest) }
    answers.extend(batch)
  }

  Sieve.for_answers(answers)
}

// A word that loses a letter isn't at any site, and may be longer than the answer. So only sizes
// are sieved.
pub fn Answers.sieve_for_shortening(self) -> Sieve {
  claim every number in 0..@batch_count() {
    if @batch(number) returns batch {
      every answer in batch {
        every word: List<u8> {
          if word.size <= answer.size + 1 { result.admits(word) }
        }
      }
    }
  }

  Sieve.up_to(@longest + 1)
}
