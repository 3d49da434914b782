fn plain_hash(letters: [u8]) -> u32 {
  var hash: u32 = 0
  for letter in letters { hash = hash *% base +% u32(letter) }
  hash
}

fn plain_hashes(letters: [u8]) -> Hashes {
  Hashes { forward: plain_hash(letters), backward: plain_hash(letters.reversed()) }
}

test "a word has the same key as its reversal" (letters: List<u8>) {
  expect Hashes.of(letters) == plain_hashes(letters)
  expect Hashes.of(letters).key() == Hashes.of(letters.reversed()).key()
}

test "a slice hashes as a copy of it would" (before: List<u8>, slice: List<u8>, after: List<u8>) {
  prefixes = PrefixHashes.new(before + slice + after)
  expect prefixes.slice(before.size, before.size + slice.size).hashes == plain_hashes(slice)
}

test "every pair of slices hashes as the joined letters would" {
  letters = "CROSSWORD".bytes
  prefixes = PrefixHashes.new(letters)
  for start in 0..=letters.size {
    for cut in start..=letters.size {
      for resume in cut..=letters.size {
        for end in resume..=letters.size {
          expect prefixes.slice(start, cut).followed_by(prefixes.slice(resume, end))
            == plain_hashes(concat([letters[start..cut], letters[resume..end]]))
        }
      }
    }
  }
}

test "the last letter reaches the high bits" {
  expect Hashes.of("CAR").key() >> 24 != Hashes.of("CAT").key() >> 24
}
