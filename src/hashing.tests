fn plain_hashes(letters: [u8]) -> Hashes {
  Hashes { forward: hash_of(letters), backward: hash_of(letters.reversed()) }
}

test "a slice hashes as a copy of it would" (before: List<u8>, slice: List<u8>, after: List<u8>) {
  prefixes = PrefixHashes.new(before + slice + after)
  expect prefixes.slice(before.size, before.size + slice.size).hashes == plain_hashes(slice)
}

test "every pair of slices hashes as the joined letters would" {
  letters = "CROSSWORD".bytes
  prefixes = PrefixHashes.new(letters)
  for start in 0..=letters.size {
    for cut in start..=letters.size {
      for resume in cut..=letters.size {
        for end in resume..=letters.size {
          expect prefixes.slice(start, cut).followed_by(prefixes.slice(resume, end))
            == plain_hashes(concat([letters[start..cut], letters[resume..end]]))
        }
      }
    }
  }
}

test "the last letter reaches the high bits" { expect hash_of("CAR") >> 56 != hash_of("CAT") >> 56 }
