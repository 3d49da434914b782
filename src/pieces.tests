import ./fixtures { colliding_words, dictionary_of }
import ./hashing { PrefixHashes }

// Returns each piece's word, with < after it if it's reversed.
fn pieces_at(words: Str, answer: Str, site: Site) -> List<Text> {
  dictionary = dictionary_of(words)
  prefixes = PrefixHashes.new(answer)
  hashes = prefixes.slice(site.start, site.cut).followed_by(prefixes.slice(site.resume, site.end))
  var found = List<Placement>()
  probe(edit found, dictionary, answer, site, hashes)
  found.map(placement => {
    word = dictionary.spelling(placement.piece.entry).utf8_lossy()
    if placement.piece.is_reversed { "{word}<" } else { word }
  })
}

test "a slice is read both ways" {
  expect pieces_at("rat tar art", "STARE", Site.unbroken(1, 4)) == ["TAR", "RAT<"]
}

test "a pair of slices is read both ways" {
  site = Site { start: 0, cut: 2, resume: 5, end: 7 }
  expect pieces_at("trap part tarp", "PAXXXRT", site) == ["PART", "TRAP<"]
}

test "a palindrome is found once" {
  expect pieces_at("eve", "LEVER", Site.unbroken(1, 4)) == ["EVE"]
}

test "the answer isn't its own piece, but its reversal can be" {
  expect pieces_at("level", "LEVEL", Site.unbroken(0, 5)).is_empty()
  expect pieces_at("lever revel", "LEVER", Site.unbroken(0, 5)) == ["REVEL<"]
}

test "a word with the right hash and the wrong letters isn't a piece" {
  (word, other) = colliding_words()
  site = Site { start: 0, cut: 9, resume: 10, end: word.size + 1 }
  answer = "{word[..9]}X{word[9..]}"
  expect pieces_at(other, answer, site).is_empty()
  expect pieces_at("{other} {word}", answer, site) == [word]
}
