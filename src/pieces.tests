import ./fixtures { colliding_words, dictionary_of }
import ./hashing { PrefixHashes }
import ./listing { Listing }
import ./lists { ListKind, read_part }
import ./sieve { Sieve }

// Returns each piece's word, with < after it if it's reversed.
fn pieces_at(words: Str, answer: Str, site: Site) -> List<Text> {
  dictionary = dictionary_of(words)
  prefixes = PrefixHashes.new(answer)
  hashes = prefixes.slice(site.start, site.cut).followed_by(prefixes.slice(site.resume, site.end))
  var found = List<Placement>()
  probe(edit found, dictionary, answer, site, hashes)
  found.map(placement => {
    word = dictionary.spelling(placement.piece.entry).utf8_lossy()
    if placement.piece.is_reversed { "{word}<" } else { word }
  })
}

test "a slice is read both ways" {
  expect pieces_at("rat tar art", "STARE", Site.unbroken(1, 4)) == ["TAR", "RAT<"]
}

test "a pair of slices is read both ways" {
  site = Site { start: 0, cut: 2, resume: 5, end: 7 }
  expect pieces_at("trap part tarp", "PAXXXRT", site) == ["PART", "TRAP<"]
}

test "a palindrome is found once" {
  expect pieces_at("eve", "LEVER", Site.unbroken(1, 4)) == ["EVE"]
}

test "the answer isn't its own piece, but its reversal can be" {
  expect pieces_at("level", "LEVEL", Site.unbroken(0, 5)).is_empty()
  expect pieces_at("lever revel", "LEVER", Site.unbroken(0, 5)) == ["REVEL<"]
}

test "a word with the right hash and the wrong letters isn't a piece" {
  (word, other) = colliding_words()
  site = Site { start: 0, cut: 9, resume: 10, end: word.size + 1 }
  answer = "{word[..9]}X{word[9..]}"
  expect pieces_at(other, answer, site).is_empty()
  expect pieces_at("{other} {word}", answer, site) == [word]
}

// Returns the shortened pieces for the answer's first `size` letters. Spaces separate lines.
fn shortened_at(words: Str, answer: Str, size: Size, abbreviations: Str = "") -> List<Text> {
  var listing = Listing.new()
  for (kind, lines) in [(ListKind.words, words), (ListKind.abbreviations, abbreviations)] {
    text = concat([lines.replace(" ", "\n"), "\n"])
    listing.append(read_part(Sieve.up_to(Int.max_value()), kind, text, 0).listing, 0)
  }

  dictionary = Dictionary.new(listing, shortens: true)
  (site, hashes) = (Site.unbroken(0, size), Hashes.of(answer[..size]))
  var found = List<Placement>()
  probe(edit found, dictionary, answer, site, hashes, may_shorten: true)
  found.filter_map(placement => {
    word = dictionary.spelling(placement.piece.entry).utf8_lossy()
    label = (try placement.piece.shortening).name
    if placement.piece.is_reversed { "{word} {label}<" } else { "{word} {label}" }
  })
}

test "the one shortened piece has the best score, then isn't reversed, then is earliest" {
  expect shortened_at("date;40 seta;71 late;70", "ATEX", 3) == ["SETA headless<"]
  expect shortened_at("date;40 seta;70 late;70 gate;70", "ATEX", 3) == ["LATE headless"]
  expect shortened_at("tom too", "TON", 2) == ["TOM endless"]
  expect shortened_at("tom;10 too tom;60", "TON", 2) == ["TOM endless"]
}

test "of one word's shortenings, headless wins and then endless" {
  expect shortened_at("aaa", "AAX", 2) == ["AAA headless"]
  expect shortened_at("too", "TON", 2) == ["TOO endless"]
  expect shortened_at("ass", "ASH", 2) == ["ASS heartless"]
  expect shortened_at("sees", "SEEN", 3) == ["SEES headless<"]
}

test "a shortened piece has to score higher than each whole one" {
  expect shortened_at(each("part;60", "trap;60", "part;10 trap;60") + " party;60", "PARTS", 4)
    .is_empty()
  expect shortened_at("party;60", "PARTS", 4, "PART=role;60").is_empty()
  expect shortened_at("part;59 trap;59 party;60", "PARTS", 4) == ["PARTY endless"]
}

test "the answer is neither shortened nor a rival" {
  expect shortened_at("planet;90 planet;90", "PLANET", 5).is_empty()
  expect shortened_at("planet;90 planet;90 planed;10", "PLANET", 5) == ["PLANED endless"]
  expect shortened_at("rank;90 crank;10", "RANK", 4) == ["CRANK headless"]
  expect shortened_at("knar;10 crank;10", "RANK", 4).is_empty()
}

test "an abbreviation is only shortened if it's a word too, and then its score counts" {
  expect shortened_at("", "RAT", 2, "RAF=airmen;90").is_empty()
  expect shortened_at("ram;20 raf;10", "RAT", 2, "RAN=navy;99 RAF=airmen;90") == ["RAF endless"]
}

test "a shortened word with the right hash and the wrong letters isn't a piece" {
  (word, other) = colliding_words()
  expect shortened_at("X{other}", word, word.size).is_empty()
  expect shortened_at("X{other} X{word}", word, word.size) == ["X{word} headless"]
}
