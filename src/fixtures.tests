// Words and dictionaries for the tests.
import random
import ./dictionary { Dictionary, EntryId }
import ./hashing { Hashes }
import ./listing { Listing, Score }

pub fn scored_dictionary(entries: [(Text, Score)], shortens: Bool = false) -> Dictionary {
  var listing = Listing.new()
  for (word, score) in entries {
    if not listing.add(word, score) { panic("a test's word should fit a grid") }
  }

  Dictionary.new(listing, shortens)
}

// The words are separated by spaces, and all have one score.
pub fn dictionary_of(words: Str) -> Dictionary {
  scored_dictionary(words.words().map(word => ("{word}", Score(50))))
}

pub fn id_of(dictionary: Dictionary, word: Str) -> EntryId? {
  dictionary.find(word.size, Hashes.of(word).key(), letters => letters == word.bytes)
}

// Returns a Thue-Morse word and its complement, which collide in any polynomial hash modulo 2^32.
pub fn colliding_words() -> (Text, Text) {
  var word = "A", complement = "B"
  for _ in 0..10 { (word, complement) = (word + complement, complement + word) }
  (word, complement)
}

pub fn random_word(edit rng: random.Rng, alphabet: [u8], longest: Int) -> Text {
  var word = ""
  for _ in 0..rng.between(1, longest) { word.push(alphabet[rng.below(alphabet.size)]) }
  word
}

// Few scores make ties common.
pub fn random_dictionary(
  edit rng: random.Rng,
  alphabet: [u8],
  count: Int,
  longest: Int,
) -> Dictionary {
  scored_dictionary(
    List.filled_by(count, _ => (random_word(edit rng, alphabet, longest), Score(50 * rng.below(3))))
  )
}
