import random
import ./fixtures { dictionary_of, random_word, scored_dictionary }
import ./listing { Score }
import ./plain

fn recipes(dictionary: Dictionary, answer: Str, count: Int = Int.max_value()) -> List<Text> {
  best_constructions(dictionary, answer, Limits { count }).map(found => found.recipe(dictionary))
}

test "words are joined, reversed and nested, with fewer pieces first" {
  expect recipes(dictionary_of("patient pant tie it e tap i net n t"), "PATIENT", 4) == [
    "PANT around TIE",
    "PANT around (IT reversed + E)",
    "TAP reversed around (TIE + N)",
    "TAP reversed around (NET reversed around I)",
  ]
}

test "higher scores come first, and then earlier entries" {
  dictionary = scored_dictionary([
    ("now", 50),
    ("here", 50),
    ("no", 50),
    ("where", 50),
    ("nowh", 11),
    ("ere", 90),
  ])
  expect recipes(dictionary, "NOWHERE") == ["NOWH + ERE", "NOW + HERE", "NO + WHERE"]
}

test "a reversal loses a tie in score, but wins on a higher one" {
  expect recipes(dictionary_of("no on set"), "ONSET") == ["ON + SET", "NO reversed + SET"]
  expect recipes(scored_dictionary([("no", 51), ("on", 50), ("set", 50)]), "ONSET")
    == ["NO reversed + SET", "ON + SET"]
}

test "the answer is never its own piece" {
  expect recipes(dictionary_of("stressed desserts"), "STRESSED") == ["DESSERTS reversed"]
  expect recipes(dictionary_of("level"), "LEVEL").is_empty()
  expect recipes(dictionary_of("a"), "A").is_empty()
}

test "a word that fits at two cuts is listed once" {
  expect recipes(dictionary_of("bana an"), "BANANA")
    == ["BANA around AN", "BANA around AN reversed", "BANA + AN reversed"]
}

// C(AA(B)A)AD and CA(A(B)AA)D have different letters in the outer gap.
test "a breakdown is listed once even if two cuts move together" {
  expect recipes(dictionary_of("cad aaa b"), "CAABAAD") == ["CAD around (AAA around B)"]
}

test "an answer with astronomically many constructions is quick" {
  found = recipes(dictionary_of("aaaa"), "A".repeat(100), 500)
  expect Set.of(found).size == 500
}

fn with_shortening(words: Str) -> Dictionary {
  scored_dictionary(words.words().map(word => ("{word}", Score(50))), shortens: true)
}

test "one piece may be shortened, wherever it is, but not two" {
  expect recipes(with_shortening("pant tier"), "PATIENT") == ["PANT around TIER endless"]
  expect recipes(with_shortening("pants tie spant"), "PATIENT") == ["SPANT headless around TIE"]
  expect recipes(with_shortening("pant tie spot"), "PATIENTPOT")
    == ["(PANT around TIE) + SPOT headless"]
  expect recipes(with_shortening("pant tier spot"), "PATIENTPOT").is_empty()
  expect recipes(with_shortening("spant tier"), "PATIENT").is_empty()
}

test "a shortening loses a tie in score, even to reversals" {
  expect recipes(with_shortening("snow here on erehw"), "NOWHERE")
    == ["ON reversed + EREHW reversed", "SNOW headless + HERE"]
}

test "a long answer may lose a letter at any of many places" {
  found = recipes(with_shortening("aaaa"), "A".repeat(99), 500)
  expect Set.of(found).size == 500 and found.all(recipe => recipe.count("headless") == 1)
}

// Returns how many breakdowns there are.
fn expect_as_plain(entries: [(Text, Int)], answer: Str, shorten: Bool) -> Int {
  dictionary = scored_dictionary(entries.map(((word, score)) => (word, Score(score))), shorten)
  expected = plain.all_breakdowns(
    entries.map(((word, score)) => plain.Entry { word, score }),
    answer,
    shorten,
  )
  found = recipes(dictionary, answer)
  expect found.sorted() == expected.keys().sorted()
  expect found.map(recipe => expected.get(recipe) else panic("it was just compared")).is_sorted()
  expect recipes(dictionary, answer, 3) == found.first_items(3)

  limited = best_constructions(dictionary, answer, Limits { count: found.size, max_pieces: 3 })
  expect limited.size == expected.count((_, rank) => rank.0 <= 3)
  found.size
}

// Few letters and few scores make repeats, palindromes and ties common.
test "the search lists what the plain version finds, in order of rank" {
  (alphabet, shorten) = (each("AB", "ABC", "ABCD", "AS", "ABS"), each(false, true))
  var rng = random.new(each(1, 2, 3)), compared = 0
  for _ in 0..100 {
    var entries = List<(Text, Int)>()
    for _ in 0..rng.below(5 * alphabet.size) {
      entries.push((random_word(edit rng, alphabet, 4), 50 * rng.below(3)))
    }

    compared += expect_as_plain(entries, random_word(edit rng, alphabet, 8), shorten)
  }

  expect compared > 100
}
