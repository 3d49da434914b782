import ./fixtures { colliding_words, dictionary_of, id_of }

fn word_for(number: Int) -> Text { number.to_radix(2).replace("0", "A").replace("1", "B") }

test "a dictionary has the words that were listed, and no others" (numbers: List<u8>) {
  words = numbers.map(number => word_for(number))
  dictionary = dictionary_of(words.join(" "))
  for number in 0..256 {
    word = word_for(number)
    expect id_of(dictionary, word).map(id => Int(dictionary.position(id))) == words.find(word)
  }

  expect dictionary.longest_entry() == (words.map(word => word.size).max() else 0)
}

test "repeats become one entry, with the best score and every meaning" {
  var listing = Listing.new()
  expect listing.add("on", 20) and listing.add("ON", 70, "leg") and listing.add("no", 10)
  expect listing.add("On", 30, "about") and listing.add("o.n.", 30, "leg")
  dictionary = Dictionary.new(listing)
  (some(on), some(no)) = (id_of(dictionary, "ON"), id_of(dictionary, "NO")) else panic("not found")
  expect dictionary.position(on) == 0 and dictionary.score(on) == 70
  expect dictionary.note(on) == " [leg, about]"
  expect dictionary.position(no) == 2 and dictionary.note(no).is_empty()
}

test "words with equal hashes are told apart" {
  (word, other) = colliding_words()
  expect Hashes.of(word) == Hashes.of(other)
  expect id_of(dictionary_of(word), other) is none
  expect id_of(dictionary_of("{word} {other}"), other)?.number == 1
}
