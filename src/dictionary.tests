import ./fixtures { colliding_words, dictionary_of }

fn Dictionary.id_of(self, word: Str) -> EntryId? {
  @find(hash_of(word), letters => letters == word.bytes)
}

fn word_for(number: Int) -> Text { number.to_radix(2).replace("0", "A").replace("1", "B") }

test "it has the words that were listed, and no others" (numbers: List<u8>) {
  words = numbers.map(number => word_for(number))
  dictionary = dictionary_of(words.join(" "))
  for number in 0..256 {
    word = word_for(number)
    expect dictionary.id_of(word).map(id => Int(id)) == words.find(word)
  }

  expect dictionary.longest_entry == (words.map(word => word.size).max() else 0)
}

test "repeats become one entry, with the best score and every meaning" {
  var listing = Listing.new()
  expect listing.add("on", 20) and listing.add("ON", 70, "leg") and listing.add("no", 10)
  expect listing.add("On", 30, "about") and listing.add("o.n.", 30, "leg")
  dictionary = Dictionary.new(listing)
  expect dictionary.id_of("ON") == 0 and dictionary.score(0) == 70
  expect dictionary.meanings_of(0) == ["leg", "about"]
  expect dictionary.id_of("NO") == 2 and dictionary.meanings_of(2).is_empty()
}

test "words with equal hashes are told apart" {
  (word, other) = colliding_words()
  expect hash_of(word) == hash_of(other)
  expect dictionary_of(word).id_of(other) is none
  expect dictionary_of("{word} {other}").id_of(other) == 1
}
