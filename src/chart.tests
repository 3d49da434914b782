import ./fixtures { dictionary_of, scored_dictionary }

fn fewest_pieces(words: Str, answer: Str) -> Int? {
  Chart.new(dictionary_of(words), answer).best(0, answer.size, :whole)?.pieces
}

test "pieces are joined, reversed and nested" {
  expect fewest_pieces("car pet c a r carpet", "CARPET") == 2
  expect fewest_pieces("desserts", "STRESSED") == 1
  expect fewest_pieces("pant tie", "PATIENT") == 2
  expect fewest_pieces("pant et i s", "PATIENTS") == 4
}

test "some answers can't be built" {
  expect fewest_pieces("", "PATIENT") is none
  expect fewest_pieces("patient pant ti", "PATIENT") is none
}

test "fewer pieces beat more familiar ones" {
  dictionary = scored_dictionary([("a", 100), ("b", 100), ("c", 100), ("ab", 0), ("bc", 1)])
  expect Chart.new(dictionary, "ABC").best(0, 3, :whole)
    == Cost { pieces: 2, obscurity: 99, list_positions: 4 }
}

test "a piece isn't opened around letters that can't be built" {
  expect Chart.new(dictionary_of("pant"), "PATIENT").placements_from(0).is_empty()
}
