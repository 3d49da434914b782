import ./fixtures { dictionary_of, lines_for }
import ./listing { Listing }

fn best_line(words: Str, answer: Str) -> Text {
  var listing = Listing.new()
  for word in words.words() { _ = listing.add(word, 50) }
  for meaning in ["south", "small"] { _ = listing.add("s", 50, meaning) }
  lines_for(Dictionary.new(listing), answer, 1)[0]
}

test "a recipe has brackets only where it could be misread" {
  expect best_line("pant tie", "PATIENT") == "  PA(TIE)NT  PANT around TIE"
  expect best_line("pant tie", "PATIENTS") == "  PA(TIE)NT+S  (PANT around TIE) + S [south, small]"
  expect best_line("pant it e", "PATIENT") == "  PA(TI+E)NT  PANT around (IT reversed + E)"
  expect best_line("pant it e", "PIETANT") == "  P(I(E)T)ANT  PANT around (IT around E)"
}

test "text that's longer than a block is copied whole" {
  size = each(15, 16, 17, 60, 61, 62, 130)
  (word, meaning) = ("A".repeat(size), "m".repeat(size))
  var listing = Listing.new()
  expect listing.add(word, 50, meaning) and listing.add("b", 50)
  expect lines_for(Dictionary.new(listing), "{word}B", 1) == ["  {word}+B  {word} [{meaning}] + B"]
}

test "more brackets than fit in a block can end together" {
  answer = "A".repeat(40) + "C" + "B".repeat(40)
  expect lines_for(dictionary_of("ab c"), answer, 1)[0].ends_with("AB around C" + ")".repeat(39))
}
