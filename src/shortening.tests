fn shortened(word: Str, shortening: Shortening) -> Text? {
  if not shortening.suits(word) { return none }

  List.filled_by(word.size - 1, index => shortening.letter(word, index)).utf8_lossy()
}

test "a word loses its first, last or middle letter" {
  expect shortened("CRANK", :headless) == "RANK"
  expect shortened("PLANT", :endless) == "PLAN"
  expect shortened("MEANT", :heartless) == "MENT"
  expect Shortening.all.map(shortening => shortened("SAT", shortening)) == ["AT", "SA", "ST"]
}

test "a last S stays, and an even word has no middle" {
  expect shortened("PLANS", :endless) is none
  expect shortened("PLAN", :heartless) is none
}

test "a word of under three letters stays whole" {
  expect shortened(each("A", "TO"), each(Shortening.all)) is none
}
