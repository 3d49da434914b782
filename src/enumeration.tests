fn cut(answer: Str) -> (Text, Text?) {
  (words, enumeration) = cut_enumeration(answer)
  (words.utf8_lossy(), enumeration?.text)
}

fn enumeration_of(text: Str) -> Enumeration {
  cut_enumeration(text).1 else panic("it's an enumeration")
}

test "an enumeration is cut from the end of an answer, and loses its spaces" {
  expect cut("patient (7)") == ("patient ", "7")
  expect cut("noway(2,3)") == ("noway", "2,3")
  expect cut("well-to-do ( 4 - 2-2 )") == ("well-to-do ", "4-2-2")
  expect cut("a (10,  205-4)") == ("a ", "10,205-4")
}

fn expect_uncut(endings: [Str]) {
  for ending in endings { expect cut("a {ending}") == ("a {ending}", none) }
}

test "malformed brackets aren't an enumeration" {
  expect_uncut(["", "()", "( )", "(7,)", "(,7)", "(-7)", "(7-)", "(2,,3)", "(2,-3)", "(2, ,3)"])
  expect_uncut(["(0)", "(0,7)", "(07)", "(2,03)", "(+7)", "(1 0)", "(٧)", "(x)", "(2 words)"])
  expect_uncut(["(2 3)", "(2.3)", "(2;3)", "(2–3)", "(2,\t3)"])
  expect_uncut(["(7", "7)", "(7))", "(7).", "(7) b", "[7]", "（7）"])
}

test "a total is exact, however large" {
  expect enumeration_of("(3,4-4)").total().decimal() == "11"
  expect enumeration_of("({"9".repeat(6000)},1)").total().decimal() == "1" + "0".repeat(6000)

  // Each of these is 7 more than 2^64.
  wrapping = each("(18446744073709551623)", "(9223372036854775807,9223372036854775807,9)")
  expect not enumeration_of(wrapping).adds_up_to(7)
}

test "any numbers are read back, and add up to just their sum" (
  first: u16,
  others: List<(Bool, Bool, u16)>,
) {
  var spaced = "{Int(first) + 1}", text = "{Int(first) + 1}", total = Int(first) + 1
  for (is_hyphen, has_spaces, number) in others {
    (separator, gap) = (if is_hyphen { "-" } else { "," }, if has_spaces { " " } else { "" })
    spaced.add("{gap}{separator}{gap}{Int(number) + 1}")
    text.add("{separator}{Int(number) + 1}")
    total += Int(number) + 1
  }

  enumeration = enumeration_of("({spaced})")
  expect enumeration.text == text
  expect enumeration.adds_up_to(total)
  expect not enumeration.adds_up_to(total - 1) and not enumeration.adds_up_to(total + 1)
}
