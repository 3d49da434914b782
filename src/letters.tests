import unicode

fn in_grid(text: Str) -> Text? { (try grid_letters(text)).utf8_lossy() }

test "case, spaces and punctuation don't count" {
  expect in_grid("Jack-o'-lantern") == "JACKOLANTERN"
  expect in_grid("Who’s who?") == "WHOSWHO"
  expect in_grid("e.g.") == "EG"
}

test "accents are dropped and ligatures are spelled out" {
  expect in_grid("café") == "CAFE" and in_grid("cafe\u{301}") == "CAFE"
  expect in_grid("Straße") == "STRASSE"
  expect in_grid("STRAẞE") == "STRASSE"
  expect in_grid("hors d’œuvre") == "HORSDOEUVRE"
  expect in_grid("smørrebrød") == "SMORREBROD"
}

test "case never matters, for any character" {
  var differing = ""
  for code in 0..=0x10_ffff {
    char = Char.of(u32(code)) else continue
    for other in [unicode.lower_char(char), unicode.upper_char(char)] {
      if other != char and in_grid("a{char}") != in_grid("a{other}") { differing.push_char(char) }
    }
  }

  expect differing == ""
}

test "what a grid can't hold is refused whole" {
  text = each("", " - ", "4x4", "R&B", "cat\t50", "слово", "Đak", "Ħal", "Þorn", "eÐ")
  var letters = copy "KEPT".bytes
  expect not append_grid_letters(edit letters, text)
  expect letters == "KEPT".bytes
}

test "a byte that isn't UTF-8 is refused" { expect grid_letters(['c', 'a', 'f', 0xe9]) is none }

test "only capitals come out" (text: Text) {
  if grid_letters(text) is some(letters) {
    expect not letters.is_empty() and letters.all(letter => letter is 'A'..='Z')
  }
}
