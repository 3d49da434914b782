import unicode

pub fn grid_letters(text: [u8]) -> List<u8>? {
  var letters = List<u8>()
  if append_grid_letters(edit letters, text) { letters } else { none }
}

fn in_grid(text: Str) -> Text? { (try grid_letters(text)).utf8_lossy() }

test "case, spaces and punctuation don't count" {
  expect in_grid("Jack-o'-lantern") == "JACKOLANTERN"
  expect in_grid("Who’s who?") == "WHOSWHO"
  expect in_grid("e.g.") == "EG"
}

test "accents are dropped and ligatures are spelled out" {
  expect in_grid("café") == "CAFE" and in_grid("cafe\u{301}") == "CAFE"
  expect in_grid("Straße") == "STRASSE"
  expect in_grid("STRAẞE") == "STRASSE"
  expect in_grid("hors d’œuvre") == "HORSDOEUVRE"
  expect in_grid("smørrebrød") == "SMORREBROD"
}

test "case never matters, for any character" {
  var differing = ""
  for code in 0..=0x10_ffff {
    char = Char.of(u32(code)) else continue
    for other in [unicode.lower_char(char), unicode.upper_char(char)] {
      if other != char and in_grid("a{char}") != in_grid("a{other}") { differing.push_char(char) }
    }
  }

  expect differing == ""
}

fn chars_in(category: Str) -> List<Char> {
  bounds = unicode.category_ranges(category) else panic("it's a category")
  var chars = List<Char>()
  for range in bounds.chunks(2) {
    for code in range[0]..=range[1] { chars.push(Char.of(u32(code)) else panic("it's assigned")) }
  }

  chars
}

// These are accents that stand alone. All but the first line's are Greek.
const ignored_symbols = "¨¯´¸˘˙˚˛˜\u{02dd}\u{ffe3}"
  + "\u{384}\u{385}\u{1fbd}\u{1fbf}\u{1fc0}\u{1fc1}\u{1fcd}\u{1fce}\u{1fcf}"
  + "\u{1fdd}\u{1fde}\u{1fdf}\u{1fed}\u{1fee}\u{1ffd}\u{1ffe}"

test "no symbol becomes letters, and only accents that stand alone are ignored" {
  (before, after) = each(("", ""), ("a", "b"), ("é ", "\u{301}ﬁ"), ("it´", ""))
  for symbol in chars_in("S") {
    expected = if ignored_symbols.contains("{symbol}") { in_grid(before + after) } else { none }
    expect (symbol, in_grid("{before}{symbol}{after}")) == (symbol, expected)
  }
}

test "every letter or numeral that's a form of A to Z keeps its spelling" {
  for char in chars_in("L") + chars_in("N") {
    spelling = unicode.nfkd("{char}").upper_ascii()
    if spelling.bytes.all(byte => byte.is_letter()) { expect in_grid("{char}") == spelling }
  }
}

test "what a grid can't hold is refused whole" {
  text = each("", " - ", "4x4", "R&B", "cat\t50", "слово", "Đak", "Ħal", "Þorn", "eÐ")
  var letters = copy "KEPT".bytes
  expect not append_grid_letters(edit letters, text)
  expect letters == "KEPT".bytes
}

test "a byte that isn't UTF-8 is refused" { expect grid_letters(['c', 'a', 'f', 0xe9]) is none }

test "only capitals come out" (text: Text) {
  if grid_letters(text) is some(letters) {
    expect not letters.is_empty() and letters.all(letter => letter is 'A'..='Z')
  }
}
