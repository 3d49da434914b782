// Turns a word or a phrase into the capitals that a grid would hold.
import unicode

// Spaces and punctuation don't take a square.
const ignored = ascii_set(" -'\".,!?")

// Returns false, and adds nothing, if the text has no letters, or has something that isn't written
// with A to Z.
pub fn append_grid_letters(edit letters: List<u8>, text: [u8]) -> Bool {
  if append_ascii(edit letters, text) { return true }

  written = text.utf8_lossy()
  not written.chars.any(is_lettered_symbol) and append_ascii(edit letters, simplified(written))
}

// Simplifying would turn ™ into TM. A symbol that gives no letters, such as ´, may be ignored.
fn is_lettered_symbol(char: Char) -> Bool {
  char > '\u{7f}'
    and unicode.category(char) is :math_symbol | :currency_symbol | :modifier_symbol | :other_symbol
    and simplified("{char}").bytes.any(byte => byte.is_letter())
}

// Full-width commas and the like count, since they're ignored as a plain one is.
pub fn has_comma(text: [u8]) -> Bool {
  if text.is_ascii() { text.has(',') } else { simplified(text.utf8_lossy()).has(',') }
}

// Puts a plain space for each kind that's ignored among letters, such as a no-break space.
pub fn with_plain_spaces(text: Str) -> Text {
  if text.is_ascii() { return text }

  var plain = ""
  for char in text.chars {
    plain.push_char(if char.is_space() and simplified("{char}") == " " { ' ' } else { char })
  }

  plain
}

fn append_ascii(edit letters: List<u8>, text: [u8]) -> Bool {
  start = letters.size
  for byte in text {
    if byte.is_letter() {
      letters.push(byte.upper_ascii())
    } else if not ignored.has(byte) {
      letters.truncate(start)
      return false
    }
  }

  letters.size > start
}

// Drops accents, and spells out ligatures and typographer's punctuation in ASCII.
fn simplified(text: Str) -> Text {
  var simple = ""
  for char in unicode.upper(unicode.nfkd(text)).chars {
    if ascii_spelling(char) is some(spelling) {
      simple.add(spelling)
    } else {
      simple.push_char(char)
    }
  }

  simple
}

table ascii_spelling(char: Char) -> Str? {
  '\u{300}'..='\u{36f}'    => ""  // These are the combining accents.
  '\u{2010}'..='\u{2015}'  => "-"
  '‘' or '’' or '“' or '”' => "'"
  'Æ'                      => "AE"
  'Œ'                      => "OE"
  'ẞ'                      => "SS"
  'Ø'                      => "O"
  'Ł'                      => "L"
  else                     => none
}
