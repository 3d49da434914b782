// The lines that are passed over without a warning, in the lists and on standard input.

// What follows a carriage return may be the rest of an old Mac file, so a comment can't hide it.
pub fn is_blank_or_comment(line: [u8]) -> Bool {
  text = line.trim_start()
  text.is_empty() or (text[0] == '#' and is_white_space(text[text.find_or_end('\r')..]))
}

fn is_white_space(bytes: [u8]) -> Bool {
  bytes.utf8() is some(text) and text.chars.all(char => char.is_space())
}
