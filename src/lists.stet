// Reads the lines of the setter's lists: WORD;SCORE for words, and LETTERS=MEANING;SCORE for
// abbreviations. The score may be left out.
import ./listing { Listing, Score }

const default_score: Score = 50

pub type ListKind = words | abbreviations

pub table BadLine | message: Str {
  bad_score       | "the score has to be a whole number from 0 to 100"
  no_meaning      | "expected an abbreviation and its meaning, such as AB=sailor"
  bad_meaning     | "the meaning has to be printable UTF-8 text"
}

pub fn is_blank_or_comment(line: [u8]) -> Bool {
  text = line.trim_start()
  text.is_empty() or text[0] == '#'
}

// Returns false, and adds nothing, if the line is well formed but a grid can't hold its entry.
pub fn add_line(edit listing: Listing, kind: ListKind, line: [u8]) -> Bool {
  (entry, score_text) = line.cut(';')
  score = if score_text is some(text) { parse_score(text) } else { default_score }
  match kind {
    :words => listing.add(entry.trim(), score)
    :abbreviations => {
      (letters, some(meaning)) = entry.cut('=') else fail BadLine.no_meaning
      listing.add(letters.trim(), score, parse_meaning(meaning))
    }
  }
}

fn parse_score(text: [u8]) -> Score {
  number = text.trim().parse_digits(10) else fail BadLine.bad_score
  Score.of(number) else fail BadLine.bad_score
}

fn parse_meaning(text: [u8]) -> Str {
  meaning = text.trim().utf8() else fail BadLine.bad_meaning
  if meaning.is_empty() { fail BadLine.no_meaning }
  if meaning.chars.any(char => char.is_unsafe_to_print()) { fail BadLine.bad_meaning }

  meaning
}
