// Reads the lines of the setter's lists: WORD;SCORE for words, and LETTERS=MEANING;SCORE for
// abbreviations. The score may be left out.
import ./listing { Listing, Score }
import ./plain_lines { Spelling, find_plain_lines, padding, plain_score, run_size }

const default_score: Score = 50

pub type ListKind = words | abbreviations

// A problem with a list or an answer, in the words that the setter sees.
pub type BadInput { pub message: Text }

pub table BadLine | message: Str {
  bad_score       | "the score has to be a whole number from 0 to 100"
  no_meaning      | "expected an abbreviation and its meaning, such as AB=sailor"
  bad_meaning     | "the meaning has to be printable UTF-8 text"
}

// What some lines of a list held. Lines are counted from 1, up to the first that has a problem.
pub type Part {
  pub readonly listing: Listing = Listing.new(),
  pub readonly line_count: Int = 0,
  pub readonly skipped_count: Int = 0,
  pub readonly first_skipped: Int? = none,
  pub readonly problem: BadLine? = none,
}

pub fn Part.new() -> Part { Part {} }

// Reads the lines from `start` on, each of which ends with a line feed.
pub fn read_part(kind: ListKind, take text: List<u8>, start: Size) -> Part {
  end = text.size
  text.grow_by(padding, 0)
  var part = Part {}, at = start, starts = [Size(0); run_size + 64]
  while at < end and part.problem is none {
    count = if kind is :words { find_plain_lines(edit starts, text, at) } else { 0 }
    if count > 0 {
      part.add_plain(text, starts[..count])
      at = starts[count]
      continue
    }

    line = text[at..].cut('\n').0
    part.add(kind, line)
    at += line.size + 1
  }

  part
}

simd fn Part.add_plain(edit self, text: [u8], starts: [Size]) {
  for start in starts {
    line = text[start..]
    if Spelling.of(line) is some(spelling) {
      score = plain_score(line[spelling.length..], default_score)
      @listing.add_with(spelling.size(), score, (edit room) => spelling.put(edit room, line))
      @line_count += 1
    } else {
      @add(:words, line.cut('\n').0)
    }
  }
}

fn Part.add(edit self, kind: ListKind, line: [u8]) {
  @line_count += 1
  if is_blank_or_comment(line) { return }

  was_added = add_line(edit @listing, kind, line) catch problem {
    @problem = problem
    return
  }

  if not was_added {
    @skipped_count += 1
    @first_skipped = @first_skipped else @line_count
  }
}

pub fn is_blank_or_comment(line: [u8]) -> Bool {
  text = line.trim_start()
  text.is_empty() or text[0] == '#'
}

// Returns false, and adds nothing, if the line is well formed but a grid can't hold its entry.
fn add_line(edit listing: Listing, kind: ListKind, line: [u8]) -> Bool {
  (entry, score_text) = line.cut(';')
  score = if score_text is some(text) { parse_score(text) } else { default_score }
  match kind {
    :words => listing.add(entry.trim(), score)
    :abbreviations => {
      (letters, some(meaning)) = entry.cut('=') else fail BadLine.no_meaning
      listing.add(letters.trim(), score, parse_meaning(meaning))
    }
  }
}

fn parse_score(text: [u8]) -> Score {
  number = text.trim().parse_digits(10) else fail BadLine.bad_score
  Score.of(number) else fail BadLine.bad_score
}

fn parse_meaning(text: [u8]) -> Str {
  meaning = text.trim().utf8() else fail BadLine.bad_meaning
  if meaning.is_empty() { fail BadLine.no_meaning }
  if meaning.chars.any(char => char.is_unsafe_to_print()) { fail BadLine.bad_meaning }

  meaning
}
