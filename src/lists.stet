// Reads the lines of the setter's lists: WORD;SCORE for words, and LETTERS=MEANING;SCORE for
// abbreviations. The score may be left out.
import ./comments { is_blank_or_comment }
import ./letters { has_comma }
import ./listing { Listing, Score }
import ./plain_lines { LineStarts, Spelling, find_plain_lines, padding, plain_score, run_size }
import ./sieve { Sieve }

const default_score: Score = 50

pub type ListKind = words | abbreviations

pub table BadLine | message: Str {
  bad_score       | "the score has to be a whole number from 0 to 100"
  no_meaning      | "expected an abbreviation and its meaning, such as AB=sailor"
  bad_meaning     | "the meaning has to be printable UTF-8 text"
  alternatives    | "there's a comma before the =, so give each abbreviation its own line"
}

// What some lines of a list held. Lines are counted from 1, up to the first that has a problem.
pub type Part {
  pub readonly listing: Listing = Listing.new(),
  pub readonly line_count: Int = 0,
  pub readonly skipped_count: Int = 0,
  pub readonly first_skipped: Int? = none,
  pub readonly problem: BadLine? = none,
}

pub fn Part.new() -> Part { Part {} }

// Reads the lines from `start` on, each of which ends with a line feed.
pub fn read_part(sieve: Sieve, kind: ListKind, take text: List<u8>, start: Size) -> Part {
  end = text.size
  text.grow_by(padding, 0)
  var part = Part {}, at = start, starts = [Size(0); run_size + 64]
  while at < end and part.problem is none {
    count = if kind is :words { find_plain_lines(edit starts, text, at) } else { 0 }
    if count > 0 {
      part.add_plain(sieve, text, starts, count)
      at = starts[count]
      continue
    }

    line = text[at..].cut('\n').0
    part.add(sieve, kind, line)
    at += line.size + 1
  }

  part
}

// Reads the first `count` lines. The starts after those have to be within the text too.
simd fn Part.add_plain(edit self, sieve: Sieve, text: [u8], starts: LineStarts, count: Size) {
  var done = 0
  for first in 0..count by 64 {
    var rest = sieve.may_keep_lines(text, starts[first..first + 64])
      & (u64.max_value() >> max(first + 64 - count, 0))
    while rest != 0 {
      number = first + rest.trailing_zeros()
      rest &= rest - 1
      @listing.pass_over(number - done)
      add_plain_line(edit @listing, sieve, text[starts[number]..])
      done = number + 1
    }
  }

  @listing.pass_over(count - done)
  @line_count += count
}

inline fn add_plain_line(edit listing: Listing, sieve: Sieve, text: [u8]) {
  spelling = Spelling.of(text) else {
    _ = add_line(edit listing, sieve, :words, text.cut('\n').0) catch _ {
      panic("it's a plain line")
    }

    return
  }

  if spelling.size() > sieve.longest { return listing.pass_over(1) }

  score = plain_score(text[spelling.length..], default_score)
  listing.add_with(spelling.size(), score, (edit room) => spelling.put(edit room, text))
}

fn Part.add(edit self, sieve: Sieve, kind: ListKind, line: [u8]) {
  @line_count += 1
  if is_blank_or_comment(line) { return }

  was_added = add_line(edit @listing, sieve, kind, line) catch problem {
    @problem = problem
    return
  }

  if not was_added {
    @skipped_count += 1
    @first_skipped = @first_skipped else @line_count
  }
}

// Returns false, and adds nothing, if the line is well formed but a grid can't hold its entry.
fn add_line(edit listing: Listing, sieve: Sieve, kind: ListKind, line: [u8]) -> Bool {
  match kind {
    :words => {
      (word, score) = cut_score(line)
      listing.add(word.trim(), score, sieve: sieve)
    }
    :abbreviations => {
      (letters, meaning, score) = parse_abbreviation(line)
      listing.add(letters.trim(), score, meaning, sieve)
    }
  }
}

// A comma before the first = is reported first, then a bad score, and then a missing or bad
// meaning.
inline fn parse_abbreviation(line: [u8]) -> ([u8], Str, Score) {
  (letters, after_equals) = line.cut('=')
  if after_equals is not none and has_comma(letters) { fail BadLine.alternatives }

  (entry, score) = cut_score(line)
  if after_equals is none { fail BadLine.no_meaning }

  // The score is all digits, so the = comes before it.
  (letters, parse_meaning(entry[letters.size + 1..]), score)
}

// Returns what comes before the line's score, and that score.
inline fn cut_score(line: [u8]) -> ([u8], Score) {
  (entry, some(text)) = line.cut(';') else return (line, default_score)
  number = text.trim().parse_digits(10) else fail BadLine.bad_score
  (entry, Score.of(number) else fail BadLine.bad_score)
}

fn parse_meaning(text: [u8]) -> Str {
  meaning = text.trim().utf8() else fail BadLine.bad_meaning
  if meaning.is_empty() { fail BadLine.no_meaning }
  if meaning.chars.any(char => char.is_unsafe_to_print()) { fail BadLine.bad_meaning }

  meaning
}
