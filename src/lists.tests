import random
import unicode
import ./answers { Answers }
import ./dictionary { Dictionary, EntryId }
import ./given { Given }

const keeps_all = Sieve.up_to(Int.max_value())

// Returns the spelling, score and meanings of the line's entry, or none if it's skipped.
fn entry_of(kind: ListKind, line: [u8]) -> (Text, Int, Text)? {
  var listing = Listing.new()
  if not add_line(edit listing, keeps_all, kind, line) { return none }

  dictionary = Dictionary.new(listing)
  id = EntryId { size: dictionary.longest_entry(), number: 0 }
  (dictionary.spelling(id).utf8_lossy(), dictionary.score(id), dictionary.note(id))
}

test "a word may have a score" {
  expect entry_of(:words, "cat") == ("CAT", 50, "")
  expect entry_of(:words, "\tice cream ; 100 ") == ("ICECREAM", 100, "")
  expect entry_of(:words, "etui;0") == ("ETUI", 0, "")
}

test "an abbreviation has a meaning" {
  expect entry_of(:abbreviations, "AB=sailor") == ("AB", 50, " [sailor]")
  expect entry_of(:abbreviations, "e.g. = for example;80") == ("EG", 80, " [for example]")
  expect entry_of(:abbreviations, each("AB", "AB= ", "AB=;50")) fails :no_meaning
  expect entry_of(:abbreviations, "AB=\u{1b}[2J") fails :bad_meaning
  expect entry_of(:abbreviations, ['A', '=', 0xff]) fails :bad_meaning
}

// The last three are the vertical, small and full-width commas, which are ignored as a plain one
// is.
fn any_comma() -> Str { each(",", "\u{fe10}", "\u{fe50}", "\u{ff0c}") }

fn problem_of(line: Str) -> Str? {
  _ = entry_of(:abbreviations, line) catch problem { return problem.message }
  none
}

test "a comma is refused anywhere before the first =, and is kept anywhere in a meaning" {
  (comma, letters) = (any_comma(), each("", "NS", " n.s. ", "4x4", "N;80 S;70"))
  for at in 0..=letters.size {
    for rest in ["pole", "pole;80", "a=b", "", "pole;x"] {
      expect problem_of("{letters[..at]}{comma}{letters[at..]}={rest}") is some(message)
        and message.contains("its own line")
    }
  }

  for at in 0..=3 {
    meaning = "a=b"[..at] + comma + "a=b"[at..]
    expect entry_of(:abbreviations, "N={meaning};80") == ("N", 80, " [{meaning}]")
  }

  expect entry_of(:abbreviations, "N{comma} S") fails :no_meaning
  expect entry_of(:words, "oh{comma} no") == ("OHNO", 50, "")
}

test "an abbreviation's bad score is reported ahead of a missing or bad meaning" {
  expect entry_of(
    :abbreviations,
    each("AB;x", "AB=;x", "AB=\u{1b};x", "AB;80=sailor"),
  ) fails :bad_score
}

test "a score outside the scale is refused" {
  score = each("", "101", "256", "-1", "5.5", "high", "50;50", "99999999999999999999999")
  expect entry_of(:words, "cat;{score}") fails :bad_score
}

test "a line in another format doesn't become a word" {
  expect entry_of(:words, each("cat 50", "cat,50", "cat/S", "AB=sailor", ";50")) is none
}

// An editor may show a carriage return as the end of a line. This is true if the setter would then
// see nothing, or just one comment.
fn looks_empty(line: Str) -> Bool {
  shown = line.trim_start().split('\r').list()
  (shown[0].is_empty() or shown[0].starts_with("#"))
    and shown[1..].all(later => unicode.trim(later).is_empty())
}

fn is_dropped_silently(kind: ListKind, line: Str) -> Bool {
  part = read_part(keeps_all, kind, concat([line, "\n"]), 0)
  part.listing.count == 0 and part.skipped_count == 0 and part.problem is none
}

fn is_dropped_from_answers(text: Str) -> Bool {
  var given = Given.new()
  given.add_lines(text) catch _ { return false }
  Answers.new(given, 1).batch_count() == 0
}

test "just the lines that look empty are dropped without a word, from lists and answers" {
  var lines: List<Text> = [""]
  for _ in 0..5 {
    lines = lines.flat_map(line => ["#", "\r", " ", "\t", "\u{a0}", "a"].map(more => line + more))
    for line in lines {
      expected = (line, looks_empty(line))
      for kind in ListKind.all { expect (line, is_dropped_silently(kind, line)) == expected }
      for ending in ["", "\n"] {
        expect (line, is_dropped_from_answers(line + ending)) == expected
      }
    }
  }
}

test "no line causes a panic" (kind: ListKind, line: List<u8>) {
  _ = entry_of(kind, line) catch _ { none }
}

// Returns each entry's position, spelling and score, shelf by shelf.
fn Part.entries(self) -> List<(u32, Text, Score)> {
  @listing.into_shelves().flat_map(shelf => List.filled_by(shelf.count, number => {
    (
      shelf.position(u32(number)),
      shelf.spelling(u32(number)).utf8_lossy(),
      shelf.score(u32(number)),
    )
  }))
}

fn Part.counts(self) -> (Int, Int, Int?, BadLine?) {
  (@line_count, @skipped_count, @first_skipped, @problem)
}

fn random_line(edit rng: random.Rng) -> Text {
  var line = ""
  for _ in 0..rng.below(if rng.below(8) == 0 { 80 } else { 12 }) {
    characters = if rng.below(40) == 0 { "é\t\r#&1@[`\{/" } else { "abzAZabzAZ -'\".,!?" }
    line.push_char(rng.choice(characters.char_list()) else panic("there are some"))
  }

  scores = ["", ";{rng.below(101)}", ";{rng.below(11)}", ";100", ";007", "; 5 "]
  line + scores[rng.below(scores.size)] + if rng.below(4) == 0 { "\r" } else { "" }
}

test "plain lines are read as any other line would be" (seed: u32) {
  var rng = random.new(seed), lines = List.filled_by(rng.below(100), _ => random_line(edit rng))
  if seed % 2 == 0 { lines.push("cat;{rng.below(1200)}") }

  var expected = Part.new()
  for line in lines { expected.add(keeps_all, :words, line) }
  found = read_part(keeps_all, :words, concat([lines.map(line => line + "\n").join("")]), 0)
  expect found.entries() == expected.entries()
  expect found.counts() == expected.counts()
}

test "a sieve drops no line that's an answer, and moves no entry" (seed: u32) {
  var rng = random.new(seed)
  text = concat([List.filled_by(150, _ => random_line(edit rng) + "\n").join("")])
  entries = read_part(keeps_all, :words, text, 0).entries()
  wanted = rng.sample(entries.filter(entry => entry.1.size <= 20), 5)
  sieve = Sieve.for_answers(wanted.map(entry => entry.1.bytes))
  kept = read_part(sieve, :words, text, 0).entries()
  expect wanted.all(entry => kept.has(entry)) and kept.all(entry => entries.has(entry))
}
