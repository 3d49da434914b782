// The whole output, compared with the plain version's on lists and answers that are drawn at
// random.
import random
import server/scenarios { CommandResult, run_command, write_file }
import /src/fixtures { random_word }
import /src/main { sieved_comment, with_tool }
import /src/plain { Entry }

// A comment makes a list large enough to be sieved, and many answers get the four-letter table.
type Setting = few_answers | sieved | many_answers

fn list_text(entries: [Entry]) -> Text {
  lines = entries.map(entry => match entry.meaning {
    some(meaning) => "{entry.word}={meaning};{entry.score}\n"
    none => "{entry.word};{entry.score}\n"
  })

  lines.join("")
}

// The comment goes at the end of the word list.
fn expect_reports(entries: [Entry], comment: Str, options: Str, answers: [Text], reports: [Text]) {
  with_tool(() => {
    write_file("drawn", list_text(entries.filter(entry => entry.meaning is none)) + comment)
    write_file("senses", list_text(entries.filter(entry => entry.meaning is not none)))
    expect run_command("-w drawn -a senses {options}", input: answers.join("\n"))
      == CommandResult { stdout: reports.join("") }
  })
}

fn answers_of_sizes(edit rng: random.Rng, sizes: [Int]) -> List<Text> {
  letters = "ACEILNORSTUZ".bytes
  sizes.map(size => List.filled_by(size, _ => letters[rng.below(letters.size)]).utf8_lossy())
}

// Counts from 0 through the words of that size, as in AAA, AAB, ABA.
fn nth_word(number: Int, alphabet: [u8], size: Size) -> Text {
  if size == 0 { return "" }

  var word = nth_word(number / alphabet.size, alphabet, size - 1)
  word.push(alphabet[number % alphabet.size])
  word
}

// Breaks some letters into pieces at random, and adds the words that those would be.
fn add_pieces(edit words: List<Text>, edit rng: random.Rng, letters: Str) {
  if letters.is_empty() { return }

  end = rng.between(1, letters.size)
  cut = rng.between(1, end)
  resume = if rng.below(2) == 0 { cut } else { rng.between(cut, max(cut, end - 1)) }
  piece = letters[..cut] + letters[resume..end]
  words.push(if rng.below(3) == 0 { piece.bytes.reversed().utf8_lossy() } else { piece })
  add_pieces(edit words, edit rng, letters[cut..resume])
  add_pieces(edit words, edit rng, letters[end..])
}

// Returns lists that can build each answer in many ways, with abbreviations last. With over 256
// entries, rough costs lose some of a position, and that matters most when scores are level.
fn lists_for(edit rng: random.Rng, answers: [Text], scores: Int) -> List<Entry> {
  var words = copy answers
  for answer in answers {
    for _ in 0..7 { add_pieces(edit words, edit rng, answer) }
  }

  for _ in 0..600 { words.push("Q" + random_word(edit rng, "AEQZ", 9)) }
  rng.shuffle(edit words)
  entries = words.map(word => Entry {
    word,
    score: 100 - rng.below(scores),
    meaning: if word.size <= 5 and rng.below(3) == 0 { "sense {rng.below(3)}" } else { none },
  })

  entries.sorted_by(entry => entry.meaning is not none)
}

// Adds a letter at the start, the end or the middle, or somewhere that it can't be dropped from.
fn lengthened(edit rng: random.Rng, word: Str) -> Text {
  at = [0, word.size, word.size / 2, rng.between(0, word.size)][rng.below(4)]
  word[..at] + random_word(edit rng, "AES", 1) + word[at..]
}

fn random_enumeration(edit rng: random.Rng, size: Int) -> Text {
  first = rng.between(1, size)
  if first == size { return "{size}" }

  "{first}{[",", "-"][rng.below(2)]}{random_enumeration(edit rng, size - first)}"
}

// Few letters and few scores make repeats, palindromes and ties common.
test "the command prints what the plain version does, down to the order of ties" with scenarios {
  (alphabet, shorten) = (each("AB", "ABC", "ABCDE", "ABS"), each(false, true))
  var rng = random.new(each(1, 2))
  with_tool(() => {
    for (count, max_pieces) in [(1, 9), (4, 3), (10, 9), (100, 4)] {
      entries = List.filled_by(rng.below(8 * alphabet.size), _ => {
        Entry { word: random_word(edit rng, alphabet, 5), score: 50 * rng.below(3) }
      })

      answers = Set.of(List.filled_by(20, _ => random_word(edit rng, alphabet, 7))).keys()
      reports = answers.map(answer => plain.report(entries, answer, count, max_pieces, shorten))
      write_file("drawn", list_text(entries))
      expect run_command(
        "-w drawn -n {count} -p {max_pieces}{if shorten { " -s" } else { "" }}",
        input: answers.join("\n"),
      ) == CommandResult { stdout: reports.join("") }
    }
  })
}

test "answers of every size get the plain version's reports, with any scores and abbreviations"
    with scenarios {
  set_time_limit(120s)
  (setting, scores) = (each(Setting.all), each(1, 3, 101))
  (count, max_pieces) = each((1, 16), (3, 16), (10, 16), (32, 4))
  var rng = random.new(1000 * count + 3 * scores + Int(setting))
  sizes = [rng.between(3, 8), rng.between(9, 11), rng.between(12, 14), 15, 16]
  answers = answers_of_sizes(edit rng, sizes)
  entries = lists_for(edit rng, answers, scores)

  // Nothing builds these, since no entry has a B.
  others = List.filled_by(if setting is :many_answers { 2100 } else { 0 }, number => {
    nth_word(number, "JKLMNOPQRSTUVWXY", 3) + "B"
  })

  expected = answers.map(answer => plain.report(entries, answer, count, max_pieces))
    + others.map(answer => "{answer}\n  no constructions\n")
  comment = if setting is :sieved { sieved_comment[..] } else { "" }
  expect_reports(entries, comment, "-n {count} -p {max_pieces}", answers + others, expected)
}

// The list is large enough to be sieved, if words couldn't be shortened.
test "with --shorten, answers of every size get the plain version's reports" with scenarios {
  set_time_limit(120s)
  scores = each(1, 3, 101)
  (count, max_pieces) = each((1, 16), (10, 16), (40, 3), (200, 5))
  var rng = random.new(1000 * count + scores)
  sizes = [rng.between(1, 3), rng.between(4, 8), rng.between(9, 14), 16]
  answers = answers_of_sizes(edit rng, sizes)
  entries = lists_for(edit rng, answers, scores).map(entry => {
    if rng.below(2) == 0 {
      entry
    } else {
      Entry { ..entry, word: lengthened(edit rng, entry.word) }
    }
  })

  expected = answers.map(answer => plain.report(entries, answer, count, max_pieces, shorten: true))
  expect expected.any(report => report.contains("less"))
  expect_reports(entries, sieved_comment, "-s -n {count} -p {max_pieces}", answers, expected)
}

test "batches that share the cores come out in order" with scenarios {
  answers = List.filled_by(600, number => nth_word(number, "ABCDE", 4))
  entries = "A B CD EA E".words().map(word => Entry { word })
  with_tool(() => {
    write_file("few", entries.map(entry => entry.word).join("\n"))
    expect run_command("-w few", input: answers.join("\n") + "\n" + answers[0])
      == CommandResult { stdout: answers.map(answer => plain.report(entries, answer, 10)).join("") }
  })
}

// There are several batches, and many repeats. Plain lines are read with vectors, and others
// aren't.
test "enumerations stay with their letters, among repeats and plain answers" with scenarios {
  one_in = each(1, 2, 200)
  var rng = random.new(one_in), answers = List<(Text, Text)>(), input = ""
  for _ in 0..1500 {
    letters = random_word(edit rng, "ABCDE", 5)
    ending = if rng.below(one_in) == 0 {
      " ({random_enumeration(edit rng, letters.size)})"
    } else {
      ""
    }

    answers.push((letters, letters + ending))
    input.add(letters.lower_ascii() + ending + ["\n", "\n", "\r\n", "\n\n# (1)\n"][rng.below(4)])
  }

  entries = "A B CD EA E".words().map(word => Entry { word })
  with_tool(() => {
    write_file("few", list_text(entries))
    expect run_command("-w few -n 3", input: input)
      == CommandResult { stdout: plain.reports(entries, answers, 3) }
  })
}
