// The plain version, written from the spec. It copies strings, tries everything, and calls none of
// the program's code.

// The number of pieces, the points that they lack, how many are shortened, how many are reversed,
// and the sum of their positions in the list.
pub type Rank = (Int, Int, Int, Int, Int)

// A line of a list. Only an abbreviation has a meaning.
pub data Entry { word: Text, score: Int = 50, meaning: Text? = none }

// All that the lists say of one word.
data Listed { position: Int, score: Int, meanings: List<Text> = [], is_word: Bool = false }

// An entry as a piece. The label is empty if it's whole.
data Reading { word: Text, label: Text = "", is_reversed: Bool }

// `shortened` has every way that a shortened word gives some letters, even those that lose.
data Words { listed: Map<Text, Listed>, shortened: Map<Text, List<Reading>> }

fn Words.about(self, reading: Reading) -> Listed {
  @listed.get(reading.word) else panic("it's listed")
}

fn backward(letters: Str) -> Text { letters.bytes.reversed().utf8_lossy() }

// Returns each label with the letters that it leaves.
fn shortenings(word: Str) -> List<(Text, Text)> {
  if word.size < 3 { return [] }

  var ways: List<(Text, Text)> = [(" headless", word[1..])]
  if not word.ends_with("S") { ways.push((" endless", word[..word.size - 1])) }
  if word.size % 2 == 1 {
    ways.push((" heartless", word[..word.size / 2] + word[word.size / 2 + 1..]))
  }

  ways
}

fn words_of(entries: [Entry], shorten: Bool) -> Words {
  var words = Map<Text, Listed>()
  for position, entry in entries {
    edit listed = words.get_or_insert(entry.word, Listed { position, score: entry.score })
    listed.score = max(listed.score, entry.score)
    if entry.meaning is some(meaning) { _ = listed.meanings.push_unique(meaning) }
    if entry.meaning is none { listed.is_word = true }
  }

  var shortened = Map<Text, List<Reading>>()
  for word, listed in words {
    if not shorten or not listed.is_word { continue }

    for (label, left) in shortenings(word) {
      shortened.get_or_insert(left, []).push(Reading { word, label, is_reversed: false })
      shortened.get_or_insert(backward(left), []).push(Reading { word, label, is_reversed: true })
    }
  }

  Words { listed: words, shortened }
}

data Breakdown { parts: List<PlainPart>, rank: Rank }

// `order` settles a tie in rank. It has the piece's cut, where it resumes (0 if it isn't opened),
// where it ends, whether it's shortened and whether it's reversed. Then it has whether what's
// inside it is all whole, and the order of that.
data PlainPart { text: Text, diagram: Text, is_container: Bool, order: List<Int> }

fn Breakdown.diagram(self) -> Text { @parts.map(part => part.diagram).join("+") }

fn Breakdown.order(self) -> List<Int> {
  var order: List<Int> = [@rank.0, @rank.1, @rank.2, @rank.3, @rank.4]
  for part in @parts { order.extend(part.order) }
  order
}

fn Breakdown.recipe(self) -> Text {
  is_alone = @parts.size == 1
  @parts
    .map(part => if part.is_container and not is_alone { "({part.text})" } else { part.text })
    .join(" + ")
}

// Returns the rank of each different breakdown.
pub fn all_breakdowns(entries: [Entry], answer: Str, shorten: Bool = false) -> Map<Text, Rank> {
  Map.of(ways_to_spell(words_of(entries, shorten), answer, answer), way => (way.recipe(), way.rank))
}

// Returns all that's printed for an answer.
pub fn report(
  entries: [Entry],
  answer: Str,
  count: Int,
  max_pieces: Int? = none,
  shorten: Bool = false,
) -> Text {
  var diagrams = Map<Text, Text>()
  for way in ways_to_spell(words_of(entries, shorten), answer, answer)
      .sorted_by(way => way.order()) {
    if max_pieces is some(most) and way.rank.0 > most { break }
    if diagrams.size < count { _ = diagrams.get_or_insert(way.recipe(), way.diagram()) }
  }

  var text = "{answer}\n"
  width = diagrams.map((_, diagram) => diagram.size).max() else return text + "  no constructions\n"
  for recipe, diagram in diagrams { text.add("  {diagram.pad_end(width)}  {recipe}\n") }
  text
}

// The reports of a run. Each answer is its letters and its heading, and may be a repeat.
pub fn reports(entries: [Entry], answers: [(Text, Text)], count: Int) -> Text {
  var text = ""
  for letters in Set.of(answers.map(answer => answer.0)) {
    headings = answers.filter(answer => answer.0 == letters).map(answer => answer.1)
    for heading in Set.of(headings) { text.add("{heading}\n") }
    text.add(report(entries, letters, count)[letters.size + 1..])
  }

  text
}

fn ways_to_spell(words: Words, answer: Str, letters: Str) -> List<Breakdown> {
  var ways = single_parts(words, answer, letters)
  for split in 1..letters.size {
    firsts = single_parts(words, answer, letters[..split])
    if firsts.is_empty() { continue }

    for rest in ways_to_spell(words, answer, letters[split..]) {
      for first in firsts {
        if first.rank.2 + rest.rank.2 > 1 { continue }
        ways.push(Breakdown { parts: first.parts + rest.parts, rank: joint_rank(first, rest) })
      }
    }
  }

  ways
}

// A part is a piece, or a piece around other parts.
fn single_parts(words: Words, answer: Str, letters: Str) -> List<Breakdown> {
  var ways = single_pieces(words, answer, letters)
  for gap_start in 1..letters.size {
    for gap_end in gap_start + 1..letters.size {
      for outer in single_pieces(words, answer, letters[..gap_start] + letters[gap_end..]) {
        for inner in ways_to_spell(words, answer, letters[gap_start..gap_end]) {
          if outer.rank.2 + inner.rank.2 <= 1 {
            ways.push(nested(outer, gap_start, gap_end, inner))
          }
        }
      }
    }
  }

  ways
}

fn single_pieces(words: Words, answer: Str, letters: Str) -> List<Breakdown> {
  var readings: List<Reading> = [Reading { word: letters, is_reversed: false }]
  if backward(letters) != letters {
    readings.push(Reading { word: backward(letters), is_reversed: true })
  }

  readings.retain(whole => whole.word != answer and words.listed.has(whole.word))
  if best_shortened(words, answer, letters) is some(best)
      and readings.all(whole => words.about(best).score > words.about(whole).score) {
    readings.push(best)
  }

  readings.map(reading => {
    Listed { position, score, meanings, .. } = words.about(reading)
    note = if meanings.is_empty() { "" } else { " [{meanings.join(", ")}]" }
    direction = if reading.is_reversed { " reversed" } else { "" }
    text = "{reading.word}{note}{reading.label}{direction}"
    (shortened, reversed) = (Int(reading.label != ""), Int(reading.is_reversed))
    order: List<Int> = [letters.size, 0, letters.size, shortened, reversed]
    Breakdown {
      parts: [PlainPart { text, diagram: letters, is_container: false, order }],
      rank: (1, 100 - score, shortened, reversed, position),
    }
  })
}

fn best_shortened(words: Words, answer: Str, letters: Str) -> Reading? {
  allowed = (try words.shortened.get(letters)).filter(way => way.word != answer)
  allowed.min_by(way => {
    label = [" headless", " endless", " heartless"].find(way.label) else panic("it has a label")
    (-words.about(way).score, way.is_reversed, words.about(way).position, label)
  })
}

fn nested(outer: Breakdown, cut: Int, resume: Int, inner: Breakdown) -> Breakdown {
  filling = if inner.rank.0 == 1 { inner.recipe() } else { "({inner.recipe()})" }
  letters = outer.diagram()
  place: List<Int> = [
    cut,
    resume,
    letters.size + resume - cut,
    outer.rank.2,
    outer.rank.3,
    1 - inner.rank.2,
  ]
  part = PlainPart {
    text: "{outer.recipe()} around {filling}",
    diagram: "{letters[..cut]}({inner.diagram()}){letters[cut..]}",
    is_container: true,
    order: place + inner.order(),
  }

  Breakdown { parts: [part], rank: joint_rank(outer, inner) }
}

fn joint_rank(a: Breakdown, b: Breakdown) -> Rank {
  (
    a.rank.0 + b.rank.0,
    a.rank.1 + b.rank.1,
    a.rank.2 + b.rank.2,
    a.rank.3 + b.rank.3,
    a.rank.4 + b.rank.4,
  )
}
