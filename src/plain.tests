// The plain version, written from the spec. It copies strings, tries everything, and calls none of
// the program's code.

// The number of pieces, the points that they lack, how many are reversed, and the sum of their
// positions in the list.
pub type Rank = (Int, Int, Int, Int)

// A line of a list. Only an abbreviation has a meaning.
pub data Entry { word: Text, score: Int = 50, meaning: Text? = none }

// All that the lists say of one word.
data Listed { position: Int, score: Int, meanings: List<Text> = [] }

type Words = Map<Text, Listed>

fn words_of(entries: [Entry]) -> Words {
  var words = Map<Text, Listed>()
  for position, entry in entries {
    edit listed = words.get_or_insert(entry.word, Listed { position, score: entry.score })
    listed.score = max(listed.score, entry.score)
    if entry.meaning is some(meaning) { _ = listed.meanings.push_unique(meaning) }
  }

  words
}

data Breakdown { parts: List<PlainPart>, rank: Rank }

// `order` settles a tie in rank. It has the piece's cut, where it resumes (0 if it isn't opened),
// where it ends and whether it's reversed, and then the order of what's inside it.
data PlainPart { text: Text, diagram: Text, is_container: Bool, order: List<Int> }

fn Breakdown.diagram(self) -> Text { @parts.map(part => part.diagram).join("+") }

fn Breakdown.order(self) -> List<Int> {
  var order: List<Int> = [@rank.0, @rank.1, @rank.2, @rank.3]
  for part in @parts { order.extend(part.order) }
  order
}

fn Breakdown.recipe(self) -> Text {
  is_alone = @parts.size == 1
  @parts
    .map(part => if part.is_container and not is_alone { "({part.text})" } else { part.text })
    .join(" + ")
}

// Returns the rank of each different breakdown.
pub fn all_breakdowns(entries: [Entry], answer: Str) -> Map<Text, Rank> {
  Map.of(ways_to_spell(words_of(entries), answer, answer), way => (way.recipe(), way.rank))
}

// Returns all that's printed for an answer.
pub fn report(entries: [Entry], answer: Str, count: Int, max_pieces: Int? = none) -> Text {
  var diagrams = Map<Text, Text>()
  for way in ways_to_spell(words_of(entries), answer, answer).sorted_by(way => way.order()) {
    if max_pieces is some(most) and way.rank.0 > most { break }
    if diagrams.size < count { _ = diagrams.get_or_insert(way.recipe(), way.diagram()) }
  }

  var text = "{answer}\n"
  width = diagrams.map((_, diagram) => diagram.size).max() else return text + "  no constructions\n"
  for recipe, diagram in diagrams { text.add("  {diagram.pad_end(width)}  {recipe}\n") }
  text
}

fn ways_to_spell(words: Words, answer: Str, letters: Str) -> List<Breakdown> {
  var ways = single_parts(words, answer, letters)
  for split in 1..letters.size {
    firsts = single_parts(words, answer, letters[..split])
    if firsts.is_empty() { continue }

    for rest in ways_to_spell(words, answer, letters[split..]) {
      for first in firsts {
        ways.push(Breakdown { parts: first.parts + rest.parts, rank: joint_rank(first, rest) })
      }
    }
  }

  ways
}

// A part is a piece, or a piece around other parts.
fn single_parts(words: Words, answer: Str, letters: Str) -> List<Breakdown> {
  var ways = single_pieces(words, answer, letters)
  for gap_start in 1..letters.size {
    for gap_end in gap_start + 1..letters.size {
      for outer in single_pieces(words, answer, letters[..gap_start] + letters[gap_end..]) {
        for inner in ways_to_spell(words, answer, letters[gap_start..gap_end]) {
          ways.push(nested(outer, gap_start, gap_end, inner))
        }
      }
    }
  }

  ways
}

fn single_pieces(words: Words, answer: Str, letters: Str) -> List<Breakdown> {
  backward = letters.bytes.reversed().utf8_lossy()
  var readings: List<(Text, Text)> = [("{letters}", "")], ways = List<Breakdown>()
  if backward != letters { readings.push((backward, " reversed")) }

  for (word, direction) in readings {
    if word == answer { continue }

    Listed { position, score, meanings } = words.get(word) else continue
    note = if meanings.is_empty() { "" } else { " [{meanings.join(", ")}]" }
    text = "{word}{note}{direction}"
    order: List<Int> = [letters.size, 0, letters.size, Int(word != letters)]
    ways.push(Breakdown {
      parts: [PlainPart { text, diagram: letters, is_container: false, order }],
      rank: (1, 100 - score, Int(word != letters), position),
    })
  }

  ways
}

fn nested(outer: Breakdown, cut: Int, resume: Int, inner: Breakdown) -> Breakdown {
  filling = if inner.rank.0 == 1 { inner.recipe() } else { "({inner.recipe()})" }
  letters = outer.diagram()
  place: List<Int> = [cut, resume, letters.size + resume - cut, outer.rank.2]
  part = PlainPart {
    text: "{outer.recipe()} around {filling}",
    diagram: "{letters[..cut]}({inner.diagram()}){letters[cut..]}",
    is_container: true,
    order: place + inner.order(),
  }

  Breakdown { parts: [part], rank: joint_rank(outer, inner) }
}

fn joint_rank(a: Breakdown, b: Breakdown) -> Rank {
  (a.rank.0 + b.rank.0, a.rank.1 + b.rank.1, a.rank.2 + b.rank.2, a.rank.3 + b.rank.3)
}
