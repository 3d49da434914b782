// The plain version, written from the spec. It copies strings, tries everything, and calls none of
// the program's code.

// The number of pieces, the points that they lack, how many are reversed, and the sum of their
// positions in the list.
pub type Rank = (Int, Int, Int, Int)

data Breakdown { parts: List<PlainPart>, rank: Rank }
data PlainPart { text: Text, is_container: Bool }

fn Breakdown.recipe(self) -> Text {
  is_alone = @parts.size == 1
  @parts
    .map(part => if part.is_container and not is_alone { "({part.text})" } else { part.text })
    .join(" + ")
}

// Returns the rank of each different breakdown.
pub fn all_breakdowns(entries: [(Text, Int)], answer: Str) -> Map<Text, Rank> {
  Map.of(ways_to_spell(entries, answer, answer), way => (way.recipe(), way.rank))
}

fn ways_to_spell(entries: [(Text, Int)], answer: Str, letters: Str) -> List<Breakdown> {
  var ways = single_parts(entries, answer, letters)
  for split in 1..letters.size {
    firsts = single_parts(entries, answer, letters[..split])
    if firsts.is_empty() { continue }

    for rest in ways_to_spell(entries, answer, letters[split..]) {
      for first in firsts {
        ways.push(Breakdown { parts: first.parts + rest.parts, rank: joint_rank(first, rest) })
      }
    }
  }

  ways
}

// A part is a piece, or a piece around other parts.
fn single_parts(entries: [(Text, Int)], answer: Str, letters: Str) -> List<Breakdown> {
  var ways = single_pieces(entries, answer, letters)
  for gap_start in 1..letters.size {
    for gap_end in gap_start + 1..letters.size {
      for outer in single_pieces(entries, answer, letters[..gap_start] + letters[gap_end..]) {
        for inner in ways_to_spell(entries, answer, letters[gap_start..gap_end]) {
          ways.push(nested(outer, inner))
        }
      }
    }
  }

  ways
}

fn single_pieces(entries: [(Text, Int)], answer: Str, letters: Str) -> List<Breakdown> {
  backward = letters.bytes.reversed().utf8_lossy()
  var readings: List<(Text, Text)> = [("{letters}", "{letters}")], ways = List<Breakdown>()
  if backward != letters { readings.push((backward, "{backward} reversed")) }

  for (word, text) in readings {
    if word == answer { continue }

    position = entries.find_where(entry => entry.0 == word) else continue
    score = entries.filter(entry => entry.0 == word).map(entry => entry.1).max()
      else panic("the word is listed")
    ways.push(Breakdown {
      parts: [PlainPart { text, is_container: false }],
      rank: (1, 100 - score, Int(word != letters), position),
    })
  }

  ways
}

fn nested(outer: Breakdown, inner: Breakdown) -> Breakdown {
  filling = if inner.rank.0 == 1 { inner.recipe() } else { "({inner.recipe()})" }
  part = PlainPart { text: "{outer.recipe()} around {filling}", is_container: true }
  Breakdown { parts: [part], rank: joint_rank(outer, inner) }
}

fn joint_rank(a: Breakdown, b: Breakdown) -> Rank {
  (a.rank.0 + b.rank.0, a.rank.1 + b.rank.1, a.rank.2 + b.rank.2, a.rank.3 + b.rank.3)
}
