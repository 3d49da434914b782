// One way to build an answer, and how it's written for the setter.
import ./cost { Cost }
import ./dictionary { Dictionary }
import ./pieces { Piece }

// A piece, with the parts that go in after its first `cut` letters. It's reversed before it's cut.
pub data Part { piece: Piece, cut: Size, inside: List<Part> }

// The parts are laid end to end.
pub data Construction { parts: List<Part> }

// Whether the pieces' own letters spell the answer, with none of them being the answer itself, and
// at most one being shortened. It uses neither hashes nor positions from the search.
pub fn Construction.builds(self, dictionary: Dictionary, answer: [u8]) -> Bool {
  match_parts(@parts, dictionary, answer, 0) == answer.size and shortened_count(@parts) <= 1
}

fn shortened_count(parts: [Part]) -> Int {
  parts.sum(part => Int(part.piece.is_shortened()) + shortened_count(part.inside))
}

// Returns where the parts end, if the answer has them at `start`.
fn match_parts(parts: [Part], dictionary: Dictionary, answer: [u8], start: Int) -> Int? {
  var at = start
  for part in parts {
    word = dictionary.spelling(part.piece.entry)
    if word == answer { return none }
    if part.piece.shortening is some(shortening)
        and not (dictionary.is_word(part.piece.entry) and shortening.suits(word)) {
      return none
    }

    size = part.piece.size(word)
    if not part.inside.is_empty() and not 0 < part.cut < size { return none }

    for index in 0..size {
      if index == part.cut { at = try match_parts(part.inside, dictionary, answer, at) }
      if answer.get(at) != part.piece.letter(word, index) { return none }
      at += 1
    }
  }

  at
}

// The pieces in the order that they start, each with the number of parts inside it. It leaves out
// where they're cut, so B(AN)ANA and BAN(AN)A are one breakdown.
pub type Breakdown = List<(Piece, Size)>

pub fn Construction.breakdown(self) -> Breakdown {
  var breakdown = List<(Piece, Size)>()
  breakdown.reserve(8)
  add_pieces(edit breakdown, @parts)
  breakdown
}

fn add_pieces(edit breakdown: Breakdown, parts: [Part]) {
  for part in parts {
    breakdown.push((part.piece, part.inside.size))
    add_pieces(edit breakdown, part.inside)
  }
}

pub fn cost_of(breakdown: [(Piece, Size)], dictionary: Dictionary) -> Cost {
  var cost = Cost {}
  for (piece, _) in breakdown { cost = cost.plus(Cost.of_piece(dictionary, piece)) }
  cost
}

// Shows where the answer is split, as in PA(TIE)NT+S.
pub fn Construction.diagram(self, dictionary: Dictionary) -> Text {
  var text = ""
  add_diagram(edit text, @parts, dictionary)
  text
}

fn add_diagram(edit text: Text, parts: [Part], dictionary: Dictionary) {
  for position, part in parts {
    if position > 0 { text.add("+") }

    word = dictionary.spelling(part.piece.entry)
    for index in 0..part.piece.size(word) {
      if index == part.cut and not part.inside.is_empty() {
        text.add("(")
        add_diagram(edit text, part.inside, dictionary)
        text.add(")")
      }

      text.push(part.piece.letter(word, index))
    }
  }
}

// Names the pieces as the lists have them, as in (PANT around TIE) + S [south].
pub fn Construction.recipe(self, dictionary: Dictionary) -> Text {
  var text = ""
  add_recipe(edit text, @parts, dictionary)
  text
}

fn add_recipe(edit text: Text, parts: [Part], dictionary: Dictionary) {
  for position, part in parts {
    if position > 0 { text.add(" + ") }

    if part.inside.is_empty() {
      add_piece(edit text, part.piece, dictionary)
    } else {
      if parts.size > 1 { text.add("(") }
      add_container(edit text, part, dictionary)
      if parts.size > 1 { text.add(")") }
    }
  }
}

fn add_container(edit text: Text, part: Part, dictionary: Dictionary) {
  holds_several = part.inside.size > 1 or not part.inside[0].inside.is_empty()
  add_piece(edit text, part.piece, dictionary)
  text.add(" around ")
  if holds_several { text.add("(") }
  add_recipe(edit text, part.inside, dictionary)
  if holds_several { text.add(")") }
}

fn add_piece(edit text: Text, piece: Piece, dictionary: Dictionary) {
  for letter in dictionary.spelling(piece.entry) { text.push(letter) }

  text.add(dictionary.note(piece.entry))
  if piece.shortening is some(shortening) { text.add(" {shortening.name}") }
  if piece.is_reversed { text.add(" reversed") }
}
