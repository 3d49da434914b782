// What's printed for an answer: the answer, and a line for each construction, such as
//
//     PA(TIE)NT+S  (PANT around TIE) + S [south]
//
// That's a diagram, which shows where the answer is split, and a recipe, which names the pieces as
// the lists have them. A bank of answers prints hundreds of megabytes, so text is copied in blocks
// of a fixed size, and whatever is copied too far is written over. That avoids most branches.
import ./construction { Constructions }
import ./dictionary { Dictionary, note_block }
import ./listing { spelling_block }
import ./pieces { Piece, Placement }

const token_block = 32

// Fixed text, padded to a block.
data Token { bytes: [u8; token_block], size: u8 }

fn token(text: Str) -> Token {
  var bytes = [u8(0); token_block]
  bytes[..text.size].copy_from(text)
  Token { bytes, size: u8(text.size) }
}

// What goes before a piece, by whether it follows another and whether it needs a bracket.
const openings = [[token(""), token("(")], [token(" + "), token(" + (")]]

// What goes after it, by whether it's reversed and whether it holds no piece, one or several.
const endings = [
  [token(""), token(" around "), token(" around (")],
  [token(" reversed"), token(" reversed around "), token(" reversed around (")],
]

// A piece adds no more than this to a line, apart from its letters and its note.
const most_punctuation = 32

// Pieces that are laid end to end as far as `end`, inside `depth` brackets.
data Sequence { end: Size, depth: Size }

// The reports so far are the first `size` bytes. The other lists are scratch space.
pub type Page {
  bytes: List<u8> = [],
  pub readonly size: Size = 0,
  marks: List<u8> = [],
  sequences: List<Sequence> = [],
}

pub fn Page.new() -> Page { Page {} }

pub fn Page.text(self) -> [u8] { @bytes[..@size] }

pub simd fn Page.add_report(edit self, dictionary: Dictionary, answer: [u8], found: Constructions) {
  @add(answer)
  @add(if found.count() == 0 { "\n  no constructions\n" } else { "\n" })
  @marks.grow_to(answer.size + 1, 0)
  @sequences.grow_to(answer.size + 1, Sequence { end: 0, depth: 0 })

  width = answer.size + most_marks(found)
  for rank in 0..found.count() {
    picks = found.picks_of(rank)
    @make_room(width + answer.size + picks.size * (dictionary.longest_note + most_punctuation))
    edit line = @bytes[@size..]
    _ = put_run(edit line, 0, ' ', width + 4)
    put_diagram(edit line[2..], edit @marks, answer, found.placements, picks)
    end = put_recipe(
      edit line,
      width + 4,
      edit @sequences,
      dictionary,
      answer.size,
      found.placements,
      picks,
    )
    line[end] = '\n'
    @size += end + 1
  }
}

inline fn Page.add(edit self, text: [u8]) {
  @make_room(text.size)
  @bytes[@size..@size + text.size].copy_from(text)
  @size += text.size
}

// The room is for that many bytes, and for a block that's copied past them.
inline fn Page.make_room(edit self, size: Int) {
  needed = @size + size + note_block
  if needed > @bytes.size { @bytes.grow_to(needed + 4096, 0) }
}

// A diagram has a mark before each piece but the first, and one at the end of each gap.
inline fn most_marks(found: Constructions) -> Int {
  var most = 0
  for rank in 0..found.count() {
    var marks = -1
    for pick in found.picks_of(rank) { marks += 1 + Int(found.placements[pick].site.is_opened()) }
    most = max(most, marks)
  }

  most
}

// `marks` has what goes before each letter, and is all 0 between calls.
inline fn put_diagram(
  edit out: [u8],
  edit marks: [u8],
  answer: [u8],
  placements: [Placement],
  picks: [Size],
) {
  var mark: u8 = 0
  for pick in picks {
    site = placements[pick].site
    marks[site.start] = mark
    marks[site.resume] = ')'  // If the piece isn't opened, any piece that follows it replaces this.
    mark = if site.is_opened() { '(' } else { '+' }
  }

  marks[answer.size] = 0
  var at = 0
  for position, letter in answer {
    out[at] = marks[position]
    at += Int(marks[position] != 0)
    marks[position] = 0
    out[at] = letter
    at += 1
  }
}

// Like the other `put` functions, this writes at `start`, and returns where it ended.
inline fn put_recipe(
  edit out: [u8],
  start: Int,
  edit unfinished: [Sequence],
  dictionary: Dictionary,
  answer_size: Size,
  placements: [Placement],
  picks: [Size],
) -> Int {
  unfinished[0] = Sequence { end: answer_size, depth: 0 }
  var at = start, count = 1, depth = 0, follows_another = false
  for position, pick in picks {
    Placement { piece, site } = placements[pick]
    next = placements[picks[min(position + 1, picks.size - 1)]].site
    sequence = unfinished[count - 1]
    is_last = site.end == sequence.end
    is_bracketed = site.is_opened() & (follows_another | (not is_last))
    holds_several = site.is_opened() & (next.cut != site.resume)

    at = put_run(edit out, at, ')', depth - sequence.depth)
    at = put_token(edit out, at, openings[Int(follows_another)][Int(is_bracketed)])
    at = put_piece(edit out, at, dictionary, piece)
    at = put_token(
      edit out,
      at,
      endings[Int(piece.is_reversed)][Int(site.is_opened()) + Int(holds_several)],
    )

    depth = sequence.depth + Int(is_bracketed) + Int(holds_several)
    count -= Int(is_last)
    unfinished[count] = Sequence { end: site.resume, depth }
    count += Int(site.is_opened())
    follows_another = not site.is_opened()
  }

  put_run(edit out, at, ')', depth)
}

inline fn put_piece(edit out: [u8], start: Int, dictionary: Dictionary, piece: Piece) -> Int {
  at = put_blocks<spelling_block>(
    edit out,
    start,
    dictionary.padded_spelling(piece.entry),
    piece.entry.size,
  )
  (note, size) = dictionary.padded_note(piece.entry)
  put_blocks<note_block>(edit out, at, note, size)
}

inline fn put_token(edit out: [u8], start: Int, text: Token) -> Int {
  out[start..start + token_block].copy_from(text.bytes)
  start + text.size
}

inline fn put_blocks<block>(edit out: [u8], start: Int, padded: [u8], size: Int) -> Int {
  var done = 0
  loop {
    out[start + done..start + done + block].copy_from(padded[done..done + block])
    done += block
    if done >= size { return start + size }
  }
}

inline fn put_run(edit out: [u8], start: Int, byte: u8, size: Int) -> Int {
  var done = 0
  loop {
    out[start + done..start + done + token_block].copy_from([byte; token_block])
    done += token_block
    if done >= size { return start + size }
  }
}
