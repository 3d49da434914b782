// What's printed for an answer: the answer, and a line for each construction, such as
//
//     PA(TIE)NT+S  (PANT around TIE) + S [south]
//
// That's a diagram, which shows where the answer is split, and a recipe, which names the pieces as
// the lists have them. A bank of answers prints hundreds of megabytes, so text is copied in blocks
// of a fixed size, and whatever is copied too far is written over. That avoids most branches.
import ./construction { Constructions }
import ./dictionary { Dictionary, note_block }
import ./listing { spelling_block }
import ./pieces { Site }

const block = 32

// Fixed text, padded to a block.
data Token { bytes: [u8; block], size: u8 }

fn token(text: Str) -> Token {
  var bytes = [u8(0); block]
  bytes[..text.size].copy_from(text)
  Token { bytes, size: u8(text.size) }
}

// What goes before a piece, by whether it follows another and whether it needs a bracket.
const openings = [token(""), token("("), token(" + "), token(" + (")]

// What goes after it, by whether it's reversed and whether it holds no piece, one or several.
const endings = [
  token(""),
  token(" around "),
  token(" around ("),
  token(" reversed"),
  token(" reversed around "),
  token(" reversed around ("),
]

// A piece adds no more than this to a line, apart from its letters and its note.
const most_punctuation = 32

// What's printed for a placement. Its letters and its note are followed by padding.
data Label { site: Site, is_reversed: Bool, letters: [u8], size: Size, note: [u8], note_size: Size }

// Pieces that are laid end to end as far as `end`, inside `depth` brackets.
data Sequence { end: Size, depth: Size }

// The reports so far are the first `size` bytes. The other lists are scratch space.
pub type Page {
  dictionary: read Dictionary,
  bytes: List<u8> = [],
  pub readonly size: Size = 0,
  labels: List<Label> = [],
  padded_answer: List<u8> = [],
  sequences: List<Sequence> = [],
}

pub fn Page.new(dictionary: Dictionary) -> Page { Page { dictionary } }

pub fn Page.text(self) -> [u8] { @bytes[..@size] }

pub simd fn Page.add_report(edit self, answer: [u8], found: Constructions) {
  @add(answer)
  @add(if found.count() == 0 { "\n  no constructions\n" } else { "\n" })
  @padded_answer.clear()
  @padded_answer.extend(answer)
  @padded_answer.extend([u8(' '); block])
  @sequences.grow_to(answer.size + 1, Sequence { end: 0, depth: 0 })

  @labels.clear()
  var longest_note = 0
  for placement in found.placements {
    entry = placement.piece.entry
    (note, note_size) = @dictionary.padded_note(entry)
    note.prefetch(0)
    letters = @dictionary.padded_spelling(entry)
    letters.prefetch(0)
    longest_note = max(longest_note, note_size)
    @labels.push(Label {
      site: placement.site,
      is_reversed: placement.piece.is_reversed,
      letters,
      size: entry.size,
      note,
      note_size,
    })
  }

  recipe_start = answer.size + found.most_marks + 4
  for rank in 0..found.count() {
    picks = found.picks_of(rank)
    @make_room(recipe_start + answer.size + picks.size * (longest_note + most_punctuation))
    edit line = @bytes[@size..]
    _ = put_run(edit line, 0, ' ', recipe_start)
    put_diagram(edit line[2..], @padded_answer, @labels, picks)
    end = put_recipe(edit line, recipe_start, edit @sequences, answer.size, @labels, picks)
    line[end] = '\n'
    @size += end + 1
  }
}

inline fn Page.add(edit self, text: [u8]) {
  @make_room(text.size)
  @bytes[@size..@size + text.size].copy_from(text)
  @size += text.size
}

// The room is for that many bytes, and for a block that's copied past them.
inline fn Page.make_room(edit self, size: Int) {
  needed = @size + size + note_block
  if needed > @bytes.size { @bytes.grow_to(needed + 4096, 0) }
}

// Writes the answer, and then each mark from left to right, with the rest of the answer after it.
// The marks are found as bits, for 64 letters at a time.
inline fn put_diagram(edit out: [u8], padded_answer: [u8], labels: [Label], picks: [Size]) {
  size = padded_answer.size - block
  var at = put_blocks<block>(edit out, 0, padded_answer, size) - size
  for first in 0..size by 64 {
    var starts: u64 = 0, opens: u64 = 0, closes: u64 = 0
    for pick in picks {
      site = labels[pick].site
      starts |= bit_if(site.start > 0, site.start - first)
      opens |= bit_if(site.is_opened(), site.cut - first)
      closes |= bit_if(site.is_opened(), site.resume - first)
    }

    var marks = starts | closes
    while marks != 0 {
      bit = marks.trailing_zeros()
      marks &= marks - 1
      place = first + bit
      out[place + at] = u8('+' - 3 * ((opens >> bit) & 1) - 2 * ((closes >> bit) & 1))
      at += 1
      _ = put_blocks<block>(edit out, place + at, padded_answer[place..], size - place)
    }
  }
}

inline fn bit_if(is_set: Bool, bit: Int) -> u64 {
  u64(Int(is_set & (u64.wrap(bit) < 64))) << (bit & 63)
}

// Like the other `put` functions, this writes at `start`, and returns where it ended.
inline fn put_recipe(
  edit out: [u8],
  start: Int,
  edit unfinished: [Sequence],
  answer_size: Size,
  labels: [Label],
  picks: [Size],
) -> Int {
  unfinished[0] = Sequence { end: answer_size, depth: 0 }
  var at = start, count = 1, depth = 0, follows_another = false
  for position, pick in picks {
    label = labels[pick]
    site = label.site
    next = labels[picks[min(position + 1, picks.size - 1)]].site
    sequence = unfinished[count - 1]
    is_last = site.end == sequence.end
    is_bracketed = site.is_opened() & (follows_another | (not is_last))
    holds_several = site.is_opened() & (next.cut != site.resume)

    at = put_run(edit out, at, ')', depth - sequence.depth)
    at = put_token(edit out, at, openings[2 * Int(follows_another) + Int(is_bracketed)])
    at = put_blocks<spelling_block>(edit out, at, label.letters, label.size)
    at = put_blocks<note_block>(edit out, at, label.note, label.note_size)
    at = put_token(
      edit out,
      at,
      endings[3 * Int(label.is_reversed) + Int(site.is_opened()) + Int(holds_several)],
    )

    depth = sequence.depth + Int(is_bracketed) + Int(holds_several)
    count -= Int(is_last)
    unfinished[count] = Sequence { end: site.resume, depth }
    count += Int(site.is_opened())
    follows_another = not site.is_opened()
  }

  put_run(edit out, at, ')', depth)
}

inline fn put_token(edit out: [u8], start: Int, text: Token) -> Int {
  out[start..start + block].copy_from(text.bytes)
  start + text.size
}

inline fn put_blocks<n>(edit out: [u8], start: Int, padded: [u8], size: Int) -> Int {
  out[start..start + n].copy_from(padded[..n])
  var done = n
  while done < size {
    out[start + done..start + done + n].copy_from(padded[done..done + n])
    done += n
  }

  start + size
}

inline fn put_run(edit out: [u8], start: Int, byte: u8, size: Int) -> Int {
  out[start..start + block].copy_from([byte; block])
  if size > block { out[start..start + size].fill(byte) }
  start + size
}
