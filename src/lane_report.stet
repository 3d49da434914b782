// Writes what report.stet would for a lane answer, straight from its shortlist.
//
// A bank of answers prints hundreds of megabytes. So text is copied in blocks of a fixed size, and
// whatever is copied too far is written over, which avoids most branches. Text that's only
// sometimes wanted is always copied, and its size is multiplied by 0 or 1 to say whether it's kept.
import ./dictionary { Dictionary, note_block }
import ./lane_answer { LaneAnswer }
import ./lane_check { Marks, builds, check }
import ./lane_sites { Letters, after, first_run, gap_of }
import ./shortlist { Draft, Shortlist, max_candidates }

const indent = 2
const column_gap = 2

const plus = " + "
const around = " around "
const reversed = " reversed"

// The lines so far are the first `size` bytes.
pub type Page { bytes: List<u8> = [], pub readonly size: Size = 0 }

pub fn Page.new() -> Page { Page {} }

pub inline fn Page.clear(edit self) { @size = 0 }

pub fn Page.text(self) -> [u8] { @bytes[..@size] }

pub inline fn Page.add(edit self, text: [u8]) {
  @make_room(text.size)
  @bytes[@size..@size + text.size].copy_from(text)
  @size += text.size
}

// The room is for that many bytes, and for blocks that are copied past them.
inline fn Page.make_room(edit self, size: Int) {
  needed = @size + size + 2 * note_block
  if needed > @bytes.size { @bytes.grow_to(needed + 4096, 0) }
}

// A candidate's letters, its note and whether it's reversed, as they're printed.
data Label { start: Size = 0, size: Size = 0 }

// Scratch space for one answer.
pub type LaneReport {
  marks: List<Marks> = [],
  labels: [Label; max_candidates] = [Label {}; max_candidates],
  label_text: Page = Page {},
}

pub fn LaneReport.new() -> LaneReport { LaneReport {} }

// A line has no more than this, apart from its labels.
const most_punctuation = 256

pub simd fn LaneReport.write(
  edit self,
  edit page: Page,
  dictionary: Dictionary,
  answer: LaneAnswer,
  shortlist: Shortlist,
  best: [Draft],
) {
  require answer.size > 0
  proved require shortlist.is_for(dictionary, answer), shortlist.is_ranking(best)
  claim every draft in best { builds(draft, shortlist, dictionary, answer.letters()) }

  if best.is_empty() { page.add("  no constructions\n") }

  @marks.grow_to(best.size, Marks {})
  (used, most_marks) = check(edit @marks[..best.size], dictionary, answer, shortlist, best)
  longest_label = @write_labels(dictionary, shortlist, used)
  for rank, draft in best {
    page.make_room(draft.piece_count() * longest_label + most_punctuation)
    edit line = page.bytes[page.size..]
    put_diagram(edit line[..64], answer.padded, @marks[rank])
    page.size += put_recipe(
      edit line,
      indent + answer.size + most_marks + column_gap,
      answer.size,
      shortlist,
      draft,
      @labels,
      @label_text.bytes,
    )
  }
}

// Returns the size of the longest.
inline fn LaneReport.write_labels(
  edit self,
  dictionary: Dictionary,
  shortlist: Shortlist,
  used: u64,
) -> Int {
  edit text = @label_text
  text.clear()
  var rest = used, longest = 0
  while rest != 0 {
    pick = rest.trailing_zeros()
    rest &= rest - 1
    piece = shortlist.candidates[pick].piece()
    (note, note_size) = dictionary.padded_note(piece.entry)
    text.make_room(note_size)
    edit out = text.bytes[text.size..]
    out[..16].copy_from(dictionary.padded_spelling(piece.entry)[..16])
    end = put_blocks(edit out, piece.entry.size, note, note_size)
    out[end..end + 16].copy_from(reversed_block)
    size = end + reversed.size * Int(piece.is_reversed)
    @labels[pick] = Label { start: text.size, size }
    text.size += size
    longest = max(longest, size)
  }

  longest
}

// Writes the answer, and then each mark from left to right, with the rest of the answer after it.
inline fn put_diagram(edit out: [u8], padded_answer: [u8; 32], marks: Marks) {
  require out.size == 64

  out.copy_from([u8(' '); 64])
  out[indent..indent + 16].copy_from(padded_answer[..16])
  var rest = marks.all, shift = indent
  while rest != 0 {
    place = rest.trailing_zeros()
    rest &= rest - 1
    edit room = out[place + shift..place + shift + 17]
    room[0] = mark_at(marks, place)
    room[1..].copy_from(padded_answer[place..place + 16])
    shift += 1
  }
}

// A mark is + unless it opens or closes a gap, and it never does both. Which it is can't be
// predicted, so arithmetic takes the place of a branch.
inline fn mark_at(marks: Marks, place: Int) -> u8 {
  (opens, closes) = ((marks.opens >> place) & 1, (marks.closes >> place) & 1)
  u8('+' - ('+' - '(') * opens - ('+' - ')') * closes)
}

// What goes before a piece that's first in its gap, or follows another. The bracket is only kept
// if it's needed.
const openings: [[u8; 4]; 2] = [block_of<4>("("), block_of<4>("{plus}(")]

// What goes after a piece that's whole, or opened. Only the brackets that are needed are kept.
const endings: [[u8; 16]; 2] = [block_of<16>(")".repeat(16)), block_of<16>("{around}(")]

const reversed_block = block_of<16>(reversed)

fn block_of<n>(text: Str) -> [u8; n] {
  var block = [u8(' '); n]
  block[..text.size].copy_from(text)
  block
}

// Writes the recipe at `start`, with a line feed, and returns where that ends.
inline fn put_recipe(
  edit out: [u8],
  start: Int,
  answer_size: Size,
  shortlist: Shortlist,
  draft: Draft,
  labels: [Label; max_candidates],
  label_text: [u8],
) -> Int {
  // A bracket ends before the letter whose bit is set: around a container, or around what it holds.
  var outer_ends: Letters = 0, inner_ends: Letters = 0
  var at = start, left = Letters((1 << answer_size) - 1), follows_another = false
  for step in 0..draft.piece_count() {
    pick = draft.pick(step)
    letters = shortlist.candidates[pick].letters
    gap = gap_of(letters)
    is_opened = gap != 0
    is_bracketed = is_opened & (follows_another | (letters | gap != first_run(left)))
    holds_several = is_opened & (shortlist.candidates[draft.pick(step + 1)].letters != gap)
    left &= ~letters

    outer_ends |= if is_bracketed { after(letters | gap) } else { 0 }
    inner_ends |= if holds_several { after(gap) } else { 0 }
    passed = left ^ (left -% 1)
    closed = (outer_ends & passed).count_ones() + (inner_ends & passed).count_ones()
    outer_ends &= ~passed
    inner_ends &= ~passed

    out[at..at + 4].copy_from(openings[Int(follows_another)])
    at += plus.size * Int(follows_another) + Int(is_bracketed)
    at = put_blocks(edit out, at, label_text[labels[pick].start..], labels[pick].size)
    out[at..at + 16].copy_from(endings[Int(is_opened)])
    at += around.size * Int(is_opened) + Int(holds_several) + closed
    follows_another = not is_opened
  }

  out[at] = '\n'
  at + 1
}

inline fn put_blocks(edit out: [u8], start: Int, padded: [u8], size: Int) -> Int {
  out[start..start + note_block].copy_from(padded[..note_block])
  if size > note_block { out[start..start + size].copy_from(padded[..size]) }

  start + size
}
