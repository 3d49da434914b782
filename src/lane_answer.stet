// An answer that fits one lane of a gang, so has up to 15 letters. It's compared with an entry in a
// few vector instructions.
import masks
import ./dictionary { Dictionary, EntryId }
import ./lane_sites { LaneSite, Place }
import ./pieces { Piece, is_genuine }
import ./rough_cost { Priced, has_reversal }

// The letters are followed by spaces, so sixteen can be read from any place.
pub type LaneAnswer { pub readonly padded: [u8; 32] = [' '; 32], pub readonly size: Place = 0 }

pub inline fn LaneAnswer.of(letters: [u8]) -> LaneAnswer {
  claim result.letters() == letters

  var answer = LaneAnswer { size: Place(letters.size) }
  answer.padded[..letters.size].copy_from(letters)
  answer
}

pub inline fn LaneAnswer.letters(self) -> [u8] { @padded[..@size] }

pub spec fn LaneAnswer.letters_at(self, site: LaneSite) -> [u8] {
  @padded[site.start..site.cut] + @padded[site.resume..site.end]
}

// The piece has exactly the answer's letters at the site, and isn't the answer itself.
pub spec fn LaneAnswer.has(self, dictionary: Dictionary, piece: Piece, site: LaneSite) -> Bool {
  is_genuine(site.holding(piece), dictionary, @letters())
}

// The priced piece is genuine at the site.
pub spec fn LaneAnswer.offers(
  self,
  dictionary: Dictionary,
  priced: Priced,
  site: LaneSite,
) -> Bool {
  opaque

  piece = site.piece(priced.number, has_reversal(priced.exact()))
  priced.is_for(dictionary, piece) and @has(dictionary, piece, site)
}

// Returns whether the entry of the site's size with that number is a piece there, and whether it's
// reversed. A palindrome counts as forward, since reversing it would only repeat a breakdown.
pub inline fn LaneAnswer.match_entry(
  self,
  dictionary: Dictionary,
  site: LaneSite,
  number: u32,
) -> (Bool, Bool) {
  require site.end <= @size
  claim if result.0 { @has(dictionary, site.piece(number, result.1), site) }

  entry = EntryId { size: site.size(), number }
  @match_word(site, dictionary.spelling_window(entry))
}

// `window` has a word of the site's size, with 16 bytes on each side.
inline fn LaneAnswer.match_word(self, site: LaneSite, window: [u8]) -> (Bool, Bool) {
  require window.size == Int(site.size()) + 32
  claim result.0
    == (if @has_word(site, window, false) {
      site.size() != @size
    } else {
      @has_word(site, window, true)
    })

  claim result.1 == not @has_word(site, window, false)

  size = Int(site.size())
  head_size = site.cut - site.start
  head = @padded[site.start..Int(site.start) + 16]
  tail = @padded[site.resume - head_size..Int(site.resume - head_size) + 16]
  before_end = window[size..size + 16]
  var wanted = [u8(0); 16], backward = [u8(0); 16]
  for k in 0..16 {
    wanted[k] = if u8(k) < head_size { head[k] } else { tail[k] }
  }

  for k in 0..16 { backward[k] = before_end[15 - k] }
  is_forward = first_difference(window[16..32], wanted) >= size
  is_backward = first_difference(backward, wanted) >= size
  is_answer = is_forward & (size == Int(@size))
  ((is_forward | is_backward) & (not is_answer), not is_forward)
}

// Returns 16 or more if there's none.
inline fn first_difference(ours: [u8], theirs: [u8; 16]) -> Int {
  require ours.size == 16
  claim result >= 0 and (result >= 16 or ours[result] != theirs[result])
  claim every k in 0..min(result, 16) { ours[k] == theirs[k] }

  masks.first_set_bit(masks.bitmask_x16(k => ours[k] != theirs[k]))
}

// The word in the window, read in that direction, has exactly the answer's letters at the site.
spec fn LaneAnswer.has_word(self, site: LaneSite, window: [u8], is_reversed: Bool) -> Bool {
  head_size = site.cut - site.start
  size = head_size + site.end - site.resume
  window.size == size + 32 and every at in 0..size {
    place = if at < head_size { site.start + at } else { site.resume + at - head_size }
    window[16 + if is_reversed { size - 1 - at } else { at }] == @padded[place]
  }
}
