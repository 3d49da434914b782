// Up to sixteen short answers that are probed side by side, each in one lane of the vectors.
//
// They all visit the same sites in the same order, so there are few branches to mispredict. A
// shorter answer is padded, and what's found in its padding is never part of a construction.
import masks
import ./hashing { Boundary, HashedSlice, base }
import ./rough_cost { max_letters }
import ./short_pieces { short_base, short_digit }
import ./short_sites { Place, ShortSite, place_count }

pub const lane_count = 16

pub type Lane = Int where 0 <= it < lane_count
pub type Lanes = [u32; lane_count]

// `prefixes`, `suffixes` and `short_prefixes` have each lane's hashes at each place.
pub type Gang {
  pub readonly sizes: Lanes = [0; lane_count],
  pub readonly longest: Place = 0,
  letters: [[u8; 32]; lane_count] = [[0; 32]; lane_count],  // Sixteen can be read from any place.
  prefixes: [Lanes; place_count] = [[0; lane_count]; place_count],
  suffixes: [Lanes; place_count] = [[0; lane_count]; place_count],
  short_prefixes: [Lanes; place_count] = [[0; lane_count]; place_count],
}

const powers = powers_of(base)
const short_powers = powers_of(short_base)

fn powers_of(number: u32) -> [u32; place_count] {
  var result = [u32(1); place_count]
  for at in 1..place_count { result[at] = result[at - 1] *% number }
  result
}

pub simd fn Gang.of(answers: [[u8]]) -> Gang {
  var gang = Gang {}, columns = [[u32('A'); lane_count]; max_letters]
  for lane, answer in answers {
    gang.sizes[lane] = u32(answer.size)
    gang.longest = max(gang.longest, Place(answer.size))
    for at, letter in answer {
      columns[at][lane] = letter
      gang.letters[lane][at] = letter
    }
  }

  for at in 0..max_letters {
    back = max_letters - 1 - at
    for k in 0..lane_count {
      gang.prefixes[at + 1][k] = gang.prefixes[at][k] *% base +% columns[at][k]
      gang.suffixes[back][k] = gang.suffixes[back + 1][k] *% base +% columns[back][k]
      gang.short_prefixes[at + 1][k] =
        gang.short_prefixes[at][k] *% short_base +% short_digit(columns[at][k])
    }
  }

  gang
}

pub inline fn Gang.key(self, lane: Lane, site: ShortSite) -> u32 {
  @slice(lane, site.start, site.cut).followed_by(@slice(lane, site.resume, site.end)).key()
}

inline fn Gang.slice(self, lane: Lane, start: Place, end: Place) -> HashedSlice {
  HashedSlice.between(@boundary(lane, start), @boundary(lane, end), powers[end - start])
}

inline fn Gang.boundary(self, lane: Lane, at: Place) -> Boundary {
  Boundary { prefix: @prefixes[at][lane], suffix: @suffixes[at][lane] }
}

pub inline fn Gang.short_hash(self, lane: Lane, site: ShortSite) -> u32 {
  head = @short_prefixes[site.cut][lane]
    -% @short_prefixes[site.start][lane] *% short_powers[site.cut - site.start]
  (head -% @short_prefixes[site.resume][lane]) *% short_powers[site.end - site.resume]
    +% @short_prefixes[site.end][lane]
}

// Returns whether a word of the site's size is a piece there, and whether it's reversed. `window`
// has the word with 16 bytes on each side. A palindrome counts as forward, since reversing it would
// only repeat a breakdown.
pub inline fn Gang.match_word(self, lane: Lane, site: ShortSite, window: [u8]) -> (Bool, Bool) {
  require window.size == Int(site.size()) + 32
  claim result.0
    == (if @has_word(lane, site, window, false) {
      Int(site.size()) != Int(@sizes[lane])
    } else {
      @has_word(lane, site, window, true)
    })

  claim result.1 == not @has_word(lane, site, window, false)

  size = Int(site.size())
  head_size = site.cut - site.start
  head = @letters[lane][site.start..Int(site.start) + 16]
  tail = @letters[lane][site.resume - head_size..Int(site.resume - head_size) + 16]
  before_end = window[size..size + 16]
  var wanted = [u8(0); 16], backward = [u8(0); 16]
  for k in 0..16 {
    wanted[k] = if u8(k) < head_size { head[k] } else { tail[k] }
  }

  for k in 0..16 { backward[k] = before_end[15 - k] }
  is_forward = first_difference(window[16..32], wanted) >= size
  is_backward = first_difference(backward, wanted) >= size
  is_answer = is_forward & (size == Int(@sizes[lane]))
  ((is_forward | is_backward) & (not is_answer), not is_forward)
}

// Returns 16 or more if there's none.
inline fn first_difference(ours: [u8], theirs: [u8; 16]) -> Int {
  require ours.size == 16
  claim result >= 0 and (result >= 16 or ours[result] != theirs[result])
  claim every k in 0..min(result, 16) { ours[k] == theirs[k] }

  masks.first_set_bit(masks.bitmask_x16(k => ours[k] != theirs[k]))
}

// The word in the window, read in that direction, has exactly the lane's letters at the site.
spec fn Gang.has_word(self, lane: Lane, site: ShortSite, window: [u8], is_reversed: Bool) -> Bool {
  head_size = site.cut - site.start
  size = head_size + site.end - site.resume
  window.size == size + 32 and every at in 0..size {
    place = if at < head_size { site.start + at } else { site.resume + at - head_size }
    window[16 + if is_reversed { size - 1 - at } else { at }] == @letters[lane][place]
  }
}
