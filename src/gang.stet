// Up to sixteen short answers that are probed side by side, each in one lane of the vectors.
//
// They all visit the same sites in the same order, so there are few branches to mispredict. A
// shorter answer is padded, and what's found in its padding is never part of a construction.
import masks
import ./dictionary { Dictionary, EntryId }
import ./hashing { Boundary, HashedSlice, base }
import ./pieces { Piece, Site }
import ./rough_cost { ShortCosts, max_letters, rough_cost, short_base, short_digit, unbuildable }

pub const lane_count = 16

pub type Lane = Int where 0 <= it < lane_count
pub type Lanes = [u32; lane_count]

// A place between two letters of a short answer, or at one of its ends.
pub type Place = u8 where it <= max_letters
pub const place_count = max_letters + 1

// A Site in a short answer.
pub data ShortSite { start: Place, cut: Place, resume: Place, end: Place }

pub inline fn ShortSite.size(self) -> Int { Int(@cut) - @start + @end - @resume }

pub inline fn ShortSite.widened(self) -> Site {
  Site { start: @start, cut: @cut, resume: @resume, end: @end }
}

// One answer's letters, padded so that 16 can be read from any place.
data Letters { forward: [u8; 32] = ['A'; 32], backward: [u8; 32] = ['A'; 32] }

// `prefixes`, `suffixes` and `short_prefixes` have each lane's hashes at each place.
pub type Gang {
  pub readonly sizes: Lanes = [0; lane_count],
  pub readonly longest: Place = 0,
  shortest: Place = max_letters,
  letters: [Letters; lane_count] = [Letters {}; lane_count],
  prefixes: [Lanes; place_count] = [[0; lane_count]; place_count],
  suffixes: [Lanes; place_count] = [[0; lane_count]; place_count],
  short_prefixes: [Lanes; place_count] = [[0; lane_count]; place_count],
}

const powers = powers_of(base)
const short_powers = powers_of(short_base)

fn powers_of(number: u32) -> [u32; place_count] {
  var result = [u32(1); place_count]
  for at in 1..place_count { result[at] = result[at - 1] *% number }
  result
}

pub simd fn Gang.of(answers: [[u8]]) -> Gang {
  var gang = Gang {}, columns = [[u32('A'); lane_count]; max_letters]
  for lane, answer in answers {
    gang.sizes[lane] = u32(answer.size)
    gang.longest = max(gang.longest, Place(answer.size))
    gang.shortest = min(gang.shortest, Place(answer.size))
    for at, letter in answer {
      columns[at][lane] = letter
      gang.letters[lane].forward[at] = letter
      gang.letters[lane].backward[max_letters - 1 - at] = letter
    }
  }

  for at in 0..max_letters {
    back = max_letters - 1 - at
    for k in 0..lane_count {
      gang.prefixes[at + 1][k] = gang.prefixes[at][k] *% base +% columns[at][k]
      gang.suffixes[back][k] = gang.suffixes[back + 1][k] *% base +% columns[back][k]
      gang.short_prefixes[at + 1][k] =
        gang.short_prefixes[at][k] *% short_base +% short_digit(columns[at][k])
    }
  }

  gang
}

pub inline fn Gang.key(self, lane: Lane, site: ShortSite) -> u32 {
  @slice(lane, site.start, site.cut).followed_by(@slice(lane, site.resume, site.end)).key()
}

inline fn Gang.slice(self, lane: Lane, start: Place, end: Place) -> HashedSlice {
  HashedSlice.between(@boundary(lane, start), @boundary(lane, end), powers[end - start])
}

inline fn Gang.boundary(self, lane: Lane, at: Place) -> Boundary {
  Boundary { prefix: @prefixes[at][lane], suffix: @suffixes[at][lane] }
}

inline fn Gang.short_hashes(self, site: ShortSite) -> Lanes {
  head_shift = short_powers[site.cut - site.start]
  tail_shift = short_powers[site.end - site.resume]
  var hashes = [u32(0); lane_count]
  for k in 0..lane_count {
    head = @short_prefixes[site.cut][k] -% @short_prefixes[site.start][k] *% head_shift
    hashes[k] =
      (head -% @short_prefixes[site.resume][k]) *% tail_shift +% @short_prefixes[site.end][k]
  }

  hashes
}

// Calls `found` with each piece whose letters are those at the site, and which isn't the answer.
pub inline fn Gang.each_piece(
  self,
  dictionary: Dictionary,
  lane: Lane,
  site: ShortSite,
  key: u32,
  found: fn(Piece),
) {
  mirrored = ShortSite {
    start: max_letters - site.end,
    cut: max_letters - site.resume,
    resume: max_letters - site.cut,
    end: max_letters - site.start,
  }

  is_whole = site.size() == Int(@sizes[lane])
  dictionary.each_candidate(site.size(), key, entry => {
    word = dictionary.padded_spelling(entry)[..16]
    is_forward = is_at(word, @letters[lane].forward, site)
    is_backward = is_at(word, @letters[lane].backward, mirrored)

    // A palindrome counts as forward, since reversing it would only repeat a breakdown.
    if (is_forward | is_backward) & (not (is_forward & is_whole)) {
      found(Piece { entry, is_reversed: not is_forward })
    }
  })
}

// Whether the word begins with the letters of the site's head and then those of its tail.
inline fn is_at(word: [u8], letters: [u8; 32], site: ShortSite) -> Bool {
  require word.size == 16

  tail_from = Place(site.start + (site.resume - site.cut))
  like_head = masks.bitmask_x16(k => word[k] == letters[Int(site.start) + k])
  like_tail = masks.bitmask_x16(k => word[k] == letters[Int(tail_from) + k])
  head = (1 << (site.cut - site.start)) - 1
  tail = (1 << (site.end - tail_from)) - 1 - head
  (Int(like_head) & head) | (Int(like_tail) & tail) == head | tail
}

// The sites where some lane may have a piece, in the order that settles ties, and the rough cost of
// each lane's best piece there. The lists are kept for the next gang, so they're longer than
// needed.
pub type Rows {
  pub readonly sites: List<ShortSite> = [],
  pub costs: List<Lanes> = [],

  // The rows that start at a place are `bounds[place]..bounds[place + 1]`.
  pub readonly bounds: [Size; place_count] = [0; place_count],

  // The rows whose keys passed the filter, in the lanes that they passed it.
  marked: List<Marked> = [],
  probes: List<Probe> = [],
}

pub fn Rows.new() -> Rows { Rows {} }

// Some of a row's lanes. There's at least one.
pub data Marked { row: u16, lanes: u16 }

// A lookup in the dictionary that's still to be made.
pub data Probe { row: u16, lane: u8 where it < lane_count, size: u8, key: u32 }

// Calls `visit` for each marked lane. One loop does it, as a loop for each row would often be
// mispredicted.
pub inline fn each_marked(edit marked: [Marked], visit: fn(u16, Lane)) {
  var at = 0
  while at < marked.size {
    Marked { row, lanes } = marked[at]
    visit(row, lanes.trailing_zeros())
    others = lanes & (lanes - 1)
    marked[at].lanes = others
    at += Int(others == 0)
  }
}

pub fn Rows.find(edit self, gang: Gang, dictionary: Dictionary, short_costs: ShortCosts) {
  marked_count = @filter_sites(gang, dictionary, short_costs)
  @confirm(gang, dictionary, marked_count)
}

// Leaves keys in place of costs in the marked rows, and returns how many of those there are.
simd fn Rows.filter_sites(
  edit self,
  gang: Gang,
  dictionary: Dictionary,
  short_costs: ShortCosts,
) -> Int {
  n = Int(gang.longest)
  site_count = (n + 1) * n / 2 + (n + 1) * n * (n - 1) * (n - 2) / 24
  @sites.grow_to(site_count, ShortSite { start: 0, cut: 0, resume: 0, end: 0 })
  @costs.grow_to(site_count, [0; lane_count])
  @marked.grow_to(site_count, Marked { row: 0, lanes: 0 })

  var row = 0, marked_count = 0
  for start in 0..gang.longest {
    each_site(start, gang.longest, site => {
      size = site.size()
      @sites[row] = site

      // The table doesn't know that an answer can't be its own piece.
      if size <= short_costs.longest and size < gang.shortest {
        @costs[row] = short_costs.costs_of(gang.short_hashes(site))
        row += 1
      } else {
        var keys = [u32(0); lane_count]
        for k in 0..lane_count { keys[k] = gang.key(k, site) }
        lanes =
          dictionary.may_have_each(size, keys) & masks.bitmask_x16(k => gang.sizes[k] >= site.end)
        @costs[row] = keys
        @marked[marked_count] = Marked { row: u16(row), lanes }
        row += Int(lanes != 0)
        marked_count += Int(lanes != 0)
      }
    })

    @bounds[start + 1] = row
  }

  marked_count
}

inline fn each_site(start: Place, longest: Place, visit: fn(ShortSite)) {
  for cut in start + 1..=longest {
    visit(ShortSite { start, cut, resume: cut, end: cut })
    for resume in cut + 1..longest {
      for end in resume + 1..=longest { visit(ShortSite { start, cut, resume, end }) }
    }
  }
}

// Looks up the keys that passed the filter, and replaces the marked rows' keys with costs.
simd fn Rows.confirm(edit self, gang: Gang, dictionary: Dictionary, marked_count: Int) {
  @probes.clear()
  each_marked(edit @marked[..marked_count], (row, lane) => {
    @probes.push(Probe {
      row,
      lane: u8(lane),
      size: u8(@sites[row].size()),
      key: @costs[row][lane],
    })
  })

  for marked in @marked[..marked_count] { @costs[marked.row] = [unbuildable; lane_count] }

  prefetch(dictionary, @probes)
  for probe in @probes {
    gang.each_piece(dictionary, probe.lane, @sites[probe.row], probe.key, piece => {
      edit cost = @costs[probe.row][probe.lane]
      cost = min(cost, rough_cost(dictionary, piece))
    })
  }
}

// Fetches what the probes will read, so that their waits for memory overlap.
pub inline fn prefetch(dictionary: Dictionary, probes: [Probe]) {
  for probe in probes { dictionary.prefetch_index(probe.size, probe.key) }
  for probe in probes { dictionary.prefetch_entry(probe.size, probe.key) }
}
