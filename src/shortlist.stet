// Lists a short answer's best constructions from the few pieces that they can be made of.
//
// It builds every construction that's within a limit, from left to right. The chart knows the best
// way to finish each, so none is begun that would go over. They're then sorted by their exact
// costs.
import masks
import ./construction { Constructions }
import ./dictionary { Dictionary }
import ./gang { Lane, Place, ShortSite, place_count }
import ./gang_chart { GangChart }
import ./pieces { Piece, Placement }
import ./rough_cost { packed_cost, rough_cost }

// With more than these, as in an answer that's all one letter, the search for long answers is used.
const max_candidates = 64
const max_drafts = 1024
const max_complete = 256

// A piece at a site. `letters` has a bit for each letter that it takes. `filled` is its rough cost
// with the best filling of its gap, and `cost` is its own exact one.
data Candidate { piece: Piece, site: ShortSite, letters: u16, filled: u32, cost: u64 }

// A set of candidates, with a bit for each.
type Picks = u64

// The candidates are in the order of their sites.
pub type Shortlist {
  candidates: List<Candidate> = [],
  starting_at: [Picks; place_count] = [0; place_count],
}

pub fn Shortlist.new() -> Shortlist { Shortlist {} }

pub inline fn Shortlist.clear(edit self) {
  @candidates.clear()
  @starting_at = [0; place_count]
}

pub inline fn Shortlist.add(
  edit self,
  dictionary: Dictionary,
  piece: Piece,
  site: ShortSite,
  gap_cost: u32,
) {
  if @candidates.size < max_candidates { @starting_at[site.start] |= u64(1) << @candidates.size }
  @candidates.push(Candidate {
    piece,
    site,
    letters: u16((1 << site.cut) - (1 << site.start) + (1 << site.end) - (1 << site.resume)),
    filled: rough_cost(dictionary, piece) + gap_cost,
    cost: packed_cost(dictionary, piece),
  })
}

// The start of a construction. `left` has a bit for each letter that no piece has taken, and
// `outlook` is the rough cost that it will have if it's finished in the best way.
data Draft { picks: Picks = 0, cost: u64 = 0, left: u32 = 0, outlook: u32 = 0 }

// Scratch space. `complete` has the constructions that were built, and `ranked` has them in order.
pub type Drafts {
  drafts: List<Draft> = List.filled(max_drafts, Draft {}),
  complete: List<Draft> = List.filled(max_complete, Draft {}),
  keys: List<Int> = List.filled(max_complete, 0),
  ranked: List<Draft> = List.filled(max_complete, Draft {}),
}

pub fn Drafts.new() -> Drafts { Drafts {} }

// Returns false, and adds nothing, if there are too many pieces or constructions to do it this way.
pub simd fn Shortlist.add_best(
  self,
  edit found: Constructions,
  edit scratch: Drafts,
  chart: GangChart,
  lane: Lane,
  answer_size: Place,
  count: Size,
) -> Bool {
  if @candidates.size > max_candidates { return false }

  built =
    @build(edit scratch.drafts, edit scratch.complete, chart, lane, answer_size) else return false
  edit ranked = scratch.ranked[..built]
  sort_by_cost(scratch.complete[..built], edit scratch.keys, edit ranked)
  for candidate in @candidates {
    _ = found.offer(Placement { piece: candidate.piece, site: candidate.site.widened() })
  }

  for at in 0..built {
    if found.count() == count { break }
    if at + 1 < built and ranked[at + 1].cost == ranked[at].cost { @settle_tie(edit ranked[at..]) }
    if at > 0 and ranked[at - 1].cost == ranked[at].cost and @is_repeat(ranked[..=at]) { continue }

    each_pick(ranked[at].picks, pick => found.pick(pick))
    found.finish(answer_size)
  }

  true
}

// Builds the constructions that are within the lane's limit, and returns how many there are.
inline fn Shortlist.build(
  self,
  edit drafts: [Draft],
  edit complete: [Draft],
  chart: GangChart,
  lane: Lane,
  answer_size: Place,
) -> Size? {
  limit = chart.limits[lane]
  drafts[0] = Draft {
    left: (u32(1) << answer_size) - 1,
    outlook: chart.best_cost(lane, 0, answer_size),
  }

  var next = 0, draft_count = 1, built = 0
  while next < draft_count {
    if draft_count + max_candidates > max_drafts or built + max_candidates > max_complete {
      return none
    }

    // The next piece starts the first run of letters that are left, and has to end within it.
    draft = drafts[next]
    next += 1
    start = Place(draft.left.trailing_zeros())
    end = Place((draft.left + (u32(1) << start)).trailing_zeros())
    elsewhere = draft.outlook - chart.best_cost(lane, start, end)
    each_pick(@starting_at[start], pick => {
      candidate = @candidates[pick]
      longer = Draft {
        picks: draft.picks | (u64(1) << pick),
        cost: draft.cost + candidate.cost,
        left: draft.left & ~u32(candidate.letters),
        outlook: elsewhere + candidate.filled + chart.best_cost(lane, candidate.site.end, end),
      }

      // It's written to both lists and counted in one or neither, so there's no branch.
      is_within = longer.outlook <= limit
      drafts[draft_count] = longer
      complete[built] = longer
      draft_count += Int(is_within & (longer.left != 0))
      built += Int(is_within & (longer.left == 0))
    })
  }

  built
}

inline fn each_pick(picks: Picks, visit: fn(Size)) {
  var rest = picks
  while rest != 0 {
    visit(rest.trailing_zeros())
    rest &= rest - 1
  }
}

// Each item's place is the number of keys below its own, which vectors count without a branch.
inline fn sort_by_cost(items: [Draft], edit keys: [Int], edit sorted: [Draft]) {
  padded = items.size.round_up(16)
  if padded > 0 { keys[padded - 16..padded].copy_from([Int.max_value(); 16]) }
  for at, item in items { keys[at] = Int(item.cost) * max_complete + at }
  for at, item in items {
    key = keys[at]
    var place = 0
    for block in 0..padded by 16 {
      others = keys[block..block + 16]
      place += masks.bitmask_x16(k => others[k] < key).count_ones()
    }

    sorted[place] = item
  }
}

// Of the constructions that cost the same as the first, moves the one that's listed first to there.
fn Shortlist.settle_tie(self, edit ranked: [Draft]) {
  for at in 1..ranked.size {
    if ranked[at].cost != ranked[0].cost { return }
    if @wins_tie(ranked[at].picks, ranked[0].picks) { ranked.swap(0, at) }
  }
}

// The earlier first piece wins, and then the better filling of its gap, and then the same for the
// pieces that follow. That's the order that the search for long answers finds them in.
fn Shortlist.wins_tie(self, picks: Picks, other_picks: Picks) -> Bool {
  var ours = picks, theirs = other_picks
  loop {
    (pick, other_pick) = (ours.trailing_zeros(), theirs.trailing_zeros())
    site = @candidates[pick].site
    if pick != other_pick {
      return if site == @candidates[other_pick].site {
        not @candidates[pick].piece.is_reversed
      } else {
        pick < other_pick
      }
    }

    ours &= ours - 1
    theirs &= theirs - 1
    (inside, other_inside) = (@cost_before(ours, site.resume), @cost_before(theirs, site.resume))
    if inside != other_inside { return inside < other_inside }
  }
}

// Returns the cost of the picks that start before a place.
inline fn Shortlist.cost_before(self, picks: Picks, place: Place) -> u64 {
  var cost: u64 = 0
  each_pick(picks, pick => {
    cost += if @candidates[pick].site.start < place { @candidates[pick].cost } else { 0 }
  })

  cost
}

// Whether the last construction is the same breakdown as one before it, which would cost the same.
fn Shortlist.is_repeat(self, ranked: [Draft]) -> Bool {
  last = ranked[ranked.size - 1]
  for earlier in reverse ranked[..ranked.size - 1] {
    if earlier.cost != last.cost { return false }
    if @is_same_breakdown(earlier.picks, last.picks) { return true }
  }

  false
}

// The same pieces, in the same order and with gaps of the same sizes, are arranged in the same way.
inline fn Shortlist.is_same_breakdown(self, picks: Picks, other_picks: Picks) -> Bool {
  var theirs = other_picks, is_same = true
  each_pick(picks, pick => {
    (ours, other) = (@candidates[pick], @candidates[theirs.trailing_zeros()])
    is_same = is_same
      and ours.piece == other.piece
      and ours.site.resume - ours.site.cut == other.site.resume - other.site.cut
    theirs &= theirs - 1
  })

  is_same
}
