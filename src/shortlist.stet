// Lists a short answer's best constructions from the few pieces that they can be made of.
//
// It builds every construction that's within a limit, from left to right. The chart knows the best
// way to finish each, so none is begun that would go over. They're then sorted by their exact
// costs.
import masks
import ./construction { Constructions }
import ./gang { Lane }
import ./gang_chart { GangChart }
import ./pieces { Placement }
import ./rough_cost { Priced, piece_count }
import ./short_sites { Place, Row, ShortSite, place_count }

// With more than these, as in an answer that's all one letter, the search for long answers is used.
const max_candidates = 64
const max_drafts = 1024
const max_complete = 256

// A piece at a site. `letters` has a bit for each letter that it takes, and `filled` is its rough
// cost with the best filling of its gap.
data Candidate {
  priced: Priced = Priced.missing(),
  site: ShortSite = ShortSite { start: 0, cut: 0, resume: 0, end: 0 },
  row: Row = 0,
  letters: u16 = 0,
  filled: u32 = 0,
}

inline fn Candidate.placement(self) -> Placement {
  Placement { piece: @priced.piece(@site.size()), site: @site.widened() }
}

// A construction's candidates, in the order that they start, with six bits for each.
type Picks = u64
const max_picks = 10

inline fn pick_at(picks: Picks, at: Int) -> Int { Int((picks >> (6 * at)) & 63) }

// `starting_at` has a bit for each candidate that starts at a place. If there are too many, the
// last slot is written over, and only the count means anything.
pub type Shortlist {
  candidates: [Candidate; max_candidates] = [Candidate {}; max_candidates],
  count: Size = 0,
  starting_at: [u64; place_count] = [0; place_count],
}

pub fn Shortlist.new() -> Shortlist { Shortlist {} }

pub inline fn Shortlist.clear(edit self) {
  @count = 0
  @starting_at = [0; place_count]
}

// A piece that isn't needed is written but not counted, so there's no branch.
pub inline fn Shortlist.add_if(
  edit self,
  is_needed: Bool,
  row: Row,
  site: ShortSite,
  priced: Priced,
  gap_cost: u32,
) {
  slot = min(@count, max_candidates - 1)
  letters = u16.wrap((1 << site.cut) - (1 << site.start) + (1 << site.end) - (1 << site.resume))
  @candidates[slot] = Candidate { priced, site, row, letters, filled: priced.rough + gap_cost }
  @starting_at[site.start] |= u64(Int(is_needed)) << slot
  @count += Int(is_needed)
}

// The start of a construction. `left` has a bit for each letter that no piece has taken, and
// `outlook` is the rough cost that it will have if it's finished in the best way.
data Draft { picks: Picks = 0, cost: u64 = 0, left: u32 = 0, outlook: u32 = 0 }

// Scratch space. `complete` has the constructions that were built, and `ranked` has them in order.
pub type Drafts {
  drafts: List<Draft> = List.filled(max_drafts, Draft {}),
  complete: List<Draft> = List.filled(max_complete, Draft {}),
  keys: List<Int> = List.filled(max_complete, 0),
  ranked: List<Draft> = List.filled(max_complete, Draft {}),
}

pub fn Drafts.new() -> Drafts { Drafts {} }

// Returns false, and adds nothing, if there are too many pieces or constructions to do it this way.
pub simd fn Shortlist.add_best(
  self,
  edit found: Constructions,
  edit scratch: Drafts,
  chart: GangChart,
  lane: Lane,
  answer_size: Place,
  count: Size,
) -> Bool {
  if @count >= max_candidates { return false }

  built =
    @build(edit scratch.drafts, edit scratch.complete, chart, lane, answer_size) else return false
  edit ranked = scratch.ranked[..built]
  sort_by_cost(scratch.complete[..built], edit scratch.keys, edit ranked)
  for candidate in @candidates[..@count] { _ = found.offer(candidate.placement()) }

  for at in 0..built {
    if found.count() == count { break }
    if at + 1 < built and ranked[at + 1].cost == ranked[at].cost { @settle_tie(edit ranked[at..]) }
    if at > 0 and ranked[at - 1].cost == ranked[at].cost and @is_repeat(ranked[..=at]) { continue }

    for step in 0..piece_count(ranked[at].cost) { found.pick(pick_at(ranked[at].picks, step)) }
    found.finish(answer_size)
  }

  true
}

// Builds the constructions that are within the lane's limit, and returns how many there are.
inline fn Shortlist.build(
  self,
  edit drafts: [Draft],
  edit complete: [Draft],
  chart: GangChart,
  lane: Lane,
  answer_size: Place,
) -> Size? {
  limit = chart.limits[lane]
  drafts[0] = Draft {
    left: (u32(1) << answer_size) - 1,
    outlook: chart.best_cost(lane, 0, answer_size),
  }

  var next = 0, draft_count = 1, built = 0
  while next < draft_count {
    if draft_count + max_candidates > max_drafts or built + max_candidates > max_complete {
      return none
    }

    // The next piece starts the first run of letters that are left, and has to end within it.
    draft = drafts[next]
    next += 1
    start = Place(draft.left.trailing_zeros())
    end = Place((draft.left + (u32(1) << start)).trailing_zeros())
    elsewhere = draft.outlook - chart.best_cost(lane, start, end)
    picked = piece_count(draft.cost)
    if picked >= max_picks { return none }

    var untried = @starting_at[start]
    while untried != 0 {
      pick = untried.trailing_zeros()
      untried &= untried - 1
      candidate = @candidates[pick]
      longer = Draft {
        picks: draft.picks | (u64(pick) << (6 * picked)),
        cost: draft.cost + candidate.priced.exact(),
        left: draft.left & ~u32(candidate.letters),
        outlook: elsewhere + candidate.filled + chart.best_cost(lane, candidate.site.end, end),
      }

      // It's written to both lists and counted in one or neither, so there's no branch.
      is_within = longer.outlook <= limit
      drafts[draft_count] = longer
      complete[built] = longer
      draft_count += Int(is_within & (longer.left != 0))
      built += Int(is_within & (longer.left == 0))
    }
  }

  built
}

// Each item's place is the number of keys below its own, which vectors count without a branch.
inline fn sort_by_cost(items: [Draft], edit keys: [Int], edit sorted: [Draft]) {
  padded = items.size.round_up(16)
  if padded > 0 { keys[padded - 16..padded].copy_from([Int.max_value(); 16]) }
  for at, item in items { keys[at] = Int(item.cost) * max_complete + at }
  for at, item in items {
    key = keys[at]
    var place = 0
    for block in 0..padded by 16 {
      others = keys[block..block + 16]
      place += masks.bitmask_x16(k => others[k] < key).count_ones()
    }

    sorted[place] = item
  }
}

// Of the constructions that cost the same as the first, moves the one that's listed first to there.
fn Shortlist.settle_tie(self, edit ranked: [Draft]) {
  for at in 1..ranked.size {
    if ranked[at].cost != ranked[0].cost { return }
    if @wins_tie(ranked[at], ranked[0]) { ranked.swap(0, at) }
  }
}

// The earlier first piece wins, and then the better filling of its gap, and then the same for the
// pieces that follow. That's the order that the search for long answers finds them in.
fn Shortlist.wins_tie(self, draft: Draft, other: Draft) -> Bool {
  for at in 0..piece_count(draft.cost) {
    (ours, theirs) = (@picked(draft, at), @picked(other, at))
    if ours.row != theirs.row { return ours.row < theirs.row }
    if ours.priced != theirs.priced { return theirs.priced.is_reversed() }

    (inside, other_inside) =
      (@cost_before(draft, ours.site.resume), @cost_before(other, ours.site.resume))
    if inside != other_inside { return inside < other_inside }
  }

  false
}

// Returns the cost of the pieces that start before a place.
inline fn Shortlist.cost_before(self, draft: Draft, place: Place) -> u64 {
  var cost: u64 = 0
  for at in 0..piece_count(draft.cost) {
    candidate = @picked(draft, at)
    cost += if candidate.site.start < place { candidate.priced.exact() } else { 0 }
  }

  cost
}

inline fn Shortlist.picked(self, draft: Draft, at: Int) -> Candidate {
  @candidates[pick_at(draft.picks, at)]
}

// Whether the last construction is the same breakdown as one before it, which would cost the same.
fn Shortlist.is_repeat(self, ranked: [Draft]) -> Bool {
  last = ranked[ranked.size - 1]
  for earlier in reverse ranked[..ranked.size - 1] {
    if earlier.cost != last.cost { return false }
    if @is_same_breakdown(earlier, last) { return true }
  }

  false
}

// The same pieces, in the same order and with gaps of the same sizes, are arranged in the same way.
inline fn Shortlist.is_same_breakdown(self, draft: Draft, other: Draft) -> Bool {
  for at in 0..piece_count(draft.cost) {
    (ours, theirs) = (@picked(draft, at), @picked(other, at))
    if ours.placement().piece != theirs.placement().piece { return false }
    if ours.site.resume - ours.site.cut != theirs.site.resume - theirs.site.cut { return false }
  }

  true
}
