// Lists a short answer's best constructions from the few pieces that they can be made of.
//
// It builds every construction that's within a limit, from left to right. The chart knows the best
// way to finish each, so none is begun that would go over. They're then sorted by their exact
// costs.
import ./cost { Cost }
import ./dictionary { Dictionary }
import ./draft_sort { sort_by_cost }
import ./gang { Lane }
import ./gang_chart { GangChart }
import ./pieces { Piece }
import ./rough_cost { Priced, has_reversal, packed, piece_count }
import ./short_answer { ShortAnswer }
import ./short_sites { Letters, Place, ShortSite, after, gap_of, place_count }

// With more than these, as in an answer that's all one letter, the search for long answers is used.
pub const max_candidates = 64
const max_drafts = 1024
pub const max_complete = 256
pub const max_picks = 9

// A piece at a site. `cost` is its exact cost, and `filled` is its rough one with the best filling
// of its gap.
pub type Candidate {
  pub readonly cost: u64 = 0,
  filled: u32 = 0,
  pub readonly number: u32 = 0,
  pub readonly letters: Letters = 1,
  pub readonly site: ShortSite = ShortSite { start: 0, cut: 1, resume: 1, end: 1 },
}
  claim @letters == @site.letters()

pub inline fn Candidate.piece(self) -> Piece { @site.piece(@number, has_reversal(@cost)) }

// The piece is genuine at its site, and `cost` is its Cost.
pub spec fn Candidate.is_for(self, dictionary: Dictionary, answer: ShortAnswer) -> Bool {
  opaque

  answer.has(dictionary, @piece(), @site)
    and if Cost.of_piece(dictionary, @piece()) returns cost { @cost == packed(cost) }
}

// `starting_at` has a bit for each candidate that starts at a place. If there are too many, the
// last slot is written over, and only the count means anything.
pub type Shortlist {
  pub readonly candidates: [Candidate; max_candidates] = [Candidate {}; max_candidates],
  pub readonly count: Size = 0,
  starting_at: [u64; place_count] = [0; place_count],
}

pub spec fn Shortlist.is_for(self, dictionary: Dictionary, answer: ShortAnswer) -> Bool {
  every pick in 0..min(@count, max_candidates - 1) { @candidates[pick].is_for(dictionary, answer) }
}

pub fn Shortlist.new() -> Shortlist { Shortlist {} }

pub inline fn Shortlist.clear(edit self) {
  claim @count == 0

  @count = 0
  @starting_at = [0; place_count]
}

// A piece that isn't needed is written but not counted, so there's no branch.
pub inline fn Shortlist.add_if(
  edit self,
  is_needed: Bool,
  site: ShortSite,
  priced: Priced,
  gap_cost: u32,
  dictionary: ProofOnly<Dictionary>,
  answer: ProofOnly<ShortAnswer>,
) {
  proved require @is_for(dictionary, answer)
  proved require if is_needed { answer.offers(dictionary, priced, site) }
  claim @is_for(dictionary, answer)

  slot = min(@count, max_candidates - 1)
  @candidates[slot] = Candidate {
    cost: priced.exact(),
    filled: priced.rough + gap_cost,
    number: priced.number,
    letters: site.letters(),
    site,
  }

  @starting_at[site.start] |= u64(Int(is_needed)) << slot
  @count += Int(is_needed)
}

// A construction, or the start of one. `picks` has six bits for each of its candidates, in the
// order that they start. `left` has the letters that none has taken, and `outlook` is the rough
// cost that it will have if it's finished in the best way.
pub type Draft { picks: u64 = 0, pub readonly cost: u64 = 0, outlook: u32 = 0, left: Letters = 0 }

pub inline fn Draft.piece_count(self) -> Int { piece_count(@cost) }

pub inline fn Draft.pick(self, at: Int) -> Int { Int((@picks >> (6 * at)) & 63) }

// `drafts` has those that are unfinished, and from `max_drafts` on, those that are complete.
pub type Ranker {
  drafts: [Draft; max_drafts + max_complete] = [Draft {}; max_drafts + max_complete],
  keys: [Int; max_complete] = [0; max_complete],
  ranked: [Draft; max_complete] = [Draft {}; max_complete],
  count: Size = 0,
}

pub fn Ranker.new() -> Ranker { Ranker {} }

// Returns what the last `rank` found, best first.
pub inline fn Ranker.best(self) -> [Draft] { @ranked[..@count] }

// Finds up to `count` constructions. Returns false if there are too many pieces or constructions to
// do it this way.
pub simd fn Ranker.rank(
  edit self,
  shortlist: Shortlist,
  chart: GangChart,
  lane: Lane,
  answer_size: Place,
  count: Size,
) -> Bool {
  if shortlist.count >= max_candidates { return false }

  built = shortlist.build(edit @drafts, chart, lane, answer_size) else return false
  edit ranked = @ranked[..built]
  sort_by_cost(@drafts[max_drafts..max_drafts + built], edit @keys, edit ranked)

  var kept = 0
  for at in 0..built {
    if kept == count { break }
    if at + 1 < built and ranked[at + 1].cost == ranked[at].cost {
      shortlist.settle_tie(edit ranked[at..])
    }

    draft = ranked[at]
    if kept > 0
        and ranked[kept - 1].cost == draft.cost
        and shortlist.is_repeat(draft, ranked[..kept]) {
      continue
    }

    ranked[kept] = draft
    kept += 1
  }

  @count = kept
  true
}

// Builds the constructions that are within the lane's limit, and returns how many there are.
simd fn Shortlist.build(
  self,
  edit drafts: [Draft; max_drafts + max_complete],
  chart: GangChart,
  lane: Lane,
  answer_size: Place,
) -> Size? {
  drafts[0] = Draft {
    left: Letters((1 << answer_size) - 1),
    outlook: chart.best_cost(lane, 0, answer_size),
  }

  limit = Int(chart.limits[lane])
  var next = 0, unfinished_end = 1, complete_end = max_drafts
  while next < unfinished_end {
    draft = drafts[next]
    next += 1
    if unfinished_end + max_candidates > max_drafts
        or complete_end + max_candidates > drafts.size
        or draft.piece_count() >= max_picks {
      return none
    }

    // The next piece starts the first run of letters that are left, and has to end within it.
    start = Place(draft.left.trailing_zeros())
    end = Place(after(draft.left).trailing_zeros())
    elsewhere = Int(draft.outlook) - chart.best_cost(lane, start, end)
    var untried = @starting_at[start]
    while untried != 0 {
      pick = untried.trailing_zeros()
      untried &= untried - 1
      candidate = @candidates[pick]
      outlook = elsewhere + candidate.filled + chart.best_cost(lane, candidate.site.end, end)
      left = draft.left & ~candidate.letters

      // One that's over the limit is written but not counted, so there's no branch.
      drafts[if left == 0 { complete_end } else { unfinished_end }] = Draft {
        picks: draft.picks | (u64(pick) << (6 * draft.piece_count())),
        cost: draft.cost + candidate.cost,
        outlook: u32(outlook),
        left,
      }

      unfinished_end += Int((outlook <= limit) & (left != 0))
      complete_end += Int((outlook <= limit) & (left == 0))
    }
  }

  complete_end - max_drafts
}

// Of the constructions that cost the same as the first, moves the one that's listed first to there.
fn Shortlist.settle_tie(self, edit ranked: [Draft]) {
  for at in 1..ranked.size {
    if ranked[at].cost != ranked[0].cost { return }
    if @wins_tie(ranked[at], ranked[0]) { ranked.swap(0, at) }
  }
}

// The earlier first piece wins, and then the better filling of its gap, and then the same for the
// pieces that follow. That's the order that the search for long answers finds them in.
fn Shortlist.wins_tie(self, draft: Draft, other: Draft) -> Bool {
  for at in 0..draft.piece_count() {
    (ours, theirs) = (@candidates[draft.pick(at)], @candidates[other.pick(at)])
    if ours.site != theirs.site { return ours.site < theirs.site }
    if ours != theirs { return theirs.piece().is_reversed }

    gap = gap_of(ours.letters)
    (inside, other_inside) = (@cost_within(draft, gap), @cost_within(other, gap))
    if inside != other_inside { return inside < other_inside }
  }

  false
}

inline fn Shortlist.cost_within(self, draft: Draft, letters: Letters) -> u64 {
  var cost: u64 = 0
  for at in 0..draft.piece_count() {
    candidate = @candidates[draft.pick(at)]
    cost += if candidate.letters & letters != 0 { candidate.cost } else { 0 }
  }

  cost
}

// Whether it's the same breakdown as an earlier construction, which would cost the same.
fn Shortlist.is_repeat(self, draft: Draft, earlier: [Draft]) -> Bool {
  for other in reverse earlier {
    if other.cost != draft.cost { return false }
    if @is_same_breakdown(draft, other) { return true }
  }

  false
}

// The same pieces, in the same order and with gaps of the same sizes, are arranged in the same way.
inline fn Shortlist.is_same_breakdown(self, draft: Draft, other: Draft) -> Bool {
  for at in 0..draft.piece_count() {
    (ours, theirs) = (@candidates[draft.pick(at)], @candidates[other.pick(at)])
    if ours.piece() != theirs.piece() { return false }
    if gap_of(ours.letters).count_ones() != gap_of(theirs.letters).count_ones() { return false }
  }

  true
}
