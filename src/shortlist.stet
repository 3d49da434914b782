// Lists a lane answer's best constructions from the few pieces that they can be made of.
//
// It builds every construction that's within a limit, from left to right. The chart knows the best
// way to finish each, so none is begun that would go over. They're then sorted by their exact
// costs.
part proofs/shortlist

import masks
import ./dictionary { Dictionary }
import ./draft_sort { is_sorted_by_cost, sort_by_cost }
import ./gang { Lane }
import ./gang_chart { GangChart }
import ./lane_answer { LaneAnswer }
import ./lane_sites { LaneSite, Letters, Place, after, gap_of, place_count }
import ./pieces { Piece }
import ./rough_cost { Priced, exact_piece_end, has_reversal, is_cost_of, piece_count }

// With more than these, as in an answer that's all one letter, the search for long answers is used.
pub const max_candidates = 64
const max_drafts = 1024
pub const max_complete = 256
pub const max_picks = 9

// A piece at a site. `cost` is its exact cost, and `filled` is its rough one with the best filling
// of its gap.
pub type Candidate {
  pub readonly cost: u64 = 0,
  filled: u32 = 0,
  pub readonly number: u32 = 0,
  pub readonly letters: Letters = 1,
  pub readonly site: LaneSite = LaneSite { start: 0, cut: 1, resume: 1, end: 1 },
}
  claim @letters == @site.letters()

pub inline fn Candidate.piece(self) -> Piece { @site.piece(@number, has_reversal(@cost)) }

// The piece is genuine at its site, and `cost` is its Cost.
pub spec fn Candidate.is_for(self, dictionary: Dictionary, answer: LaneAnswer) -> Bool {
  opaque

  answer.has(dictionary, @piece(), @site) and is_cost_of(@cost, dictionary, @piece())
}

// `starting_at` has a bit for each candidate that starts at a place. If there are too many, the
// last slot is written over, and only the count means anything.
pub type Shortlist {
  pub readonly candidates: [Candidate; max_candidates] = [Candidate {}; max_candidates],
  pub readonly count: Size = 0,
  starting_at: [u64; place_count] = [0; place_count],
}
  claim every place in 0..place_count {
    every pick in 0..max_candidates {
      if has_bit(@starting_at[place], pick) { pick < @count }
    }
  }

pub spec fn Shortlist.is_for(self, dictionary: Dictionary, answer: LaneAnswer) -> Bool {
  every pick in 0..min(@count, max_candidates - 1) { @candidates[pick].is_for(dictionary, answer) }
}

pub fn Shortlist.new() -> Shortlist { Shortlist {} }

pub inline fn Shortlist.clear(edit self) {
  claim @count == 0

  @count = 0
  @starting_at = [0; place_count]
}

// A piece that isn't needed is written but not counted, so there's no branch.
pub inline fn Shortlist.add_if(
  edit self,
  is_needed: Bool,
  site: LaneSite,
  priced: Priced,
  gap_cost: u32,
  dictionary: ProofOnly<Dictionary>,
  answer: ProofOnly<LaneAnswer>,
) {
  proved require @is_for(dictionary, answer)
  proved require if is_needed { answer.offers(dictionary, priced, site) }
  claim @is_for(dictionary, answer)

  slot = min(@count, max_candidates - 1)
  @candidates[slot] = Candidate {
    cost: priced.exact(),
    filled: priced.rough + gap_cost,
    number: priced.number,
    letters: site.letters(),
    site,
  }

  @starting_at[site.start] |= u64(Int(is_needed)) << slot
  @count += Int(is_needed)
}

// A construction, or the start of one. `picks` has six bits for each of its candidates, in the
// order that they start. `left` has the letters that none has taken, and `outlook` is the rough
// cost that it will have if it's finished in the best way.
pub type Draft { picks: u64 = 0, pub readonly cost: u64 = 0, outlook: u32 = 0, left: Letters = 0 }

pub inline fn Draft.piece_count(self) -> Int { piece_count(@cost) }

pub inline fn Draft.pick(self, at: Int) -> Int { Int((@picks >> (6 * at)) & 63) }

// The sum of the costs of a draft's first `count` pieces.
pub spec fn Shortlist.total(self, draft: Draft, count: Int) -> Int {
  require 0 <= count <= max_picks

  if count == 0 {
    0
  } else {
    @total(draft, count - 1) + @candidates[draft.pick(count - 1)].cost
  }
}

// The draft's pieces are on the shortlist, and its cost is the sum of theirs.
pub spec fn Shortlist.has(self, draft: Draft) -> Bool {
  opaque

  count = draft.piece_count()
  count <= max_picks
    and draft.picks < 1 << (6 * count)
    and (every at in 0..count { draft.pick(at) < @count })
    and draft.cost == @total(draft, count)
    and draft.cost <= count * exact_piece_end
}

// The same pieces, in the same order and with gaps of the same sizes, are arranged in the same way.
pub spec fn Shortlist.are_alike(self, draft: Draft, other: Draft) -> Bool {
  count = draft.piece_count()
  count == other.piece_count() and count <= max_picks and every at in 0..count {
    (ours, theirs) = (@candidates[draft.pick(at)], @candidates[other.pick(at)])
    ours.piece() == theirs.piece()
      and ours.site.resume - ours.site.cut == theirs.site.resume - theirs.site.cut
  }
}

// They're made from the shortlist, none is better than an earlier one, and no two are alike.
pub spec fn Shortlist.is_ranking(self, drafts: [Draft]) -> Bool {
  every later in 0..drafts.size {
    @has(drafts[later]) and every earlier in 0..later {
      drafts[earlier].cost <= drafts[later].cost and not @are_alike(drafts[later], drafts[earlier])
    }
  }
}

// The draft's breakdown is listed, or else the list is full of others that are as good.
spec fn Shortlist.accounts_for(self, draft: Draft, best: [Draft], count: Size) -> Bool {
  @lists(draft, best) or (best.size == count and every other in best { other.cost <= draft.cost })
}

spec fn Shortlist.lists(self, draft: Draft, best: [Draft]) -> Bool {
  any other in best { other == draft or @are_alike(draft, other) }
}

// `drafts` has those that are unfinished, and from `max_drafts` on, those that are complete.
pub type Ranker {
  drafts: [Draft; max_drafts + max_complete] = [Draft {}; max_drafts + max_complete],
  keys: [Int; max_complete] = [0; max_complete],
  ranked: [Draft; max_complete] = [Draft {}; max_complete],
  built: Size = 0,
  count: Size = 0,
}

pub fn Ranker.new() -> Ranker { Ranker {} }

// Returns what the last `rank` found, best first.
pub inline fn Ranker.best(self) -> [Draft] { @ranked[..@count] }

// Finds up to `count` constructions. Returns false if there are too many pieces or constructions to
// do it this way.
pub simd fn Ranker.rank(
  edit self,
  shortlist: Shortlist,
  chart: GangChart,
  lane: Lane,
  answer: LaneAnswer,
  count: Size,
  dictionary: ProofOnly<Dictionary>,
) -> Bool {
  proved require shortlist.is_for(dictionary, answer)
  claim if result { @best().size <= count and shortlist.is_ranking(@best()) }
  claim if result {
    every at in 0..@built {
      shortlist.accounts_for(@drafts[max_drafts + at], @best(), count)
    }
  }

  if shortlist.count >= max_candidates { return false }

  built = shortlist.build(edit @drafts, chart, lane, answer, dictionary) else return false
  edit ranked = @ranked[..built]
  sort_by_cost(@drafts[max_drafts..max_drafts + built], edit @keys, edit ranked)

  spec complete = @drafts[max_drafts..max_drafts + built]
  var kept = 0
  for at in 0..built {
    // Those that are kept are a ranking, and come before all that are still to be looked at.
    invariant kept <= min(at, count) and shortlist.is_ranking(ranked[..kept])
    invariant shortlist.loses_none(complete, ranked[..kept], ranked[at..])

    invariant every later in at..built {
      shortlist.has(ranked[later])
        and (every earlier in 0..kept { ranked[earlier].cost <= ranked[later].cost })
        and every earlier in at..later { ranked[earlier].cost <= ranked[later].cost }
    }

    if kept == count { break }
    if at + 1 < built and ranked[at + 1].cost == ranked[at].cost {
      shortlist.settle_tie(edit ranked[at..])
    }

    prove shortlist.loses_none(complete, ranked[..kept], ranked[at..])
    draft = ranked[at]
    if kept > 0
        and ranked[kept - 1].cost == draft.cost
        and shortlist.is_repeat(draft, ranked[..kept]) {
      continue
    }

    prove every earlier in 0..kept { not shortlist.are_alike(draft, ranked[earlier]) } by {
      if shortlist.are_alike(draft, ranked[earlier]) {
        alike_cost_the_same(
          shortlist,
          draft,
          ranked[earlier],
          draft.piece_count(),
          dictionary,
          answer,
        )
      }
    }

    ranked[kept] = draft
    kept += 1
  }

  (@built, @count) = (built, kept)
  true
}

// Builds the constructions that are within the lane's limit, and returns how many there are.
simd fn Shortlist.build(
  self,
  edit drafts: [Draft; max_drafts + max_complete],
  chart: GangChart,
  lane: Lane,
  answer: LaneAnswer,
  dictionary: ProofOnly<Dictionary>,
) -> Size? {
  proved require @count < max_candidates, @is_for(dictionary, answer)
  claim if result is some(built) {
    built <= max_complete and every at in max_drafts..max_drafts + built { @has(drafts[at]) }
  }

  drafts[0] = Draft {
    left: Letters((1 << answer.size) - 1),
    outlook: chart.best_cost(lane, 0, answer.size),
  }

  prove @has(drafts[0])
  limit = Int(chart.limits[lane])
  var next = 0, unfinished_end = 1, complete_end = max_drafts
  while next < unfinished_end {
    invariant next >= 0
      and @has_all(drafts, 0, unfinished_end)
      and @has_all(drafts, max_drafts, complete_end)

    draft = drafts[next]
    next += 1
    if unfinished_end + max_candidates > max_drafts
        or complete_end + max_candidates > drafts.size
        or draft.piece_count() >= max_picks {
      return none
    }

    // The next piece starts the first run of letters that are left, and has to end within it.
    start = Place(draft.left.trailing_zeros())
    end = Place(after(draft.left).trailing_zeros())
    elsewhere = Int(draft.outlook) - chart.best_cost(lane, start, end)
    var untried = @starting_at[start]
    while untried != 0 {
      // An unfinished draft never lands among the complete ones.
      invariant unfinished_end + untried.count_ones() <= max_drafts
      invariant @has_all(drafts, 0, unfinished_end) and @has_all(drafts, max_drafts, complete_end)
      invariant every pick in 0..max_candidates {
        if has_bit(untried, pick) { pick < @count }
      }

      pick = masks.first_set_bit(untried)
      untried = masks.clear_first_set_bit(untried)
      candidate = @candidates[pick]
      outlook = elsewhere + candidate.filled + chart.best_cost(lane, candidate.site.end, end)
      longer = @with_pick(draft, pick, u32(outlook), dictionary, proof_only(answer))
      left = longer.left

      // One that's over the limit is written but not counted, so there's no branch.
      drafts[if left == 0 { complete_end } else { unfinished_end }] = longer
      unfinished_end += Int((outlook <= limit) & (left != 0))
      complete_end += Int((outlook <= limit) & (left == 0))
    }
  }

  complete_end - max_drafts
}

inline fn Shortlist.with_pick(
  self,
  draft: Draft,
  pick: Int,
  outlook: u32,
  dictionary: ProofOnly<Dictionary>,
  answer: ProofOnly<LaneAnswer>,
) -> Draft {
  proved require @is_for(dictionary, answer), 0 <= pick < @count < max_candidates
  proved require @has(draft), draft.piece_count() < max_picks
  claim @has(result)

  count = draft.piece_count()
  longer = Draft {
    picks: draft.picks | (u64(pick) << (6 * count)),
    cost: draft.cost + @candidates[pick].cost,
    outlook,
    left: draft.left & ~@candidates[pick].letters,
  }

  prove @candidates[pick].is_for(dictionary, answer)
  prove longer.picks < 1 << (6 * (count + 1)) and longer.pick(count) == pick
  prove every at in 0..9 {
    if at < count { longer.pick(at) == draft.pick(at) }
  }

  proof same_costs_add_up(self, draft, longer, count)
  longer
}

// Of the constructions that cost the same as the first, moves the one that's listed first to there.
fn Shortlist.settle_tie(self, edit ranked: [Draft]) {
  spec before = old ranked
  claim every draft in before { ranked.has(draft) }
  claim every at in 0..ranked.size {
    ranked[at].cost == before[at].cost and before.has(ranked[at])
  }

  for at in 1..ranked.size {
    if ranked[at].cost != ranked[0].cost { return }
    if @wins_tie(ranked[at], ranked[0]) { ranked.swap(0, at) }
  }
}

// The earlier first piece wins, and then the better filling of its gap, and then the same for the
// pieces that follow. That's the order that the search for long answers finds them in.
fn Shortlist.wins_tie(self, draft: Draft, other: Draft) -> Bool {
  for at in 0..draft.piece_count() {
    (ours, theirs) = (@candidates[draft.pick(at)], @candidates[other.pick(at)])
    if ours.site != theirs.site { return ours.site < theirs.site }
    if ours != theirs { return theirs.piece().is_reversed }

    gap = gap_of(ours.letters)
    (inside, other_inside) = (@cost_within(draft, gap), @cost_within(other, gap))
    if inside != other_inside { return inside < other_inside }
  }

  false
}

inline fn Shortlist.cost_within(self, draft: Draft, letters: Letters) -> u64 {
  var cost: u64 = 0
  for at in 0..draft.piece_count() {
    candidate = @candidates[draft.pick(at)]
    cost += if candidate.letters & letters != 0 { candidate.cost } else { 0 }
  }

  cost
}

// Whether it's the same breakdown as an earlier construction, which would cost the same.
fn Shortlist.is_repeat(self, draft: Draft, earlier: [Draft]) -> Bool {
  proved require is_sorted_by_cost(earlier), every other in earlier { other.cost <= draft.cost }
  proved require draft.piece_count() <= max_picks
  claim result == any other in earlier { other.cost == draft.cost and @are_alike(draft, other) }

  for other in reverse earlier {
    if other.cost != draft.cost { return false }
    if @is_same_breakdown(draft, other) { return true }
  }

  false
}

inline fn Shortlist.is_same_breakdown(self, draft: Draft, other: Draft) -> Bool {
  proved require draft.cost == other.cost, draft.piece_count() <= max_picks
  claim result == @are_alike(draft, other)

  for at in 0..draft.piece_count() {
    (ours, theirs) = (@candidates[draft.pick(at)], @candidates[other.pick(at)])
    if ours.piece() != theirs.piece() { return false }
    if ours.site.gap_size() != theirs.site.gap_size() { return false }
  }

  true
}
