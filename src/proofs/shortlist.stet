// Steps toward the claims on a ranking.
part of shortlist

spec fn Shortlist.has_all(self, drafts: [Draft], start: Int, end: Int) -> Bool {
  0 <= start <= end <= drafts.size and every at in start..end { @has(drafts[at]) }
}

spec fn Shortlist.loses_none(self, drafts: [Draft], listed: [Draft], waiting: [Draft]) -> Bool {
  every draft in drafts { @lists(draft, listed) or waiting.has(draft) }
}

proof fn same_costs_add_up(shortlist: Shortlist, draft: Draft, other: Draft, count: Int) {
  require 0 <= count <= max_picks
  require every at in 0..count {
    shortlist.candidates[draft.pick(at)].cost == shortlist.candidates[other.pick(at)].cost
  }

  claim shortlist.total(draft, count) == shortlist.total(other, count)

  if count > 0 { same_costs_add_up(shortlist, draft, other, count - 1) }
}

// So a repeat only has to be looked for among the constructions that cost the same.
proof fn alike_cost_the_same(
  shortlist: Shortlist,
  draft: Draft,
  other: Draft,
  count: Int,
  dictionary: Dictionary,
  answer: LaneAnswer,
) {
  require shortlist.is_for(dictionary, answer), shortlist.count < max_candidates
  require shortlist.has(draft), shortlist.has(other), shortlist.are_alike(draft, other)
  require count == draft.piece_count()
  claim draft.cost == other.cost

  same_costs_add_up(shortlist, draft, other, count)
}
