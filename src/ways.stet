// Any way to build a lane answer, whether or not the search finds it. Claims use these to say that
// nothing is lost.
part proofs/ways

import ./gang { Lane, Lanes }
import ./lane_sites { LaneSite }
import ./rough_cost {
  Priced, Shift, exact_units, highest_cost, max_letters, rough_ceiling, rough_piece_end,
  rough_units, rounded_position_end,
}

// A first piece at the site in some row, the way that its gap is filled, and the way that the rest
// is.
pub spec type Way = nothing | first(row: Int, priced: Priced, inside: Way, rest: Way)

// Its sites take exactly the letters `start..end`.
pub spec fn Way.covers(self, sites: [LaneSite], start: Int, end: Int) -> Bool {
  :first(row, _, inside, rest) = self else return start == end
  0 <= row < sites.size
    and sites[row].start == start
    and sites[row].end <= end
    and inside.covers(sites, sites[row].cut, sites[row].resume)
    and rest.covers(sites, sites[row].end, end)
}

pub spec fn Way.rough(self) -> Int {
  claim result >= 0

  :first(_, priced, inside, rest) = self else return 0
  priced.rough + inside.rough() + rest.rough()
}

// No piece is better than the best that was found for its site.
pub spec fn Way.is_priced_from(self, costs: [Lanes], lane: Lane) -> Bool {
  :first(row, priced, inside, rest) = self else return true
  0 <= row < costs.size
    and costs[row][lane] <= priced.rough
    and inside.is_priced_from(costs, lane)
    and rest.is_priced_from(costs, lane)
}

// Each piece's site has a total within the limit, even with that piece in place of the site's best.
pub spec fn Way.is_kept(self, costs: [Lanes], totals: [Lanes], lane: Lane, limit: Int) -> Bool {
  :first(row, priced, inside, rest) = self else return true
  0 <= row < min(costs.size, totals.size)
    and totals[row][lane] <= limit
    and totals[row][lane] + (priced.rough - costs[row][lane]) <= limit
    and inside.is_kept(costs, totals, lane, limit)
    and rest.is_kept(costs, totals, lane, limit)
}

pub spec fn Way.exact(self) -> Int {
  :first(_, priced, inside, rest) = self else return 0
  priced.exact() + inside.exact() + rest.exact()
}

pub spec fn Way.piece_count(self) -> Int {
  claim result >= 0

  :first(_, _, inside, rest) = self else return 0
  1 + inside.piece_count() + rest.piece_count()
}

// Its pieces have the costs that `Priced.of` gives.
pub spec fn Way.is_rounded(self, shift: Shift) -> Bool {
  :first(_, priced, inside, rest) = self else return true
  priced.is_rounded(shift) and inside.is_rounded(shift) and rest.is_rounded(shift)
}

// Returns true if no way that the setter should see has a rough cost above the limit. `last` is the
// exact cost of the last construction that's listed, or none if there are fewer than she asked for.
pub inline fn is_high_enough(limit: u32, last: u64?, max_pieces: Int?, shift: Shift) -> Bool {
  claim every way: Way {
    if result and way.is_wanted(last, max_pieces, shift) { way.rough() <= limit }
  } by {
    fields_add_up(way, shift)
    if last is some(exact) { ceiling_is_above(way, exact, shift) }
  }

  limit >= highest_cost(max_pieces)
    or (last is some(exact) and rough_ceiling(exact, shift) <= limit)
}

// It has no more pieces than are allowed, and is as good as the last that's listed.
pub spec fn Way.is_wanted(self, last: u64?, max_pieces: Int?, shift: Shift) -> Bool {
  @is_rounded(shift)
    and @piece_count() <= min(max_pieces else max_letters, max_letters)
    and if last is some(exact) { @exact() <= exact }
}
