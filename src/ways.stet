// Any way to build a short answer, whether or not the search finds it. It's only for claims.
import ./gang { Lane, Lanes }
import ./rough_cost { Priced }
import ./short_sites { ShortSite }

// A first piece at the site in some row, the way that its gap is filled, and the way that the rest
// is.
pub spec type Way = nothing | first(row: Int, priced: Priced, inside: Way, rest: Way)

// Its sites take exactly the letters `start..end`.
pub spec fn Way.covers(self, sites: [ShortSite], start: Int, end: Int) -> Bool {
  :first(row, _, inside, rest) = self else return start == end
  0 <= row < sites.size
    and sites[row].start == start
    and sites[row].end <= end
    and inside.covers(sites, sites[row].cut, sites[row].resume)
    and rest.covers(sites, sites[row].end, end)
}

pub spec fn Way.rough(self) -> Int {
  claim result >= 0

  :first(_, priced, inside, rest) = self else return 0
  priced.rough + inside.rough() + rest.rough()
}

// No piece is better than the best that was found for its site.
pub spec fn Way.is_priced_from(self, costs: [Lanes], lane: Lane) -> Bool {
  :first(row, priced, inside, rest) = self else return true
  0 <= row < costs.size
    and costs[row][lane] <= priced.rough
    and inside.is_priced_from(costs, lane)
    and rest.is_priced_from(costs, lane)
}

// Each piece's site has a total within the limit, even with that piece in place of the site's best.
pub spec fn Way.is_kept(self, costs: [Lanes], totals: [Lanes], lane: Lane, limit: Int) -> Bool {
  :first(row, priced, inside, rest) = self else return true
  0 <= row < min(costs.size, totals.size)
    and totals[row][lane] <= limit
    and totals[row][lane] + (priced.rough - costs[row][lane]) <= limit
    and inside.is_kept(costs, totals, lane, limit)
    and rest.is_kept(costs, totals, lane, limit)
}
