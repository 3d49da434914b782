// Narrows a gang's hundreds of sites to the few that each answer's best constructions can use.
//
// A pass from right to left finds the best cost of every span, as a Chart does. A pass from left to
// right finds the best cost of all that lies outside each span. Together they give the cost of the
// best whole construction that uses each site.
//
// Constructions with different costs are different breakdowns. So if ten are wanted, the tenth
// lowest of those costs is a limit that the best ten are within, and a site above it isn't needed.
import masks
import ./gang { Gang, Lane, Lanes, lane_count }
import ./probes { Marked }
import ./rough_cost { unbuildable, with_margin }
import ./short_sites { Place, Row, SiteTable, place_count }

// A rough cost for each span, by its start and its end.
type SpanCosts = [[Lanes; place_count]; place_count]

// The limit is taken from the lowest total in each of this many groups of rows. With more groups,
// it's tighter and slower to find.
const group_count = 96

const none_built: Lanes = [unbuildable; lane_count]

// A part is one piece with whatever is inside it. `lowest` has the lowest different costs so far.
pub type GangChart {
  best: SpanCosts = [[none_built; place_count]; place_count],
  best_part: SpanCosts = [[none_built; place_count]; place_count],
  outside: SpanCosts = [[none_built; place_count]; place_count],
  lowest: List<Lanes> = [],
  pub readonly limits: Lanes = none_built,
}

pub fn GangChart.new() -> GangChart { GangChart {} }

// This is `unbuildable` if the span ends before it starts.
pub inline fn GangChart.best_cost(self, lane: Lane, start: Place, end: Place) -> u32 {
  @best[start][end][lane]
}

// Sets `limits` for `count` constructions that cost no more than `highest`, and replaces each
// site's cost with its total.
pub fn GangChart.fill(
  edit self,
  gang: Gang,
  table: SiteTable,
  edit costs: [Lanes],
  count: Size,
  highest: u32,
) {
  require count > 0

  @fill_best(gang.longest, table, costs)
  @fill_totals(gang, table, edit costs)
  @set_limits(costs[..table.sites.size], count, highest)
}

simd fn GangChart.fill_best(edit self, longest: Place, table: SiteTable, costs: [Lanes]) {
  @best[longest][longest] = [0; lane_count]
  for start in reverse 0..longest {
    edit parts = @best_part[start]
    parts.fill(none_built)
    for row in table.bounds[start]..table.bounds[start + 1] {
      site = table.sites[row]
      parts[site.end] = lower(parts[site.end], sum(costs[row], @best[site.cut][site.resume]))
    }

    @best[start][start] = [0; lane_count]
    for end in start + 1..=longest {
      var cost = none_built
      for middle in start + 1..=end { cost = lower(cost, sum(parts[middle], @best[middle][end])) }
      @best[start][end] = cost
    }
  }
}

// A site's total is the cost of the best whole construction that uses it.
simd fn GangChart.fill_totals(edit self, gang: Gang, table: SiteTable, edit costs: [Lanes]) {
  for start in 0..gang.longest {
    for end in start + 1..=gang.longest { @outside[start][end] = none_built }
  }

  for lane in 0..lane_count { @outside[0][gang.sizes[lane]][lane] = 0 }

  var outside_part = [none_built; place_count]
  for start in 0..gang.longest {
    for middle in start + 1..=gang.longest {
      var cost = none_built
      for end in middle..=gang.longest {
        around = @outside[start][end]
        cost = lower(cost, sum(around, @best[middle][end]))
        @outside[middle][end] = lower(@outside[middle][end], sum(around, @best_part[start][middle]))
      }

      outside_part[middle] = cost
    }

    for row in table.bounds[start]..table.bounds[start + 1] {
      site = table.sites[row]
      around_gap = sum(outside_part[site.end], costs[row])
      @outside[site.cut][site.resume] = lower(@outside[site.cut][site.resume], around_gap)
      costs[row] = sum(around_gap, @best[site.cut][site.resume])
    }
  }
}

simd fn GangChart.set_limits(edit self, totals: [Lanes], count: Size, highest: u32) {
  @lowest.clear()
  @lowest.grow_to(count, none_built)
  for group in 0..min(group_count, totals.size) {
    var least = none_built
    for row in group..totals.size by group_count { least = lower(least, totals[row]) }
    keep_lowest(edit @lowest, least)
  }

  last = @lowest[count - 1]
  for k in 0..lane_count { @limits[k] = min(with_margin(last[k]), highest) }
}

// Puts each lane's cost in its place among that lane's lowest, unless it's there already.
inline fn keep_lowest(edit lowest: [Lanes], costs: Lanes) {
  var new = costs, before = [u32(0); lane_count]
  for kept in lowest {
    for k in 0..lane_count {
      new[k] = if kept[k] == costs[k] { unbuildable } else { new[k] }
    }
  }

  for edit kept in lowest {
    for k in 0..lane_count {
      (kept[k], before[k]) = (max(before[k], min(kept[k], new[k])), kept[k])
    }
  }
}

// Replaces the marks with the lanes of these rows that are within their limits.
pub simd fn GangChart.mark_needed(self, edit marked: List<Marked>, totals: [Lanes], rows: [Row]) {
  marked.grow_to(rows.size, Marked { row: 0, lanes: 0 })
  limits = @limits
  var count = 0
  for row in rows {
    total = totals[row]
    lanes = masks.bitmask_x16(k => total[k] <= limits[k])
    marked[count] = Marked { row, lanes }
    count += Int(lanes != 0)
  }

  marked.truncate(count)
}

// No sum has more than three terms, so none wraps.
inline fn sum(a: Lanes, b: Lanes) -> Lanes {
  var result = a
  for k in 0..lane_count { result[k] = a[k] +% b[k] }
  result
}

inline fn lower(a: Lanes, b: Lanes) -> Lanes {
  var result = a
  for k in 0..lane_count { result[k] = min(a[k], b[k]) }
  result
}
