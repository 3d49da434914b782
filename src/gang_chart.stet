// Narrows a gang's hundreds of sites to the few that each answer's best constructions can use.
//
// A pass from right to left finds the best cost of every span, as a Chart does. A pass from left to
// right finds the best cost of all that lies outside each span. Together they give the cost of the
// best whole construction that uses each site.
//
// Constructions with different costs are different breakdowns. So if ten are wanted, the tenth
// lowest of those costs is a limit that the best ten are within, and a site above it isn't needed.
import masks
import ./gang { Gang, Lane, Lanes, Marked, Place, Rows, lane_count, place_count }
import ./rough_cost { unbuildable, with_margin }

// A rough cost for each span, by its start and its end.
type SpanCosts = [[Lanes; place_count]; place_count]

const none_built: Lanes = [unbuildable; lane_count]

// A part is one piece with whatever is inside it. `lowest` has the lowest different costs so far.
pub type GangChart {
  best: SpanCosts = [[none_built; place_count]; place_count],
  best_part: SpanCosts = [[none_built; place_count]; place_count],
  outside: SpanCosts = [[none_built; place_count]; place_count],
  lowest: List<Lanes> = [],
  totals: List<Lanes> = [],
  pub readonly limits: Lanes = none_built,
}

pub fn GangChart.new() -> GangChart { GangChart {} }

// This is `unbuildable` if the span ends before it starts.
pub inline fn GangChart.best_cost(self, lane: Lane, start: Place, end: Place) -> u32 {
  @best[start][end][lane]
}

// Sets `limits` for `count` constructions that cost no more than `highest`, and marks the sites
// that are within them.
pub fn GangChart.mark_needed(
  edit self,
  edit marked: List<Marked>,
  gang: Gang,
  rows: Rows,
  count: Size,
  highest: u32,
) {
  require count > 0

  @fill_best(gang.longest, rows)
  @fill_totals(gang, rows, count)
  @mark_within_limits(edit marked, rows.bounds[gang.longest], highest)
}

simd fn GangChart.fill_best(edit self, longest: Place, rows: Rows) {
  @best[longest][longest] = [0; lane_count]
  for start in reverse 0..longest {
    edit parts = @best_part[start]
    parts.fill(none_built)
    for row in rows.bounds[start]..rows.bounds[start + 1] {
      site = rows.sites[row]
      parts[site.end] = lower(parts[site.end], sum(rows.costs[row], @best[site.cut][site.resume]))
    }

    @best[start][start] = [0; lane_count]
    for end in start + 1..=longest {
      var cost = none_built
      for middle in start + 1..=end { cost = lower(cost, sum(parts[middle], @best[middle][end])) }
      @best[start][end] = cost
    }
  }
}

// Finds each row's total, which is the cost of the best whole construction that uses its site.
simd fn GangChart.fill_totals(edit self, gang: Gang, rows: Rows, count: Size) {
  @totals.grow_to(rows.bounds[gang.longest], none_built)
  @lowest.clear()
  @lowest.grow_to(count, none_built)
  for start in 0..gang.longest {
    for end in start + 1..=gang.longest { @outside[start][end] = none_built }
  }

  for lane in 0..lane_count { @outside[0][gang.sizes[lane]][lane] = 0 }

  var outside_part = [none_built; place_count]
  for start in 0..gang.longest {
    for middle in start + 1..=gang.longest {
      var cost = none_built
      for end in middle..=gang.longest {
        around = @outside[start][end]
        cost = lower(cost, sum(around, @best[middle][end]))
        @outside[middle][end] = lower(@outside[middle][end], sum(around, @best_part[start][middle]))
      }

      outside_part[middle] = cost
    }

    for row in rows.bounds[start]..rows.bounds[start + 1] {
      site = rows.sites[row]
      around_gap = sum(outside_part[site.end], rows.costs[row])
      @outside[site.cut][site.resume] = lower(@outside[site.cut][site.resume], around_gap)
      total = sum(around_gap, @best[site.cut][site.resume])
      @totals[row] = total
      keep_lowest(edit @lowest, total)
    }
  }
}

// Puts each lane's cost in its place among that lane's lowest, unless it's there already.
inline fn keep_lowest(edit lowest: [Lanes], costs: Lanes) {
  highest = lowest[lowest.size - 1]
  if masks.bitmask_x16(k => costs[k] < highest[k]) == 0 { return }

  var moving = costs
  for edit kept in lowest {
    for k in 0..lane_count {
      (low, high) = (min(kept[k], moving[k]), max(kept[k], moving[k]))
      kept[k] = low
      moving[k] = if low == high { unbuildable } else { high }
    }
  }
}

simd fn GangChart.mark_within_limits(
  edit self,
  edit marked: List<Marked>,
  row_count: Size,
  highest: u32,
) {
  var limits = @lowest[@lowest.size - 1]
  for k in 0..lane_count { limits[k] = min(with_margin(limits[k]), highest) }
  @limits = limits

  marked.grow_to(row_count, Marked { row: 0, lanes: 0 })
  var count = 0
  for row, total in @totals[..row_count] {
    lanes = masks.bitmask_x16(k => total[k] <= limits[k])
    marked[count] = Marked { row: u16(row), lanes }
    count += Int(lanes != 0)
  }

  marked.truncate(count)
}

// No sum has more than three terms, so none wraps.
inline fn sum(a: Lanes, b: Lanes) -> Lanes {
  var result = a
  for k in 0..lane_count { result[k] = a[k] +% b[k] }
  result
}

inline fn lower(a: Lanes, b: Lanes) -> Lanes {
  var result = a
  for k in 0..lane_count { result[k] = min(a[k], b[k]) }
  result
}
