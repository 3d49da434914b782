// Narrows a gang's hundreds of sites to the few that each answer's best constructions can use.
//
// A pass from right to left finds the best cost of every span, as a Chart does. A pass from left to
// right finds the best cost of all that lies outside each span. Together they give the cost of the
// best whole construction that uses each site.
//
// Constructions with different costs are different breakdowns. So if ten are wanted, the tenth
// lowest of those costs is a limit that the best ten are within, and a site above it isn't needed.
part proofs/gang_chart

import masks
import ./gang { Gang, Lane, Lanes, lane_count }
import ./lane_sites { LaneSite, Place, Row, SiteTable, place_count }
import ./probes { Marked }
import ./rough_cost { unbuildable, with_margin }
import ./ways { Way }

// A rough cost for each span, by its start and its end.
type SpanCosts = [[Lanes; place_count]; place_count]

// The limit is taken from the lowest total in each of this many groups of rows. With more groups,
// it's tighter and slower to find.
const group_count = 96

const none_built: Lanes = [unbuildable; lane_count]

// A part is one piece with whatever is inside it. `lowest` has the lowest different costs so far.
pub type GangChart {
  best: SpanCosts = [[none_built; place_count]; place_count],
  best_part: SpanCosts = [[none_built; place_count]; place_count],
  outside: SpanCosts = [[none_built; place_count]; place_count],
  lowest: List<Lanes> = [],
  pub readonly limits: Lanes = none_built,
}

pub fn GangChart.new() -> GangChart { GangChart {} }

// This is `unbuildable` if the span ends before it starts.
pub inline fn GangChart.best_cost(self, lane: Lane, start: Place, end: Place) -> u32 {
  @best[start][end][lane]
}

// Sets `limits` for `count` constructions that cost no more than `highest`, and replaces each
// site's cost with its total.
pub fn GangChart.fill(
  edit self,
  gang: Gang,
  table: SiteTable,
  edit costs: [Lanes],
  count: Size,
  highest: u32,
) {
  require count > 0, table.longest == gang.longest, costs.size >= table.sites.size
  claim @keeps_all(gang, table, old costs, costs)

  spec before = costs
  @fill_best(table, costs)
  @fill_totals(gang, table, edit costs)
  spec filled = self
  @set_limits(costs[..table.sites.size], count, highest)
  prove every lane in 0..lane_count {
    every way: Way {
      if way.covers(table.sites, 0, gang.sizes[lane])
          and way.is_priced_from(before, lane)
          and way.rough() <= @limits[lane] {
        way.is_kept(before, costs, lane, @limits[lane])
      }
    }
  } by {
    totals_are_lowest(
      filled,
      table,
      before,
      costs,
      lane,
      way,
      0,
      gang.answers[lane].size,
      @limits[lane],
    )
  }
}

// In each lane, every way to build the answer that's within the limit has all of its pieces kept.
pub spec fn GangChart.keeps_all(
  self,
  gang: Gang,
  table: SiteTable,
  costs: [Lanes],
  totals: [Lanes],
) -> Bool {
  opaque

  every lane in 0..lane_count {
    every way: Way {
      if way.covers(table.sites, 0, gang.sizes[lane])
          and way.is_priced_from(costs, lane)
          and way.rough() <= @limits[lane] {
        way.is_kept(costs, totals, lane, @limits[lane])
      }
    }
  }
}

simd fn GangChart.fill_best(edit self, table: SiteTable, costs: [Lanes]) {
  require costs.size >= table.sites.size
  claim @has_best(table, costs, 0)

  longest = table.longest
  @best[longest][longest] = [0; lane_count]
  for start in reverse 0..longest {
    // Spans from later starts are finished first, since those from this one are made of them.
    invariant @has_best(table, costs, start)

    fill_best_from(edit @best, edit @best_part[start], table, costs, start)
  }
}

inline fn fill_best_from(
  edit best: SpanCosts,
  edit parts: [Lanes; place_count],
  table: SiteTable,
  costs: [Lanes],
  start: Place,
) {
  require start < table.longest, costs.size >= table.sites.size
  claim is_best_from(best, parts, table, costs, start)
  claim every k in 0..lane_count { best[start][start][k] == 0 }
  claim every later in start + 1..place_count { best[later] == (old best)[later] }

  parts.fill(none_built)
  for row in table.bounds[start]..table.bounds[start + 1] {
    invariant every done in table.bounds[start]..row {
      site = table.sites[done]
      is_within(parts[site.end], costs[done], best[site.cut][site.resume])
    }

    site = table.sites[row]
    parts[site.end] = lower(parts[site.end], sum(costs[row], best[site.cut][site.resume]))
  }

  best[start][start] = [0; lane_count]
  for end in start + 1..table.longest + 1 {
    invariant every k in 0..lane_count { best[start][start][k] == 0 }

    var cost = none_built
    for middle in start + 1..end + 1 {
      invariant every done in start + 1..middle { is_within(cost, parts[done], best[done][end]) }

      cost = lower(cost, sum(parts[middle], best[middle][end]))
    }

    best[start][end] = cost
  }
}

// A site's total is the cost of the best whole construction that uses it.
simd fn GangChart.fill_totals(edit self, gang: Gang, table: SiteTable, edit costs: [Lanes]) {
  require costs.size >= table.sites.size
  claim @has_totals(table, old costs, costs, table.longest)
  claim every lane in 0..lane_count { @outside[0][gang.sizes[lane]][lane] == 0 }

  for start in 0..table.longest {
    for end in start + 1..=table.longest { @outside[start][end] = none_built }
  }

  for lane in 0..lane_count {
    invariant every done in 0..lane { @outside[0][gang.sizes[done]][done] == 0 }

    @outside[0][gang.sizes[lane]][lane] = 0
  }

  var outside_parts = [none_built; place_count]
  for start in 0..table.longest {
    invariant @has_totals(table, old costs, costs, start)

    pass_on(edit @outside, edit outside_parts, @best, @best_part[start], start, table.longest)
    total_sites(edit @outside, edit costs, outside_parts, @best, table, start)
  }
}

// Finds what's outside each first part from `start`, and outside what follows it.
inline fn pass_on(
  edit outside: SpanCosts,
  edit outside_parts: [Lanes; place_count],
  best: SpanCosts,
  parts: [Lanes; place_count],
  start: Place,
  longest: Place,
) {
  claim is_lowered_after(outside, old outside, start)
  claim every middle in start + 1..longest + 1 {
    passes_on(outside, parts, start, middle, longest)
      and is_outside_part(outside_parts[middle], outside[start], best, middle, longest)
  }

  for middle in start + 1..longest + 1 {
    spec before = outside
    var cost = none_built
    for end in middle..longest + 1 {
      invariant is_lowered_after(outside, before, start)
      invariant passes_on(outside, parts, start, middle, end - 1)
      invariant is_outside_part(cost, outside[start], best, middle, end - 1)

      around = outside[start][end]
      cost = lower(cost, sum(around, best[middle][end]))
      outside[middle][end] = lower(outside[middle][end], sum(around, parts[middle]))
    }

    outside_parts[middle] = cost
  }
}

// Finds the totals of the sites from `start`, and what's outside their gaps.
inline fn total_sites(
  edit outside: SpanCosts,
  edit costs: [Lanes],
  outside_parts: [Lanes; place_count],
  best: SpanCosts,
  table: SiteTable,
  start: Place,
) {
  require start < table.longest, costs.size >= table.sites.size
  proved require every middle in start + 1..table.longest + 1 {
    is_outside_part(outside_parts[middle], outside[start], best, middle, table.longest)
  }

  claim is_lowered_after(outside, old outside, start)
  claim every row, site in table.sites {
    if site.start == start {
      is_total(costs[row], (old costs)[row], outside, best, site, table.longest)
    } else {
      costs[row] == (old costs)[row]
    }
  }

  for row in table.bounds[start]..table.bounds[start + 1] {
    site = table.sites[row]
    around_gap = sum(outside_parts[site.end], costs[row])
    outside[site.cut][site.resume] = lower(outside[site.cut][site.resume], around_gap)
    costs[row] = sum(around_gap, best[site.cut][site.resume])
  }
}

simd fn GangChart.set_limits(edit self, totals: [Lanes], count: Size, highest: u32) {
  @lowest.clear()
  @lowest.grow_to(count, none_built)
  for group in 0..min(group_count, totals.size) {
    var least = none_built
    for row in group..totals.size by group_count { least = lower(least, totals[row]) }
    keep_lowest(edit @lowest, least)
  }

  last = @lowest[count - 1]
  for k in 0..lane_count { @limits[k] = min(with_margin(last[k]), highest) }
}

// Puts each lane's cost in its place among that lane's lowest, unless it's there already.
inline fn keep_lowest(edit lowest: [Lanes], costs: Lanes) {
  var new = costs, before = [u32(0); lane_count]
  for kept in lowest {
    for k in 0..lane_count {
      new[k] = if kept[k] == costs[k] { unbuildable } else { new[k] }
    }
  }

  for edit kept in lowest {
    for k in 0..lane_count {
      (kept[k], before[k]) = (max(before[k], min(kept[k], new[k])), kept[k])
    }
  }
}

// Replaces the marks with the lanes of these rows that are within their limits.
pub simd fn GangChart.mark_needed(self, edit marked: List<Marked>, totals: [Lanes], rows: [Row]) {
  claim every row in rows { @is_marked(marked, totals, row) }

  marked.grow_to(rows.size, Marked { row: 0, lanes: 0 })
  limits = @limits
  var count = 0
  for row in rows {
    total = totals[row]
    lanes = masks.bitmask_x16(k => total[k] <= limits[k])
    marked[count] = Marked { row, lanes }
    count += Int(lanes != 0)
  }

  marked.truncate(count)
}

pub spec fn GangChart.is_marked(self, marked: [Marked], totals: [Lanes], row: Row) -> Bool {
  row < totals.size and every lane in 0..lane_count {
    totals[row][lane] > @limits[lane]
      or any mark in marked { mark.row == row and has_bit(mark.lanes, lane) }
  }
}

// No sum has more than three terms, so none wraps.
inline fn sum(a: Lanes, b: Lanes) -> Lanes {
  claim is_within(result, a, b)

  var result = a
  for k in 0..lane_count { result[k] = a[k] +% b[k] }
  result
}

inline fn lower(a: Lanes, b: Lanes) -> Lanes {
  claim every k in 0..lane_count { result[k] <= a[k] and result[k] <= b[k] }

  var result = a
  for k in 0..lane_count { result[k] = min(a[k], b[k]) }
  result
}
