// Each of the chart's costs is no more than any of the sums that it's the least of. So by
// induction, a site's total is no more than the cost of any way that uses it. A sum that wrapped
// would only be lower.
part of gang_chart

spec fn is_within(cost: Lanes, a: Lanes, b: Lanes) -> Bool {
  every k in 0..lane_count { cost[k] <= a[k] + b[k] }
}

// Only spans that start later have changed, and none has gone up.
spec fn is_lowered_after(spans: SpanCosts, before: SpanCosts, place: Place) -> Bool {
  (every start in 0..place + 1 { spans[start] == before[start] })
    and every start in 0..place_count {
      every end in 0..place_count {
        every k in 0..lane_count { spans[start][end][k] <= before[start][end][k] }
      }
    }
}

// What `fill_best` works out for the spans from one start.
spec fn is_best_from(
  best: SpanCosts,
  parts: [Lanes; place_count],
  table: SiteTable,
  costs: [Lanes],
  start: Place,
) -> Bool {
  costs.size >= table.sites.size
    and (every row, site in table.sites {
      if site.start == start {
        is_within(parts[site.end], costs[row], best[site.cut][site.resume])
      }
    })
    and every end in start + 1..table.longest + 1 {
      every middle in start + 1..end + 1 {
        is_within(best[start][end], parts[middle], best[middle][end])
      }
    }
}

spec fn GangChart.has_best(self, table: SiteTable, costs: [Lanes], from: Int) -> Bool {
  0 <= from and every start in from..table.longest + 1 {
    (every k in 0..lane_count { @best[start][start][k] == 0 })
      and (start == table.longest
        or is_best_from(@best, @best_part[start], table, costs, Place(start)))
  }
}

// What's outside the rest of a span is what's outside the span, and its first part.
spec fn passes_on(
  outside: SpanCosts,
  parts: [Lanes; place_count],
  start: Place,
  middle: Place,
  last: Int,
) -> Bool {
  last < place_count and every end in middle..last + 1 {
    is_within(outside[middle][end], outside[start][end], parts[middle])
  }
}

// The cost is within that of all that's outside a first part which ends at `middle`.
spec fn is_outside_part(
  cost: Lanes,
  around: [Lanes; place_count],
  best: SpanCosts,
  middle: Place,
  last: Int,
) -> Bool {
  last < place_count
    and every end in middle..last + 1 { is_within(cost, around[end], best[middle][end]) }
}

// What `fill_totals` works out for one site.
spec fn is_total(
  total: Lanes,
  cost: Lanes,
  outside: SpanCosts,
  best: SpanCosts,
  site: LaneSite,
  longest: Place,
) -> Bool {
  every end in site.end..longest + 1 {
    every k in 0..lane_count {
      around_gap = outside[site.start][end][k] + best[site.end][end][k] + cost[k]
      outside[site.cut][site.resume][k] <= around_gap
        and total[k] <= around_gap + best[site.cut][site.resume][k]
    }
  }
}

spec fn GangChart.has_totals(
  self,
  table: SiteTable,
  costs: [Lanes],
  totals: [Lanes],
  end: Int,
) -> Bool {
  end <= table.longest
    and table.sites.size <= costs.size
    and costs.size == totals.size
    and (every start in 0..end {
      every middle in start + 1..table.longest + 1 {
        passes_on(@outside, @best_part[start], Place(start), Place(middle), table.longest)
      }
    })
    and every row, site in table.sites {
      if site.start < end {
        is_total(totals[row], costs[row], @outside, @best, site, table.longest)
      } else {
        totals[row] == costs[row]
      }
    }
}

proof fn best_is_lowest(
  chart: GangChart,
  table: SiteTable,
  costs: [Lanes],
  lane: Lane,
  way: Way,
  start: Place,
  end: Place,
) {
  require chart.has_best(table, costs, 0), start <= end <= table.longest
  require way.covers(table.sites, start, end), way.is_priced_from(costs, lane)
  claim chart.best[start][end][lane] <= way.rough()
  decreases end - start

  if way is :first(row, _, inside, rest) {
    spec site = table.sites[row]
    best_is_lowest(chart, table, costs, lane, inside, site.cut, site.resume)
    best_is_lowest(chart, table, costs, lane, rest, site.end, end)
  }
}

proof fn totals_are_lowest(
  chart: GangChart,
  table: SiteTable,
  costs: [Lanes],
  totals: [Lanes],
  lane: Lane,
  way: Way,
  start: Place,
  end: Place,
  limit: Int,
) {
  require chart.has_best(table, costs, 0), chart.has_totals(table, costs, totals, table.longest)
  require start <= end <= table.longest
  require way.covers(table.sites, start, end), way.is_priced_from(costs, lane)
  require chart.outside[start][end][lane] + way.rough() <= limit
  claim way.is_kept(costs, totals, lane, limit)
  decreases end - start

  if way is :first(row, _, inside, rest) {
    spec site = table.sites[row]
    best_is_lowest(chart, table, costs, lane, inside, site.cut, site.resume)
    best_is_lowest(chart, table, costs, lane, rest, site.end, end)
    totals_are_lowest(chart, table, costs, totals, lane, inside, site.cut, site.resume, limit)
    totals_are_lowest(chart, table, costs, totals, lane, rest, site.end, end, limit)
  }
}
