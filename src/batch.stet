// Searches a batch of answers, and writes their reports.
//
// Answers that fit an ordinary grid are sorted by size and searched in gangs. Any others, and any
// that have too many good constructions for a shortlist, get the search for long answers.
import ./construction { Constructions }
import ./dictionary { Dictionary }
import ./gang { Gang, Lane, lane_count }
import ./gang_chart { GangChart }
import ./probes { Hit, Marked, Prober, take_mark }
import ./report { Page }
import ./rough_cost { Priced, highest_cost, max_letters }
import ./search { Limits, add_best_constructions }
import ./shortlist { Drafts, Shortlist }
import ./short_pieces { ShortPieces }
import ./short_sites { Place, Row, ShortSite, SiteTable, place_count }
import ./site_costs { SiteCosts }

// For more constructions than this, a shortlist would usually overflow.
const max_gang_count = 32

// What every gang uses. There's a site table for each size of answer.
pub type Tables { short_pieces: ShortPieces, sites: List<SiteTable> }

pub fn Tables.new(dictionary: Dictionary, longest_tabled: Size) -> Tables {
  short_pieces = ShortPieces.new(dictionary, longest_tabled)
  sites = List.filled_by(place_count, size => SiteTable.new(Place(size), short_pieces.longest))
  Tables { short_pieces, sites }
}

pub fn batch_report(
  dictionary: Dictionary,
  tables: Tables,
  answers: [[u8]],
  limits: Limits,
) -> List<u8> {
  var page = Page.new(dictionary), found = Constructions.new(), search = Box.of(GangSearch {})
  var extents = List.filled(answers.size, (0, 0))
  by_size = List.filled_by(answers.size, at => at).sorted_by(at => answers[at].size)
  short_count = if limits.count > max_gang_count {
    0
  } else {
    answers.count(answer => answer.size <= max_letters)
  }

  for rank, at in by_size {
    lane = rank % lane_count
    if rank < short_count and lane == 0 {
      members = by_size[rank..short_count].first_items(lane_count)
      search.start(dictionary, tables, Gang.of(members.map(member => answers[member])), limits)
    }

    found.clear()
    if rank >= short_count
        or not search.add_best(edit found, lane, Place(answers[at].size), limits) {
      add_best_constructions(edit found, dictionary, answers[at], limits)
    }

    start = page.size
    page.add_report(answers[at], found)
    extents[at] = (start, page.size)
  }

  var text = List<u8>()
  text.reserve_exact(page.size)
  for (start, end) in extents { text.extend(page.text()[start..end]) }
  text
}

// It's used for one gang after another, so that its lists are only allocated once.
type GangSearch {
  sites: SiteCosts = SiteCosts.new(),
  chart: GangChart = GangChart.new(),
  marked: List<Marked> = [],
  prober: Prober = Prober.new(),
  shortlists: List<Shortlist> = List.filled(lane_count, Shortlist.new()),
  drafts: Drafts = Drafts.new(),
}

// Makes a shortlist for each of the gang's answers.
simd fn GangSearch.start(
  edit self,
  dictionary: Dictionary,
  tables: Tables,
  gang: Gang,
  limits: Limits,
) {
  table = tables.sites[gang.longest]
  @sites.find(edit @prober, dictionary, tables.short_pieces, gang, table)
  @chart.fill(gang, table, @sites.costs, limits.count, highest_cost(limits.max_pieces))
  for edit shortlist in @shortlists { shortlist.clear() }

  @chart.mark_needed(edit @marked, table.hashed)
  @prober.look_up(dictionary, gang, table.sites, edit @marked)
  for at in 0..@prober.found().size {
    Hit { spot, priced } = @prober.found()[at]
    @shortlist(spot.lane, spot.row, table.sites[spot.row], priced)
  }

  @chart.mark_needed(edit @marked, table.tabled)
  var at = 0
  while at < @marked.size {
    (row, lane) = take_mark(edit @marked, edit at)
    site = table.sites[row]
    readings = tables.short_pieces.readings_of(gang.short_hash(lane, site))
    if u32(site.size()) != gang.sizes[lane] { @shortlist(lane, row, site, readings.forward) }
    @shortlist(lane, row, site, readings.backward)
  }
}

inline fn GangSearch.shortlist(edit self, lane: Lane, row: Row, site: ShortSite, priced: Priced) {
  is_needed = priced.rough <= @sites.costs[row][lane] + @chart.leeway(lane, row)
  @shortlists[lane].add_if(
    is_needed,
    row,
    site,
    priced,
    @chart.best_cost(lane, site.cut, site.resume),
  )
}

fn GangSearch.add_best(
  edit self,
  edit found: Constructions,
  lane: Int,
  answer_size: Place,
  limits: Limits,
) -> Bool {
  @shortlists[lane].add_best(edit found, edit @drafts, @chart, lane, answer_size, limits.count)
}
