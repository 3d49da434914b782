// Searches a batch of answers, and writes their reports.
//
// Answers that fit an ordinary grid are sorted by size and searched in gangs. Any others, and any
// that have too many good constructions for a shortlist, get the search for long answers.
import ./dictionary { Dictionary }
import ./gang { Gang, Lane, lane_count }
import ./gang_chart { GangChart }
import ./probes { Marked, Prober, Spot, take_mark }
import ./report { answer_report }
import ./rough_cost { Priced, highest_cost, max_letters }
import ./search { Limits }
import ./short_pieces { ShortPieces }
import ./short_report { Page, ShortReport }
import ./short_sites { Place, Row, ShortSite, SiteTable, place_count }
import ./shortlist { Ranker, Shortlist }
import ./site_costs { SiteCosts }

// For more constructions than this, a shortlist would usually overflow.
const max_gang_count = 32

// It's used for one batch after another, so that its lists are only allocated once.
pub type Reporter { page: Page, search: Box<GangSearch> }

pub fn Reporter.new() -> Reporter { Reporter { page: Page.new(), search: Box.of(GangSearch {}) } }

pub fn Reporter.report(
  edit self,
  dictionary: Dictionary,
  short_pieces: ShortPieces,
  answers: [[u8]],
  limits: Limits,
) -> List<u8> {
  edit page = @page
  edit search = @search
  page.clear()
  var extents = List.filled(answers.size, (0, 0))
  by_size = List.filled_by(answers.size, at => at).sorted_by(at => answers[at].size)
  short_count = if limits.count > max_gang_count {
    0
  } else {
    answers.count(answer => answer.size <= max_letters)
  }

  for rank, at in by_size {
    lane = rank % lane_count
    if rank < short_count and lane == 0 {
      members = by_size[rank..short_count].first_items(lane_count)
      search.start(
        dictionary,
        short_pieces,
        Gang.of(members.map(member => answers[member])),
        limits,
      )
    }

    start = page.size
    if rank >= short_count
        or not search.write_report(edit page, dictionary, lane, answers[at], limits.count) {
      page.add(answer_report(dictionary, answers[at], limits))
    }

    extents[at] = (start, page.size)
  }

  var text = List<u8>()
  text.reserve_exact(page.size)
  for (start, end) in extents { text.extend(page.text()[start..end]) }
  text
}

// A site that a lane needs, and its slot in ShortPieces.
data Needed { row: Row, lane: u8 where it < lane_count, slot: u16 }

// The stages of a gang's search, each with its scratch space.
type GangSearch {
  sites: SiteCosts = SiteCosts.new(),
  chart: GangChart = GangChart.new(),
  marked: List<Marked> = [],
  prober: Prober = Prober.new(),
  shortlists: List<Shortlist> = List.filled(lane_count, Shortlist.new()),
  needed: List<Needed> = [],
  ranker: Ranker = Ranker.new(),
  report: ShortReport = ShortReport.new(),
}

// Makes a shortlist for each of the gang's answers.
simd fn GangSearch.start(
  edit self,
  dictionary: Dictionary,
  short_pieces: ShortPieces,
  gang: Gang,
  limits: Limits,
) {
  table = SiteTable.of(gang.longest, short_pieces.longest)
  @sites.find(edit @prober, dictionary, short_pieces, gang, table)
  @chart.fill(gang, table, edit @sites.costs, limits.count, highest_cost(limits.max_pieces))
  for edit shortlist in @shortlists { shortlist.clear() }

  // The short pieces are fetched while the long ones are looked up.
  @chart.mark_needed(edit @marked, @sites.costs, table.tabled)
  @list_needed(short_pieces, gang, table.sites)
  @chart.mark_needed(edit @marked, @sites.costs, table.hashed)
  @prober.look_up(dictionary, gang, table.sites, edit @marked)
  for hit in @prober.found() {
    Spot { row, lane, .. } = hit.spot
    site = table.sites[row]
    @shortlists[lane].add_if(true, site, hit.priced, @chart.best_cost(lane, site.cut, site.resume))
  }

  @shortlist_needed(short_pieces, gang, table.sites)
}

simd fn GangSearch.list_needed(
  edit self,
  short_pieces: ShortPieces,
  gang: Gang,
  sites: [ShortSite],
) {
  @needed.clear()
  @needed.grow_to(@marked.sum(mark => mark.lanes.count_ones()), Needed { row: 0, lane: 0, slot: 0 })
  var at = 0
  for edit needed in @needed {
    (row, lane) = take_mark(edit @marked, edit at)
    needed = Needed {
      row,
      lane: u8(lane),
      slot: short_pieces.slot_of(gang.short_hash(lane, sites[row])),
    }

    short_pieces.prefetch(needed.slot)
  }
}

// The better reading at each site is needed, and the other is if it isn't much worse.
simd fn GangSearch.shortlist_needed(
  edit self,
  short_pieces: ShortPieces,
  gang: Gang,
  sites: [ShortSite],
) {
  for needed in @needed {
    Needed { row, lane, slot } = needed
    site = sites[row]
    var readings = short_pieces.readings_in(slot)
    if u32(site.size()) == gang.sizes[lane] { readings.forward = Priced.missing() }

    leeway = @chart.limits[lane] - @sites.costs[row][lane]
    highest = min(readings.forward.rough, readings.backward.rough) + leeway
    gap_cost = @chart.best_cost(lane, site.cut, site.resume)
    edit shortlist = @shortlists[lane]
    shortlist.add_if(readings.forward.rough <= highest, site, readings.forward, gap_cost)
    shortlist.add_if(readings.backward.rough <= highest, site, readings.backward, gap_cost)
  }
}

// Returns false, and writes nothing, if the answer needs the search for long answers.
fn GangSearch.write_report(
  edit self,
  edit page: Page,
  dictionary: Dictionary,
  lane: Lane,
  answer: [u8],
  count: Size,
) -> Bool {
  if not @ranker.rank(@shortlists[lane], @chart, lane, Place(answer.size), count) { return false }

  @report.write(edit page, dictionary, answer, @shortlists[lane], @ranker.best())
  true
}
