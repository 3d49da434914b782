// Searches a batch of answers, and writes their reports.
//
// Answers that fit an ordinary grid are sorted by size and searched in gangs. Any others, and any
// that have too many good constructions for a shortlist, get the search for long answers. So do
// all of them if words may be shortened, since gangs only know whole pieces.
import ./dictionary { Dictionary }
import ./gang { Gang, Lane, lane_count }
import ./gang_chart { GangChart }
import ./headings { Headings }
import ./lane_answer { LaneAnswer }
import ./lane_report { LaneReport, Page }
import ./lane_sites { LaneSite, Place, Row, SiteTable }
import ./probes { Marked, Prober, Spot, take_mark }
import ./report { construction_lines }
import ./rough_cost { highest_cost, max_letters, position_shift, unbuildable }
import ./search { Limits }
import ./shortlist { Draft, Ranker, Shortlist }
import ./site_costs { SiteCosts }
import ./tabled_pieces { TabledPieces, max_tabled }
import ./ways { Way, is_high_enough }

// For more constructions than this, a shortlist would usually overflow.
const max_gang_count = 32

// It's used for one batch after another, so that its lists and tables are only made once.
pub type Reporter {
  page: Page,
  search: Box<GangSearch>,
  tables: Map<(Place, Size), SiteTable> = Map(),
}

pub fn Reporter.new() -> Reporter { Reporter { page: Page.new(), search: Box.of(GangSearch {}) } }

pub fn Reporter.report(
  edit self,
  dictionary: Dictionary,
  tabled_pieces: TabledPieces,
  answers: [[u8]],
  headings: Headings,
  limits: Limits,
) -> List<u8> {
  proved require tabled_pieces.is_for(dictionary)

  edit page = @page
  edit search = @search
  page.clear()
  var extents = List.filled(answers.size, (0, 0))
  by_size = List.filled_by(answers.size, at => at).sorted_by(at => answers[at].size)
  fitting_count = if limits.count > max_gang_count or dictionary.shortens {
    0
  } else {
    answers.count(answer => answer.size <= max_letters)
  }

  for members in by_size[..fitting_count].chunks(lane_count) {
    gang = Gang.of(members.map(member => answers[member]))
    sizes = (gang.longest, tabled_pieces.longest)
    edit table = @tables.get_or_insert_by(sizes, () => SiteTable.new(sizes.0, sizes.1))
    search.start(dictionary, tabled_pieces, gang, table, limits)
    for lane, at in members {
      start = page.size
      if not search.write_report(edit page, dictionary, lane, gang.answers[lane], limits) {
        page.add(construction_lines(dictionary, answers[at], limits))
      }

      extents[at] = (start, page.size)
    }
  }

  for at in by_size[fitting_count..] {
    start = page.size
    page.add(construction_lines(dictionary, answers[at], limits))
    extents[at] = (start, page.size)
  }

  var text = List<u8>()
  text.reserve_exact(page.size + answers.sum(answer => answer.size + 1))
  for at, (start, end) in extents {
    headings.write(edit text, answers[at])
    text.extend(page.text()[start..end])
  }

  text
}

// A site that a lane needs, and its slot in TabledPieces.
data Needed { row: Row, lane: u8 where it < lane_count, slot: u16 }

type Shortlists = [Shortlist; lane_count]

// Each piece on a lane's shortlist is an entry with exactly that answer's letters at its site, and
// isn't the answer itself.
spec fn are_genuine(shortlists: Shortlists, dictionary: Dictionary, gang: Gang) -> Bool {
  every lane in 0..lane_count { shortlists[lane].is_for(dictionary, gang.answers[lane]) }
}

spec fn Needed.is_in(self, tabled_pieces: TabledPieces, gang: Gang, sites: [LaneSite]) -> Bool {
  @row < sites.size
    and sites[@row].size() <= max_tabled
    and tabled_pieces.gives(gang.tabled_hash(@lane, sites[@row]), @slot)
}

// The stages of a gang's search, each with its scratch space.
type GangSearch {
  sites: SiteCosts = SiteCosts.new(),
  chart: GangChart = GangChart.new(),
  marked: List<Marked> = [],
  prober: Prober = Prober.new(),
  shortlists: Shortlists = [Shortlist.new(); lane_count],
  needed: List<Needed> = [],
  ranker: Ranker = Ranker.new(),
  report: LaneReport = LaneReport.new(),
}

// Makes a shortlist for each of the gang's answers.
simd fn GangSearch.start(
  edit self,
  dictionary: Dictionary,
  tabled_pieces: TabledPieces,
  gang: Gang,
  table: SiteTable,
  limits: Limits,
) {
  proved require tabled_pieces.is_for(dictionary)
  claim are_genuine(@shortlists, dictionary, gang)

  @sites.find(edit @prober, dictionary, tabled_pieces, gang, table)
  @chart.fill(gang, table, edit @sites.costs, limits.count, highest_cost(limits.max_pieces))
  for lane in 0..lane_count {
    invariant every done in 0..lane { @shortlists[done].count == 0 }

    @shortlists[lane].clear()
  }

  // The tabled pieces are fetched while the others are looked up.
  @chart.mark_needed(edit @marked, @sites.costs, table.tabled)
  @list_needed(tabled_pieces, gang, table.sites)
  @chart.mark_needed(edit @marked, @sites.costs, table.hashed)
  @prober.look_up(dictionary, gang, table.sites, edit @marked)
  for hit in @prober.found() {
    invariant are_genuine(@shortlists, dictionary, gang)

    Spot { row, lane, .. } = hit.spot
    site = table.sites[row]
    gap_cost = @chart.best_cost(lane, site.cut, site.resume)
    @shortlists[lane].add_if(
      true,
      site,
      hit.priced,
      gap_cost,
      proof_only(dictionary),
      proof_only(gang.answers[lane]),
    )
  }

  @shortlist_needed(dictionary, tabled_pieces, gang, table.sites)
}

simd fn GangSearch.list_needed(
  edit self,
  tabled_pieces: TabledPieces,
  gang: Gang,
  sites: [LaneSite],
) {
  claim every needed in @needed { needed.is_in(tabled_pieces, gang, sites) }

  @needed.clear()
  @needed.grow_to(@marked.sum(mark => mark.lanes.count_ones()), Needed { row: 0, lane: 0, slot: 0 })
  var at = 0
  for edit needed in @needed {
    (row, lane) = take_mark(edit @marked, edit at)
    if sites[row].size() > max_tabled { panic("the site is too long for the table") }

    needed = Needed {
      row,
      lane: u8(lane),
      slot: tabled_pieces.slot_of(gang.tabled_hash(lane, sites[row])),
    }

    tabled_pieces.prefetch(needed.slot)
  }
}

// The better reading at each site is needed, and the other is if it isn't much worse.
simd fn GangSearch.shortlist_needed(
  edit self,
  dictionary: Dictionary,
  tabled_pieces: TabledPieces,
  gang: Gang,
  sites: [LaneSite],
) {
  proved require tabled_pieces.is_for(dictionary)
  proved require every needed in @needed { needed.is_in(tabled_pieces, gang, sites) }
  proved require are_genuine(@shortlists, dictionary, gang)
  claim are_genuine(@shortlists, dictionary, gang)

  for needed in @needed {
    invariant are_genuine(@shortlists, dictionary, gang)

    Needed { row, lane, slot } = needed
    site = sites[row]
    readings = gang.readings_at(lane, site, tabled_pieces, slot, proof_only(dictionary))
    leeway = @chart.limits[lane] - @sites.costs[row][lane]
    highest = min(min(readings.forward.rough, readings.backward.rough) + leeway, unbuildable - 1)
    gap_cost = @chart.best_cost(lane, site.cut, site.resume)
    edit shortlist = @shortlists[lane]
    shortlist.add_if(
      readings.forward.rough <= highest,
      site,
      readings.forward,
      gap_cost,
      proof_only(dictionary),
      proof_only(gang.answers[lane]),
    )
    shortlist.add_if(
      readings.backward.rough <= highest,
      site,
      readings.backward,
      gap_cost,
      proof_only(dictionary),
      proof_only(gang.answers[lane]),
    )
  }
}

// Returns false, and writes nothing, if the answer needs the search for long answers.
fn GangSearch.write_report(
  edit self,
  edit page: Page,
  dictionary: Dictionary,
  lane: Lane,
  answer: LaneAnswer,
  limits: Limits,
) -> Bool {
  proved require @shortlists[lane].is_for(dictionary, answer)

  // The limit that the sites were narrowed by lets through all that's as good as what's listed.
  claim if result {
    last = last_cost(@ranker.best(), limits.count)
    every way: Way {
      if way.is_wanted(last, limits.max_pieces, position_shift(dictionary)) {
        way.rough() <= @chart.limits[lane]
      }
    }
  }

  if not @ranker.rank(
    @shortlists[lane],
    @chart,
    lane,
    answer,
    limits.count,
    proof_only(dictionary),
  ) {
    return false
  }

  last = last_cost(@ranker.best(), limits.count)
  if not is_high_enough(@chart.limits[lane], last, limits.max_pieces, position_shift(dictionary)) {
    panic("a construction may have been lost")
  }

  @report.write(edit page, dictionary, answer, @shortlists[lane], @ranker.best())
  true
}

// Returns none if there's room for more.
inline fn last_cost(best: [Draft], count: Int) -> u64? {
  if best.size < count { none } else { best.last()?.cost }
}
