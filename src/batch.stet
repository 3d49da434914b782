// Searches a batch of answers, and writes their reports.
//
// Answers that fit an ordinary grid are sorted by size and searched in gangs. Any others, and any
// that have too many good constructions for a shortlist, get the search for long answers.
import ./construction { Constructions }
import ./dictionary { Dictionary }
import ./gang { Gang, Marked, Place, Probe, Rows, each_marked, lane_count, prefetch }
import ./gang_chart { GangChart }
import ./report { Page }
import ./rough_cost { ShortCosts, highest_cost, max_letters }
import ./search { Limits, add_best_constructions }
import ./shortlist { Drafts, Shortlist }

// For more constructions than this, a shortlist would usually overflow.
const max_gang_count = 32

pub fn batch_report(
  dictionary: Dictionary,
  short_costs: ShortCosts,
  answers: [[u8]],
  limits: Limits,
) -> List<u8> {
  var page = Page.new(), found = Constructions.new(), search = Box.of(GangSearch {})
  var extents = List.filled(answers.size, (0, 0))
  by_size = List.filled_by(answers.size, at => at).sorted_by(at => answers[at].size)
  short_count = if limits.count > max_gang_count {
    0
  } else {
    answers.count(answer => answer.size <= max_letters)
  }

  for rank, at in by_size {
    lane = rank % lane_count
    if rank < short_count and lane == 0 {
      members = by_size[rank..short_count].first_items(lane_count)
      search.start(dictionary, short_costs, Gang.of(members.map(member => answers[member])), limits)
    }

    found.clear()
    if rank >= short_count
        or not search.add_best(edit found, lane, Place(answers[at].size), limits) {
      add_best_constructions(edit found, dictionary, answers[at], limits)
    }

    start = page.size
    page.add_report(dictionary, answers[at], found)
    extents[at] = (start, page.size)
  }

  var text = List<u8>()
  text.reserve_exact(page.size)
  for (start, end) in extents { text.extend(page.text()[start..end]) }
  text
}

// It's used for one gang after another, so that its lists are only allocated once.
type GangSearch {
  rows: Rows = Rows.new(),
  chart: GangChart = GangChart.new(),
  marked: List<Marked> = [],
  probes: List<Probe> = [],
  shortlists: List<Shortlist> = List.filled(lane_count, Shortlist.new()),
  drafts: Drafts = Drafts.new(),
}

// Makes a shortlist for each of the gang's answers.
simd fn GangSearch.start(
  edit self,
  dictionary: Dictionary,
  short_costs: ShortCosts,
  gang: Gang,
  limits: Limits,
) {
  @rows.find(gang, dictionary, short_costs)
  @chart.mark_needed(edit @marked, gang, @rows, limits.count, highest_cost(limits.max_pieces))

  @probes.clear()
  each_marked(edit @marked, (row, lane) => {
    site = @rows.sites[row]
    @probes.push(Probe { row, lane: u8(lane), size: u8(site.size()), key: gang.key(lane, site) })
  })

  prefetch(dictionary, @probes)
  for edit shortlist in @shortlists { shortlist.clear() }
  for probe in @probes {
    site = @rows.sites[probe.row]
    gap_cost = @chart.best_cost(probe.lane, site.cut, site.resume)
    gang.each_piece(dictionary, probe.lane, site, probe.key, piece => {
      @shortlists[probe.lane].add(dictionary, piece, site, gap_cost)
    })
  }
}

fn GangSearch.add_best(
  edit self,
  edit found: Constructions,
  lane: Int,
  answer_size: Place,
  limits: Limits,
) -> Bool {
  @shortlists[lane].add_best(edit found, edit @drafts, @chart, lane, answer_size, limits.count)
}
