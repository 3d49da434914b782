import ./fixtures { scored_dictionary }
import ./probes { Prober }
import ./rough_cost { highest_cost }
import ./site_costs { SiteCosts }
import ./tabled_pieces { TabledPieces }

// Returns the letters of each site that the answer needs for that many constructions.
fn needed(count: Size, max_pieces: Int? = none) -> List<Text> {
  answer = "CARPET"
  dictionary = scored_dictionary([
    ("car", 50),
    ("pet", 50),
    ("carp", 60),
    ("et", 60),
    ("cat", 50),
    ("r", 50),
    ("pe", 50),
    ("arp", 50),
  ])
  gang = Gang.of(["OTHERLETTERS", answer])
  table = SiteTable.new(gang.longest, 2)
  var sites = SiteCosts.new()
  var prober = Prober.new()
  var chart = GangChart.new()
  var marked = List<Marked>()
  sites.find(edit prober, dictionary, TabledPieces.new(dictionary, 2), gang, table)
  chart.fill(gang, table, edit sites.costs, count, highest_cost(max_pieces))
  chart.mark_needed(edit marked, sites.costs, List.filled_by(table.sites.size, row => Row(row)))
  expect marked.all(mark => mark.lanes == 0b10)
  marked.map(mark => {
    site = table.sites[mark.row]
    answer[site.start..site.cut] + answer[site.resume..site.end]
  })
}

test "only the sites of the best constructions are needed" {
  expect needed(1) == ["CARP", "ET"]
  expect needed(2) == ["CAR", "CARP", "PET", "ET"]
  expect needed(10, max_pieces: 2) == needed(2)
}

test "a site that no construction uses is never needed" {
  expect needed(10) == ["CAT", "CAR", "CARP", "R", "PE", "PET", "ET"]
}
