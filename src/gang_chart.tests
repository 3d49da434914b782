import ./fixtures { scored_dictionary }
import ./gang { each_marked }
import ./rough_cost { ShortCosts, highest_cost }

// Returns the letters of each site that the answer needs for that many constructions.
fn needed(count: Size, max_pieces: Int? = none) -> List<Text> {
  answer = "CARPET"
  dictionary = scored_dictionary([
    ("car", 50),
    ("pet", 50),
    ("carp", 60),
    ("et", 60),
    ("cat", 50),
    ("r", 50),
    ("pe", 50),
    ("arp", 50),
  ])
  gang = Gang.of(["OTHERLETTERS", answer])
  var rows = Rows.new(), chart = GangChart.new(), marked = List<Marked>(), words = List<Text>()
  rows.find(gang, dictionary, ShortCosts.new(dictionary, 2))
  chart.mark_needed(edit marked, gang, rows, count, highest_cost(max_pieces))
  each_marked(edit marked, (row, lane) => {
    site = rows.sites[row]
    expect lane == 1
    words.push(answer[site.start..site.cut] + answer[site.resume..site.end])
  })

  words
}

test "only the sites of the best constructions are needed" {
  expect needed(1) == ["CARP", "ET"]
  expect needed(2) == ["CAR", "CARP", "PET", "ET"]
  expect needed(10, max_pieces: 2) == needed(2)
}

test "a site that no construction uses is never needed" {
  expect needed(10) == ["CAT", "CAR", "CARP", "R", "PE", "PET", "ET"]
}
