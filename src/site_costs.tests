import random
import ./fixtures { random_dictionary, random_word }
import ./hashing { PrefixHashes }
import ./pieces { Placement, Site, probe }
import ./rough_cost { Priced, max_letters }

// Returns the rough cost of the best piece at the site, as the search for long answers finds it.
fn plain_cost(dictionary: Dictionary, answer: Str, in_lane: LaneSite) -> u32 {
  site = Site { start: in_lane.start, cut: in_lane.cut, resume: in_lane.resume, end: in_lane.end }
  prefixes = PrefixHashes.new(answer)
  hashes = prefixes.slice(site.start, site.cut).followed_by(prefixes.slice(site.resume, site.end))
  var found = List<Placement>()
  probe(edit found, dictionary, answer, site, hashes)
  found.map(placement => Priced.of(dictionary, placement.piece).rough).min() else unbuildable
}

test "each lane has the pieces that its answer has by itself" {
  var rng = random.new(each(1, 2)), found = SiteCosts.new(), prober = Prober.new()
  dictionary = random_dictionary(edit rng, "ABZ", 60, 7)
  tabled_pieces = TabledPieces.new(dictionary, each(0, 3, 4))
  for (count, shortest, longest) in [(3, 4, max_letters), (lane_count, 1, 6)] {
    answers =
      List.filled_by(count, _ => random_word(edit rng, "ABZ", longest).pad_end(shortest, 'A'))
    gang = Gang.of(answers.map(answer => answer.bytes))
    table = SiteTable.new(gang.longest, tabled_pieces.longest)
    found.find(edit prober, dictionary, tabled_pieces, gang, table)
    for lane, answer in answers {
      for row, site in table.sites {
        if site.end > answer.size { continue }
        expect found.costs[row][lane] == plain_cost(dictionary, answer, site)
      }
    }
  }
}
