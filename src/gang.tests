import random
import ./fixtures { random_dictionary, random_word }
import ./hashing { PrefixHashes }
import ./pieces { Placement, probe }

// Returns the rough cost of the best piece at the site, as the search for long answers finds it.
fn plain_cost(dictionary: Dictionary, answer: Str, site: Site) -> u32 {
  prefixes = PrefixHashes.new(answer)
  hashes = prefixes.slice(site.start, site.cut).followed_by(prefixes.slice(site.resume, site.end))
  var found = List<Placement>()
  probe(edit found, dictionary, answer, site, hashes)
  found.map(placement => rough_cost(dictionary, placement.piece)).min() else unbuildable
}

test "each lane has the pieces that its answer has by itself" {
  var rng = random.new(each(1, 2)), rows = Rows.new()
  dictionary = random_dictionary(edit rng, "ABZ", 60, 7)
  short_costs = ShortCosts.new(dictionary, each(0, 3))
  for (count, shortest, longest) in [(3, 4, max_letters), (lane_count, 1, 6)] {
    answers =
      List.filled_by(count, _ => random_word(edit rng, "ABZ", longest).pad_end(shortest, 'A'))
    rows.find(Gang.of(answers.map(answer => answer.bytes)), dictionary, short_costs)
    for lane, answer in answers {
      for start in 0..Place(answer.size) {
        each_site(start, Place(answer.size), site => {
          first = rows.bounds[start]
          row = rows.sites[first..rows.bounds[start + 1]].find(site)
          cost = row.map(at => rows.costs[first + at][lane]) else unbuildable
          expect cost == plain_cost(dictionary, answer, site.widened())
        })
      }
    }
  }
}
