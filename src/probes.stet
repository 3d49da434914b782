// Looks up many of a gang's sites in the dictionary at once.
//
// Each stage is a short loop over all of the lookups, which fetches what the next stage will read.
// So their waits for memory overlap.
import ./dictionary { Dictionary, EntryId }
import ./gang { Gang, Lane, lane_count }
import ./lane_sites { LaneSite, Place, Row }
import ./rough_cost { Priced }

// Some of a row's lanes. There's at least one.
pub data Marked { row: Row, lanes: u16 }

// Clears and returns the next marked lane, from `at` on. With this, one loop can take every lane of
// every row, where a loop for each row would often be mispredicted.
pub inline fn take_mark(edit marked: [Marked], edit at: Int) -> (Row, Lane) {
  Marked { row, lanes } = marked[at]
  others = lanes & (lanes - 1)
  marked[at].lanes = others
  at += Int(others == 0)
  (row, lanes.trailing_zeros())
}

// One lane's letters at one site, and how many there are.
pub data Spot { row: Row = 0, lane: u8 where it < lane_count = 0, size: Place = 0 }

data Probe { spot: Spot = Spot {}, key: u32 = 0 }

// An entry that has the key of a spot's letters.
data Suspect { spot: Spot = Spot {}, number: u32 = 0 }

// A piece that's confirmed at a spot.
pub data Hit { spot: Spot = Spot {}, priced: Priced = Priced.missing() }

pub spec fn Hit.is_genuine(self, dictionary: Dictionary, gang: Gang, sites: [LaneSite]) -> Bool {
  @spot.row < sites.size and gang.answers[@spot.lane].offers(dictionary, @priced, sites[@spot.row])
}

// The lists are scratch space, and are kept longer than they need to be.
pub type Prober {
  probes: List<Probe> = [],
  suspects: List<Suspect> = [],
  hits: List<Hit> = [],
  hit_count: Size = 0,
}

pub fn Prober.new() -> Prober { Prober {} }

// Returns the pieces that the last `look_up` found, in the order of their marks.
pub inline fn Prober.found(self) -> [Hit] { @hits[..@hit_count] }

// Finds every piece in the marked lanes of the marked rows, and clears the marks.
pub simd fn Prober.look_up(
  edit self,
  dictionary: Dictionary,
  gang: Gang,
  sites: [LaneSite],
  edit marked: [Marked],
) {
  claim every hit in @found() { hit.is_genuine(dictionary, gang, sites) }

  count = marked.sum(mark => mark.lanes.count_ones())
  @probes.grow_to(count, Probe {})
  list_probes(edit @probes[..count], dictionary, gang, sites, edit marked)
  suspect_count = find_suspects(edit @suspects, dictionary, @probes[..count])
  @hits.grow_to(suspect_count, Hit {})
  @hit_count = confirm(edit @hits, dictionary, gang, sites, @suspects[..suspect_count])
}

simd fn list_probes(
  edit probes: [Probe],
  dictionary: Dictionary,
  gang: Gang,
  sites: [LaneSite],
  edit marked: [Marked],
) {
  var at = 0
  for edit probe in probes {
    (row, lane) = take_mark(edit marked, edit at)
    site = sites[row]
    probe = Probe {
      spot: Spot { row, lane: u8(lane), size: site.size() },
      key: gang.key(lane, site),
    }

    dictionary.prefetch_index(site.size(), probe.key)
  }
}

// Returns how many there are.
simd fn find_suspects(
  edit suspects: List<Suspect>,
  dictionary: Dictionary,
  probes: [Probe],
) -> Size {
  suspects.grow_to(2 * probes.size, Suspect {})
  var count = 0
  for at, probe in probes {
    Probe { spot, key } = probe
    if dictionary.few_candidates(spot.size, key) is some(few) {
      suspects[count] = Suspect { spot, number: few.first }
      suspects[count + 1] = Suspect { spot, number: few.second }
      count += few.count
      dictionary.prefetch_entry(EntryId { size: spot.size, number: few.first })
      dictionary.prefetch_entry(EntryId { size: spot.size, number: few.second })
    } else {
      dictionary.each_candidate(spot.size, key, entry => {
        suspects.grow_to(count + 2 * (probes.size - at), Suspect {})
        suspects[count] = Suspect { spot, number: entry.number }
        count += 1
      })
    }
  }

  count
}

// Returns how many hits there are.
simd fn confirm(
  edit hits: [Hit],
  dictionary: Dictionary,
  gang: Gang,
  sites: [LaneSite],
  suspects: [Suspect],
) -> Size {
  claim result <= hits.size
    and every at in 0..result { hits[at].is_genuine(dictionary, gang, sites) }

  var count = 0
  for suspect in suspects {
    Suspect { spot, number } = suspect
    site = sites[spot.row]
    (is_piece, is_reversed) = gang.answers[spot.lane].match_entry(dictionary, site, number)
    hits[count] = Hit { spot, priced: Priced.of(dictionary, site.piece(number, is_reversed)) }
    count += Int(is_piece)
  }

  count
}
