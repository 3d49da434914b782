// Finds the rough cost of the best piece at every site, in each of a gang's lanes.
import masks
import ./dictionary { Dictionary }
import ./gang { Gang, Lanes, lane_count }
import ./key_filter { passes }
import ./lane_sites { LaneSite, Place, Row, SiteTable }
import ./probes { Marked, Prober }
import ./rough_cost { unbuildable }
import ./tabled_pieces { TabledPieces }

// Rows go through each stage this many at a time, so that one's results are still in the fastest
// cache for the next. The stage that reads the tables does nothing else, so many reads overlap.
const stride = 32

type Stage = [Lanes; stride]

// `costs` has a row for each site. Like the rest, it's kept for the next gang.
pub type SiteCosts {
  pub costs: List<Lanes> = [],
  marked: List<Marked> = [],
  keys: Stage = [[0; lane_count]; stride],
  fetched: Stage = [[0; lane_count]; stride],
}

pub fn SiteCosts.new() -> SiteCosts { SiteCosts {} }

pub fn SiteCosts.find(
  edit self,
  edit prober: Prober,
  dictionary: Dictionary,
  tabled_pieces: TabledPieces,
  gang: Gang,
  table: SiteTable,
) {
  @costs.grow_to(table.sites.size, [0; lane_count])
  @marked.grow_to(table.sites.size, Marked { row: 0, lanes: 0 })
  for rows in table.tabled.chunks(stride) {
    hash_tabled(edit @keys, gang, table.sites, rows)
    for at, row in rows {
      edit costs = @costs[row]
      for k in 0..lane_count { costs[k] = tabled_pieces.best_cost(@keys[at][k]) }
    }
  }

  // An answer can't be its own piece, though its reversal can.
  for lane, size in gang.sizes {
    if not 0 < Int(size) <= tabled_pieces.longest { continue }

    whole = LaneSite { start: 0, cut: Place(size), resume: Place(size), end: Place(size) }
    row = table.sites.find(whole) else panic("every site is in the table")
    @costs[row][lane] =
      tabled_pieces.readings_in(tabled_pieces.slot_of(gang.tabled_hash(lane, whole))).backward.rough
  }

  var count = 0
  for rows in table.hashed.chunks(stride) {
    hash_untabled(edit @keys, gang, table.sites, rows)
    for at, row in rows {
      dictionary.fetch_filter_words(edit @fetched[at], table.sites[row].size(), @keys[at])
    }

    count += mark_passed(
      edit @marked[count..],
      edit @costs,
      gang,
      table.sites,
      rows,
      @keys,
      @fetched,
    )
  }

  prober.look_up(dictionary, gang, table.sites, edit @marked[..count])
  for hit in prober.found() {
    edit cost = @costs[hit.spot.row][hit.spot.lane]
    cost = min(cost, hit.priced.rough)
  }
}

simd fn hash_tabled(edit hashes: Stage, gang: Gang, sites: [LaneSite], rows: [Row]) {
  for at, row in rows {
    site = sites[row]
    for k in 0..lane_count { hashes[at][k] = gang.tabled_hash(k, site) }
  }
}

simd fn hash_untabled(edit keys: Stage, gang: Gang, sites: [LaneSite], rows: [Row]) {
  for at, row in rows {
    site = sites[row]
    for k in 0..lane_count { keys[at][k] = gang.key(k, site) }
  }
}

// Marks the lanes whose keys pass the filter, and returns how many rows have any.
simd fn mark_passed(
  edit marked: [Marked],
  edit costs: [Lanes],
  gang: Gang,
  sites: [LaneSite],
  rows: [Row],
  keys: Stage,
  words: Stage,
) -> Size {
  var count = 0
  for at, row in rows {
    end = sites[row].end
    lanes = masks.bitmask_x16(k => passes(words[at][k], keys[at][k]) & (gang.sizes[k] >= end))
    costs[row] = [unbuildable; lane_count]
    marked[count] = Marked { row, lanes }
    count += Int(lanes != 0)
  }

  count
}
