// The sites of an answer of up to 15 letters, listed once so that the search has flat loops.
import ./dictionary { EntryId }
import ./pieces { Piece, Placement, Site }
import ./rough_cost { max_letters }

// A place between two letters of a lane answer, or at one of its ends.
pub type Place = u8 where it <= max_letters
pub const place_count = max_letters + 1

// A Site in a lane answer.
pub data LaneSite { start: Place, cut: Place, resume: Place, end: Place }
  where start < cut and (cut == resume == end or cut < resume < end)

// This is the order that settles ties.
pub LaneSite is Ordered

pub inline fn LaneSite.size(self) -> Place { (@cut - @start) + (@end - @resume) }

pub inline fn LaneSite.gap_size(self) -> Place { @resume - @cut }

// The entry with that number among those of the site's size.
pub inline fn LaneSite.piece(self, number: u32, is_reversed: Bool) -> Piece {
  Piece { entry: EntryId { size: @size(), number }, is_reversed }
}

pub spec fn LaneSite.holding(self, piece: Piece) -> Placement {
  Placement { piece, site: Site { start: @start, cut: @cut, resume: @resume, end: @end } }
}

pub spec fn LaneSite.takes(self, place: Int) -> Bool {
  @start <= place < @cut or @resume <= place < @end
}

// The site is inside the other's gap, or wholly to its right.
pub spec fn LaneSite.follows(self, other: LaneSite) -> Bool {
  (other.cut <= @start and @end <= other.resume) or other.end <= @start
}

// A bit for each of some letters of a lane answer, with the first letter lowest.
pub type Letters = u32

pub inline fn LaneSite.letters(self) -> Letters {
  u32(((1 << @cut) - (1 << @start)) | ((1 << @end) - (1 << @resume)))
}

pub inline fn lowest(letters: Letters) -> Letters { letters & (0 -% letters) }

// Returns the bit that follows the first run of letters.
pub inline fn after(letters: Letters) -> Letters { (letters +% lowest(letters)) & ~letters }

pub inline fn first_run(letters: Letters) -> Letters { letters & ~(letters +% lowest(letters)) }

// Returns the letters between a site's head and its tail, if it has a tail.
pub inline fn gap_of(letters: Letters) -> Letters {
  tail = letters ^ first_run(letters)
  if tail == 0 { 0 } else { lowest(tail) -% after(letters) }
}

// A site's position in its table.
pub type Row = u16

// `sites` are in order, and those that start at a place are
// `bounds[place]..bounds[place + 1]`. Each is in `tabled` if it has few enough letters for
// TabledPieces, and otherwise in `hashed`.
pub type SiteTable {
  pub readonly longest: Place,
  pub readonly sites: List<LaneSite>,
  pub readonly bounds: [Row; place_count],
  pub readonly tabled: List<Row>,
  pub readonly hashed: List<Row>,
}
  claim are_all_sites(@sites, @longest) and are_grouped(@sites, @bounds, @longest)
  claim are_all_rows(@tabled, @hashed, @sites.size)

spec fn are_all_sites(sites: [LaneSite], longest: Place) -> Bool {
  opaque

  every site: LaneSite { sites.has(site) == (site.end <= longest) }
}

spec fn are_all_rows(tabled: [Row], hashed: [Row], count: Int) -> Bool {
  opaque

  every row in 0..count {
    (any listed in tabled { listed == row }) or any listed in hashed { listed == row }
  }
}

spec fn are_grouped(sites: [LaneSite], bounds: [Row; place_count], end: Place) -> Bool {
  opaque

  bounds[end] == sites.size
    and (every site in sites { site.start < end })
    and every start in 0..end {
      bounds[start + 1] <= sites.size and every row in 0..sites.size {
        (bounds[start] <= row < bounds[start + 1]) == (sites[row].start == start)
      }
    }
}

pub fn SiteTable.new(longest: Place, longest_tabled: Size) -> SiteTable {
  var sites = List<LaneSite>(), bounds = [Row(0); place_count]
  for start in 0..longest {
    invariant every site: LaneSite {
      sites.has(site) == (site.start < start and site.end <= longest)
    }

    sites.append(sites_from(start, longest))
    bounds[start + 1] = Row(sites.size)
  }

  var tabled = List<Row>(), hashed = List<Row>()
  for row, site in sites {
    if site.size() <= longest_tabled { tabled.push(Row(row)) } else { hashed.push(Row(row)) }
  }

  SiteTable { longest, sites, bounds, tabled, hashed }
}

fn sites_from(start: Place, longest: Place) -> List<LaneSite> {
  claim every site: LaneSite {
    result.has(site) == (site.start == start and site.end <= longest)
  }

  var sites = List<LaneSite>()
  for cut in start + 1..longest + 1 {
    invariant every site: LaneSite {
      sites.has(site) == (site.start == start and site.end <= longest and site.cut < cut)
    }

    spec before = sites
    sites.push(LaneSite { start, cut, resume: cut, end: cut })
    for resume in cut + 1..longest {
      invariant every site: LaneSite {
        sites.has(site)
          == (before.has(site)
            or (site.start == start
              and site.end <= longest
              and site.cut == cut
              and site.resume < resume))
      }

      spec so_far = sites
      for end in resume + 1..longest + 1 {
        invariant every site: LaneSite {
          sites.has(site)
            == (so_far.has(site)
              or (site.start == start
                and site.cut == cut
                and site.resume == resume
                and site.end < end))
        }

        sites.push(LaneSite { start, cut, resume, end })
      }
    }
  }

  sites
}
