// The sites of an answer of up to 15 letters, listed once so that the search has flat loops.
import ./dictionary { EntryId }
import ./pieces { Piece, Placement, Site }
import ./rough_cost { max_letters }
import ./short_pieces { max_tabled }

// A place between two letters of a short answer, or at one of its ends.
pub type Place = u8 where it <= max_letters
pub const place_count = max_letters + 1

// A Site in a short answer.
pub data ShortSite { start: Place, cut: Place, resume: Place, end: Place }
  where start < cut and (cut == resume == end or cut < resume < end)

// This is the order that settles ties.
pub ShortSite is Ordered

pub inline fn ShortSite.size(self) -> Place { (@cut - @start) + (@end - @resume) }

pub inline fn ShortSite.gap_size(self) -> Place { @resume - @cut }

// The entry with that number among those of the site's size.
pub inline fn ShortSite.piece(self, number: u32, is_reversed: Bool) -> Piece {
  Piece { entry: EntryId { size: @size(), number }, is_reversed }
}

pub spec fn ShortSite.holding(self, piece: Piece) -> Placement {
  Placement { piece, site: Site { start: @start, cut: @cut, resume: @resume, end: @end } }
}

pub spec fn ShortSite.takes(self, place: Int) -> Bool {
  @start <= place < @cut or @resume <= place < @end
}

// The site is inside the other's gap, or wholly to its right.
pub spec fn ShortSite.follows(self, other: ShortSite) -> Bool {
  (other.cut <= @start and @end <= other.resume) or other.end <= @start
}

// A bit for each of some letters of a short answer, with the first letter lowest.
pub type Letters = u32

pub inline fn ShortSite.letters(self) -> Letters {
  u32(((1 << @cut) - (1 << @start)) | ((1 << @end) - (1 << @resume)))
}

pub inline fn lowest(letters: Letters) -> Letters { letters & (0 -% letters) }

// Returns the bit that follows the first run of letters.
pub inline fn after(letters: Letters) -> Letters { (letters +% lowest(letters)) & ~letters }

pub inline fn first_run(letters: Letters) -> Letters { letters & ~(letters +% lowest(letters)) }

// Returns the letters between a site's head and its tail, if it has a tail.
pub inline fn gap_of(letters: Letters) -> Letters {
  tail = letters ^ first_run(letters)
  if tail == 0 { 0 } else { lowest(tail) -% after(letters) }
}

// A site's position in its table.
pub type Row = u16

// `sites` are in order, and those that start at a place are
// `bounds[place]..bounds[place + 1]`. Each is in `tabled` if it has few enough letters for
// ShortPieces, and otherwise in `hashed`.
pub data SiteTable {
  sites: List<ShortSite> = [],
  bounds: [Row; place_count] = [0; place_count],
  tabled: List<Row> = [],
  hashed: List<Row> = [],
}

// The tables are made as the program is built, for each of ShortPieces' possible lengths.
const site_tables = List.filled_by(max_tabled + 1, longest_tabled => {
  List.filled_by(place_count, answer_size => SiteTable.new(Place(answer_size), longest_tabled))
})

pub fn SiteTable.of(answer_size: Place, longest_tabled: Size) -> read SiteTable {
  site_tables[longest_tabled][answer_size]
}

fn SiteTable.new(answer_size: Place, longest_tabled: Size) -> SiteTable {
  var table = SiteTable {}
  for start in 0..answer_size {
    for cut in start + 1..=answer_size {
      table.sites.push(ShortSite { start, cut, resume: cut, end: cut })
      for resume in cut + 1..answer_size {
        for end in resume + 1..=answer_size {
          table.sites.push(ShortSite { start, cut, resume, end })
        }
      }
    }

    table.bounds[start + 1] = u16(table.sites.size)
  }

  for row, site in table.sites {
    edit rows = if site.size() <= longest_tabled { table.tabled } else { table.hashed }
    rows.push(u16(row))
  }

  table
}
