// Up to sixteen short answers that are probed side by side, each in one lane of the vectors.
//
// They all visit the same sites in the same order, so there are few branches to mispredict. A
// shorter answer is padded, and what's found in its padding is never part of a construction.
import ./hashing { Boundary, HashedSlice, base }
import ./rough_cost { max_letters }
import ./short_answer { ShortAnswer }
import ./short_pieces { short_base, short_digit }
import ./short_sites { Place, ShortSite, place_count }

pub const lane_count = 16

pub type Lane = Int where 0 <= it < lane_count
pub type Lanes = [u32; lane_count]

// `prefixes`, `suffixes` and `short_prefixes` have each lane's hashes at each place.
pub type Gang {
  pub readonly sizes: Lanes = [0; lane_count],
  pub readonly longest: Place = 0,
  pub readonly answers: [ShortAnswer; lane_count] = [ShortAnswer.of(""); lane_count],
  prefixes: [Lanes; place_count] = [[0; lane_count]; place_count],
  suffixes: [Lanes; place_count] = [[0; lane_count]; place_count],
  short_prefixes: [Lanes; place_count] = [[0; lane_count]; place_count],
}

const powers = powers_of(base)
const short_powers = powers_of(short_base)

fn powers_of(number: u32) -> [u32; place_count] {
  var result = [u32(1); place_count]
  for at in 1..place_count { result[at] = result[at - 1] *% number }
  result
}

pub simd fn Gang.of(answers: [[u8]]) -> Gang {
  var gang = Gang {}, columns = [[u32('A'); lane_count]; max_letters]
  for lane, answer in answers {
    gang.sizes[lane] = u32(answer.size)
    gang.longest = max(gang.longest, Place(answer.size))
    gang.answers[lane] = ShortAnswer.of(answer)
    for at, letter in answer { columns[at][lane] = letter }
  }

  for at in 0..max_letters {
    back = max_letters - 1 - at
    for k in 0..lane_count {
      gang.prefixes[at + 1][k] = gang.prefixes[at][k] *% base +% columns[at][k]
      gang.suffixes[back][k] = gang.suffixes[back + 1][k] *% base +% columns[back][k]
      gang.short_prefixes[at + 1][k] =
        gang.short_prefixes[at][k] *% short_base +% short_digit(columns[at][k])
    }
  }

  gang
}

pub inline fn Gang.key(self, lane: Lane, site: ShortSite) -> u32 {
  @slice(lane, site.start, site.cut).followed_by(@slice(lane, site.resume, site.end)).key()
}

inline fn Gang.slice(self, lane: Lane, start: Place, end: Place) -> HashedSlice {
  HashedSlice.between(@boundary(lane, start), @boundary(lane, end), powers[end - start])
}

inline fn Gang.boundary(self, lane: Lane, at: Place) -> Boundary {
  Boundary { prefix: @prefixes[at][lane], suffix: @suffixes[at][lane] }
}

pub inline fn Gang.short_hash(self, lane: Lane, site: ShortSite) -> u32 {
  head = @short_prefixes[site.cut][lane]
    -% @short_prefixes[site.start][lane] *% short_powers[site.cut - site.start]
  (head -% @short_prefixes[site.resume][lane]) *% short_powers[site.end - site.resume]
    +% @short_prefixes[site.end][lane]
}
