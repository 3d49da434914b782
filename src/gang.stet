// Up to sixteen answers that are probed side by side, each in one lane of the vectors. A lane has
// room for 15 letters.
//
// They all visit the same sites in the same order, so there are few branches to mispredict. A
// shorter answer is padded, and what's found in its padding is never part of a construction.
part proofs/gang

import ./dictionary { Dictionary, EntryId }
import ./hashing { Boundary, HashedSlice, base }
import ./lane_answer { LaneAnswer }
import ./lane_sites { LaneSite, Place, place_count }
import ./rough_cost { Priced, max_letters, unbuildable }
import ./tabled_pieces {
  Capital, Readings, TabledPieces, are_capitals, exact_hash, hashes_differ, is_reading, max_tabled,
  tabled_base, tabled_digit,
}

pub const lane_count = 16

pub type Lane = Int where 0 <= it < lane_count
pub type Lanes = [u32; lane_count]

// `prefixes`, `suffixes` and `tabled_prefixes` have each lane's hashes at each place.
pub type Gang {
  pub readonly sizes: Lanes,
  pub readonly longest: Place,
  pub readonly answers: [LaneAnswer; lane_count],
  prefixes: [Lanes; place_count],
  suffixes: [Lanes; place_count],
  tabled_prefixes: [Lanes; place_count],
}
  claim every lane in 0..lane_count {
    @sizes[lane] == @answers[lane].size <= @longest and every at in 0..@answers[lane].size {
      letter = @answers[lane].padded[at]
      'A' <= letter <= 'Z'
        and @tabled_prefixes[at + 1][lane]
          == @tabled_prefixes[at][lane] *% tabled_base +% tabled_digit(letter)
    }
  }

const no_hashes = [[u32(0); lane_count]; place_count]
const powers = powers_of(base)
const tabled_powers = powers_of(tabled_base)

fn powers_of(number: u32) -> [u32; place_count] {
  var result = [u32(1); place_count]
  for at in 1..place_count { result[at] = result[at - 1] *% number }
  result
}

pub simd fn Gang.of(answers: [[u8]]) -> Gang {
  require answers.size <= lane_count
  claim every lane, answer in answers { result.answers[lane].letters() == answer }

  var members = [LaneAnswer.of(""); lane_count], sizes = [u32(0); lane_count], longest: Place = 0
  var columns = [[u32('A'); lane_count]; max_letters]
  for lane, answer in answers {
    invariant every k in 0..lane_count {
      sizes[k] == members[k].size <= longest and is_in_columns(members[k], columns, k)
    }

    members[lane] = LaneAnswer.of(answer)
    sizes[lane] = u32(answer.size)
    longest = max(longest, Place(answer.size))
    for at, letter in answer {
      invariant every done in 0..at {
        columns[done][lane] == answer[done] and 'A' <= answer[done] <= 'Z'
      }

      columns[at][lane] = Capital(letter)
    }
  }

  var prefixes = no_hashes, suffixes = no_hashes, tabled_prefixes = no_hashes
  for at in 0..max_letters {
    invariant every done in 0..at {
      every k in 0..lane_count {
        tabled_prefixes[done + 1][k]
          == tabled_prefixes[done][k] *% tabled_base +% tabled_digit(columns[done][k])
      }
    }

    back = max_letters - 1 - at
    prefixes[at + 1] = extended(prefixes[at], base, columns[at], letter => letter)
    suffixes[back] = extended(suffixes[back + 1], base, columns[back], letter => letter)
    tabled_prefixes[at + 1] = extended(tabled_prefixes[at], tabled_base, columns[at], tabled_digit)
  }

  Gang { sizes, longest, answers: members, prefixes, suffixes, tabled_prefixes }
}

inline fn extended(
  hashes: Lanes,
  factor: u32,
  letters: Lanes,
  digit: pure fn(u32) -> u32,
) -> Lanes {
  claim every k in 0..lane_count { result[k] == hashes[k] *% factor +% digit(letters[k]) }

  var next = hashes
  for k in 0..lane_count { next[k] = hashes[k] *% factor +% digit(letters[k]) }
  next
}

pub inline fn Gang.key(self, lane: Lane, site: LaneSite) -> u32 {
  @slice(lane, site.start, site.cut).followed_by(@slice(lane, site.resume, site.end)).key()
}

inline fn Gang.slice(self, lane: Lane, start: Place, end: Place) -> HashedSlice {
  HashedSlice.between(@boundary(lane, start), @boundary(lane, end), powers[end - start])
}

inline fn Gang.boundary(self, lane: Lane, at: Place) -> Boundary {
  Boundary { prefix: @prefixes[at][lane], suffix: @suffixes[at][lane] }
}

pub inline fn Gang.tabled_hash(self, lane: Lane, site: LaneSite) -> u32 {
  claim if site.size() <= max_tabled and site.end <= @answers[lane].size {
    letters = @answers[lane].letters_at(site)
    are_capitals(letters) and result == exact_hash(letters)
  }

  proof if site.size() <= max_tabled and site.end <= @answers[lane].size {
    slice_hash(self, lane, site.start, site.cut)
    slice_hash(self, lane, site.resume, site.end)
    joined_hash(
      @answers[lane].padded[site.start..site.cut],
      @answers[lane].padded[site.resume..site.end],
    )
  }

  head = @tabled_prefixes[site.cut][lane]
    -% @tabled_prefixes[site.start][lane] *% tabled_powers[site.cut - site.start]
  prove every size in 0..5 { tabled_powers[size] == tabled_power(size) }
  prove if site.size() <= max_tabled and site.end <= @answers[lane].size {
    head == exact_hash(@answers[lane].padded[site.start..site.cut])
  }

  hash = (head -% @tabled_prefixes[site.resume][lane]) *% tabled_powers[site.end - site.resume]
    +% @tabled_prefixes[site.end][lane]
  prove if site.size() <= max_tabled and site.end <= @answers[lane].size {
    hash
      == head * tabled_power(site.end - site.resume)
        + exact_hash(@answers[lane].padded[site.resume..site.end])
  }

  hash
}

// Returns the pieces at a site of a few letters, from the slot of its hash. No letters are
// compared.
pub inline fn Gang.readings_at(
  self,
  lane: Lane,
  site: LaneSite,
  tabled_pieces: TabledPieces,
  slot: u16,
  dictionary: ProofOnly<Dictionary>,
) -> Readings {
  require site.end <= @sizes[lane]
  proved require tabled_pieces.is_for(dictionary), site.size() <= max_tabled
  proved require tabled_pieces.gives(@tabled_hash(lane, site), slot)
  claim result.forward.rough == unbuildable
    or @answers[lane].offers(dictionary, result.forward, site)
  claim result.backward.rough == unbuildable
    or @answers[lane].offers(dictionary, result.backward, site)

  var readings = tabled_pieces.readings_in(slot)
  proof {
    spec hash = @tabled_hash(lane, site)
    prove readings.are_for(dictionary, hash)
    prove every size in 1..5 {
      if is_reading(readings.forward, dictionary, size, false, hash)
          and site.size() != @sizes[lane] {
        @answers[lane].offers(dictionary, readings.forward, site)
      }
    } by {
      reading_is_offered(@answers[lane], site, readings.forward, dictionary, size, false)
    }

    prove every size in 1..5 {
      if is_reading(readings.backward, dictionary, size, true, hash) {
        @answers[lane].offers(dictionary, readings.backward, site)
      }
    } by {
      reading_is_offered(@answers[lane], site, readings.backward, dictionary, size, true)
    }
  }

  if u32(site.size()) == @sizes[lane] { readings.forward = Priced.missing() }
  readings
}
