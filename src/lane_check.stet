// Checks a lane answer's constructions against the entries' own letters, before they're printed.
// It uses no hash or table from the search.
part proofs/lane_check

import masks
import ./dictionary { Dictionary }
import ./lane_answer { LaneAnswer }
import ./lane_sites { LaneSite, Letters, Place, first_run, gap_of, lowest }
import ./pieces { is_genuine }
import ./shortlist { Draft, Shortlist, max_picks }

// The construction spells the answer from entries, and none of those is the answer itself.
pub spec fn builds(
  draft: Draft,
  shortlist: Shortlist,
  dictionary: Dictionary,
  answer: [u8],
) -> Bool {
  fits(draft, shortlist, answer.size) and every at in 0..draft.piece_count() {
    candidate = shortlist.candidates[draft.pick(at)]
    is_genuine(candidate.site.holding(candidate.piece()), dictionary, answer)
  }
}

// Every letter is taken, and each piece is inside or after the earlier ones, so none is taken
// twice.
spec fn fits(draft: Draft, shortlist: Shortlist, answer_size: Int) -> Bool {
  count = draft.piece_count()
  count <= max_picks
    and (every place in 0..answer_size {
      any at in 0..count { site_of(draft, shortlist, at).takes(place) }
    })
    and every later in 0..count {
      site_of(draft, shortlist, later).end <= answer_size and every earlier in 0..later {
        site_of(draft, shortlist, later).follows(site_of(draft, shortlist, earlier))
      }
    }
}

spec fn site_of(draft: Draft, shortlist: Shortlist, at: Int) -> LaneSite {
  require 0 <= at < max_picks

  shortlist.candidates[draft.pick(at)].site
}

// Where a construction's diagram has marks: a bit for each letter that has one before it, and for
// those that have ( or ).
pub data Marks { all: Letters = 0, opens: Letters = 0, closes: Letters = 0 }

// Stops the program if a construction is wrong. The same pass finds each diagram's marks, and
// returns a bit for each candidate that's used, and the most marks in a diagram.
pub inline fn check(
  edit marks: [Marks],
  dictionary: Dictionary,
  answer: LaneAnswer,
  shortlist: Shortlist,
  best: [Draft],
) -> (u64, Int) {
  require marks.size == best.size
  claim every draft in best { builds(draft, shortlist, dictionary, answer.letters()) }

  var used: u64 = 0, most = 0
  for rank, draft in best {
    invariant every done in 0..rank {
      fits(best[done], shortlist, answer.size) and is_among(best[done], used)
    }

    (found, picked) =
      fit_together(draft, shortlist, answer.size) else panic("a construction is wrong")
    marks[rank] = found
    used |= picked
    most = max(most, found.all.count_ones())
  }

  if not entries_match(used, shortlist, dictionary, answer) { panic("a piece is wrong") }
  (used, most)
}

// Returns the marks and a bit for each candidate, unless the sites don't fit.
inline fn fit_together(draft: Draft, shortlist: Shortlist, answer_size: Place) -> (Marks, u64)? {
  claim if result is some((_, picked)) {
    fits(draft, shortlist, answer_size) and is_among(draft, picked)
  }

  if draft.piece_count() > max_picks { return none }

  var found = Marks {}, picked: u64 = 0, left = Letters((1 << answer_size) - 1), strays: Letters = 0
  for at in 0..draft.piece_count() {
    invariant every done in 0..at { has_bit(picked, draft.pick(done)) }
    invariant left < 1 << answer_size
    invariant every place in 0..answer_size {
      has_bit32(left, place) or any done in 0..at { site_of(draft, shortlist, done).takes(place) }
    }

    invariant if strays == 0 {
      every done in 0..at { is_behind(site_of(draft, shortlist, done), left) }
    }

    invariant if strays == 0 {
      every later in 0..at {
        site_of(draft, shortlist, later).end <= answer_size and every earlier in 0..later {
          site_of(draft, shortlist, later).follows(site_of(draft, shortlist, earlier))
        }
      }
    }

    pick = draft.pick(at)
    letters = shortlist.candidates[pick].letters
    proof taking(shortlist.candidates[pick].site, left, answer_size)
    prove every done in 0..at {
      if strays == 0 and strays_of(letters, left) == 0 {
        site_of(draft, shortlist, at).follows(site_of(draft, shortlist, done))
      }
    } by {
      taking_after(site_of(draft, shortlist, at), site_of(draft, shortlist, done), left)
    }

    // This step keeps the search for the proof short.
    prove every place in 0..answer_size {
      if has_bit32(left, place) and not has_bit32(left & ~letters, place) {
        site_of(draft, shortlist, at).takes(place)
      }
    }

    tail = letters ^ first_run(letters)
    strays |= strays_of(letters, left)
    left &= ~letters
    found.all |= lowest(letters) | lowest(tail)
    found.opens |= lowest(gap_of(letters))
    found.closes |= lowest(tail)
    picked |= u64(1) << pick
  }

  if strays | left != 0 { return none }

  found.all &= ~1
  (found, picked)
}

// This is 0 if the piece starts the first run of letters that are left, and ends within it.
inline fn strays_of(letters: Letters, left: Letters) -> Letters {
  (letters & ~first_run(left)) | (lowest(letters) ^ lowest(left))
}

// Compares each of these candidates' entries with the answer.
inline fn entries_match(
  picks: u64,
  shortlist: Shortlist,
  dictionary: Dictionary,
  answer: LaneAnswer,
) -> Bool {
  claim if result {
    every pick in 0..64 {
      candidate = shortlist.candidates[pick]
      if has_bit(picks, pick) { answer.has(dictionary, candidate.piece(), candidate.site) }
    }
  }

  var rest = picks, is_right = true
  while rest != 0 {
    invariant if is_right {
      every pick in 0..64 {
        candidate = shortlist.candidates[pick]
        if has_bit(picks, pick) and not has_bit(rest, pick) {
          answer.has(dictionary, candidate.piece(), candidate.site)
        }
      }
    }

    candidate = shortlist.candidates[masks.first_set_bit(rest)]
    rest = masks.clear_first_set_bit(rest)
    (is_piece, is_reversed) = answer.match_entry(dictionary, candidate.site, candidate.number)
    is_right &= is_piece & (is_reversed == candidate.piece().is_reversed)
  }

  is_right
}
