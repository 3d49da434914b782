// Why the test on bit masks shows that sites fit together.
part of lane_check

spec fn is_among(draft: Draft, picks: u64) -> Bool {
  draft.piece_count() <= max_picks
    and every at in 0..draft.piece_count() { has_bit(picks, draft.pick(at)) }
}

// None of the site's letters is left, and nor is any before them.
spec fn is_behind(site: LaneSite, left: Letters) -> Bool {
  every place in 0..15 {
    if has_bit32(left, place) { place > site.start and not site.takes(place) }
  }
}

proof fn taking(site: LaneSite, left: Letters, answer_size: Place) {
  require left < 1 << answer_size
  claim left & ~site.letters() < 1 << answer_size by bits
  claim every place in 0..15 {
    has_bit32(left & ~site.letters(), place) == (has_bit32(left, place) and not site.takes(place))
  } by bits

  claim if strays_of(site.letters(), left) == 0 { site.end <= answer_size } by bits
  claim if strays_of(site.letters(), left) == 0 {
    every place in 0..15 {
      if place < site.end { has_bit32(left, place) == (place >= site.start) }
    }
  } by bits
}

proof fn taking_after(site: LaneSite, earlier: LaneSite, left: Letters) {
  require is_behind(earlier, left)
  require every place in 0..15 {
    if site.start <= place < site.end { has_bit32(left, place) }
  }

  claim site.follows(earlier)
}
