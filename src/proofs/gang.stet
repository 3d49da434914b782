// Why a site's tabled hash is that of its letters, and so picks out its pieces.
part of gang

spec fn is_in_columns(answer: LaneAnswer, columns: [Lanes; max_letters], lane: Lane) -> Bool {
  every at in 0..answer.size {
    columns[at][lane] == answer.padded[at] and 'A' <= answer.padded[at] <= 'Z'
  }
}

proof fn reading_is_offered(
  answer: LaneAnswer,
  site: LaneSite,
  priced: Priced,
  dictionary: Dictionary,
  size: Size,
  is_reversed: Bool,
) {
  require site.end <= answer.size, are_capitals(answer.letters_at(site))
  require is_reading(priced, dictionary, size, is_reversed, exact_hash(answer.letters_at(site)))
  require is_reversed or site.size() != answer.size
  claim answer.offers(dictionary, priced, site)

  spec word = dictionary.spelling(EntryId { size, number: priced.number })
  hashes_differ(if is_reversed { word.reversed() } else { word }, answer.letters_at(site))
}

spec fn tabled_power(size: Int) -> Int {
  match size {
    0 => 1
    1 => 26
    2 => 676
    3 => 17_576
    else => 456_976
  }
}

proof fn slice_hash(gang: Gang, lane: Lane, start: Place, end: Place) {
  require start <= end <= gang.answers[lane].size, end - start <= max_tabled
  claim 0 <= exact_hash(gang.answers[lane].padded[start..end]) < 2 * tabled_power(end - start) - 1
    or start == end
  claim gang.tabled_prefixes[end][lane]
    == (
      gang.tabled_prefixes[start][lane] * tabled_power(end - start)
        + exact_hash(gang.answers[lane].padded[start..end])
    ) % (1 << 32)
  decreases end

  if start < end { slice_hash(gang, lane, start, end - 1) }
}

proof fn joined_hash(head: [u8], tail: [u8]) {
  require tail.size <= max_tabled
  claim exact_hash(head + tail) == exact_hash(head) * tabled_power(tail.size) + exact_hash(tail)

  if tail.size > 0 { joined_hash(head, tail[..tail.size - 1]) }
}
