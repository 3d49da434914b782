// A Bloom filter, which turns away most keys that weren't added, and never one that was.
//
// Nearly every probe of the dictionary finds nothing. These filters are small enough to stay in the
// processor's cache, and all of a key's bits are in one word, so such a probe takes one load.

pub type KeyFilter { words: List<u32> } where words.size.is_power_of_two()

// The filter gets at least that many bits, up to as many as a key can choose among.
pub fn KeyFilter.new(bits: Size) -> KeyFilter {
  KeyFilter { words: List.filled(1 << min((bits / 32).bit_width(), 32), u32(0)) }
}

pub inline fn KeyFilter.add(edit self, key: u32) {
  claim @may_have(key) and @includes(old self)

  spec before = self
  @words[@place_of(key)] |= bits_of(key)
  prove every other: u32 {
    if before.may_have(other) { @may_have(other) }
  } by {
    more_bits_pass(before.words[@place_of(key)], bits_of(key), bits_of(other))
  }
}

proof fn more_bits_pass(word: u32, added: u32, wanted: u32) {
  claim if ~word & wanted == 0 { ~(word | added) & wanted == 0 } by bits
}

pub spec fn KeyFilter.includes(self, other: KeyFilter) -> Bool {
  every key: u32 {
    if other.may_have(key) { @may_have(key) }
  }
}

pub inline fn KeyFilter.may_have(self, key: u32) -> Bool { passes(@words[@place_of(key)], key) }

// `fetch_words` and `passes` are the two halves of `may_have`, for many keys at once.
pub inline fn KeyFilter.fetch_words(self, edit words: [u32; 16], keys: [u32; 16]) {
  claim every k in 0..16 { passes(words[k], keys[k]) == @may_have(keys[k]) }

  for k in 0..16 { words[k] = @words[@place_of(keys[k])] }
}

pub inline fn passes(word: u32, key: u32) -> Bool { ~word & bits_of(key) == 0 }

inline fn KeyFilter.place_of(self, key: u32) -> Int { Int(key) & (@words.size - 1) }

inline fn bits_of(key: u32) -> u32 {
  (u32(1) << Int(key >> 27)) | (u32(1) << Int((key >> 22) & 31)) | (u32(1) << Int((key >> 17) & 31))
}
