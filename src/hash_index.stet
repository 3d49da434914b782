// A flat table from hashes to ids, which is built for searches that nearly always find nothing.
//
// Slots come in groups of eight. Each has a one-byte tag, and a group's tags share a u64, so a miss
// usually costs one load and reads neither an id nor a key. The caller keeps the keys.

const group_size = 8
const low_bits: u64 = 0x0101_0101_0101_0101
const high_bits: u64 = 0x8080_8080_8080_8080

// A tag is 0 if its slot is free, and otherwise has its high bit set. A group fills from its lowest
// byte, and spills into the next. `room` keeps half of the slots free, so every search ends.
pub type HashIndex { tags: List<u64>, ids: List<u32>, room: Size }

pub fn HashIndex.new(capacity: Size) -> HashIndex {
  groups = 2 * capacity / group_size + 1
  HashIndex {
    tags: List.filled(groups, u64(0)),
    ids: List.filled(groups * group_size, u32(0)),
    room: capacity,
  }
}

// Returns an id that `is_wanted` accepts, if one was added with this hash.
pub inline fn HashIndex.find(self, hash: u64, is_wanted: pure fn(u32) -> Bool) -> u32? {
  claim if result is some(id) { is_wanted(id) }

  var group = @home_group(hash)
  loop {
    tags = @tags[group]
    var matches = matching_bytes(tags, tag_of(hash))
    while matches != 0 {
      id = @ids[group * group_size + matches.trailing_zeros() / 8]
      if is_wanted(id) { return id }
      matches &= matches - 1
    }

    if not is_full(tags) { return none }
    group = @next_group(group)
  }
}

pub fn HashIndex.add(edit self, hash: u64, id: u32) {
  require @room > 0

  var group = @home_group(hash)
  while is_full(@tags[group]) { group = @next_group(group) }

  slot = @tags[group].bit_width() / 8
  @tags[group] |= u64(tag_of(hash)) << (8 * slot)
  @ids[group * group_size + slot] = id
  @room -= 1
}

// Starts to fetch the memory that adding this hash will touch.
pub inline fn HashIndex.prefetch(self, hash: u64) {
  group = @home_group(hash)
  @tags.prefetch(group)
  @ids.prefetch(group * group_size)
}

inline fn HashIndex.home_group(self, hash: u64) -> Int { Int(hash.mul_high(u64(@tags.size))) }

inline fn HashIndex.next_group(self, group: Int) -> Int {
  if group + 1 == @tags.size { 0 } else { group + 1 }
}

// The group comes from the hash's highest bits, so the tag takes others.
inline fn tag_of(hash: u64) -> u8 { u8.wrap(hash >> 28) | 0x80 }

inline fn is_full(tags: u64) -> Bool { tags >> 63 == 1 }

// Sets the high bit of each byte that equals the tag, and no other bit.
inline fn matching_bytes(tags: u64, tag: u8) -> u64 {
  claim every at in 0..8 {
    byte_at(result, at) == if byte_at(tags, at) == u64(tag) { 0x80 } else { 0 }
  } by bits

  difference = tags ^ (low_bits *% u64(tag))
  ~(((difference & ~high_bits) +% ~high_bits) | difference) & high_bits
}

spec fn byte_at(bytes: u64, at: Int) -> u64 {
  if 0 <= at < 8 { (bytes >> (8 * at)) & 0xff } else { 0 }
}
