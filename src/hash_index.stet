// A flat table from keys to ids. The caller keeps what the keys were made from.
//
// A slot has an id plus one in its low bits, and a tag from the key in the bits that are left, so a
// search seldom offers a wrong id. A bucket's eight slots are compared at once.

const bucket_size = 8

// A free slot is 0. A bucket fills from its first slot, and spills into the next bucket.
type Bucket = [u32; bucket_size]

// `room` keeps some slots free, so every search ends.
pub type HashIndex { buckets: List<Bucket>, id_mask: u32, room: Size }

// The ids have to be below the capacity. With fewer in each bucket on average, searches are faster.
pub fn HashIndex.new(capacity: u32, per_bucket: Int = 6) -> HashIndex {
  require 1 <= per_bucket < bucket_size

  HashIndex {
    buckets: List.filled(Int(capacity) / per_bucket + 1, [u32(0); bucket_size]),
    id_mask: u32((1 << capacity.bit_width()) - 1),
    room: capacity,
  }
}

// Returns an id that `is_wanted` accepts, if one was added with this key. Those with the key are
// tried in the order that they were added.
pub inline fn HashIndex.find(self, key: u32, is_wanted: pure fn(u32) -> Bool) -> u32? {
  claim if result is some(id) { is_wanted(id) }

  var place = @home(key)
  loop {
    bucket = @buckets[place]
    var matches = @matching_slots(bucket, key)
    while matches != 0 {
      id = @id_in(bucket[matches.trailing_zeros()])
      if is_wanted(id) { return id }
      matches &= matches - 1
    }

    if not is_full(bucket) { return none }
    place = @after(place)
  }
}

// Calls `visit` with every id that was added with this key, and seldom with another.
pub inline fn HashIndex.each_candidate(self, key: u32, visit: fn(u32)) {
  var place = @home(key)
  loop {
    bucket = @buckets[place]
    var matches = @matching_slots(bucket, key)
    while matches != 0 {
      visit(@id_in(bucket[matches.trailing_zeros()]))
      matches &= matches - 1
    }

    if not is_full(bucket) { return }
    place = @after(place)
  }
}

// Only the first `count` of these are ids.
pub data FewIds { count: Int, first: u32, second: u32 }

// Returns what `each_candidate` would visit, with no loop, unless there are too many to be sure of.
pub inline fn HashIndex.few_candidates(self, key: u32) -> FewIds? {
  bucket = @buckets[@home(key)]
  matches = @matching_slots(bucket, key)
  count = matches.count_ones()
  if (count > 2) | is_full(bucket) { return none }

  // The last slot is free, and stands in for a match that's missing.
  first = (matches | 0x80).trailing_zeros()
  second = ((matches & (matches -% 1)) | 0x80).trailing_zeros()
  FewIds { count, first: (bucket[first] & @id_mask) -% 1, second: (bucket[second] & @id_mask) -% 1 }
}

pub inline fn HashIndex.add(edit self, key: u32, id: u32) {
  require @room > 0, id < @id_mask

  var place = @home(key)
  while is_full(@buckets[place]) { place = @after(place) }

  free = slots_where(@buckets[place], slot => slot == 0)
  @buckets[place][free.trailing_zeros()] = @tag_of(key) | (id + 1)
  @room -= 1
}

// Starts to fetch the memory that a search for this key will read.
pub inline fn HashIndex.prefetch(self, key: u32) { @buckets.prefetch(@home(key)) }

inline fn HashIndex.home(self, key: u32) -> Int {
  Int((u64(key) << 32).mul_high(u64(@buckets.size)))
}

inline fn HashIndex.after(self, place: Int) -> Int {
  if place + 1 == @buckets.size { 0 } else { place + 1 }
}

// The bucket comes from the key's highest bits, so the tag takes its lowest.
inline fn HashIndex.tag_of(self, key: u32) -> u32 { key.rotate_left(16) & ~@id_mask }

inline fn HashIndex.id_in(self, slot: u32) -> u32 { (slot & @id_mask) - 1 }

inline fn HashIndex.matching_slots(self, bucket: Bucket, key: u32) -> u32 {
  tag = @tag_of(key)
  slots_where(bucket, slot => has_tag(slot, tag, @id_mask))
}

// One comparison tells that the slot isn't free and that it has the tag.
inline fn has_tag(slot: u32, tag: u32, id_mask: u32) -> Bool {
  claim if id_mask & (id_mask +% 1) == 0 and tag & id_mask == 0 {
    result == (slot & ~id_mask == tag and slot & id_mask != 0)
  } by bits

  (slot ^ tag) -% 1 < id_mask
}

// Returns a bit for each slot that passes the test.
inline fn slots_where(bucket: Bucket, test: pure fn(u32) -> Bool) -> u32 {
  var found: u32 = 0
  for at in 0..bucket_size {
    found |= if test(bucket[at]) { u32(1) << at } else { 0 }
  }

  found
}

inline fn is_full(bucket: Bucket) -> Bool { bucket[bucket_size - 1] != 0 }
