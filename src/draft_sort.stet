// Sorts a few drafts by cost. Each one's place is the number of keys below its own, which vectors
// count without a branch.
import masks
import ./shortlist { Draft, max_complete }

pub spec fn is_sorted_by_cost(drafts: [Draft]) -> Bool {
  every later in 0..drafts.size {
    every earlier in 0..later { drafts[earlier].cost <= drafts[later].cost }
  }
}

// `keys` is scratch space.
pub inline fn sort_by_cost(items: [Draft], edit keys: [Int], edit sorted: [Draft]) {
  require items.size <= max_complete, sorted.size == items.size
  claim is_sorted_by_cost(sorted)
  claim every draft in sorted { items.has(draft) }
  claim every item in items { sorted.has(item) }

  padded = items.size.round_up(16)
  if padded > 0 { keys[padded - 16..padded].copy_from([Int.max_value(); 16]) }
  for at, item in items { keys[at] = Int(item.cost) * max_complete + at }

  proof places_are_in_order(items)
  for at, item in items {
    invariant every done in 0..at { sorted[place_of(items, done)] == items[done] }

    place = count_below(keys[..padded], keys[at])
    proof counts_agree(keys[..padded], items, keys[at], padded)
    sorted[place] = item
  }

  proof places_are_filled(items, sorted)
}

inline fn count_below(keys: [Int], key: Int) -> Int {
  require keys.size % 16 == 0
  claim result == keys_below(keys, keys.size, key)

  var count = 0
  for block in 0..keys.size / 16 {
    invariant count == keys_below(keys, 16 * block, key)

    others = keys[16 * block..16 * block + 16]
    below = masks.bitmask_x16(k => others[k] < key)
    prove every k in 0..17 {
      keys_below(keys, 16 * block + k, key) == count + ones_in(below, k)
    }

    count += below.count_ones()
  }

  count
}

// No two items have the same key.
spec fn key_of(items: [Draft], at: Int) -> Int {
  require 0 <= at < items.size

  items[at].cost * max_complete + at
}

spec fn keys_below(keys: [Int], end: Int, key: Int) -> Int {
  require 0 <= end <= keys.size

  if end == 0 { 0 } else { keys_below(keys, end - 1, key) + Int(keys[end - 1] < key) }
}

spec fn items_below(items: [Draft], end: Int, key: Int) -> Int {
  require 0 <= end <= items.size
  claim 0 <= result <= end

  if end == 0 {
    0
  } else {
    items_below(items, end - 1, key) + Int(key_of(items, end - 1) < key)
  }
}

spec fn place_of(items: [Draft], at: Int) -> Int {
  require 0 <= at < items.size

  items_below(items, items.size, key_of(items, at))
}

spec fn ones_in(mask: u16, end: Int) -> Int {
  require 0 <= end <= 16

  if end == 0 { 0 } else { ones_in(mask, end - 1) + Int(has_bit(mask, end - 1)) }
}

proof fn counts_agree(keys: [Int], items: [Draft], key: Int, end: Int) {
  require 0 <= end <= keys.size, items.size <= keys.size
  require every at in 0..items.size { keys[at] == key_of(items, at) }
  require every spare in items.size..keys.size { keys[spare] >= key }
  claim keys_below(keys, end, key) == items_below(items, min(end, items.size), key)

  if end > 0 { counts_agree(keys, items, key, end - 1) }
}

proof fn places_are_in_order(items: [Draft]) {
  require items.size <= max_complete
  claim every at in 0..items.size { 0 <= place_of(items, at) < items.size }

  claim every at in 0..items.size {
    every other in 0..items.size {
      if key_of(items, at) < key_of(items, other) { place_of(items, at) < place_of(items, other) }
    }
  }

  claim every at in 0..items.size {
    every other in 0..items.size { at == other or key_of(items, at) != key_of(items, other) }
  }
}

// The places differ, and there are as many as there are items.
proof fn places_are_filled(items: [Draft], sorted: [Draft]) {
  require items.size <= max_complete, sorted.size == items.size
  require every at in 0..items.size {
    0 <= place_of(items, at) < items.size and sorted[place_of(items, at)] == items[at]
  }

  claim is_sorted_by_cost(sorted)
  claim every draft in sorted { items.has(draft) }

  pigeonhole_in_range(
    range_list(0, items.size),
    at => if 0 <= at < items.size { place_of(items, at) } else { 0 },
    0,
    items.size,
  )
}
