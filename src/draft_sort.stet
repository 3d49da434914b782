// Sorts a few drafts by cost. Each one's place is the number of keys below its own, which vectors
// count without a branch.
part proofs/draft_sort

import masks
import ./shortlist { Draft, max_complete }

pub spec fn is_sorted_by_cost(drafts: [Draft]) -> Bool {
  every later in 0..drafts.size {
    every earlier in 0..later { drafts[earlier].cost <= drafts[later].cost }
  }
}

// `keys` is scratch space.
pub inline fn sort_by_cost(items: [Draft], edit keys: [Int], edit sorted: [Draft]) {
  require items.size <= max_complete, sorted.size == items.size
  claim is_sorted_by_cost(sorted)
  claim every draft in sorted { items.has(draft) }
  claim every item in items { sorted.has(item) }

  padded = items.size.round_up(16)
  if padded > 0 { keys[padded - 16..padded].copy_from([Int.max_value(); 16]) }
  for at, item in items { keys[at] = Int(item.cost) * max_complete + at }

  proof places_are_in_order(items)
  for at, item in items {
    invariant every done in 0..at { sorted[place_of(items, done)] == items[done] }

    place = count_below(keys[..padded], keys[at])
    proof counts_agree(keys[..padded], items, keys[at], padded)
    sorted[place] = item
  }

  proof places_are_filled(items, sorted)
}

inline fn count_below(keys: [Int], key: Int) -> Int {
  require keys.size % 16 == 0
  claim result == keys_below(keys, keys.size, key)

  var count = 0
  for block in 0..keys.size / 16 {
    invariant count == keys_below(keys, 16 * block, key)

    others = keys[16 * block..16 * block + 16]
    below = masks.bitmask_x16(k => others[k] < key)
    prove every k in 0..17 {
      keys_below(keys, 16 * block + k, key) == count + ones_in(below, k)
    }

    count += below.count_ones()
  }

  count
}
