// Why counting the lower keys gives each draft a place of its own, in order.
part of draft_sort

// No two items have the same key.
spec fn key_of(items: [Draft], at: Int) -> Int {
  require 0 <= at < items.size

  items[at].cost * max_complete + at
}

spec fn keys_below(keys: [Int], end: Int, key: Int) -> Int {
  require 0 <= end <= keys.size

  if end == 0 { 0 } else { keys_below(keys, end - 1, key) + Int(keys[end - 1] < key) }
}

spec fn items_below(items: [Draft], end: Int, key: Int) -> Int {
  require 0 <= end <= items.size
  claim 0 <= result <= end

  if end == 0 {
    0
  } else {
    items_below(items, end - 1, key) + Int(key_of(items, end - 1) < key)
  }
}

spec fn place_of(items: [Draft], at: Int) -> Int {
  require 0 <= at < items.size

  items_below(items, items.size, key_of(items, at))
}

spec fn ones_in(mask: u16, end: Int) -> Int {
  require 0 <= end <= 16

  if end == 0 { 0 } else { ones_in(mask, end - 1) + Int(has_bit(mask, end - 1)) }
}

proof fn counts_agree(keys: [Int], items: [Draft], key: Int, end: Int) {
  require 0 <= end <= keys.size, items.size <= keys.size
  require every at in 0..items.size { keys[at] == key_of(items, at) }
  require every spare in items.size..keys.size { keys[spare] >= key }
  claim keys_below(keys, end, key) == items_below(items, min(end, items.size), key)

  if end > 0 { counts_agree(keys, items, key, end - 1) }
}

proof fn places_are_in_order(items: [Draft]) {
  require items.size <= max_complete
  claim every at in 0..items.size { 0 <= place_of(items, at) < items.size }

  claim every at in 0..items.size {
    every other in 0..items.size {
      if key_of(items, at) < key_of(items, other) { place_of(items, at) < place_of(items, other) }
    }
  }

  claim every at in 0..items.size {
    every other in 0..items.size { at == other or key_of(items, at) != key_of(items, other) }
  }
}

// The places differ, and there are as many as there are items.
proof fn places_are_filled(items: [Draft], sorted: [Draft]) {
  require items.size <= max_complete, sorted.size == items.size
  require every at in 0..items.size {
    0 <= place_of(items, at) < items.size and sorted[place_of(items, at)] == items[at]
  }

  claim is_sorted_by_cost(sorted)
  claim every draft in sorted { items.has(draft) }

  pigeonhole_in_range(
    range_list(0, items.size),
    at => if 0 <= at < items.size { place_of(items, at) } else { 0 },
    0,
    items.size,
  )
}
