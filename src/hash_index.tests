test "every id is found by its key" (keys: List<u32>) {
  var index = HashIndex.new(u32(keys.size))
  for id, key in keys { index.add(key, u32(id)) }

  for id, key in keys {
    expect index.find(key, found => found == u32(id)) == u32(id)
    expect index.find(key, _ => false) is none
  }
}

test "equal keys spill from the last bucket into the first" {
  key = u32.max_value()
  var index = HashIndex.new(30)
  for id in 0..30 { index.add(key, u32(id)) }

  expect index.home(key) == index.buckets.size - 1 and is_full(index.buckets[0])
  for id in 0..30 { expect index.find(key, found => found == u32(id)) == u32(id) }

  for id in 0..30 { expect index.find(key, found => found >= u32(id)) == u32(id) }

  expect index.find(key, found => found == 30) is none
}

test "an empty index has nothing" (key: u32) {
  expect HashIndex.new(0).find(key, _ => true) is none
}

test "every id with a key is a candidate, however many there are" {
  (count, key) = (each(0..20), each(u32(0), 12_345, u32.max_value()))
  var index = HashIndex.new(30), visited = List<u32>()
  for id in 0..count { index.add(key, u32(id)) }

  index.each_candidate(key, id => visited.push(id))
  expect visited == List.filled_by(count, id => u32(id))

  few = index.few_candidates(key)
  expect (few is none) == (count > 2)
  if few is some(ids) {
    expect ids.count == count and [ids.first, ids.second][..count] == visited
  }
}
