test "every id is found by its key" (keys: List<u32>) {
  var index = HashIndex.new(u32(keys.size))
  for id, key in keys { index.add(key, u32(id)) }

  for id, key in keys {
    expect index.find(key, found => found == u32(id)) == u32(id)
    expect index.find(key, _ => false) is none
  }
}

test "equal keys spill from the last bucket into the first" {
  key = u32.max_value()
  var index = HashIndex.new(30)
  for id in 0..30 { index.add(key, u32(id)) }

  expect index.home(key) == index.buckets.size - 1 and is_full(index.buckets[0])
  for id in 0..30 { expect index.find(key, found => found == u32(id)) == u32(id) }

  expect index.find(key, found => found == 30) is none
}

test "an empty index has nothing" (key: u32) {
  expect HashIndex.new(0).find(key, _ => true) is none
}
