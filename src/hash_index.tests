test "every id is found by its hash" (hashes: List<u64>) {
  var index = HashIndex.new(hashes.size)
  for id, hash in hashes { index.add(hash, u32(id)) }

  for id, hash in hashes {
    expect index.find(hash, found => found == u32(id)) == u32(id)
    expect index.find(hash, _ => false) is none
  }
}

test "equal hashes spill from the last group into the first" {
  hash = u64.max_value()
  var index = HashIndex.new(30)
  for id in 0..30 { index.add(hash, u32(id)) }

  expect index.home_group(hash) == index.tags.size - 1 and is_full(index.tags[0])
  for id in 0..30 {
    expect index.find(hash, found => found == u32(id)) == u32(id)
  }

  expect index.find(hash, found => found == 30) is none
}

test "an empty index has nothing" (hash: u64) {
  expect HashIndex.new(0).find(hash, _ => true) is none
}
