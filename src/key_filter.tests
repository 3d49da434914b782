import random

test "a key that was added is never turned away" (keys: List<u32>, bits: u16) {
  var filter = KeyFilter.new(bits)
  for key in keys { filter.add(key) }
  expect keys.all(key => filter.may_have(key))
}

test "most keys that weren't added are turned away" {
  var rng = random.new(1), filter = KeyFilter.new(12 * 1000)
  for _ in 0..1000 { filter.add(u32(rng.below(1 << 32))) }
  expect List.filled_by(1000, _ => u32(rng.below(1 << 32))).count(key => filter.may_have(key)) < 30
}
