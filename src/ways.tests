// Two pieces whose positions add up to 1,000, which is 62 when four bits are dropped.
const last: u64 = (2 << 50) + 1000
const rough: u32 = 2 << 26

test "a limit has to reach the last construction's rough cost, with its positions unrounded" {
  expect is_high_enough(rough + 62, last, none, 4)
  expect not is_high_enough(rough + 61, last, none, 4)
}

test "if too few were found, only the limit on pieces may have stopped the search" {
  expect is_high_enough(highest_cost(3), none, 3, 4)
  expect not is_high_enough(highest_cost(3) - 1, none, 3, 4)
  expect not is_high_enough(highest_cost(3), none, each<Int?>(4, none), 4)
}
