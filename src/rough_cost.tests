// The code and its claims share the units, so these numbers are written out to check them.
test "each field of a packed cost starts at the bit that the module's table gives" {
  expect rough_units == Units { reversal: 1 << 12, obscurity: 1 << 15, piece: 1 << 26 }
  expect exact_units == Units { reversal: 1 << 36, obscurity: 1 << 39, piece: 1 << 50 }
}

test "one piece's packed costs end just above the lowest score" {
  expect rounded_position_end == 256
  expect rough_piece_end == (1 << 26) + 101 * (1 << 15)
  expect exact_piece_end == (1 << 50) + 101 * (1 << 39)
}

test "the unbuildable cost is above every real one, and three of it fit in 32 bits" {
  expect unbuildable > highest_cost(none) and 3 * Int(unbuildable) <= u32.max_value()
}
