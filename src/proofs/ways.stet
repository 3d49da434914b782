// Why rounding the positions can't lift a way above the ceiling of a worse one.
part of ways

// The sums of the rough costs' rounded positions, and of the real ones.
spec fn Way.rounded_positions(self) -> Int {
  :first(_, priced, inside, rest) = self else return 0
  priced.rough % rough_units.reversal + inside.rounded_positions() + rest.rounded_positions()
}

spec fn Way.positions(self) -> Int {
  :first(_, priced, inside, rest) = self else return 0
  priced.list_position() + inside.positions() + rest.positions()
}

spec fn Way.upper_fields(self) -> Int {
  :first(_, priced, inside, rest) = self else return 0
  priced.rough / rough_units.reversal + inside.upper_fields() + rest.upper_fields()
}

proof fn fields_add_up(way: Way, shift: Shift) {
  claim if way.is_rounded(shift) {
    way.rough() == way.upper_fields() * rough_units.reversal + way.rounded_positions()
      and way.exact() == way.upper_fields() * exact_units.reversal + way.positions()
      and 0 <= way.rounded_positions() <= (rounded_position_end - 1) * way.piece_count()
      and way.rounded_positions() * (1 << shift) <= way.positions()
      and way.rough() <= way.piece_count() * rough_piece_end
  }

  if way is :first(_, _, inside, rest) {
    fields_add_up(inside, shift)
    fields_add_up(rest, shift)
  }
}

proof fn ceiling_is_above(way: Way, exact: u64, shift: Shift) {
  claim if way.is_rounded(shift) and way.piece_count() <= max_letters and way.exact() <= exact {
    way.rough() <= rough_ceiling(exact, shift)
  }

  fields_add_up(way, shift)
}
