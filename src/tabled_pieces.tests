import ./fixtures { dictionary_of }

fn TabledPieces.readings_of(self, letters: Str) -> (Bool, Bool) {
  readings = @readings_in(@slot_of(tabled_hash(letters, is_reversed: false)))
  (readings.forward.rough != unbuildable, readings.backward.rough != unbuildable)
}

// Returns the strings of capitals in order of size, and then alphabetically, from 1.
fn nth_string(number: Int) -> Text {
  if number == 0 { return "" }

  var letters = nth_string((number - 1) / 26)
  letters.push(u8('A' + (number - 1) % 26))
  letters
}

test "each string of up to four letters has a hash of its own" {
  for number in 1..=26 + 26 * 26 + 26 * 26 * 26 + 26 * 26 * 26 * 26 {
    expect Int(tabled_hash(nth_string(number), is_reversed: false)) == number
  }
}

test "an entry is read both ways, unless it's a palindrome" {
  table = TabledPieces.new(dictionary_of("zzza on no eve"), 4)
  expect table.readings_of("ZZZA") == (true, false) and table.readings_of("AZZZ") == (false, true)
  expect table.readings_of("ON") == (true, true) and table.readings_of("EVE") == (true, false)
  expect table.readings_of(each("O", "AON", "ZZZZ")) == (false, false)
}

test "the table stops short of a size that has too many entries" {
  dictionary = dictionary_of("a on " + "eve ".repeat(33_000))
  expect TabledPieces.new(dictionary, 4).longest == 2
}
