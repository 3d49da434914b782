import ./answers { Answers }
import ./letters { grid_letters }

// Returns none if the answer is refused.
fn heading_of(answer: Str) -> Text? {
  var given = Given.new(), heading = List<u8>()
  given.add(answer) catch _ { return none }
  answers = Answers.new(given, 1)
  answers.headings.write(edit heading, answers.batch(0)[0])
  heading.utf8_lossy()
}

test "a bad answer is quoted without its line ending" {
  var given = Given.new()
  expect given.add_lines("cat\n4x4\r\n" + "dog\n".repeat(50)) fails BadInput {
    message: "the answer \"4x4\" isn't written with A to Z",
  }
}

test "a space that's ignored among letters is a plain space anywhere in or around an enumeration" {
  ending =
    each("(12)", "(4,8)", "( 4 -3, 5 ) ", "(12)\t", "\t(12)", "(4,\t8)", "(13)", "(4,)", "()")
  chars = List.filled_by(0x1_0000, code => code).filter_map(code => Char.of(u32(code)))
  spaces = chars.filter(char => char.is_space() and grid_letters("a{char}") is not none)
  expect spaces.size == 16
  for at in 0..=ending.size {
    (before, after) = ("well-intended{ending[..at]}", ending[at..])
    for space in spaces {
      expect heading_of("{before}{space}{after}") == heading_of("{before} {after}")
    }
  }
}

test "a blank that isn't ignored among letters, or a mark, is refused in an enumeration" {
  other = each("´", ".", "\u{b}", "\u{85}", "\u{1680}", "\u{200b}", "\u{2028}", "\u{feff}")
  expect heading_of(each("a (1){other}", "a ({other}1)", "ab (1,{other}1)")) is none
}

test "a tab between the letters and a no-break space is refused" {
  expect heading_of(each("a\t\u{a0}", "a\t\u{a0}(1)", "\u{a0}\ta (1)")) is none
}
