import ./answers { Answers }
import ./given { Given }

test "answers with the same key aren't taken for repeats" {
  expect key_of_line("ULKMRDU\n") == key_of_line("LMCGIXK\n")
  var given = Given.new()
  given.add_lines("ULKMRDU\nLMCGIXK\nULKMRDU\n")
  expect Answers.new(given, 4).batch(0).map(answer => answer.utf8_lossy()) == ["ULKMRDU", "LMCGIXK"]
}
