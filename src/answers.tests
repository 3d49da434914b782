import random
import ./fixtures { random_word }
import ./letters { grid_letters }

fn Answers.batches(self) -> List<List<Text>> {
  List.filled_by(@batch_count(), number => @batch(number).map(answer => answer.utf8_lossy()))
}

test "each answer is kept where it first came" (seed: u32) {
  var rng = random.new(seed), given = Given.new(), expected = Set<Text>(), text = ""
  for _ in 0..rng.below(100) {
    line = "a".repeat(rng.below(2) * rng.below(40))
      + random_word(edit rng, "aB ", 3)
      + ["", "-c"][rng.below(2)]
    text.add(line + ["\n", "\n", "\r\n", "\n# é\n"][rng.below(4)])
    if grid_letters(line) is some(letters) { expected.add(letters.utf8_lossy()) }
  }

  given.add_lines(text)
  expect Answers.new(given, 7).batches() == expected.keys().chunks(7).map(batch => batch.list())
}
