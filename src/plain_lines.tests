fn plain_count(lines: Str) -> Int {
  var starts = [Size(0); run_size + 64]
  find_plain_lines(edit starts, concat([lines, [u8(0); padding]]), 0)
}

test "the usual lines are plain" {
  line = each(
    "cat",
    "CAT;0",
    "Jack-o'-lantern;100",
    "who's who?;07\r",
    "a\r",
    "\"".repeat(9).pad_start(70, 'a'),
  )
  expect plain_count("{line}\n".repeat(100)) == 100
}

test "a run stops before any other line, wherever it falls in a block" {
  line = each(
    "",
    " cat",
    "#",
    "café",
    "4x4",
    "r2",
    "a;",
    "a;101",
    "a;1000",
    "a;0100",
    "a; 5",
    "a;5;5",
    "a\rb",
    "a\u{0}",
  )
  for size in 1..130 { expect plain_count("{"a".repeat(size)};5\n{line}\nb\n") == 1 }
}

test "a long run is cut short" {
  expect run_size <= plain_count("a\n".repeat(2000)) < run_size + 32
}
