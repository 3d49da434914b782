test "blank lines and comments are recognized" {
  expect is_blank_or_comment(each("", " \t", "# birds; 1", "  # birds"))
  expect not is_blank_or_comment("C#")
}
