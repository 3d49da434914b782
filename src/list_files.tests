import ./main { large_comment, sieved_comment }

pub const words_part_size = part_size(:words)

test "of the tests' two long comments, only the large one keeps a list open and in parts" {
  expect large_comment.size > max(largest_read_whole, words_part_size)
  expect sieved_comment.size < min(largest_read_whole, words_part_size)
}
