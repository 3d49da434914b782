// Reads the setter's answers, as the letters that a grid would hold.
import ./comments { is_blank_or_comment }
import ./enumeration { Enumeration, cut_enumeration }
import ./headings { Headings }
import ./letters { append_grid_letters }
import ./plain_lines { Spelling, padding }
import ./problems { BadInput }

// The answers as they were given, repeats and all. The first `size` of `letters` are in use, and
// have a line feed after each answer. `enumerations` only goes as far as the last answer that has
// one.
pub type Given {
  letters: List<u8> = [],
  enumerations: List<Enumeration?> = [],
  size: Size = 0,
  pub readonly count: u32 = 0,
  pub readonly longest: Size = 0,
}

pub fn Given.new() -> Given { Given {} }

pub fn Given.add(edit self, text: [u8]) {
  @letters.truncate(@size)
  (words, enumeration) = cut_enumeration(text.trim())
  if not append_grid_letters(edit @letters, words) {
    fail BadInput { message: "the answer \"{text.utf8_lossy()}\" isn't written with A to Z" }
  }

  size = @letters.size - @size
  if enumeration is some(given) {
    if not given.adds_up_to(size) {
      noun = if size == 1 { "letter" } else { "letters" }
      fail BadInput {
        message: "the answer \"{text.utf8_lossy()}\" has {size} {noun}, "
          + "but its enumeration adds up to {given.total().decimal()}",
      }
    }

    @enumerations.grow_to(@count, none)
    @enumerations.push(given)
  }

  @letters.push('\n')
  @count_answer(size)
}

// Adds the answer on each line, apart from blank lines and comments.
pub simd fn Given.add_lines(edit self, text: [u8]) {
  var at = 0
  while at < text.size {
    rest = text[at..]
    if rest.size >= padding
        and Spelling.of(rest) is some(spelling)
        and rest[spelling.length] == '\n'
        and spelling.size() > 0 {
      if @letters.size < @size + padding { @letters.grow_to(@size + 4096, 0) }
      spelling.put(edit @letters[@size..], rest)
      @letters[@size + spelling.size()] = '\n'
      @count_answer(spelling.size())
      at += spelling.length + 1
    } else {
      (line, after) = rest.cut('\n')
      if not is_blank_or_comment(line) {
        @add(if after is none { line } else { line.strip_suffix("\r") else line })
      }

      at += line.size + 1
    }
  }
}

// Counts the answer of that many letters that has just been written, with its line feed.
inline fn Given.count_answer(edit self, size: Size) {
  @size += size + 1
  @count += 1
  @longest = max(@longest, size)
}

// With no enumerations, nothing needs storing, since each answer is its own heading.
pub fn Given.headings(self) -> Headings {
  var headings = Headings.new()
  if @enumerations.is_empty() { return headings }

  for number, letters in @letters[..@size - 1].split('\n').list() {
    // allow(slow-guard): adding it up again shows that each enumeration is with the right letters
    headings.add(letters, @enumerations.get(number) else none)
  }

  headings
}

// Returns each answer's letters, with a line feed after each.
pub fn Given.into_lines(take self) -> List<u8> {
  @letters.truncate(@size)
  take @letters
}
