// The command line. The comments on Options and its fields are the text of --help.
import cli

// Finds ways to build crossword answers from joined, reversed and nested words.
pub data Options {
  // each may end with an enumeration, as in "no way (2,3)";
  // with no answers, each line of standard input is an answer
  answers: List<Text>,
  words: List<cli.File>,          // a list with WORD or WORD;SCORE on each line
  abbreviations: List<cli.File>,  // a list with LETTERS=MEANING or LETTERS=MEANING;SCORE
  top: Positive = 10,             // how many constructions to list for each answer
  max_pieces: Positive?,          // leave out constructions with more pieces than this
  shorten: Bool,                  // let one word lose its first, last or middle letter
} where not words.is_empty(), "--words is needed"

pub type Positive = Int where it >= 1, "has to be at least 1"

pub Options is cli.Cli {
  answers as "ANSWER",
  words as "-w --words FILE",
  abbreviations as "-a --abbreviations FILE",
  top as "-n --top",
  max_pieces as "-p --max-pieces",
  shorten as "-s --shorten"
}
