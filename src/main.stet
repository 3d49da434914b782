// wordplay --words FILE [--abbreviations FILE] [ANSWER...]
//
// Lists ways to build each answer from joined, reversed and nested entries of the lists.
import cli
import cores
import io
import ./batch { Tables, batch_report }
import ./dictionary { Dictionary }
import ./letters { grid_letters }
import ./list_files { BadInput, ListFiles, complain }
import ./lists { is_blank_or_comment }
import ./search { Limits }

// Answers are shared among the cores a batch at a time, so that their reports don't pile up.
const batch_size = 256

// Finds ways to build crossword answers from joined, reversed and nested words.
data Options {
  answers: List<Text>,            // with none, each line of standard input is an answer
  words: List<cli.File>,          // a list with WORD or WORD;SCORE on each line
  abbreviations: List<cli.File>,  // a list with LETTERS=MEANING or LETTERS=MEANING;SCORE
  top: Positive = 10,             // how many constructions to list for each answer
  max_pieces: Positive?,          // leave out constructions with more pieces than this
} where not words.is_empty(), "--words is needed"

type Positive = Int where it >= 1, "has to be at least 1"

Options is cli.Cli {
  answers as "ANSWER",
  words as "-w --words FILE",
  abbreviations as "-a --abbreviations FILE",
  top as "-n --top",
  max_pieces as "-p --max-pieces"
}

fn read_dictionary(options: Options) -> Dictionary {
  Dictionary.new(ListFiles.open(options.words, options.abbreviations).read())
}

fn parse_answer(text: [u8]) -> List<u8> {
  grid_letters(text.trim())
    else fail BadInput { message: "the answer \"{text.utf8_lossy()}\" isn't written with A to Z" }
}

// An answer that's repeated is kept once, so that its breakdowns aren't listed twice.
fn read_answers(operands: [Text]) -> List<List<u8>> {
  var answers = Set<List<u8>>()
  for operand in operands { answers.add(parse_answer(operand)) }
  if operands.is_empty() {
    io.stdin().each_line(line => {
      if not is_blank_or_comment(line) { answers.add(parse_answer(line)) }
    })
  }

  answers.keys()
}

fn print_reports(dictionary: Dictionary, answers: [List<u8>], limits: Limits) {
  tables = Tables.new(dictionary, if answers.size > 2000 { 4 } else { 3 })
  cores.fold(
    answers.chunks(batch_size).list(),
    :in_order,
    (),
    batch => batch_report(dictionary, tables, batch.map(answer => answer[..]), limits),
    (edit _, take text) => io.with_stdout(print => print(text)),
  )
}

fn main() -> u8 {
  options = cli.read<Options>("wordplay") catch error { return cli.report(error) }
  (dictionary, answers) = (read_dictionary(options), read_answers(options.answers)) catch failure {
    match failure {
      BadInput(bad) => complain(bad.message)
      io.Error(error) => complain("{error.unquoted()}")
    }

    return 2
  }

  limits = Limits { count: options.top, max_pieces: options.max_pieces }
  print_reports(dictionary, answers, limits) catch error {
    complain("the output is incomplete: {error}")
    return 3
  }

  0
}
