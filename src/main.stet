// wordplay --words FILE [--abbreviations FILE] [--shorten] [ANSWER...]
//
// Lists ways to build each answer from joined, reversed and nested entries of the lists.
import cli
import cores
import io
import ./answers { Answers, Given }
import ./batch { Reporter }
import ./dictionary { Dictionary }
import ./list_files { ListFiles }
import ./problems { BadInput, complain }
import ./search { Limits }
import ./short_pieces { ShortPieces }
import ./sieve { Sieve }
import ./watch { Watch }

// Nothing is listed unless the lists were found unchanged after the last of the input was read.
claim before print_reports {
  Watch.fail_if_changed returned _
    and after read_answers returned _ { Watch.fail_if_changed returned _ }
    and after ListFiles.read_parts returned _ { Watch.fail_if_changed returned _ }
}

// Answers are shared among the cores a batch at a time, so that their reports don't pile up.
const batch_size = 256

// Finds ways to build crossword answers from joined, reversed and nested words.
data Options {
  // each may end with an enumeration, as in "no way (2,3)";
  // with no answers, each line of standard input is an answer
  answers: List<Text>,
  words: List<cli.File>,          // a list with WORD or WORD;SCORE on each line
  abbreviations: List<cli.File>,  // a list with LETTERS=MEANING or LETTERS=MEANING;SCORE
  top: Positive = 10,             // how many constructions to list for each answer
  max_pieces: Positive?,          // leave out constructions with more pieces than this
  shorten: Bool,                  // let one word lose its first, last or middle letter
} where not words.is_empty(), "--words is needed"

type Positive = Int where it >= 1, "has to be at least 1"

Options is cli.Cli {
  answers as "ANSWER",
  words as "-w --words FILE",
  abbreviations as "-a --abbreviations FILE",
  top as "-n --top",
  max_pieces as "-p --max-pieces",
  shorten as "-s --shorten"
}

fn read_answers(operands: [Text]) -> Given {
  var given = Given.new()
  for operand in operands { given.add(operand) }
  if not operands.is_empty() { return given }

  var input = io.stdin()
  if input.fill(3) >= 3 and input.buffered().starts_with("\u{feff}") { input.skip(3) }

  // A line that's cut short waits in the reader for the rest of it.
  var waiting = 0
  while input.fill(waiting + 1) > waiting {
    if input.buffered()[waiting..].find_last('\n') is some(feed) {
      given.add_lines(input.buffered()[..=waiting + feed])
      input.skip(waiting + feed + 1)
    }

    waiting = input.buffered().size
  }

  given.add_lines(input.buffered())
  given
}

// The answers are read first, so that only the entries that they might use are kept. But a problem
// with a list is reported first, and one that's missing is reported without waiting for answers.
fn read_input(options: Options) -> (Dictionary, Answers) {
  lists = ListFiles.open(options.words, options.abbreviations)
  given = (if lists.are_open() {
    read_answers(options.answers)
  } else {
    Given.new()
  }) catch failure {
    _ = lists.read(Sieve.up_to(0))
    fail failure
  }

  answers = Answers.new(given, batch_size)
  sieve = if options.shorten { answers.sieve_for_shortening() } else { answers.sieve(lists.size()) }
  (Dictionary.new(lists.read(sieve), options.shorten), answers)
}

// The reporters that aren't at work. There's never need for more than one for each core.
type IdleReporters { reporters: List<Reporter> = [] }

fn IdleReporters.borrow(edit self) -> Reporter? { @reporters.pop() }

fn IdleReporters.give_back(edit self, take reporter: Reporter) { @reporters.push(reporter) }

locked port Reporters = IdleReporters { borrow, give_back }

fn print_reports(dictionary: Dictionary, answers: Answers, limits: Limits) {
  // A table of four-letter pieces takes a megabyte, which only many answers repay.
  short_pieces = ShortPieces.new(dictionary, if answers.batch_count() > 8 { 4 } else { 3 })
  with Reporters = IdleReporters {} {
    cores.fold(
      List.filled_by(answers.batch_count(), number => number),
      :in_order,
      (),
      number => {
        var reporter = Reporters.borrow() else Reporter.new()
        text =
          reporter.report(dictionary, short_pieces, answers.batch(number), answers.headings, limits)
        Reporters.give_back(reporter)
        text
      },
      (edit _, take text) => io.with_stdout(print => print(text)),
    )
  }
}

fn main() -> u8 {
  options = cli.read<Options>("wordplay") catch error { return cli.report(error) }
  (dictionary, answers) = read_input(options) catch failure {
    match failure {
      BadInput(bad) => complain(bad.message)
      io.Error(error) => complain("{error.unquoted()}")
    }

    return 2
  }

  limits = Limits { count: options.top, max_pieces: options.max_pieces }
  print_reports(dictionary, answers, limits) catch error {
    complain("the output is incomplete: {error}")
    return 3
  }

  0
}
