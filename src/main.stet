// wordplay --words FILE [--abbreviations FILE] [--shorten] [ANSWER...]
//
// Lists ways to build each answer from joined, reversed and nested entries of the lists.
import cli
import cores
import io
import ./answers { Answers }
import ./batch { Reporter }
import ./dictionary { Dictionary }
import ./input { read_input }
import ./list_files { ListFiles }
import ./options { Options }
import ./problems { BadInput, complain }
import ./search { Limits }
import ./tabled_pieces { TabledPieces }
import ./watch { Watch }

// Nothing is listed unless the lists were found unchanged after the last of the input was read.
claim before print_reports {
  Watch.fail_if_changed returned _
    and after input.read_answers returned _ { Watch.fail_if_changed returned _ }
    and after ListFiles.read returned _ { Watch.fail_if_changed returned _ }
}

// The reporters that aren't at work. There's never need for more than one for each core.
type IdleReporters { reporters: List<Reporter> = [] }

fn IdleReporters.borrow(edit self) -> Reporter? { @reporters.pop() }

fn IdleReporters.give_back(edit self, take reporter: Reporter) { @reporters.push(reporter) }

locked port Reporters = IdleReporters { borrow, give_back }

fn print_reports(dictionary: Dictionary, answers: Answers, limits: Limits) {
  // A table of four-letter pieces takes a megabyte, which only many answers repay.
  tabled = TabledPieces.new(dictionary, if answers.batch_count() > 8 { 4 } else { 3 })
  with Reporters = IdleReporters {} {
    cores.fold(
      List.filled_by(answers.batch_count(), number => number),
      :in_order,
      (),
      number => {
        var reporter = Reporters.borrow() else Reporter.new()
        text = reporter.report(dictionary, tabled, answers.batch(number), answers.headings, limits)
        Reporters.give_back(reporter)
        text
      },
      (edit _, take text) => io.with_stdout(print => print(text)),
    )
  }
}

fn main() -> u8 {
  options = cli.read<Options>("wordplay") catch error { return cli.report(error) }
  (dictionary, answers) = read_input(options) catch failure {
    match failure {
      BadInput(bad) => complain(bad.message)
      io.Error(error) => complain("{error.unquoted()}")
    }

    return 2
  }

  limits = Limits { count: options.top, max_pieces: options.max_pieces }
  print_reports(dictionary, answers, limits) catch error {
    complain("the output is incomplete: {error}")
    return 3
  }

  0
}
