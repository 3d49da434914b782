// Reads the lists and the answers, and decides which problem with them is reported.
//
// The lists are opened, then the answers are read, and then the lists' lines are, so that only the
// entries that the answers might use are kept. Problems aren't reported in that order, but in this:
//
// 1. Lists that changed meanwhile, since one that's half saved may end with a bad line.
// 2. The earliest problem in the lists, which is a bad line or a list that can't be opened.
// 3. The earliest bad answer.
import io
import ./answers { Answers }
import ./dictionary { Dictionary }
import ./given { Given }
import ./list_files { ListFiles }
import ./listing { Listing }
import ./options { Options }
import ./sieve_choice { sieve_for, sieve_for_shortening }
import ./watch { Watch }

// Answers are shared among the cores a batch at a time, so that their reports don't pile up.
const batch_size = 256

pub fn read_input(options: Options) -> (Dictionary, Answers) {
  var watch = Watch.new()
  (listing, answers) = read_watched(edit watch, options) catch failure {
    watch.fail_if_changed()
    fail failure
  }

  watch.fail_if_changed()
  (Dictionary.new(listing, options.shorten), answers)
}

fn read_watched(edit watch: Watch, options: Options) -> (Listing, Answers) {
  var lists = ListFiles.new()
  given = {
    for file in options.words { lists.open(:words, file, edit watch) }
    for file in options.abbreviations { lists.open(:abbreviations, file, edit watch) }
    read_answers(options.answers)
  } catch failure {
    lists.fail_if_bad()  // A bad line in a list that's already open is an earlier problem.
    fail failure
  }

  answers = Answers.new(given, batch_size)
  sieve = if options.shorten {
    sieve_for_shortening(answers)
  } else {
    sieve_for(answers, lists.size())
  }

  (lists.read(sieve), answers)
}

fn read_answers(operands: [Text]) -> Given {
  var given = Given.new()
  for operand in operands { given.add(operand) }
  if not operands.is_empty() { return given }

  var input = io.stdin()
  if input.fill(3) >= 3 and input.buffered().starts_with("\u{feff}") { input.skip(3) }

  // A line that's cut short waits in the reader for the rest of it.
  var waiting = 0
  while input.fill(waiting + 1) > waiting {
    if input.buffered()[waiting..].find_last('\n') is some(feed) {
      given.add_lines(input.buffered()[..=waiting + feed])
      input.skip(waiting + feed + 1)
    }

    waiting = input.buffered().size
  }

  given.add_lines(input.buffered())
  given
}
