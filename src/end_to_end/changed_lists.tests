// Lists that are written to during a run.
import sim
import tasks
import server/scenarios { CommandResult, run_command, start_command, write_file }
import /src/main { comment_line, large_comment, refused, with_tool }

// The run has opened its lists, and is waiting for its answers, when `meanwhile` is called.
fn run_waiting(arguments: Str, input: Str, meanwhile: fn()) -> CommandResult {
  process = start_command(arguments)
  _ = tasks.sleep(1s)
  meanwhile()
  process.type_text(input)
  process.close_input()
  exit_code = process.wait_for_exit(1m) else panic("it has had all of its input")
  CommandResult { exit_code, stdout: process.stdout(), stderr: process.stderr() }
}

fn refused_as_changed(names: Str) -> CommandResult {
  refused("{names}: changed while the input was being read")
}

test "a large list that's half saved while the run waits for answers is refused" with scenarios {
  with_tool(() => {
    write_file("large", large_comment + "et\nplant\nplane\nt\n")
    expect run_waiting(
      "-w large",
      "planet\n",
      () => write_file("large", large_comment + "et\nplan"),
    ) == refused_as_changed("large")
  })
}

test "a small list whose save is under way as the run starts is refused" with scenarios {
  with_tool(() => {
    write_file("small", "et\nplan")
    expect run_waiting("-w small", "planet\n", () => write_file("small", "et\nplant\nplane\nt\n"))
      == refused_as_changed("small")
  })
}

test "a run is refused if a word moves from one of its lists to another" with scenarios {
  with_tool(() => {
    write_file("small", "tie\n")
    write_file("large", large_comment + "pant\n")
    expect run_waiting("-w small -w large", "patient\n", () => {
      write_file("small", "tie\npant\n")
      write_file("large", large_comment)
    }) == refused_as_changed("small, large")
  })
}

test "any write to any list while the run waits for answers is refused" with scenarios {
  set_time_limit(120s)
  (option, line) = each(("-w", "ab;50\n"), ("-a", "AB=sailor;50\n"))
  before = each("", large_comment) + line
  input = each("abroad\n", "4x4\n", "")

  // No more than 64 large lists are kept open.
  others = " -w other".repeat(each(0, 65))
  with_tool(() => {
    write_file("other", large_comment)

    // A cut may leave a bad line, but it's the change that has to be reported.
    cuts = List.filled_by(line.size, lost => "{before[..before.size - 1 - lost]}")
    for after in cuts + ["", before, before.replace("50", "60"), before + line, line + before] {
      write_file("edited", before)
      expect run_waiting("-w words{others} {option} edited -a abbreviations", input, () => {
        write_file("edited", after)
      }) == refused_as_changed("edited")
    }
  })
}

// Each edit changes both ends, so a mix of two versions, or part of one, prints what neither does.
test "a write is refused from when the list is opened until it has all been read" with scenarios {
  set_time_limit(120s)
  middle = "\n" + each(comment_line(12), large_comment)
  before = "ab{middle}cd\n"
  after = each("ba{middle}dc\n", "a\nb{middle}dc\nc\nd\n", "a{middle}bcd", before + "bcd\na\n", "")
  with_tool(() => {
    write_file("edited", after)
    of_new_list = run_command("-w edited abcd")

    var results = List<CommandResult>()
    for operation in 1..100 {
      write_file("edited", before)
      _ = tasks.sleep(1s)
      (result, rewrite) = sim.pause_at_file_operation(
        operation,
        1m,
        () => run_command("-w edited abcd"),
        _ => write_file("edited", after),
      )

      if rewrite is none {
        // Only a write that comes before the run has looked at the list may be used.
        expect results.size > 1 and results[0] == of_new_list
        for later in results[1..] { expect later == refused_as_changed("edited") }
        return
      }

      results.push(result)
    }

    panic("some file operations were left out")
  })
}
