// Runs that fail, with their messages and exit codes.
import server/scenarios { CommandResult, run_command, start_command, write_file }
import /src/main { refused, refused_answer, skipped, with_tool }

test "bad input is refused before anything is listed" with scenarios {
  with_tool(() => {
    expect run_command("-w missing patient") == refused("missing: no such file or folder")
    expect run_command("-w bad patient")
      == refused("bad:3: the score has to be a whole number from 0 to 100")
    expect run_command("-w bad 4x4") == run_command("-w bad patient")
    expect run_command("-w words -a words patient")
      == refused("words:1: expected an abbreviation and its meaning, such as AB=sailor")
    expect run_command("-w words patient 4x4") == refused_answer("4x4")
    expect run_command("patient").exit_code == 2
    expect run_command("-w words -n 0 patient").exit_code == 2
  })
}

test "the earliest problem in the lists is reported, ahead of a bad answer" with scenarios {
  with_tool(() => {
    write_file("listed", "pant\n\ntie;101\n")
    expect run_command("-w listed -w missing 4x4")
      == refused("listed:3: the score has to be a whole number from 0 to 100")
    expect run_command("-a words -w missing -w listed 4x4")
      == refused("missing: no such file or folder")
  })
}

test "skipped entries are warned of ahead of a missing list or a bad answer" with scenarios {
  (arguments, refusal) = each(
    ("-w missing patient", refused("missing: no such file or folder")),
    ("4x4", refused_answer("4x4")),
  )
  with_tool(() => {
    expect run_command("-w odd {arguments}") == CommandResult {
      ..refusal,
      stderr: skipped("odd", "2 entries", first_line: 2) + refusal.stderr,
    }
  })
}

test "a missing list is reported without waiting for answers, but a bad line waits" with scenarios {
  with_tool(() => {
    expect start_command("-w words -w missing").wait_for_exit(1m) == 2
    waiting = start_command("-w bad")
    expect waiting.wait_for_exit(1m) is none and waiting.stderr().is_empty()
    waiting.close_input()
    expect waiting.wait_for_exit(1m) == 2
  })
}

test "a reader that goes away ends the tool with 141" with scenarios {
  with_tool(() => {
    process = start_command("-w words patient")
    process.close_output()
    expect process.wait_for_exit(1m) == 141
  })
}
