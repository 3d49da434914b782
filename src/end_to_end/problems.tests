// Runs that fail, with their messages and exit codes.
import server/scenarios { run_command, start_command }
import /src/main { refused, refused_answer, with_tool }

test "bad input is refused before anything is listed" with scenarios {
  with_tool(() => {
    expect run_command("-w missing patient") == refused("missing: no such file or folder")
    expect run_command("-w bad patient")
      == refused("bad:3: the score has to be a whole number from 0 to 100")
    expect run_command("-w bad 4x4") == run_command("-w bad patient")
    expect run_command("-w words -a words patient")
      == refused("words:1: expected an abbreviation and its meaning, such as AB=sailor")
    expect run_command("-w words patient 4x4") == refused_answer("4x4")
    expect run_command("patient").exit_code == 2
    expect run_command("-w words -n 0 patient").exit_code == 2
  })
}

test "a reader that goes away ends the tool with 141" with scenarios {
  with_tool(() => {
    process = start_command("-w words patient")
    process.close_output()
    expect process.wait_for_exit(1m) == 141
  })
}
