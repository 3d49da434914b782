// Helpers for the tests in end_to_end/, which run the real main on a simulated machine.
import server/scenarios { CommandResult, run_command, write_file }

// A list with this in it is kept open and read in parts, only after the answers.
pub const large_comment = comment_line(180_000)

// A list with this in it is read whole, but is large enough to be sieved for a few answers.
pub const sieved_comment = comment_line(120_000)

// It makes a list larger by that many bytes, and adds no entry.
pub fn comment_line(size: Size) -> Text { "#{"x".repeat(size - 2)}\n" }

pub fn with_files(files: [(Str, [u8])], scene: fn()) {
  scenarios.run(main, autostart: false, files: files, scene)
}

// The machine starts with a few lists that many tests use.
pub fn with_tool(scene: fn()) {
  with_files(
    [
      ("words", "\u{feff}pant\r\ntie;60\r\n\r\n# more\r\npatient\r\nit\r\nroad"),
      ("abbreviations", "AB=sailor\nE=east\nE=energy;70\n"),
      ("odd", "TIE\nR2D2\nab\n4x4\n"),
      ("bad", "cat\n\ndog;101\n"),
    ],
    scene,
  )
}

pub fn printed(lines: [Str]) -> CommandResult { CommandResult { stdout: lines.join("\n") + "\n" } }

pub fn refused(message: Str) -> CommandResult {
  CommandResult { exit_code: 2, stderr: "wordplay: {message}\n" }
}

pub fn refused_answer(quoted: Str) -> CommandResult {
  refused("the answer \"{quoted}\" isn't written with A to Z")
}

// The warning for a list's skipped entries, given a count such as "2 entries".
pub fn skipped(list: Str, count: Str, first_line: Int) -> Text {
  "wordplay: {list}: skipped {count} not written with A to Z, starting at line {first_line}\n"
}

// Spaces separate the lines of each list.
pub fn expect_printed(
  words: Str,
  abbreviations: Str,
  arguments: Str,
  lines: [Str],
  input: Str = "",
) {
  with_tool(() => {
    write_file("listed", words.replace(" ", "\n"))
    write_file("senses", abbreviations.replace(" ", "\n"))
    expect run_command("-w listed -a senses {arguments}", input: input) == printed(lines)
  })
}
