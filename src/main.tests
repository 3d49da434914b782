// Helpers for the tests in end_to_end/, which run the real main on a simulated machine.
import server/scenarios { CommandResult, run_command, write_file }

pub fn with_files(files: [(Str, [u8])], scene: fn()) {
  scenarios.run(main, autostart: false, files: files, scene)
}

pub fn with_tool(scene: fn()) {
  with_files(
    [
      ("words", "\u{feff}pant\r\ntie;60\r\n\r\n# more\r\npatient\r\nit\r\nroad"),
      ("short", "AB=sailor\nE=east\nE=energy;70\n"),
      ("odd", "TIE\nR2D2\nab\n4x4\n"),
      ("bad", "cat\n\ndog;101\n"),
    ],
    scene,
  )
}

pub fn printed(lines: [Str]) -> CommandResult { CommandResult { stdout: lines.join("\n") + "\n" } }

pub fn refused(message: Str) -> CommandResult {
  CommandResult { exit_code: 2, stderr: "wordplay: {message}\n" }
}

// Spaces separate the lines of each list.
pub fn expect_printed(
  words: Str,
  abbreviations: Str,
  arguments: Str,
  lines: [Str],
  input: Str = "",
) {
  with_tool(() => {
    write_file("listed", words.replace(" ", "\n"))
    write_file("senses", abbreviations.replace(" ", "\n"))
    expect run_command("-w listed -a senses {arguments}", input: input) == printed(lines)
  })
}
