// README.md's examples, run on the lists in demo/.
import server/scenarios { run_command }
import /src/main { with_files }

const readme: [u8] = embed "../../README.md"
const demo = embed "../../demo/"

// A command that README.md shows, with the lines below it. A last line of ... stands for more.
data Example { command: Text, output: Text = "" }

fn readme_examples() -> List<Example> {
  var examples = List<Example>(), is_output = false
  for line in readme.utf8_lossy().lines() {
    if line.strip_prefix("    $ tmp/wordplay ") is some(command) {
      examples.push(Example { command })
      is_output = true
    } else if is_output and line.strip_prefix("    ") is some(output) {
      examples[examples.size - 1].output.add("{output}\n")
    } else {
      is_output = false
    }
  }

  examples
}

test "README.md's examples print what it shows" with scenarios {
  files = Map.of(demo, ((name, bytes)) => ("demo/{name}", bytes.utf8_lossy()))
  examples = readme_examples()
  expect examples.size >= 2
  with_files(files.map((name, text) => (name, text)), () => {
    for example in examples {
      (arguments, redirect) = example.command.cut_text(" < ")
      input = if redirect is some(name) { files.get(name) else panic("it's in demo/") } else { "" }
      result = run_command(arguments, input: input)
      expect result.exit_code == 0 and result.stderr.is_empty()
      if example.output.strip_suffix("...\n") is some(beginning) {
        expect result.stdout.first_bytes(beginning.size) == beginning
      } else {
        expect result.stdout == example.output
      }
    }
  })
}
