// README.md's examples run as shown.
import server/scenarios { run_command, write_file }
import ../main { with_tool }

const readme: [u8] = embed "../../README.md"
const samples = embed "../../samples/"

// Each run of indented lines, without its indent.
fn examples() -> List<List<Text>> {
  text = readme.utf8() else panic("README.md is in UTF-8")
  text.split_text("\n\n")
    .filter(paragraph => paragraph.starts_with("    "))
    .map(paragraph => paragraph.lines().map(line => copy line.trim_prefix("    ")))
}

test "each command in README.md prints the lines below it, and each file is a sample"
    with scenarios {
  with_tool(() => {
    for (name, bytes) in samples { write_file("samples/{name}", bytes) }

    expect examples().size > 0
    for example in examples() {
      if example[0].strip_prefix("$ tmp/main ") is some(command) {
        outcome = run_command(command)
        expect (command, outcome.exit_code) == (command, 0)
        expect outcome.stdout.lines().filter(line => example.any(shown => shown == line)).join("\n")
          == example[1..].join("\n")
      } else {
        file = example.join("\n") + "\n"
        expect samples.any(((_, bytes)) => bytes == file.bytes)
      }
    }
  })
}
