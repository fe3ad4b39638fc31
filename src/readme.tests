// Keeps the example in README.md the same as the files in example/, and as what the command does.
import server/scenarios { read_file, run_command }
import ./main { with_files }

const readme: Str = embed "../README.md"
const list: Str = embed "../example/species.csv"
const tree: Str = embed "../example/apes.nwk"

// Whether README.md has an indented block with just this text.
fn is_shown(text: Str) -> Bool {
  readme.contains("\n\n{text.lines().map(line => "    {line}\n").join("")}\n")
}

test "the example runs as shown" with scenarios {
  arguments = "example/species.csv /tmp/apes.nwk"
  expect is_shown(list) and is_shown(tree) and readme.contains("retip {arguments}\n")
  with_files([("example/species.csv", list), ("/tmp/apes.nwk", tree)], () => {
    result = run_command(arguments)
    expect result.exit_code == 0 and is_shown(result.stdout)
    expect read_file("/tmp/apes.nwk") is some(saved) and is_shown(saved)
  })
}
