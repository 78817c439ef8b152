// The example that README.md begins with.
import server/scenarios
import ../main { run_on }

with scenarios

const readme: [u8] = embed "../../README.md"
const small: [u8] = embed "../../examples/small.keys"

fn is_shown(text: Str) -> Bool {
  block = text.lines().map(line => if line.is_empty() { "" } else { "    {line}" }).join("\n")
  readme.contains("\n\n{block}\n\n")
}

test "the first example runs as shown, and its advice gives an all-clear" {
  source = small.utf8_lossy()
  expect is_shown(source) and is_shown(run_on(source).stdout)
  expect run_on(source.replace("Star: s", "Star: j")).exit_code == 0
}
