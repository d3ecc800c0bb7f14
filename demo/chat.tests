// chat.stet is the example in README.md, which hosts will copy.

import system { FakeStdout }

const readme: [u8] = embed "../README.md"
const source: [u8] = embed "chat.stet"

test "README.md shows this program, and what it prints" {
  var stdout = FakeStdout.new()
  with Console = edit stdout { expect main() == 0 }
  code = source.utf8_lossy().replace("import typeahead", "import you/typeahead")
  expect readme.contains("```stet\n{code}```\n```text\n{stdout.out.utf8_lossy()}```\n")
}
