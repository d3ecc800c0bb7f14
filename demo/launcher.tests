// launcher.stet is the first example in README.md.

import system { FakeStdout }
import ./readme { is_shown }

const source: [u8] = embed "launcher.stet"

test "README.md shows the launcher, and what it prints" {
  var stdout = FakeStdout.new()
  with Console = edit stdout { expect main() == 0 }
  expect is_shown(source, stdout.out)
}
