// chat.stet is the second example in README.md, which hosts will copy.

import system { FakeStdout }
import typeahead { Settings }
import ../tests/helpers { key, tap, type_text }
import ./readme { is_shown }

const source: [u8] = embed "chat.stet"
const crash_test: [u8] = embed "../tests/saving.tests"

test "README.md shows the chat, and what it prints" {
  var stdout = FakeStdout.new()
  with Console = edit stdout { expect main() == 0 }
  expect is_shown(source, stdout.out)
}

test "tests/saving.tests crashes this very chat" {
  start = source.find_bytes("data Chat") else panic("chat.stet declares Chat")
  end = source.find_bytes("fn main") else panic("chat.stet has a main")
  text = crash_test.utf8_lossy()
  without_crashes = text.lines().filter(line => line.trim() != "Life.step()").join("\n")
  expect without_crashes.contains(source[start..end].utf8_lossy())
}

// Runs the chat until it has nothing to read, and returns what it printed.
fn printed_by_run(edit input: Dispatcher, task: Task, edit disk: Chat) -> Text {
  var stdout = FakeStdout.new()
  with Console = edit stdout { run(edit input, task, edit disk, 0s) }
  stdout.out.utf8_lossy()
}

test "the shortcut that takes me to the chat isn't in my draft" {
  var input = Dispatcher.new(), disk = Chat {}
  (_, chat) = (input.add_task(), input.add_task(copy_limit: 100))
  _ = input.press(key('A'), 0s)
  tap(edit input, each(u8('2'), enter), :shortcut(chat))
  _ = input.release(key('A'), 0s)
  type_text(edit input, "hi")
  expect printed_by_run(edit input, chat, edit disk) == "draft: hi\n"
  input.restart(chat, 0s)
  expect printed_by_run(edit input, chat, edit disk) == "draft: hi\n"
}

test "a shortcut to the chat isn't in my draft when I'm already there" {
  var input = Dispatcher.new(), disk = Chat {}
  chat = input.add_task(copy_limit: 100)
  type_text(edit input, "h")
  tap(edit input, '2', :shortcut(chat))
  type_text(edit input, "2")
  expect printed_by_run(edit input, chat, edit disk) == "draft: h2\n"
}

test "a sentence that's longer than the chat's limit on copies is sent whole after a restart" {
  sentence = "Do not come to the lake at six today, we will meet you there."
  var input = Dispatcher.new(), disk = Chat {}
  chat = input.add_task(copy_limit: 100)
  type_text(edit input, sentence)
  expect printed_by_run(edit input, chat, edit disk) == "draft: {sentence}\n"
  input.restart(chat, 0s)
  tap(edit input, enter, :may_move_focus)
  expect printed_by_run(edit input, chat, edit disk) == "sent: {sentence}\ndraft: \n"
}

// What I type during one run of the chat.
data Stretch { letters: Letters, ends_with_enter: Bool }
type Letters = Int where 0 <= it <= 130
type Limit = Int where 0 <= it <= 100

// Restarts the chat after each stretch, and checks what it prints until it gives a warning. Returns
// whether it gave one.
fn is_warned(limit: Limit, stretches: [Stretch]) -> Bool {
  var input = Dispatcher.new(Settings { trace_size: 1 }), disk = Chat {}, draft = ""
  chat = input.add_task(copy_limit: limit)
  for stretch in stretches {
    for _ in 0..stretch.letters {
      letter = 'a' + u8(draft.size % 26)
      tap(edit input, letter, :typing)
      draft.push_char(Char(letter))
    }

    var expected = ""
    if stretch.ends_with_enter {
      tap(edit input, enter, :may_move_focus)
      expected = "sent: {replace(edit draft, "")}\n"
    }

    printed = printed_by_run(edit input, chat, edit disk)
    if printed.starts_with("warning: ") { return true }
    expect printed == "{expected}draft: {draft}\n"
    input.restart(chat, 0s)
  }

  false
}

test "the chat loses nothing, however much I type between restarts" (stretches: List<Stretch>) {
  expect not is_warned(copy_limit, stretches)
}

test "with too few copies, the chat warns me before it shows or sends anything wrong" (
  limit: Limit,
  stretches: List<Stretch>,
) {
  _ = is_warned(limit, stretches)
}
