// chat.stet is the example in README.md, which hosts will copy.

import system { FakeStdout }
import ../tests/helpers { key, tap, type_text }

const readme: [u8] = embed "../README.md"
const source: [u8] = embed "chat.stet"

test "README.md shows this program, and what it prints" {
  var stdout = FakeStdout.new()
  with Console = edit stdout { expect main() == 0 }
  code = source.utf8_lossy().replace("import typeahead", "import you/typeahead")
  expect readme.contains("```stet\n{code}```\n```text\n{stdout.out.utf8_lossy()}```\n")
}

// Runs the chat until it has nothing to read, and returns what it printed.
fn printed_by_run(edit input: Dispatcher, task: Task, edit disk: Chat) -> Text {
  var stdout = FakeStdout.new()
  with Console = edit stdout { run(edit input, task, edit disk, 0s) }
  stdout.out.utf8_lossy()
}

test "the shortcut that takes me to the chat isn't in my draft" {
  var input = Dispatcher.new(), disk = Chat {}
  (_, chat) = (input.add_task(), input.add_task(copy_limit: 100))
  _ = input.press(key('A'), 0s)
  tap(edit input, each(u8('2'), enter), :shortcut(chat))
  _ = input.release(key('A'), 0s)
  type_text(edit input, "hi")
  expect printed_by_run(edit input, chat, edit disk) == "draft: hi\n"
  input.restart(chat, 0s)
  expect printed_by_run(edit input, chat, edit disk) == "draft: hi\n"
}

test "nor is a shortcut to the chat when I'm already there" {
  var input = Dispatcher.new(), disk = Chat {}
  chat = input.add_task(copy_limit: 100)
  type_text(edit input, "h")
  tap(edit input, '2', :shortcut(chat))
  type_text(edit input, "2")
  expect printed_by_run(edit input, chat, edit disk) == "draft: h2\n"
}

test "a sentence that's longer than the chat's limit on copies is sent whole after a restart" {
  sentence = "Do not come to the lake at six today, we will meet you there."
  var input = Dispatcher.new(), disk = Chat {}
  chat = input.add_task(copy_limit: 100)
  type_text(edit input, sentence)
  expect printed_by_run(edit input, chat, edit disk) == "draft: {sentence}\n"
  input.restart(chat, 0s)
  tap(edit input, enter, :may_move_focus)
  expect printed_by_run(edit input, chat, edit disk) == "sent: {sentence}\ndraft: \n"
}
