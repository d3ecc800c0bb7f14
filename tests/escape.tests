// A hung task can't trap the user, whatever the size of the pool.

import typeahead { Dispatcher, Intent, Settings, Task }
import ./helpers { key, read_all, tap }

// Taps a key until a press is refused, and returns what was typed.
fn fill(edit input: Dispatcher, intent: Intent, now: Duration) -> Text {
  var typed = ""
  loop {
    _ = input.press(key('a'), now, intent) catch _ { return typed }
    _ = input.release(key('a'), now)
    typed.add("+a-a")
  }
}

// Leaves for a task that reads each event as it comes, and types a letter there.
fn escape_to(edit input: Dispatcher, chat: Task, now: Duration) {
  tap(edit input, 'T', :shortcut(chat), now)
  expect read_all(edit input, chat, now) == "+T"
  input.answer(chat, chat, now)
  expect read_all(edit input, chat, now) == "-T"
  tap(edit input, 'x', :typing, now)
  expect read_all(edit input, chat, now) == "+x-x"
}

test "the user can leave a task that hung with all the input it could take" {
  settings = Settings { pool_size: each(4..=64), reserve_percent: each(1, 5, 49), trace_size: 1 }
  var input = Dispatcher.new(settings)
  (editor, chat) = (input.add_task(), input.add_task())
  typed = fill(edit input, each(Intent.typing, Intent.may_move_focus), 0s)
  _ = input.tick(5s)
  expect typed != "" and input.state(editor) == :hung

  escape_to(edit input, chat, 5s)
  expect read_all(edit input, editor, 5s) == typed
}

test "with no reserve, one task may have the whole pool" {
  size = each(2, 4, 16)
  var input = Dispatcher.new(Settings { pool_size: size, reserve_percent: 0 })
  _ = input.add_task()
  _ = fill(edit input, :typing, 0s)
  expect input.counts().waiting == size
}
