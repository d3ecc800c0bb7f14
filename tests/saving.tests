// The chat of demo/chat.stet, with a line `Life.step()` wherever it may crash. demo/chat.tests
// checks that the code here is the same in every other line, so change the two together.

import system { FakeStdout }
import typeahead { Dispatcher, Task }
import ./helpers { tap }

const enter = 28

// This is less than a message takes, so the task has to save in the middle of one.
const copy_limit = 6

data Chat { draft: Text = "", messages: List<Text> = [], through: Int = -1 }

// `disk` stands for the chat's file.
fn write_and_save(edit input: Dispatcher, task: Task, chat: Chat, edit disk: Chat, now: Duration) {
  disk = copy chat
  Life.step()
  input.save(task, chat.through, now)
  Life.step()
}

// One run of a chat program.
fn run(edit input: Dispatcher, task: Task, edit disk: Chat, now: Duration) {
  var chat = copy disk
  Life.step()

  // The last run may have crashed after it wrote and before it said so. This skips what's on disk.
  input.save(task, chat.through, now)

  // Look before reading, since a later save would close the gap.
  if input.has_gap(task) {
    Console.print("warning: some of what you typed was lost in a crash")
  }

  while input.read(task, now) is some(delivery) {
    event = delivery.event
    chat.through = event.number
    Life.step()
    is_typed = event.action is :press and not event.is_shortcut
    if is_typed and event.control == :key(enter) {
      message = replace(edit chat.draft, "")
      chat.messages.push(message)

      // Write, save and only then send, or a replay of Enter could send it again.
      write_and_save(edit input, task, chat, edit disk, now)
      Console.print("sent: {message}")
      Life.step()
    } else if is_typed and event.control is :key(code) and code < 128 {
      chat.draft.push_char(Char(u8(code)))
    }

    // Save well before a copy is pushed out. Each event that's unsaved adds at least 1 to this.
    if chat.through - disk.through >= copy_limit / 2 {
      write_and_save(edit input, task, chat, edit disk, now)
    }

    if delivery.must_answer { input.answer(task, event.number, task, now) }
  }

  Console.print("draft: {chat.draft}")
}

data Crash {}

port Life {
  step() fails Crash
}

// How far one run gets.
type Lifespan { steps_left: Int }

Lifespan is Life {
  fn step(edit self) fails Crash {
    if @steps_left == 0 { fail Crash {} }
    @steps_left -= 1
  }
}

type Steps = Int where 0 <= it <= 20

test "however the chat crashes, my text isn't lost or doubled, and nothing is sent twice" (
  runs: List<Steps>,
) {
  var input = Dispatcher.new(), disk = Chat {}, stdout = FakeStdout.new()
  task = input.add_task(copy_limit: copy_limit)
  for letter in "hiEgoodbyeEok".bytes {
    if letter == 'E' {
      tap(edit input, enter, :may_move_focus)
    } else {
      tap(edit input, letter, :typing)
    }
  }

  with Console = edit stdout {
    for steps_left in runs {
      with Life = Lifespan { steps_left } {
        run(edit input, task, edit disk, 0s) catch Crash(_) {}
      }

      input.restart(task, 0s)
    }

    with Life = Lifespan { steps_left: 100 } { run(edit input, task, edit disk, 0s) }
  }

  printed = stdout.out.utf8_lossy()
  expect disk.messages == ["hi", "goodbye"] and printed.ends_with("draft: ok\n")
  expect not printed.contains("warning")

  // A crash just before a message is sent leaves it on disk, unsent.
  sent = printed.lines().filter_map(line => line.strip_prefix("sent: ").map(text => "{text}"))
  expect sent == disk.messages.filter(message => sent.has(message))
  if runs.is_empty() { expect sent == disk.messages }
}
