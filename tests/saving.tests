// A task that saves as README.md shows, and that may crash between any two things that it does.

import typeahead { Dispatcher, Task }
import ./helpers { key, tap }

// This is less than a message takes, so the task has to save in the middle of one.
const copy_limit = 6

data Chat { draft: Text = "", messages: List<Text> = [], through: Int = -1 }
data Crash {}

// `steps_left` is how far the present run gets.
data World { disk: Chat = Chat {}, sent: List<Text> = [], steps_left: Int = 0 }

fn World.step(edit self) {
  if @steps_left == 0 { fail Crash {} }
  @steps_left -= 1
}

fn World.write_and_save(edit self, edit input: Dispatcher, task: Task, chat: Chat) {
  @disk = chat
  @step()
  input.save(task, chat.through, 0s)
  @step()
}

fn World.run(edit self, edit input: Dispatcher, task: Task) -> Chat {
  var chat = copy @disk
  @step()
  input.save(task, chat.through, 0s)
  expect not input.has_gap(task)
  while input.read(task, 0s) is some(delivery) {
    event = delivery.event
    chat.through = event.number
    @step()
    is_typed = event.action is :press and not event.is_shortcut
    if is_typed and event.control == key('E') {
      message = replace(edit chat.draft, "")
      chat.messages.push(message)
      @write_and_save(edit input, task, chat)
      @sent.push(message)
      @step()
    } else if is_typed and event.control is :key(code) {
      chat.draft.push_char(Char(u8(code)))
    }

    if chat.through - @disk.through >= copy_limit / 2 { @write_and_save(edit input, task, chat) }
    if delivery.must_answer { input.answer(task, event.number, task, 0s) }
  }

  chat
}

type Steps = Int where 0 <= it <= 20

test "however it crashes, my text isn't lost or doubled, and nothing is sent twice" (
  runs: List<Steps>,
) {
  var input = Dispatcher.new(), world = World {}
  task = input.add_task(copy_limit: copy_limit)
  for letter in "hiEgoodbyeEok".bytes {
    tap(edit input, letter, if letter == 'E' { :may_move_focus } else { :typing })
  }

  for steps in runs {
    world.steps_left = steps
    _ = world.run(edit input, task) catch Crash(_) {}
    input.restart(task, 0s)
  }

  world.steps_left = 100
  chat = world.run(edit input, task)
  expect chat.messages == ["hi", "goodbye"] and chat.draft == "ok"

  // A crash just before a message is sent leaves it on disk, unsent.
  expect world.sent == chat.messages.filter(message => world.sent.has(message))
  if runs.is_empty() { expect world.sent == chat.messages }
}
