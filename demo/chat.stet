import typeahead { Dispatcher, Task }

const enter = 28
const copy_limit = 100

data Chat { draft: Text = "", messages: List<Text> = [], through: Int = -1 }

// `disk` stands for the chat's file.
fn write_and_save(edit input: Dispatcher, task: Task, chat: Chat, edit disk: Chat, now: Duration) {
  disk = copy chat
  input.save(task, chat.through, now)
}

// One run of a chat program.
fn run(edit input: Dispatcher, task: Task, edit disk: Chat, now: Duration) {
  var chat = copy disk

  // The last run may have crashed after it wrote and before it said so. This skips what's on disk.
  input.save(task, chat.through, now)

  // Look before reading, since a later save would close the gap.
  if input.has_gap(task) {
    Console.print("warning: some of what you typed was lost in a crash")
  }

  while input.read(task, now) is some(delivery) {
    event = delivery.event
    chat.through = event.number
    is_typed = event.action is :press and not event.is_shortcut
    if is_typed and event.control == :key(enter) {
      message = replace(edit chat.draft, "")
      chat.messages.push(message)

      // Write, save and only then send, or a replay of Enter could send it again.
      write_and_save(edit input, task, chat, edit disk, now)
      Console.print("sent: {message}")
    } else if is_typed and event.control is :key(code) and code < 128 {
      chat.draft.push_char(Char(u8(code)))
    }

    // Save well before a copy is pushed out. Each event that's unsaved adds at least 1 to this.
    if chat.through - disk.through >= copy_limit / 2 {
      write_and_save(edit input, task, chat, edit disk, now)
    }

    if delivery.must_answer { input.answer(task, event.number, task, now) }
  }

  Console.print("draft: {chat.draft}")
}

fn main() {
  var input = Dispatcher.new(), disk = Chat {}
  task = input.add_task(copy_limit: copy_limit)
  for code in [u8('h'), 'i', enter, 'o', 'k'] {
    _ = input.press(:key(code), 0s)
    _ = input.release(:key(code), 0s)
  }

  run(edit input, task, edit disk, 1s)
  input.restart(task, 2s)  // It crashed, with "ok" only in its memory.
  run(edit input, task, edit disk, 2s)
}
