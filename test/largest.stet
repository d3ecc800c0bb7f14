// Fills the largest task table and a large pool, and gets away from the task that hung with it all.

import typeahead { Dispatcher, Settings, Task }

const pool_size = 1_000_000

fn check(is_right: Bool, what: Str) {
  if not is_right { panic("{what}") }
}

fn main() {
  var input = Dispatcher.new(Settings { pool_size, max_tasks: 1 << 16 })
  var tasks = List<Task>()
  for _ in 0..1 << 16 { tasks.push(input.add_task()) }
  (launcher, editor) = (tasks[0], tasks[tasks.size - 1])

  _ = input.press(:switch(0), 0s)
  _ = input.release(:switch(0), 0s, may_move_focus: true)
  var typed = 0
  loop {
    _ = input.press(:key(u16(typed / 2 % 1024)), 0s) catch :backlog_full { break }
    _ = input.release(:key(u16(typed / 2 % 1024)), 0s)
    typed += 2
  }

  check(typed == pool_size * 95 / 100 - 2, "a task may have all but the reserve")
  while input.read(launcher, 0s) is not none {}
  input.answer(launcher, 1, editor, 0s)
  _ = input.tick(5s)
  check(input.counts().held == typed, "all that was typed ahead is held")
  check(input.boosted() is none and input.tick(10s) == 15s, "its first turn has no boost")
  check(input.boosted() == editor and input.counts().held == typed, "its second turn has it")
  _ = input.press(:switch(0), 10s, :shortcut(launcher))
  check(input.focus() == launcher, "the shortcut moves the focus")

  for at in 0..typed {
    event = input.read(editor, 10s)?.event else panic("an event was lost")
    check(event.number == at + 2 and event.control == :key(u16(at / 2 % 1024)), "it's in order")
  }

  check(input.read(editor, 10s) is none, "nothing is doubled")
}
