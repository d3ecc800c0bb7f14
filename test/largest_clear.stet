// Clears a large backlog from the last task of the largest table, which froze with every key and
// switch down. They're all down again when it's cleared.

import typeahead { Action, Control, Dispatcher, Settings }

const pool_size = 2_000_000

fn check(is_right: Bool, what: Str) {
  if not is_right { panic("{what}") }
}

fn main() {
  var input = Dispatcher.new(Settings { pool_size, reserve_percent: 0, max_tasks: 1 << 16 })
  for _ in 1..1 << 16 { _ = input.add_task() }
  editor = input.add_task()
  input.request_focus(editor, 0s)
  controls = List.filled_by(1024, code => Control.key(u16(code)))
    + List.filled_by(256, number => Control.switch(u8(number)))
  for control in controls { _ = input.press(control, 0s) }
  while input.read(editor, 0s) is not none {}

  for control in controls { _ = input.release(control, 0s) }
  for at in 0..(pool_size - 3 * controls.size) / 2 {
    _ = input.press(controls[at % controls.size], 0s)
    _ = input.release(controls[at % controls.size], 0s)
  }

  for control in controls { _ = input.press(control, 0s) }
  _ = input.tick(5s)
  check(input.counts().held == pool_size - controls.size, "the whole pool is held or promised")
  var next = 2 * controls.size
  input.clear_held(editor, 5s, event => {
    check(event.number == next, "it's handed over in order")
    next += 1
  })

  check(next == input.counts().accepted - controls.size, "every whole keystroke is handed over")
  for action in [Action.release, Action.press] {
    for control in controls {
      event = input.read(editor, 5s)?.event else panic("half of a keystroke was taken")
      check(event.control == control and event.action == action, "the rest stays in order")
    }
  }

  check(input.read(editor, 5s) is none, "nothing that was cleared is read")
}
