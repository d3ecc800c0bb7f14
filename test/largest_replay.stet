// Gives most of a large total of copies to the last task of the largest table, and has it crash a
// million times. That would never finish if a restart took time for each copy.

import typeahead { Dispatcher, Settings }

const limit = 1_000_000
const other_tasks = (1 << 16) - 1

fn check(is_right: Bool, what: Str) {
  if not is_right { panic("{what}") }
}

fn main() {
  var input = Dispatcher.new(Settings { max_tasks: 1 << 16, max_copies: limit + other_tasks })
  for _ in 0..other_tasks { _ = input.add_task(copy_limit: 1) }
  editor = input.add_task(copy_limit: limit)
  input.request_focus(editor, 0s)
  for at in 0..limit {
    _ = input.press(:key(u16(at % 1024)), 0s)
    _ = input.release(:key(u16(at % 1024)), 0s)
    while input.read(editor, 0s) is not none {}
  }

  check(input.has_gap(editor), "the first half was pushed out")
  for _ in 0..1_000_000 {
    input.restart(editor, 0s)
    check(input.read(editor, 0s)?.event.number == limit, "each replay starts from the oldest")
  }

  first_unsaved = limit + limit / 2
  input.save(editor, first_unsaved - 1, 0s)
  check(not input.has_gap(editor), "the save closes the gap")
  for number in first_unsaved..2 * limit {
    delivery = input.read(editor, 0s) else panic("a copy was lost")
    check(delivery.is_replay and delivery.event.number == number, "it's in order")
    check(delivery.event.control == :key(u16(number / 2 % 1024)), "it's unchanged")
  }

  check(input.read(editor, 0s) is none, "nothing is doubled")
  input.end_task(editor, 0s)
  var next = first_unsaved
  input.salvage(0s, (task, event, is_replay) => {
    check(task == editor and is_replay and event.number == next, "it's salvaged in order")
    next += 1
  })

  check(next == 2 * limit and input.counts().salvaged == 0, "every copy is salvaged, as a copy")
}
