// Times the dispatcher, with its trace on, and checks that every event came out in order.

import typeahead { Dispatcher, Settings, Task }

fn type_keys(edit input: Dispatcher, count: Int) {
  for n in 0..count {
    _ = input.press(:key(u16(n % 100)), 0s)
    _ = input.release(:key(u16(n % 100)), 0s)
  }
}

fn read_all(edit input: Dispatcher, task: Task) {
  var last = -1
  while input.read(task, 0s) is some(delivery) {
    if delivery.event.number <= last { panic("an event came out of order") }
    last = delivery.event.number
  }
}

// In each round, `burst` keys are typed and read. With `is_ahead`, they wait for a change of focus.
fn measure(
  label: Str,
  settings: Settings,
  rounds: Int,
  burst: Int,
  is_ahead: Bool,
  copy_limit: Size = 0,
) {
  var input = Dispatcher.new(settings)
  var (front, back) = (input.add_task(0, copy_limit), input.add_task(0, copy_limit))
  start = Clock.monotonic()
  for _ in 0..rounds {
    var question: Size? = none
    if is_ahead {
      question = input.press(:switch(0), 0s, :may_move_focus)
      _ = input.release(:switch(0), 0s)
    }

    type_keys(edit input, burst)
    read_all(edit input, front)
    if question is some(number) {
      input.answer(front, number, back, 0s)
      read_all(edit input, front)
      read_all(edit input, back)
      (front, back) = (back, front)
    }

    _ = input.tick(0s)
  }

  elapsed = Clock.monotonic() - start
  counts = input.counts()
  if counts.delivered != counts.accepted { panic("an event wasn't delivered") }
  each = elapsed.float_seconds() * 1e9 / F64(counts.accepted)
  Console.print(
    "{label.pad_end(36)}{counts.accepted.with_commas()} events, {each.to_fixed(1)} ns each"
  )
}

fn main() {
  measure("read as it's typed", Settings {}, 10_000_000, 1, false)
  measure("the same, with 2,000 copies", Settings {}, 10_000_000, 1, false, copy_limit: 2000)
  measure("typed ahead, 100 keys at a time", Settings {}, 100_000, 99, true)
  measure(
    "typed ahead, 10 million at once",
    Settings { pool_size: 20_000_000, reserve_percent: 0 },
    1,
    9_999_999,
    true,
  )
}
