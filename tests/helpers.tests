import typeahead { Control, Dispatcher, Event, Intent, Task, TraceRecord }

pub fn key(letter: u8) -> Control { :key(letter) }

pub fn tap(edit input: Dispatcher, letter: u8, intent: Intent, now: Duration = 0s) {
  _ = input.press(key(letter), now, intent)
  _ = input.release(key(letter), now)
}

// Presses and releases the key for each letter.
pub fn type_text(edit input: Dispatcher, text: Str, now: Duration = 0s) {
  for letter in text.bytes { tap(edit input, letter, :typing, now) }
}

// Writes a press as "+a" and a release as "-a". A switch is written as its number.
pub fn spell(event: Event) -> Text {
  sign = if event.action is :press { "+" } else { "-" }
  match event.control {
    :key(code) => "{sign}{Char(u8(code))}"
    :switch(number) => "{sign}{number}"
  }
}

// Writes a replay in parentheses.
fn spell_marked(event: Event, is_replay: Bool) -> Text {
  if is_replay { "({spell(event)})" } else { spell(event) }
}

pub fn read_one(edit input: Dispatcher, task: Task, now: Duration = 0s) -> Text {
  delivery = input.read(task, now) else return ""
  spell_marked(delivery.event, delivery.is_replay)
}

// Reads all that's ready for a task.
pub fn read_all(edit input: Dispatcher, task: Task, now: Duration = 0s) -> Text {
  var text = ""
  while input.read(task, now) is some(delivery) {
    text.add(spell_marked(delivery.event, delivery.is_replay))
  }

  text
}

// Taps a shortcut to a task, which reads the press, keeps the focus and reads the release.
pub fn switch_to(edit input: Dispatcher, task: Task, now: Duration = 0s) {
  number = input.press(key('T'), now, :shortcut(task))
  _ = input.release(key('T'), now)
  expect read_all(edit input, task, now) == "+T"
  input.answer(task, number, task, now)
  expect read_all(edit input, task, now) == "-T"
}

// Has a task read its next event, if it has one. `handle` gets the event, and returns the task to
// name if an answer is due.
pub fn run_once(
  edit input: Dispatcher,
  task: Task,
  now: Duration,
  handle: fn(Task, Event) -> Task,
) {
  delivery = input.read(task, now) else return
  next = handle(task, delivery.event)
  if delivery.must_answer { input.answer(task, delivery.event.number, next, now) }
}

// Runs these tasks until none of them has input.
pub fn catch_up(
  edit input: Dispatcher,
  tasks: [Task],
  now: Duration,
  handle: fn(Task, Event) -> Task,
) {
  while tasks.first_where(task => input.has_input(task)) is some(task) {
    run_once(edit input, task, now, handle)
  }
}

pub fn held_for(input: Dispatcher, task: Task) -> Text {
  var text = ""
  input.each_held(task, event => text.add(spell(event)))
  text
}

// The numbers of a task's copies.
pub fn copies_of(input: Dispatcher, task: Task) -> List<Int> {
  var numbers = List<Int>()
  input.each_copy(task, event => numbers.push(event.number))
  numbers
}

// What a host's `keep` may fail with.
pub data DiskFull {}

// Salvages everything, and expects that it was all held for this task.
pub fn salvage_all(edit input: Dispatcher, task: Task, now: Duration = 0s) -> Text {
  var text = ""
  input.salvage(now, (owner, event, is_replay) => {
    expect owner == task
    text.add(spell_marked(event, is_replay))
  })

  text
}

// Clears a task, and returns the numbers of the events that were handed over.
pub fn clear(edit input: Dispatcher, task: Task, now: Duration) -> List<Int> {
  var numbers = List<Int>()
  input.clear_held(task, now, event => numbers.push(event.number))
  numbers
}

pub fn take_trace(edit input: Dispatcher) -> List<TraceRecord> {
  var records = List<TraceRecord>()
  while input.next_trace() is some(record) { records.push(record) }
  records
}

// An editor that has the focus, and has read this text.
pub fn editor_after(text: Str, copy_limit: Size = 100) -> (Dispatcher, Task) {
  var input = Dispatcher.new()
  editor = input.add_task(copy_limit: copy_limit)
  type_text(edit input, text)
  _ = read_all(edit input, editor)
  (input, editor)
}
