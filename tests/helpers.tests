import typeahead { Control, Dispatcher, Event, Intent, Task }

pub fn key(letter: u8) -> Control { :key(letter) }

pub fn tap(edit input: Dispatcher, letter: u8, intent: Intent, now: Duration = 0s) {
  _ = input.press(key(letter), now, intent)
  _ = input.release(key(letter), now)
}

// Presses and releases the key for each letter.
pub fn type_text(edit input: Dispatcher, text: Str, now: Duration = 0s) {
  for letter in text.bytes { tap(edit input, letter, :typing, now) }
}

// Writes a press as "+a" and a release as "-a". A switch is written as its number.
pub fn spell(event: Event) -> Text {
  sign = if event.action is :press { "+" } else { "-" }
  match event.control {
    :key(code) => "{sign}{Char(u8(code))}"
    :switch(number) => "{sign}{number}"
  }
}

// Writes a replay in parentheses.
fn spell_marked(event: Event, is_replay: Bool) -> Text {
  if is_replay { "({spell(event)})" } else { spell(event) }
}

pub fn read_one(edit input: Dispatcher, task: Task, now: Duration = 0s) -> Text {
  delivery = input.read(task, now) else return ""
  spell_marked(delivery.event, delivery.is_replay)
}

// Reads all that's ready for a task.
pub fn read_all(edit input: Dispatcher, task: Task, now: Duration = 0s) -> Text {
  var text = ""
  while input.read(task, now) is some(delivery) {
    text.add(spell_marked(delivery.event, delivery.is_replay))
  }

  text
}

pub fn held_for(input: Dispatcher, task: Task) -> Text {
  var text = ""
  input.each_held(task, event => text.add(spell(event)))
  text
}

// The numbers of a task's copies.
pub fn copies_of(input: Dispatcher, task: Task) -> List<Int> {
  var numbers = List<Int>()
  input.each_copy(task, event => numbers.push(event.number))
  numbers
}

// Salvages everything, and expects that it was all held for this task.
pub fn salvage_all(edit input: Dispatcher, task: Task, now: Duration = 0s) -> Text {
  var text = ""
  input.salvage(now, (owner, event, is_replay) => {
    expect owner == task
    text.add(spell_marked(event, is_replay))
  })

  text
}

// Clears a task, and returns the numbers of the events that were handed over.
pub fn clear(edit input: Dispatcher, task: Task, now: Duration) -> List<Int> {
  var numbers = List<Int>()
  input.clear_held(task, now, event => numbers.push(event.number))
  numbers
}
