import typeahead { Control, Dispatcher, Event, Intent, Task }

pub fn key(letter: u8) -> Control { :key(letter) }

pub fn tap(edit input: Dispatcher, letter: u8, intent: Intent, now: Duration = 0s) {
  _ = input.press(key(letter), now, intent)
  _ = input.release(key(letter), now)
}

// Presses and releases the key for each letter.
pub fn type_text(edit input: Dispatcher, text: Str, now: Duration = 0s) {
  for letter in text.bytes { tap(edit input, letter, :typing, now) }
}

// Writes a press as "+a" and a release as "-a". A switch is written as its number.
pub fn spell(event: Event) -> Text {
  sign = if event.action is :press { "+" } else { "-" }
  match event.control {
    :key(code) => "{sign}{Char(u8(code))}"
    :switch(number) => "{sign}{number}"
  }
}

// Reads all that's ready for a task.
pub fn read_all(edit input: Dispatcher, task: Task, now: Duration = 0s) -> Text {
  var text = ""
  while input.read(task, now) is some(delivery) { text.add(spell(delivery.event)) }
  text
}

pub fn held_for(input: Dispatcher, task: Task) -> Text {
  var text = ""
  input.each_held(task, event => text.add(spell(event)))
  text
}

// Salvages everything, and expects that it was all held for this task.
pub fn salvage_all(edit input: Dispatcher, task: Task, now: Duration = 0s) -> Text {
  var text = ""
  input.salvage(now, (owner, event) => {
    expect owner == task
    text.add(spell(event))
  })

  text
}
