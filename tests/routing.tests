import typeahead { Control, Counts, Dispatcher, Event, Settings }
import ./helpers { key, read_all, type_text }

test "the focused task reads each event once, in order" {
  var input = Dispatcher.new()
  editor = input.add_task()
  other = input.add_task()
  type_text(edit input, "hi")
  expect input.focus() == editor
  expect read_all(edit input, other) == ""
  expect read_all(edit input, editor) == "+h-h+i-i"
  expect input.counts() == Counts { accepted: 4, delivered: 4, salvaged: 0, waiting: 0, held: 0 }
}

test "an event keeps its time, and an earlier time doesn't jump the queue" {
  var input = Dispatcher.new()
  editor = input.add_task()
  expect input.press(:switch(255), 9s) == 0
  expect input.press(:key(1023), 8s) == 1
  expect input.read(editor, 0s)?.event
    == Event { number: 0, time: 9s, control: :switch(255), action: :press }
  expect input.read(editor, 0s)?.event
    == Event { number: 1, time: 8s, control: :key(1023), action: :press }
}

test "a key and a switch with the same number are different controls" {
  var input = Dispatcher.new()
  _ = input.add_task()
  _ = input.press(:key(1), 0s)
  expect input.release(:switch(1), 0s) fails :not_down
  expect input.press(:key(1), 0s) fails :already_down
  expect input.press(:switch(1), 0s) == 1
}

test "every key and switch has its own state and its own receiver" {
  var controls = List<Control>()
  for code in 0..1024 { controls.push(:key(u16(code))) }
  for number in 0..256 { controls.push(:switch(u8(number))) }

  // All of them go down at once, and each in a task of its own.
  var input = Dispatcher.new(Settings { max_tasks: controls.size })
  tasks = controls.map(_ => input.add_task())
  for at, control in controls {
    expect not input.is_down(control)
    _ = input.press(control, 0s, :shortcut(tasks[at]))
    expect input.read(tasks[at], 0s)?.event.control == control
    input.answer(tasks[at], at, tasks[at], 0s)
  }

  for at, control in controls {
    number = input.release(control, 0s)
    expect input.read(tasks[at], 0s)?.event == Event { number, time: 0s, control, action: :release }
  }
}

test "a full pool refuses a press, and still takes every release" {
  var input = Dispatcher.new(Settings { pool_size: 5, reserve_percent: 0 })
  editor = input.add_task()
  _ = input.press(key('a'), 0s)
  _ = input.press(key('b'), 0s)
  expect input.press(key('c'), 0s) fails :pool_full
  expect input.release(key('c'), 0s) fails :not_down
  _ = input.release(key('b'), 0s)
  _ = input.release(key('a'), 0s)
  expect read_all(edit input, editor) == "+a+b-b-a"
  expect input.press(key('c'), 0s) == 4
}

test "input is refused until there's a task to take it" {
  var input = Dispatcher.new()
  expect input.focus() is none
  expect input.press(key('a'), 0s) fails :no_such_task
}

test "the task table has a fixed size" {
  var input = Dispatcher.new(Settings { max_tasks: 1 })
  _ = input.add_task()
  expect input.add_task() fails :too_many_tasks
}
