import typeahead { Settings, Task }
import ../simulation { Machine, Program }
import ./helpers { held_for, key, spell }

fn received(machine: Machine, task: Task) -> Text {
  machine.received(task).map(event => spell(event)).join("")
}

// A launcher needs two seconds to open an editor, while a more urgent task never stops working.
fn launch_under_load(boost: u16) -> (Text, Text) {
  var machine = Machine.new(Settings { boost })
  launcher = machine.start(Program { name: "launcher", answer_time: 2s })
  editor = machine.start(Program { name: "editor" })
  _ = machine.start(Program { name: "backup", priority: 9, is_busy: true })
  machine.link(launcher, key('E'), editor)
  machine.tap(key('E'), 500ms, :may_move_focus)
  machine.tap(key('h'), 500ms)
  machine.tap(key('i'), 500ms)
  machine.run_for(10s)
  (received(machine, editor), held_for(machine.input, launcher))
}

test "the boost gets typed-ahead input past a busy task" {
  // Once the launcher is in the background it starves again, so its release is held for it.
  expect launch_under_load(256) == ("+h-h+i-i", "-E")
}

test "without the boost the launcher starves, and the input is held" {
  expect launch_under_load(0) == ("", "+E-E+h-h+i-i")
}

test "a launcher that needs more than its patience still opens the editor, beside a busy task" {
  (answer_time, opens_at) = each((6s, 11s), (12s, 22s))
  var machine = Machine.new()
  launcher = machine.start(Program { name: "launcher", answer_time })
  editor = machine.start(Program { name: "editor" })
  _ = machine.start(Program { name: "backup", priority: 1, is_busy: true })
  machine.link(launcher, key('E'), editor)
  machine.tap(key('E'), 500ms, :may_move_focus)
  machine.tap(key('h'), 500ms)
  machine.tap(key('i'), 500ms)

  machine.run_for(opens_at - 100ms - machine.now)
  expect machine.input.state(launcher) == :hung and received(machine, editor) == ""
  machine.run_for(200ms)
  expect machine.input.focus() == editor and received(machine, editor) == "+h-h+i-i"
}

test "an editor that needs more than its patience for each event still reads them all" {
  var machine = Machine.new()
  editor = machine.start(Program { name: "editor", event_time: 6s })
  _ = machine.start(Program { name: "backup", priority: 1, is_busy: true })
  machine.tap(key('h'), 500ms)
  machine.tap(key('i'), 500ms)
  machine.run_for(39s)
  expect received(machine, editor) == "+h-h+i-i"
}

type Tenths = Int where 1 <= it <= 150
type Letters = Int where 1 <= it <= 3

test "however slow the tasks are, my text arrives in twice the time that they need" (
  patience: Tenths,
  answer: Tenths,
  event: Tenths,
  letters: Letters,
  priority: u8,
) {
  (answer_time, event_time) = (answer * 100ms, event * 100ms)
  var machine = Machine.new(Settings { patience: patience * 100ms, trace_size: 1 })
  launcher = machine.start(Program { name: "launcher", answer_time })
  editor = machine.start(Program { name: "editor", event_time })
  _ = machine.start(Program { name: "backup", priority, is_busy: true })
  machine.link(launcher, key('E'), editor)
  machine.tap(key('E'), 0s, :may_move_focus)
  for _ in 0..letters { machine.tap(key('a'), 0s) }
  machine.run_for(2 * (answer_time + 2 * letters * event_time))
  expect received(machine, editor) == "+a-a".repeat(letters)
}

test "a spinning task loses its boost, so that the others run again" {
  var machine = Machine.new()
  editor = machine.start(Program { name: "editor" })
  chat = machine.start(Program { name: "chat" })
  machine.freeze(editor)
  machine.tap(key('E'), 1s, :may_move_focus)
  machine.tap(key('T'), 1s, :shortcut(chat))
  machine.tap(key('x'), 1s)
  machine.run_for(2s - 1us)
  expect received(machine, chat) == ""
  machine.run_for(1s)
  expect received(machine, chat) == "+T-T+x-x"

  if each(true, false) { machine.thaw(editor) } else { machine.restart(editor) }
  machine.run_for(1s)
  expect received(machine, editor) == "+E-E" and machine.input.focus() == chat
}

test "tasks of the same priority take turns" {
  var machine = Machine.new(Settings { boost: 0 })
  editor = machine.start(Program { name: "editor", event_time: 100ms })
  _ = machine.start(Program { name: "backup", is_busy: true })
  machine.tap(key('a'), 0s)
  machine.run_for(190ms)
  expect received(machine, editor) == "+a"
  machine.run_for(20ms)
  expect received(machine, editor) == "+a-a"
}

test "an answer that comes after the user has left changes nothing" {
  var machine = Machine.new()
  launcher = machine.start(Program { name: "launcher", answer_time: 8s })
  editor = machine.start(Program { name: "editor" })
  chat = machine.start(Program { name: "chat" })
  machine.link(launcher, key('E'), editor)
  machine.tap(key('E'), 1s, :may_move_focus)
  machine.tap(key('T'), 1s, :shortcut(chat))
  machine.run_for(20s)
  expect machine.input.focus() == chat and received(machine, launcher) == "+E-E"
}

test "a task keeps the focus if the one that it would open has ended" {
  var machine = Machine.new()
  launcher = machine.start(Program { name: "launcher" })
  editor = machine.start(Program { name: "editor", is_busy: true })
  machine.link(launcher, key('E'), editor)
  machine.input.end_task(editor, machine.now)
  machine.tap(key('E'), 1s, :may_move_focus)
  machine.run_for(1s)
  expect machine.input.focus() == launcher and received(machine, launcher) == "+E-E"
}

test "a task that starved in the background is boosted when the user comes back to it" {
  var machine = Machine.new()
  launcher = machine.start(Program { name: "launcher", event_time: 1s })
  editor = machine.start(Program { name: "editor" })
  _ = machine.start(Program { name: "backup", priority: 9, is_busy: true })
  machine.link(launcher, key('E'), editor)
  machine.tap(key('E'), 1s, :may_move_focus)

  // Its release has gone unread for nearly too long, or for much too long.
  machine.run_for(each(4900ms, 1m))
  machine.tap(key('T'), 1s, :shortcut(launcher))
  machine.run_for(10s)
  expect received(machine, launcher) == "+E-E+T-T"
}

test "an editor that freezes after 35 of my 40 letters gets them all back" {
  (copy_limit, letters_back) = each((100, 40), (0, 5))
  var machine = Machine.new()
  editor = machine.start(Program { name: "editor", copy_limit })
  _ = machine.start(Program { name: "backup", priority: 9, is_busy: true })
  for letter in 0..40 {
    if letter == 35 { machine.freeze(editor) }
    machine.tap(:key(u16(letter)), 1s)
    machine.run_for(2s)
  }

  machine.restart(editor)
  expect machine.memory(editor).is_empty()
  machine.run_for(1s)
  expect machine.received(editor).size == 80
  expect machine.memory(editor) == machine.received(editor).last_items(2 * letters_back)
}
