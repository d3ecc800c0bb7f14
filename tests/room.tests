// There's room for a shortcut away from a hung task, whatever the size of the pool.

import typeahead { Dispatcher, Intent, Settings, Task }
import ./helpers { held_for, key, read_all, switch_to, tap, type_text }

// Taps a key until a press is refused, and returns what was typed.
fn fill(edit input: Dispatcher, intent: Intent, now: Duration) -> Text {
  var typed = ""
  loop {
    _ = input.press(key('a'), now, intent) catch _ { return typed }
    _ = input.release(key('a'), now)
    typed.add("+a-a")
  }
}

// Switches to a task, and checks that the user can work there.
fn work_in(edit input: Dispatcher, task: Task, now: Duration) {
  switch_to(edit input, task, now)
  type_text(edit input, "x", now)
  expect read_all(edit input, task, now) == "+x-x"
}

test "the user can leave a task that hung with all the input it could take" {
  settings = Settings { pool_size: each(4..=64), reserve_percent: each(1, 5, 49), trace_size: 1 }
  var input = Dispatcher.new(settings)
  (editor, chat) = (input.add_task(), input.add_task())
  typed = fill(edit input, each(Intent.typing, Intent.may_move_focus), 0s)
  _ = input.tick(5s)
  expect typed != "" and input.state(editor) == :hung

  work_in(edit input, chat, 5s)
  expect read_all(edit input, editor, 5s) == typed
}

// Has a task read a switch that acts when it's let go. It then owes an answer, and has nothing in
// the pool. This returns the number that it has to answer for.
fn ask(edit input: Dispatcher, task: Task, now: Duration) -> Size {
  _ = input.press(:switch(1), now)
  question = input.release(:switch(1), now, may_move_focus: true)
  expect read_all(edit input, task, now) == "+1-1"
  question
}

test "what's typed ahead can't give the reserve to a task that then hangs" {
  var input = Dispatcher.new(Settings { pool_size: each(16, 4096) })
  (editor, chat) = (input.add_task(), input.add_task())
  _ = fill(edit input, :typing, 0s)
  _ = input.tick(5s)
  work_in(edit input, chat, 5s)

  // The user types on, and the answer sends it all back to the editor.
  question = ask(edit input, chat, 5s)
  _ = fill(edit input, :typing, 5s)
  input.answer(chat, question, editor, 5s)
  _ = input.tick(10s)
  work_in(edit input, chat, 10s)
}

test "what's typed ahead leaves room for a shortcut while Shift stays down" {
  var input = Dispatcher.new(Settings { pool_size: 40 })
  (editor, chat) = (input.add_task(), input.add_task())
  type_text(edit input, "a")
  switch_to(edit input, chat)
  _ = input.press(key('S'), 0s)
  tap(edit input, 'E', :may_move_focus)
  expect read_all(edit input, chat) == "+S+E"
  type_text(edit input, "a".repeat(17))
  expect input.press(key('a'), 0s) fails :backlog_full

  input.answer(chat, 5, editor, 0s)
  expect read_all(edit input, chat) == "-E"
  _ = input.tick(5s)
  expect input.press(key('T'), 5s, :shortcut(chat)) == 41
  expect input.focus() == chat and held_for(input, editor) == "+a-a".repeat(18)
}

type RoomyPool = Int where 32 <= it <= 80
type Few = Int where 0 <= it <= 3

fn hold_down(edit input: Dispatcher, keys: Str) {
  for letter in keys.bytes { _ = input.press(key(letter), 0s) }
}

test "there's room for a shortcut whichever keys stay down, and whichever task has them" (
  pool_size: RoomyPool,
  letters: Few,
  down_in_editor: Few,
  down_in_chat: Few,
  down_ahead: Few,
) {
  var input = Dispatcher.new(Settings { pool_size })
  (editor, chat) = (input.add_task(), input.add_task())
  type_text(edit input, "a".repeat(letters))
  hold_down(edit input, "123"[..down_in_editor])
  work_in(edit input, chat, 0s)
  hold_down(edit input, "456"[..down_in_chat])
  _ = read_all(edit input, chat)
  question = ask(edit input, chat, 0s)
  hold_down(edit input, "789"[..down_ahead])
  _ = fill(edit input, :typing, 0s)
  input.answer(chat, question, editor, 0s)
  _ = input.tick(5s)
  work_in(edit input, chat, 5s)
}

test "if the key that moved the focus took the last room, letting go of it is the way out" {
  var input = Dispatcher.new(Settings { pool_size: 40 })
  (editor, chat) = (input.add_task(), input.add_task())
  _ = fill(edit input, :typing, 0s)
  question = input.press(:switch(0), 0s, :shortcut(chat))
  expect read_all(edit input, chat) == "+0"
  input.answer(chat, question, editor, 0s)
  _ = input.tick(5s)
  expect input.press(key('T'), 5s, :shortcut(chat)) fails :pool_full
  _ = input.release(:switch(0), 5s)
  expect read_all(edit input, chat, 5s) == "-0"
  work_in(edit input, chat, 5s)
}

test "shortcuts that wait can't give the reserve to a task that then hangs" {
  var input = Dispatcher.new(Settings { pool_size: each(16, 4096) })
  (chat, editor) = (input.add_task(), input.add_task())
  question = ask(edit input, chat, 0s)
  expect fill(edit input, :shortcut(editor), 0s) != ""
  input.answer(chat, question, chat, 0s)
  _ = input.tick(5s)
  work_in(edit input, chat, 5s)
}

test "a shortcut that finds no room frees the releases that are stuck behind a hung task" {
  var input = Dispatcher.new(Settings { pool_size: 8 })
  (editor, chat) = (input.add_task(), input.add_task())
  tap(edit input, 'a', :typing)
  _ = input.press(key('T'), 0s, :shortcut(chat))
  expect read_all(edit input, chat) == "+T"
  tap(edit input, 'E', :may_move_focus)
  _ = input.release(key('T'), 0s)
  tap(edit input, 'b', :typing)
  input.answer(chat, 2, editor, 0s)
  _ = input.tick(5s)
  expect held_for(input, editor) == "+a-a+E-E-T+b-b"

  expect input.press(key('T'), 5s, :shortcut(chat)) fails :pool_full
  expect read_all(edit input, chat, 5s) == "-T"
  work_in(edit input, chat, 5s)
  expect read_all(edit input, editor, 5s) == "+a-a+E-E+b-b"
}

test "with no reserve, one task may have the whole pool" {
  size = each(2, 4, 16)
  var input = Dispatcher.new(Settings { pool_size: size, reserve_percent: 0 })
  _ = input.add_task()
  _ = fill(edit input, :typing, 0s)
  expect input.counts().waiting == size
}

test "what's typed ahead can take all but two slots of the reserve" {
  var input = Dispatcher.new(Settings { pool_size: 40, reserve_percent: 25 })
  (editor, chat) = (input.add_task(), input.add_task())
  type_text(edit input, "a".repeat(10))
  switch_to(edit input, chat)
  tap(edit input, 'E', :may_move_focus)
  expect read_all(edit input, chat) == "+E"
  type_text(edit input, "a".repeat(9))
  expect input.press(key('a'), 0s) fails :pool_full

  input.answer(chat, 22, editor, 0s)
  expect read_all(edit input, chat) == "-E"
  _ = input.tick(5s)
  expect held_for(input, editor) == "+a-a".repeat(19)
  expect input.press(key('T'), 5s, :shortcut(chat)) == 42
  expect input.focus() == chat
}

test "a restart alone doesn't free a pool that two tasks have filled" {
  var input = Dispatcher.new(Settings { pool_size: 40 })
  (editor, chat, third) = (input.add_task(), input.add_task(), input.add_task())
  type_text(edit input, "a".repeat(19))
  tap(edit input, 'T', :shortcut(chat))
  _ = input.tick(5s)
  expect input.press(key('T'), 5s, :shortcut(third)) fails :pool_full
  input.restart(editor, 5s)
  expect input.press(key('T'), 5s, :shortcut(third)) fails :pool_full
  for number in [0, 1] { expect input.read(editor, 5s)?.event.number == number }
  expect input.press(key('T'), 5s, :shortcut(third)) == 40
  expect input.focus() == third
}

test "Alt+Tab leaves a task with a full backlog, though its Alt is refused" {
  var input = Dispatcher.new(Settings { pool_size: 40 })
  (_, chat) = (input.add_task(), input.add_task())
  type_text(edit input, "a".repeat(19))
  _ = input.tick(5s)
  expect input.press(key('A'), 5s) fails :backlog_full
  expect input.press(key('T'), 5s, :shortcut(chat)) == 38
  expect input.focus() == chat
  expect input.release(key('A'), 5s) fails :not_down
  expect input.release(key('T'), 5s) == 39
}

test "typing at a hung task leaves room to switch away and work" {
  var input = Dispatcher.new(Settings { pool_size: 10, reserve_percent: 40 })
  (editor, chat) = (input.add_task(), input.add_task())
  tap(edit input, 'a', each(Intent.typing, Intent.may_move_focus))
  type_text(edit input, "bc")
  _ = input.tick(5s)
  expect input.press(key('d'), 5s) fails :backlog_full
  expect input.press(key('d'), 5s, :shortcut(editor)) fails :backlog_full

  tap(edit input, 'T', :shortcut(chat), 5s)
  type_text(edit input, "x", 5s)
  expect read_all(edit input, chat, 5s) == "+T"
  input.answer(chat, 6, chat, 5s)
  expect read_all(edit input, chat, 5s) == "-T+x-x"
  expect held_for(input, editor) == "+a-a+b-b+c-c"
}
