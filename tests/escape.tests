// A hung task can't trap the user, whatever the size of the pool.

import random
import typeahead { Dispatcher, Intent, Settings, Task }
import ./helpers { catch_up, held_for, key, read_all, run_once, switch_to, tap, type_text }

// Taps a key until a press is refused, and returns what was typed.
fn fill(edit input: Dispatcher, intent: Intent, now: Duration) -> Text {
  var typed = ""
  loop {
    _ = input.press(key('a'), now, intent) catch _ { return typed }
    _ = input.release(key('a'), now)
    typed.add("+a-a")
  }
}

// Switches to a task, and checks that the user can work there.
fn work_in(edit input: Dispatcher, task: Task, now: Duration) {
  switch_to(edit input, task, now)
  type_text(edit input, "x", now)
  expect read_all(edit input, task, now) == "+x-x"
}

test "the user can leave a task that hung with all the input it could take" {
  settings = Settings { pool_size: each(4..=64), reserve_percent: each(1, 5, 49), trace_size: 1 }
  var input = Dispatcher.new(settings)
  (editor, chat) = (input.add_task(), input.add_task())
  typed = fill(edit input, each(Intent.typing, Intent.may_move_focus), 0s)
  _ = input.tick(5s)
  expect typed != "" and input.state(editor) == :hung

  work_in(edit input, chat, 5s)
  expect read_all(edit input, editor, 5s) == typed
}

// Has a task read a switch that acts when it's let go. It then owes an answer, and has nothing in
// the pool. This returns the number that it has to answer for.
fn ask(edit input: Dispatcher, task: Task, now: Duration) -> Size {
  _ = input.press(:switch(1), now)
  question = input.release(:switch(1), now, may_move_focus: true)
  expect read_all(edit input, task, now) == "+1-1"
  question
}

test "what's typed ahead can't give the reserve to a task that then hangs" {
  var input = Dispatcher.new(Settings { pool_size: each(16, 4096) })
  (editor, chat) = (input.add_task(), input.add_task())
  _ = fill(edit input, :typing, 0s)
  _ = input.tick(5s)
  work_in(edit input, chat, 5s)

  // The user types on, and the answer sends it all back to the editor.
  question = ask(edit input, chat, 5s)
  _ = fill(edit input, :typing, 5s)
  input.answer(chat, question, editor, 5s)
  _ = input.tick(10s)
  work_in(edit input, chat, 10s)
}

test "what's typed ahead leaves room for a shortcut while Shift stays down" {
  var input = Dispatcher.new(Settings { pool_size: 40 })
  (editor, chat) = (input.add_task(), input.add_task())
  type_text(edit input, "a")
  switch_to(edit input, chat)
  _ = input.press(key('S'), 0s)
  tap(edit input, 'E', :may_move_focus)
  expect read_all(edit input, chat) == "+S+E"
  type_text(edit input, "a".repeat(17))
  expect input.press(key('a'), 0s) fails :backlog_full

  input.answer(chat, 5, editor, 0s)
  expect read_all(edit input, chat) == "-E"
  _ = input.tick(5s)
  expect input.press(key('T'), 5s, :shortcut(chat)) == 41
  expect input.focus() == chat and held_for(input, editor) == "+a-a".repeat(18)
}

type RoomyPool = Int where 32 <= it <= 80
type Few = Int where 0 <= it <= 3

fn hold_down(edit input: Dispatcher, keys: Str) {
  for letter in keys.bytes { _ = input.press(key(letter), 0s) }
}

test "that room is there whichever keys stay down, and whichever task has them" (
  pool_size: RoomyPool,
  letters: Few,
  down_in_editor: Few,
  down_in_chat: Few,
  down_ahead: Few,
) {
  var input = Dispatcher.new(Settings { pool_size })
  (editor, chat) = (input.add_task(), input.add_task())
  type_text(edit input, "a".repeat(letters))
  hold_down(edit input, "123"[..down_in_editor])
  work_in(edit input, chat, 0s)
  hold_down(edit input, "456"[..down_in_chat])
  _ = read_all(edit input, chat)
  question = ask(edit input, chat, 0s)
  hold_down(edit input, "789"[..down_ahead])
  _ = fill(edit input, :typing, 0s)
  input.answer(chat, question, editor, 0s)
  _ = input.tick(5s)
  work_in(edit input, chat, 5s)
}

test "if the key that moved the focus took the last room, letting go of it is the way out" {
  var input = Dispatcher.new(Settings { pool_size: 40 })
  (editor, chat) = (input.add_task(), input.add_task())
  _ = fill(edit input, :typing, 0s)
  question = input.press(:switch(0), 0s, :shortcut(chat))
  expect read_all(edit input, chat) == "+0"
  input.answer(chat, question, editor, 0s)
  _ = input.tick(5s)
  expect input.press(key('T'), 5s, :shortcut(chat)) fails :pool_full
  _ = input.release(:switch(0), 5s)
  expect read_all(edit input, chat, 5s) == "-0"
  work_in(edit input, chat, 5s)
}

test "shortcuts that wait can't give the reserve to a task that then hangs" {
  var input = Dispatcher.new(Settings { pool_size: each(16, 4096) })
  (chat, editor) = (input.add_task(), input.add_task())
  question = ask(edit input, chat, 0s)
  expect fill(edit input, :shortcut(editor), 0s) != ""
  input.answer(chat, question, chat, 0s)
  _ = input.tick(5s)
  work_in(edit input, chat, 5s)
}

test "a shortcut that finds no room frees the releases that are stuck behind a hung task" {
  var input = Dispatcher.new(Settings { pool_size: 8 })
  (editor, chat) = (input.add_task(), input.add_task())
  tap(edit input, 'a', :typing)
  _ = input.press(key('T'), 0s, :shortcut(chat))
  expect read_all(edit input, chat) == "+T"
  tap(edit input, 'E', :may_move_focus)
  _ = input.release(key('T'), 0s)
  tap(edit input, 'b', :typing)
  input.answer(chat, 2, editor, 0s)
  _ = input.tick(5s)
  expect held_for(input, editor) == "+a-a+E-E-T+b-b"

  expect input.press(key('T'), 5s, :shortcut(chat)) fails :pool_full
  expect read_all(edit input, chat, 5s) == "-T"
  work_in(edit input, chat, 5s)
  expect read_all(edit input, editor, 5s) == "+a-a+E-E+b-b"
}

test "the user can leave a task that's restarted again and again, and never reads" {
  var input = Dispatcher.new()
  (editor, chat) = (input.add_task(), input.add_task())
  tap(edit input, 'E', :may_move_focus)
  input.restart(editor, 1s)
  tap(edit input, 'T', :shortcut(chat), 1s)

  // It still gets the full time from the restart before the shortcut.
  for second in 2..=6 {
    expect input.focus() == editor
    input.restart(editor, second * 1s)
    _ = input.tick(second * 1s)
  }

  expect input.focus() == chat
  expect read_all(edit input, editor, 6s) == "+E-E"
}

// The editor has no copies, and has yet to read Enter and the 18 letters that fill its backlog.
fn editor_with_full_backlog() -> (Dispatcher, Task, Task) {
  var input = Dispatcher.new(Settings { pool_size: 40 })
  (editor, chat) = (input.add_task(), input.add_task())
  tap(edit input, 'E', :may_move_focus)
  type_text(edit input, "a".repeat(18))
  (input, editor, chat)
}

test "restarts don't keep me in a task when there's no room for my shortcut to wait" {
  var (input, editor, chat) = editor_with_full_backlog()
  for now in [1s, 2s, 3s, 4s] {
    if now == 2s or now == 4s { input.restart(editor, now) }
    _ = input.tick(now)
    expect input.press(key('T'), now, :shortcut(chat)) fails :backlog_full
  }

  _ = input.tick(5s)
  expect input.press(key('T'), 5s, :shortcut(chat)) == 38
  expect input.focus() == chat and input.state(editor) == :hung
  expect held_for(input, editor) == "+E-E" + "+a-a".repeat(18)
}

test "nor does a host that restarts a task as soon as it's hung" {
  var (input, editor, chat) = editor_with_full_backlog()
  _ = input.tick(5s)
  input.restart(editor, 5s)
  expect input.press(key('T'), 6s, :shortcut(chat)) fails :backlog_full
  _ = input.tick(10s)
  input.restart(editor, 10s)
  expect input.press(key('T'), 10s, :shortcut(chat)) == 38
  expect input.focus() == chat
}

type SmallPool = Int where 4 <= it <= 24

// Types, switches and answers at random among three tasks, of which the first never reads. It lets
// go of the key that was pressed last, and the others may stay down.
fn type_at_random(edit rng: random.Rng, pool_size: SmallPool) -> (Dispatcher, [Task; 3], Duration) {
  var input = Dispatcher.new(Settings { pool_size, reserve_percent: rng.below(49) + 1 }), now = 0s
  tasks = [input.add_task(), input.add_task(), input.add_task()]
  var last_pressed = key('a')
  for _ in 0..200 {
    (control, task) = (key('a' + u8(rng.below(3))), tasks[rng.below(3)])
    intents: [Intent; 3] = [:typing, :may_move_focus, :shortcut(task)]
    match rng.below(10) {
      0 => {
        now += 5s
        _ = input.tick(now)
      }
      1..=3 => run_once(edit input, tasks[1 + rng.below(2)], now, (_, _) => task)
      _ if input.is_down(control) => _ = input.release(control, now, rng.below(4) == 0)
      else => {
        _ = input.press(control, now, intents[rng.below(3)]) catch _ { continue }
        last_pressed = control
      }
    }
  }

  for letter in "abc".bytes {
    lets_go = key(letter) == last_pressed or rng.below(3) == 0
    if lets_go and input.is_down(key(letter)) { _ = input.release(key(letter), now) }
  }

  // The others send the focus to the frozen task whenever they can, and it hangs each time.
  for _ in 0..pool_size {
    catch_up(edit input, tasks[1..], now, (_, _) => tasks[0])
    now += 5s
    _ = input.tick(now)
  }

  (input, tasks, now)
}

test "whatever was typed, the user can leave the one task that never reads" (
  seed: u64,
  pool_size: SmallPool,
) {
  var rng = random.new(seed)
  var (input, tasks, now) = type_at_random(edit rng, pool_size)
  (frozen, working) = (tasks[0], tasks[1..])

  // The first try may only free some releases.
  _ = input.press(key('T'), now, :shortcut(working[0])) catch _ {
    catch_up(edit input, working, now, (_, _) => frozen)
    input.press(key('T'), now, :shortcut(working[0]))
  }

  expect input.focus() == working[0]
}

test "however often that task is restarted, the user can leave it in seconds" (
  seed: u64,
  pool_size: SmallPool,
) {
  var rng = random.new(seed)
  var (input, tasks, start) = type_at_random(edit rng, pool_size)
  (frozen, working) = (tasks[0], tasks[1..])
  chance = rng.below(4) + 1

  // It has 5 s from the first try, and the try after that may only free some releases.
  for second in 0..=6 {
    now = start + second * 1s
    if rng.below(4) < chance { input.restart(frozen, now) }
    _ = input.tick(now)
    if rng.below(4) < chance { input.restart(frozen, now) }
    tap(edit input, 'T', :shortcut(working[0]), now) catch _ {}
    catch_up(edit input, working, now, (_, _) => working[0])
  }

  expect input.focus() == working[0]
}

test "with no reserve, one task may have the whole pool" {
  size = each(2, 4, 16)
  var input = Dispatcher.new(Settings { pool_size: size, reserve_percent: 0 })
  _ = input.add_task()
  _ = fill(edit input, :typing, 0s)
  expect input.counts().waiting == size
}

test "what's typed ahead can take all but two slots of the reserve" {
  var input = Dispatcher.new(Settings { pool_size: 40, reserve_percent: 25 })
  (editor, chat) = (input.add_task(), input.add_task())
  type_text(edit input, "a".repeat(10))
  switch_to(edit input, chat)
  tap(edit input, 'E', :may_move_focus)
  expect read_all(edit input, chat) == "+E"
  type_text(edit input, "a".repeat(9))
  expect input.press(key('a'), 0s) fails :pool_full

  input.answer(chat, 22, editor, 0s)
  expect read_all(edit input, chat) == "-E"
  _ = input.tick(5s)
  expect held_for(input, editor) == "+a-a".repeat(19)
  expect input.press(key('T'), 5s, :shortcut(chat)) == 42
  expect input.focus() == chat
}

test "a restart alone doesn't free a pool that two tasks have filled" {
  var input = Dispatcher.new(Settings { pool_size: 40 })
  (editor, chat, third) = (input.add_task(), input.add_task(), input.add_task())
  type_text(edit input, "a".repeat(19))
  tap(edit input, 'T', :shortcut(chat))
  _ = input.tick(5s)
  expect input.press(key('T'), 5s, :shortcut(third)) fails :pool_full
  input.restart(editor, 5s)
  expect input.press(key('T'), 5s, :shortcut(third)) fails :pool_full
  for number in [0, 1] { expect input.read(editor, 5s)?.event.number == number }
  expect input.press(key('T'), 5s, :shortcut(third)) == 40
  expect input.focus() == third
}

test "Alt+Tab leaves a task with a full backlog, though its Alt is refused" {
  var input = Dispatcher.new(Settings { pool_size: 40 })
  (_, chat) = (input.add_task(), input.add_task())
  type_text(edit input, "a".repeat(19))
  _ = input.tick(5s)
  expect input.press(key('A'), 5s) fails :backlog_full
  expect input.press(key('T'), 5s, :shortcut(chat)) == 38
  expect input.focus() == chat
  expect input.release(key('A'), 5s) fails :not_down
  expect input.release(key('T'), 5s) == 39
}

test "a shortcut that only its own task's backlog stops isn't a try at leaving" {
  var input = Dispatcher.new(Settings { pool_size: 40, reserve_percent: 25 })
  (editor, chat) = (input.add_task(), input.add_task())
  type_text(edit input, "a".repeat(15))
  tap(edit input, 'T', :shortcut(chat))
  expect input.press(key('T'), 1s, :shortcut(editor)) fails :backlog_full
  input.restart(chat, 4s)
  _ = input.tick(5s)
  expect input.state(chat) == :responsive
  _ = input.tick(9s)
  expect input.state(chat) == :hung
}
