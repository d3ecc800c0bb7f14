// A hung task can't trap the user, even if it's restarted again and again.

import random
import typeahead { Dispatcher, Intent, Settings, Task }
import ./helpers {
  catch_up, editor_after, held_for, key, read_all, read_one, run_once, tap, type_text,
}

test "a shortcut gets the user away from a task that hangs before it answers" {
  var input = Dispatcher.new()
  (editor, chat) = (input.add_task(), input.add_task())
  tap(edit input, 'E', :may_move_focus)
  expect read_all(edit input, editor) == "+E"
  type_text(edit input, "a")
  tap(edit input, 'E', :may_move_focus)

  // The shortcut comes either before the hang is noticed or after.
  is_early = each(true, false)
  if not is_early { _ = input.tick(5s) }
  tap(edit input, 'T', :shortcut(chat))
  if is_early { _ = input.tick(5s) }
  expect input.focus() == chat and held_for(input, editor) == "-E+a-a+E-E"
  expect read_all(edit input, chat, 5s) == "+T"

  // The editor has lost its say.
  expect input.answer(editor, 0, editor, 6s) fails :not_asked
  while input.read(editor, 6s) is some(delivery) { expect not delivery.must_answer }
  expect input.focus() == chat
}

test "a shortcut to the hung task itself doesn't take away its say" {
  var input = Dispatcher.new()
  (launcher, editor) = (input.add_task(), input.add_task())
  tap(edit input, 'E', :may_move_focus)
  expect read_all(edit input, launcher) == "+E"
  type_text(edit input, "hi")

  is_early = each(true, false)
  if not is_early { _ = input.tick(5s) }
  tap(edit input, 'L', :shortcut(launcher))
  if is_early { _ = input.tick(5s) }
  expect input.state(launcher) == :hung

  expect input.answer(launcher, 0, editor, 6s) succeeds
  expect read_all(edit input, editor, 6s) == "+h-h+i-i"
  expect read_all(edit input, launcher, 6s) == "-E+L"
}

test "the user can leave a task that's restarted again and again, and never reads" {
  var input = Dispatcher.new()
  (editor, chat) = (input.add_task(), input.add_task())
  tap(edit input, 'E', :may_move_focus)
  input.restart(editor, 1s)
  tap(edit input, 'T', :shortcut(chat), 1s)

  // It still gets the full time from the restart before the shortcut.
  for second in 2..=6 {
    expect input.focus() == editor
    input.restart(editor, second * 1s)
    _ = input.tick(second * 1s)
  }

  expect input.focus() == chat
  expect read_all(edit input, editor, 6s) == "+E-E"
}

test "a program that keeps crashing in its replay can't trap me" {
  var (input, editor) = editor_after("a")
  chat = input.add_task()
  tap(edit input, 'E', :may_move_focus, 10s)
  tap(edit input, 'T', :shortcut(chat), 11s)
  for now in [12s, 13s, 14s, 15s] {
    expect input.focus() == editor
    input.restart(editor, now)
    expect read_one(edit input, editor, now) == "(+a)"
    _ = input.tick(now)
  }

  expect input.state(editor) == :hung and input.focus() == chat
  expect held_for(input, editor) == "+E-E"
  input.restart(editor, 20s)
  for number in 0..4 {
    expect input.read(editor, 20s) is some(delivery)
      and (delivery.event.number, delivery.is_replay) == (number, number < 2)
      and not delivery.must_answer
  }
}

// The reserve of these pools is from two slots to five.
type MediumPool = Int where 4 <= it <= 100

// An editor that has read "a" and has yet to read Enter, and a full backlog behind that. The other
// task is a chat.
fn editor_with_backlog(pool_size: MediumPool, copy_limit: Size) -> (Dispatcher, Task, Task) {
  var input = Dispatcher.new(Settings { pool_size })
  (editor, chat) = (input.add_task(copy_limit: copy_limit), input.add_task())
  type_text(edit input, "a")
  _ = read_all(edit input, editor)
  tap(edit input, 'E', :may_move_focus)
  type_text(edit input, "b".repeat(pool_size)) catch _ {}
  (input, editor, chat)
}

test "restarts don't keep me in a task when there's no room for my shortcut to wait" {
  var (input, editor, chat) = editor_with_backlog(40, 0)
  for now in [1s, 2s, 3s, 4s] {
    if now == 2s or now == 4s { input.restart(editor, now) }
    _ = input.tick(now)
    expect input.press(key('T'), now, :shortcut(chat)) fails :backlog_full
  }

  _ = input.tick(5s)
  expect input.press(key('T'), 5s, :shortcut(chat)) == 40
  expect input.focus() == chat and input.state(editor) == :hung
  expect held_for(input, editor) == "+E-E" + "+b-b".repeat(18)
}

test "a host that restarts a task as soon as it's hung doesn't keep me in it" {
  var (input, editor, chat) = editor_with_backlog(40, 0)
  _ = input.tick(5s)
  input.restart(editor, 5s)
  expect input.press(key('T'), 6s, :shortcut(chat)) fails :backlog_full
  _ = input.tick(10s)
  input.restart(editor, 10s)
  expect input.press(key('T'), 10s, :shortcut(chat)) == 40
  expect input.focus() == chat
}

test "a program that keeps crashing can't trap me when there's no room for my shortcut to wait" {
  var (input, editor, chat) = editor_with_backlog(each(4..=100), 100)
  reads_before_crash = each(0, 1, 2)
  for second in 0..=5 {
    input.restart(editor, second * 1s)
    for _ in 0..reads_before_crash { _ = input.read(editor, second * 1s) }
    _ = input.tick(second * 1s)
    if second is 0 | 5 and input.focus() == editor {
      tap(edit input, 'T', :shortcut(chat), second * 1s) catch _ { expect second == 0 }
    }
  }

  expect input.focus() == chat
}

test "after a refused shortcut, a restart gives no more time to a task with no copies" {
  var (input, editor, chat) = editor_with_backlog(40, 0)
  expect input.press(key('T'), 0s, :shortcut(chat)) fails :backlog_full
  input.restart(editor, 4s)
  _ = input.tick(5s)
  expect input.state(editor) == :hung
}

test "a shortcut that only its own task's backlog stops isn't a try at leaving" {
  var input = Dispatcher.new(Settings { pool_size: 40, reserve_percent: 25 })
  (editor, chat) = (input.add_task(), input.add_task())
  type_text(edit input, "a".repeat(15))
  tap(edit input, 'T', :shortcut(chat))
  expect input.press(key('T'), 1s, :shortcut(editor)) fails :backlog_full
  input.restart(chat, 4s)
  _ = input.tick(5s)
  expect input.state(chat) == :responsive
  _ = input.tick(9s)
  expect input.state(chat) == :hung
}

type SmallPool = Int where 4 <= it <= 24

// Types, switches and answers at random among three tasks, of which the first never reads. It lets
// go of the key that was pressed last, and the others may stay down.
fn type_at_random(edit rng: random.Rng, pool_size: SmallPool) -> (Dispatcher, [Task; 3], Duration) {
  var input = Dispatcher.new(Settings { pool_size, reserve_percent: rng.below(49) + 1 }), now = 0s
  tasks = [input.add_task(), input.add_task(), input.add_task()]
  var last_pressed = key('a')
  for _ in 0..200 {
    (control, task) = (key('a' + u8(rng.below(3))), tasks[rng.below(3)])
    intents: [Intent; 3] = [:typing, :may_move_focus, :shortcut(task)]
    match rng.below(10) {
      0 => {
        now += 5s
        _ = input.tick(now)
      }
      1..=3 => run_once(edit input, tasks[1 + rng.below(2)], now, (_, _) => task)
      _ if input.is_down(control) => _ = input.release(control, now, rng.below(4) == 0)
      else => {
        _ = input.press(control, now, intents[rng.below(3)]) catch _ { continue }
        last_pressed = control
      }
    }
  }

  for letter in "abc".bytes {
    lets_go = key(letter) == last_pressed or rng.below(3) == 0
    if lets_go and input.is_down(key(letter)) { _ = input.release(key(letter), now) }
  }

  // The others send the focus to the frozen task whenever they can, and it hangs each time.
  for _ in 0..pool_size {
    catch_up(edit input, tasks[1..], now, (_, _) => tasks[0])
    now += 5s
    _ = input.tick(now)
  }

  (input, tasks, now)
}

test "whatever was typed, the user can leave the one task that never reads" (
  seed: u64,
  pool_size: SmallPool,
) {
  var rng = random.new(seed)
  var (input, tasks, now) = type_at_random(edit rng, pool_size)
  (frozen, working) = (tasks[0], tasks[1..])

  // The first try may only free some releases.
  _ = input.press(key('T'), now, :shortcut(working[0])) catch _ {
    catch_up(edit input, working, now, (_, _) => frozen)
    input.press(key('T'), now, :shortcut(working[0]))
  }

  expect input.focus() == working[0]
}

test "the user can leave a task that never reads in seconds, however often it's restarted" (
  seed: u64,
  pool_size: SmallPool,
) {
  var rng = random.new(seed)
  var (input, tasks, start) = type_at_random(edit rng, pool_size)
  (frozen, working) = (tasks[0], tasks[1..])
  chance = rng.below(4) + 1

  // It has 5 s from the first try, and the try after that may only free some releases.
  for second in 0..=6 {
    now = start + second * 1s
    if rng.below(4) < chance { input.restart(frozen, now) }
    _ = input.tick(now)
    if rng.below(4) < chance { input.restart(frozen, now) }
    tap(edit input, 'T', :shortcut(working[0]), now) catch _ {}
    catch_up(edit input, working, now, (_, _) => working[0])
  }

  expect input.focus() == working[0]
}
