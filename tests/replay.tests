import typeahead { Action, Counts, Delivery, Dispatcher, Event, Settings, Task }
import ./helpers { copies_of, held_for, key, read_all, read_one, salvage_all, tap, type_text }

// An editor that has the focus, and has read this text.
fn editor_after(text: Str, copy_limit: Size = 100) -> (Dispatcher, Task) {
  var input = Dispatcher.new()
  editor = input.add_task(copy_limit: copy_limit)
  type_text(edit input, text)
  _ = read_all(edit input, editor)
  (input, editor)
}

test "a restarted task gets back what it hadn't saved, before anything new" {
  (limit, first, second) = each((100, "(+i)(-i)+x-x", "(+i)(-i)(+x)(-x)"), (0, "+x-x", ""))
  var (input, editor) = editor_after("hi", limit)
  input.save(editor, 1, 0s)
  type_text(edit input, "x")
  for expected in [first, second] {
    input.restart(editor, 0s)
    expect read_all(edit input, editor) == expected
    expect input.counts() == Counts { accepted: 6, delivered: 6, salvaged: 0, waiting: 0, held: 0 }
  }
}

test "a restart begins the replay again, and a save cuts it short" {
  var (input, editor) = editor_after("abc")
  input.restart(editor, 0s)
  expect read_one(edit input, editor) == "(+a)" and read_one(edit input, editor) == "(-a)"
  expect copies_of(input, editor) == [0, 1, 2, 3, 4, 5]
  input.restart(editor, 0s)
  expect read_one(edit input, editor) == "(+a)"
  input.save(editor, 3, 0s)
  expect read_all(edit input, editor) == "(+c)(-c)"
  expect copies_of(input, editor) == [4, 5]
}

test "a replayed Enter doesn't open the editor again" {
  var input = Dispatcher.new()
  (launcher, editor) = (input.add_task(copy_limit: 100), input.add_task(copy_limit: 100))
  pop_up = input.add_task()
  tap(edit input, 'E', :may_move_focus)
  type_text(edit input, "h")
  expect read_all(edit input, launcher) == "+E"
  input.answer(launcher, 0, editor, 0s)
  expect read_all(edit input, launcher) == "-E" and read_all(edit input, editor) == "+h-h"

  input.restart(launcher, 20s)
  expect input.has_input(launcher) and input.boosted() is none
  expect input.request_focus(pop_up, 20s) fails :input_pending
  for number, action in Action.all {
    event = Event { number, time: 0s, control: key('E'), action }
    expect input.read(launcher, 20s) == Delivery { event, must_answer: false, is_replay: true }
    expect input.answer(launcher, 0, launcher, 20s) fails :not_asked
  }

  expect input.focus() == editor and not input.has_input(editor)
  expect input.request_focus(pop_up, 20s) succeeds
}

test "a task that doesn't read its replays hangs, and gets the boost in turns" {
  var (input, editor) = editor_after("a")
  input.restart(editor, 20s)
  for second in 20..=30 {
    _ = input.tick(second * 1s)
    if second == 24 { input.save(editor, -1, 24s) }
    expect input.state(editor) == if second < 25 { :responsive } else { :hung }
    expect input.boosted() == if second is 25..=29 { none } else { editor }
    expect input.counts() == Counts { accepted: 2, delivered: 2, salvaged: 0, waiting: 0, held: 0 }
    expect held_for(input, editor) == ""
  }

  expect read_one(edit input, editor, 31s) == "(+a)" and input.state(editor) == :responsive
}

test "a program that keeps crashing in its replay can't trap me" {
  var (input, editor) = editor_after("a")
  chat = input.add_task()
  tap(edit input, 'E', :may_move_focus, 10s)
  tap(edit input, 'T', :shortcut(chat), 11s)
  for now in [12s, 13s, 14s, 15s] {
    expect input.focus() == editor
    input.restart(editor, now)
    expect read_one(edit input, editor, now) == "(+a)"
    _ = input.tick(now)
  }

  expect input.state(editor) == :hung and input.focus() == chat
  expect held_for(input, editor) == "+E-E"
  input.restart(editor, 20s)
  for number in 0..4 {
    expect input.read(editor, 20s) is some(delivery)
      and (delivery.event.number, delivery.is_replay) == (number, number < 2)
      and not delivery.must_answer
  }
}

// An editor that has read "a" and has yet to read Enter, and a full backlog behind that.
fn editor_with_backlog(pool_size: SmallPool, copy_limit: Size) -> (Dispatcher, Task) {
  var input = Dispatcher.new(Settings { pool_size })
  editor = input.add_task(copy_limit: copy_limit)
  type_text(edit input, "a")
  _ = read_all(edit input, editor)
  tap(edit input, 'E', :may_move_focus)
  type_text(edit input, "b".repeat(pool_size)) catch _ {}
  (input, editor)
}

// The reserve of these pools is from two slots to five.
type SmallPool = Int where 4 <= it <= 100

test "nor can it trap me when there's no room for my shortcut to wait" {
  var (input, editor) = editor_with_backlog(each(4..=100), 100)
  chat = input.add_task()
  reads_before_crash = each(0, 1, 2)
  for second in 0..=5 {
    input.restart(editor, second * 1s)
    for _ in 0..reads_before_crash { _ = input.read(editor, second * 1s) }
    _ = input.tick(second * 1s)
    if second is 0 | 5 and input.focus() == editor {
      tap(edit input, 'T', :shortcut(chat), second * 1s) catch _ { expect second == 0 }
    }
  }

  expect input.focus() == chat
}

test "after a refused shortcut, a restart gives no more time to a task with no copies either" {
  var (input, editor) = editor_with_backlog(40, 0)
  chat = input.add_task()
  expect input.press(key('T'), 0s, :shortcut(chat)) fails :backlog_full
  input.restart(editor, 4s)
  _ = input.tick(5s)
  expect input.state(editor) == :hung
}

test "a task that wakes by itself gets no replay" {
  var (input, editor) = editor_after("a")
  type_text(edit input, "b")
  _ = input.tick(5s)
  expect input.state(editor) == :hung
  expect read_all(edit input, editor, 6s) == "+b-b"
}

test "a task that ends in its replay has none due, and all its copies are salvaged" {
  var (input, editor) = editor_after("ab")
  pop_up = input.add_task()
  input.restart(editor, 20s)
  expect read_one(edit input, editor, 20s) == "(+a)"
  _ = input.tick(25s)
  expect input.request_focus(pop_up, 25s) fails :input_pending
  input.end_task(editor, 25s)
  expect input.request_focus(pop_up, 25s) succeeds
  expect salvage_all(edit input, editor) == "(+a)(-a)(+b)(-b)"
}

test "replays take no room from new input" {
  var input = Dispatcher.new(Settings { pool_size: 4 })
  editor = input.add_task(copy_limit: 100)
  type_text(edit input, "a")
  _ = read_all(edit input, editor)
  input.restart(editor, 0s)
  type_text(edit input, "b")
  expect read_all(edit input, editor) == "(+a)(-a)+b-b"
}

test "only a shortcut's press says that it is one, as it's read, replayed, shown or salvaged" {
  var input = Dispatcher.new()
  (_, chat) = (input.add_task(), input.add_task(copy_limit: 100))
  _ = input.press(key('A'), 0s)
  tap(edit input, '2', :shortcut(chat))
  _ = input.release(key('A'), 0s)
  type_text(edit input, "hi")
  expected = [1, 2, 4, 5, 6, 7].map(number => (number, number == 1))
  var marks = List<(Int, Bool)>()
  for is_replay in [false, true] {
    while input.read(chat, 0s) is some(delivery) {
      marks.push((delivery.event.number, delivery.event.is_shortcut))
      expect delivery.is_replay == is_replay
      if delivery.must_answer { input.answer(chat, 1, chat, 0s) }
    }

    expect replace(edit marks, []) == expected
    input.restart(chat, 0s)
  }

  input.each_copy(chat, event => marks.push((event.number, event.is_shortcut)))
  expect replace(edit marks, []) == expected
  input.end_task(chat, 0s)
  input.salvage(0s, (_, event, _) => marks.push((event.number, event.is_shortcut)))
  expect marks == expected
}
