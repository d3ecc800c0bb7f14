import typeahead { Action, Counts, Delivery, Dispatcher, Event, Settings }
import ./helpers {
  copies_of, editor_after, held_for, key, read_all, read_one, salvage_all, tap, type_text,
}

test "a restarted task reads what its old run didn't" {
  var input = Dispatcher.new()
  editor = input.add_task()
  tap(edit input, 'E', :may_move_focus)
  type_text(edit input, "a")
  expect read_all(edit input, editor) == "+E"
  _ = input.tick(5s)
  input.restart(editor, 20s)
  _ = input.tick(24s)
  expect input.boosted() == editor
  expect read_all(edit input, editor, 24s) == "-E+a-a"
}

test "a restarted task gets back what it hadn't saved, before anything new" {
  (limit, first, second) = each((100, "(+i)(-i)+x-x", "(+i)(-i)(+x)(-x)"), (0, "+x-x", ""))
  var (input, editor) = editor_after("hi", limit)
  input.save(editor, 1, 0s)
  type_text(edit input, "x")
  for expected in [first, second] {
    input.restart(editor, 0s)
    expect read_all(edit input, editor) == expected
    expect input.counts() == Counts { accepted: 6, delivered: 6, salvaged: 0, waiting: 0, held: 0 }
  }
}

test "a restart begins the replay again, and a save cuts it short" {
  var (input, editor) = editor_after("abc")
  input.restart(editor, 0s)
  expect read_one(edit input, editor) == "(+a)" and read_one(edit input, editor) == "(-a)"
  expect copies_of(input, editor) == [0, 1, 2, 3, 4, 5]
  input.restart(editor, 0s)
  expect read_one(edit input, editor) == "(+a)"
  input.save(editor, 3, 0s)
  expect read_all(edit input, editor) == "(+c)(-c)"
  expect copies_of(input, editor) == [4, 5]
}

test "a replayed Enter doesn't open the editor again" {
  var input = Dispatcher.new()
  (launcher, editor) = (input.add_task(copy_limit: 100), input.add_task(copy_limit: 100))
  pop_up = input.add_task()
  tap(edit input, 'E', :may_move_focus)
  type_text(edit input, "h")
  expect read_all(edit input, launcher) == "+E"
  input.answer(launcher, 0, editor, 0s)
  expect read_all(edit input, launcher) == "-E" and read_all(edit input, editor) == "+h-h"

  input.restart(launcher, 20s)
  expect input.has_input(launcher) and input.boosted() is none
  expect input.request_focus(pop_up, 20s) fails :input_pending
  for number, action in Action.all {
    event = Event { number, time: 0s, control: key('E'), action }
    expect input.read(launcher, 20s) == Delivery { event, must_answer: false, is_replay: true }
    expect input.answer(launcher, 0, launcher, 20s) fails :not_asked
  }

  expect input.focus() == editor and not input.has_input(editor)
  expect input.request_focus(pop_up, 20s) succeeds
}

test "a task that doesn't read its replays hangs, and gets the boost in turns" {
  var (input, editor) = editor_after("a")
  input.restart(editor, 20s)
  for second in 20..=30 {
    _ = input.tick(second * 1s)
    if second == 24 { input.save(editor, -1, 24s) }
    expect input.state(editor) == if second < 25 { :responsive } else { :hung }
    expect input.boosted() == if second is 25..=29 { none } else { editor }
    expect input.counts() == Counts { accepted: 2, delivered: 2, salvaged: 0, waiting: 0, held: 0 }
    expect held_for(input, editor) == ""
  }

  expect read_one(edit input, editor, 31s) == "(+a)" and input.state(editor) == :responsive
}

test "a task that wakes by itself gets no replay" {
  var (input, editor) = editor_after("a")
  type_text(edit input, "b")
  _ = input.tick(5s)
  expect input.state(editor) == :hung
  expect read_all(edit input, editor, 6s) == "+b-b"
}

test "a task that ends in its replay has none due, and all its copies are salvaged" {
  var (input, editor) = editor_after("ab")
  pop_up = input.add_task()
  input.restart(editor, 20s)
  expect read_one(edit input, editor, 20s) == "(+a)"
  _ = input.tick(25s)
  expect input.request_focus(pop_up, 25s) fails :input_pending
  input.end_task(editor, 25s)
  expect input.request_focus(pop_up, 25s) succeeds
  expect salvage_all(edit input, editor) == "(+a)(-a)(+b)(-b)"
}

test "replays take no room from new input" {
  var input = Dispatcher.new(Settings { pool_size: 4 })
  editor = input.add_task(copy_limit: 100)
  type_text(edit input, "a")
  _ = read_all(edit input, editor)
  input.restart(editor, 0s)
  type_text(edit input, "b")
  expect read_all(edit input, editor) == "(+a)(-a)+b-b"
}
