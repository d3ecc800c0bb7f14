import typeahead { Counts, Dispatcher }
import ./helpers { held_for, read_all, switch_to, tap, type_text }

test "a task hangs when its input has gone unread for too long, and gets it all back" {
  var input = Dispatcher.new()
  editor = input.add_task()
  expect input.tick(99s) == 104s  // A task with nothing to read isn't hung.
  type_text(edit input, "a", 100s)
  type_text(edit input, "b", 103s)  // More input doesn't buy it more time.
  expect input.tick(105s - 1us) == 105s
  expect input.state(editor) == :responsive and held_for(input, editor) == ""

  _ = input.tick(105s)
  expect input.state(editor) == :hung and input.boosted() is none
  type_text(edit input, "c", 106s)
  expect held_for(input, editor) == "+a-a+b-b+c-c"
  expect input.counts() == Counts { accepted: 6, delivered: 0, salvaged: 0, waiting: 0, held: 6 }

  expect read_all(edit input, editor, 200s) == "+a-a+b-b+c-c"
  expect input.state(editor) == :responsive
}

test "a slow task that keeps reading isn't hung" {
  var input = Dispatcher.new()
  editor = input.add_task()
  type_text(edit input, "abc")
  for n in 1..=6 {
    _ = input.tick(n * 4s)
    expect input.state(editor) == :responsive
    _ = input.read(editor, n * 4s)
  }
}

test "a late answer still decides where the sentence goes" {
  var input = Dispatcher.new()
  (launcher, editor) = (input.add_task(), input.add_task())
  tap(edit input, 'E', :may_move_focus)
  expect read_all(edit input, launcher) == "+E"
  expect input.read(launcher, 4s) is none  // Polling doesn't put off the hang.
  _ = input.tick(5s)
  type_text(edit input, "hi", 60s)
  expect held_for(input, launcher) == "-E+h-h+i-i"

  input.answer(launcher, 0, editor, 90s)
  expect input.state(launcher) == :responsive
  expect read_all(edit input, editor, 90s) == "+h-h+i-i"
}

test "an old answer isn't taken for the one that my input is waiting on" {
  var input = Dispatcher.new()
  (launcher, editor, chat) = (input.add_task(), input.add_task(), input.add_task())
  tap(edit input, 'E', :may_move_focus)
  expect read_all(edit input, launcher) == "+E"
  _ = input.tick(5s)
  switch_to(edit input, chat, 5s)
  tap(edit input, 'L', :shortcut(launcher), 6s)
  type_text(edit input, "h", 6s)
  expect read_all(edit input, launcher, 7s) == "-E+L"

  // It answers for Enter, which was event 0, and then for the shortcut.
  expect input.answer(launcher, 0, editor, 7s) fails :not_asked
  expect input.focus() == launcher and input.counts().waiting == 3
  input.answer(launcher, 4, launcher, 7s)
  expect read_all(edit input, launcher, 7s) == "-L+h-h"
  expect read_all(edit input, editor, 7s) == ""
}

test "an answer for the wrong event doesn't end a hang, or use up the task's say" {
  var input = Dispatcher.new()
  (launcher, editor) = (input.add_task(), input.add_task())
  tap(edit input, 'E', :may_move_focus)
  type_text(edit input, "h")
  expect read_all(edit input, launcher) == "+E"
  _ = input.tick(5s)
  for number in [1, 99, -1, Int.max_value()] {
    expect input.answer(launcher, number, editor, 60s) fails :not_asked
  }

  expect input.state(launcher) == :hung
  input.answer(launcher, 0, editor, 60s)
  expect read_all(edit input, editor, 60s) == "+h-h"
  expect input.answer(launcher, 0, editor, 60s) fails :not_asked
}

test "held input guards the focus until the user leaves the hung task" {
  var input = Dispatcher.new()
  (editor, chat, pop_up) = (input.add_task(), input.add_task(), input.add_task())
  type_text(edit input, "a")
  _ = input.tick(5s)
  expect input.request_focus(pop_up, 1h) fails :input_pending

  switch_to(edit input, chat, 1h)
  input.request_focus(pop_up, 2h)
  expect held_for(input, editor) == "+a-a"
}

test "a time from the past doesn't bring a deadline forward" {
  var input = Dispatcher.new()
  editor = input.add_task()
  _ = input.tick(100s)
  type_text(edit input, "a", 1s)
  _ = input.tick(104s)
  expect input.state(editor) == :responsive
}
