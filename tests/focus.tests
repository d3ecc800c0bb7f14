import typeahead { Counts, Dispatcher, Settings }
import ./helpers { key, read_all, tap, type_text }

test "what's typed ahead waits for the answer, and follows the focus" {
  var input = Dispatcher.new()
  launcher = input.add_task()
  tap(edit input, 'E', :may_move_focus)
  type_text(edit input, "hi")
  expect input.read(launcher, 0s)?.must_answer == true
  expect input.read(launcher, 0s) is none
  expect input.counts() == Counts { accepted: 6, delivered: 1, salvaged: 0, waiting: 5, held: 0 }

  editor = input.add_task()  // It didn't even exist when the user typed.
  input.answer(launcher, 0, editor, 0s)
  expect input.focus() == editor
  expect read_all(edit input, editor) == "+h-h+i-i"
  expect read_all(edit input, launcher) == "-E"
}

test "a task may keep the focus" {
  var input = Dispatcher.new()
  editor = input.add_task()
  tap(edit input, 'E', :may_move_focus)
  type_text(edit input, "a")
  expect read_all(edit input, editor) == "+E"
  input.answer(editor, 0, editor, 0s)
  expect read_all(edit input, editor) == "-E+a-a"
}

test "each of several focus events waits its turn" {
  var input = Dispatcher.new()
  (editor, dialog) = (input.add_task(), input.add_task())
  tap(edit input, 'S', :may_move_focus)
  type_text(edit input, "n")
  tap(edit input, 'E', :may_move_focus)
  type_text(edit input, "x")
  expect read_all(edit input, editor) == "+S"
  input.answer(editor, 0, dialog, 0s)
  expect read_all(edit input, editor) == "-S"
  expect read_all(edit input, dialog) == "+n-n+E"
  input.answer(dialog, 4, editor, 0s)
  expect read_all(edit input, editor) == "+x-x"
  expect read_all(edit input, dialog) == "-E"
}

test "only the task that has read the focus event can answer, and only once" {
  var input = Dispatcher.new()
  (editor, other) = (input.add_task(), input.add_task())
  _ = input.press(key('a'), 0s)
  _ = input.press(key('E'), 0s, :may_move_focus)
  expect input.read(editor, 0s)?.must_answer == false
  expect input.answer(editor, 1, other, 0s) fails :not_asked
  expect input.read(editor, 0s)?.must_answer == true
  expect input.answer(other, 1, other, 0s) fails :not_asked
  input.answer(editor, 1, editor, 0s)
  expect input.answer(editor, 1, other, 0s) fails :not_asked
}

test "a shortcut moves the focus at its place in the input" {
  var input = Dispatcher.new()
  (editor, switcher, chat) = (input.add_task(), input.add_task(), input.add_task())
  _ = input.press(key('A'), 0s)
  tap(edit input, 'T', :shortcut(switcher))
  _ = input.release(key('A'), 0s)
  type_text(edit input, "x")
  expect read_all(edit input, switcher) == "+T"
  input.answer(switcher, 1, chat, 0s)
  expect read_all(edit input, editor) == "+A-A"
  expect read_all(edit input, switcher) == "-T"
  expect read_all(edit input, chat) == "+x-x"
}

test "a switch that acts when it's let go holds later input" {
  var input = Dispatcher.new()
  (menu, editor) = (input.add_task(), input.add_task())
  _ = input.press(:switch(1), 0s)
  _ = input.release(:switch(1), 0s, may_move_focus: true)
  type_text(edit input, "a")
  expect read_all(edit input, menu) == "+1-1"
  input.answer(menu, 1, editor, 0s)
  expect read_all(edit input, editor) == "+a-a"
}

test "a release doesn't let a background task decide the focus" {
  var input = Dispatcher.new()
  (menu, editor) = (input.add_task(), input.add_task())
  _ = input.press(:switch(1), 0s, :may_move_focus)
  expect read_all(edit input, menu) == "+1"
  input.answer(menu, 0, editor, 0s)
  _ = input.release(:switch(1), 0s, may_move_focus: true)
  type_text(edit input, "a")
  expect input.read(menu, 0s)?.must_answer == false
  expect input.answer(menu, 1, menu, 0s) fails :not_asked
  expect read_all(edit input, editor) == "+a-a"
}

test "a background task can't take the focus at any stage of pending input" {
  var input = Dispatcher.new()
  (editor, pop_up) = (input.add_task(), input.add_task(255))
  _ = input.press(key('a'), 0s)
  expect input.request_focus(pop_up, 1h) fails :input_pending  // It's unread.
  expect read_all(edit input, editor) == "+a"
  expect input.request_focus(pop_up, 2h) fails :input_pending  // It's down.
  _ = input.release(key('a'), 2h, may_move_focus: true)
  expect read_all(edit input, editor) == "-a"
  expect input.request_focus(pop_up, 3h) fails :input_pending  // It has no answer.
  input.request_focus(editor, 3h)
  input.answer(editor, 1, editor, 3h)
  expect input.focus() == editor

  input.request_focus(pop_up, 3h)
  type_text(edit input, "b", 3h)
  expect read_all(edit input, pop_up) == "+b-b"
}

test "a background task can't take the focus between two slow letters" {
  var input = Dispatcher.new(Settings { quiet_time: 30s })
  (editor, pop_up) = (input.add_task(), input.add_task())
  type_text(edit input, "a", 100s)
  expect read_all(edit input, editor) == "+a-a"
  expect input.request_focus(pop_up, 130s - 1us) fails :user_is_typing
  input.request_focus(pop_up, 130s)
  expect input.focus() == pop_up
}

test "an event with an earlier time doesn't cut the quiet time short" {
  var input = Dispatcher.new(Settings { quiet_time: 30s })
  (editor, pop_up) = (input.add_task(), input.add_task())
  _ = input.press(key('a'), 100s)
  _ = input.release(key('a'), 1s)
  expect read_all(edit input, editor) == "+a-a"
  expect input.request_focus(pop_up, 130s - 1us) fails :user_is_typing
  input.request_focus(pop_up, 130s)
}

test "input that's waiting for a background task is pending too" {
  var input = Dispatcher.new()
  (launcher, editor, pop_up) = (input.add_task(), input.add_task(), input.add_task())
  tap(edit input, 'E', :may_move_focus)
  expect read_all(edit input, launcher) == "+E"
  input.answer(launcher, 0, editor, 0s)
  expect input.request_focus(pop_up, 1h) fails :input_pending
  expect read_all(edit input, launcher, 1h) == "-E"
  input.request_focus(pop_up, 1h)
}

test "input stops being pending once a letter is let go and read, but the quiet time goes on" {
  var input = Dispatcher.new()
  (editor, chat) = (input.add_task(), input.add_task())
  expect not input.is_input_pending()
  expect input.press(key('a'), 0s) == 0 and read_all(edit input, editor) == "+a"
  expect input.is_input_pending()
  expect input.release(key('a'), 0s) == 1 and read_all(edit input, editor) == "-a"
  expect not input.is_input_pending()
  expect input.request_focus(chat, 0s) fails :user_is_typing
  input.request_focus(chat, 10s)
  expect input.focus() == chat
}
