import typeahead { Counts, Dispatcher, Settings }
import ./helpers { DiskFull, held_for, key, read_all, salvage_all, tap, type_text }

test "a sentence that's cut off by a crash can be salvaged whole" {
  var input = Dispatcher.new()
  (editor, shell) = (input.add_task(), input.add_task())
  tap(edit input, 'E', :may_move_focus)
  type_text(edit input, "a")
  input.end_task(editor, 1s)
  tap(edit input, 'E', :may_move_focus)
  type_text(edit input, "b")
  expect input.read(editor, 1s) fails :no_such_task
  expect input.restart(editor, 1s) fails :no_such_task
  expect read_all(edit input, shell) == ""
  expect input.request_focus(shell, 1h) fails :input_pending

  expect salvage_all(edit input, editor) == "+E-E+a-a+E-E+b-b"
  expect input.counts() == Counts { accepted: 8, delivered: 0, salvaged: 8, waiting: 0, held: 0 }
  input.request_focus(shell, 1h)
}

test "a hung task's input isn't salvaged, since the task may come back" {
  var input = Dispatcher.new()
  editor = input.add_task()
  type_text(edit input, "a")
  _ = input.tick(5s)
  expect salvage_all(edit input, editor) == ""
}

test "what couldn't be saved stays held" {
  var input = Dispatcher.new()
  editor = input.add_task()
  type_text(edit input, "ab")
  input.end_task(editor, 0s)
  expect input.salvage(0s, (_, event, _) => if event.number == 2 {
    fail DiskFull {}
  }) fails DiskFull {}

  expect held_for(input, editor) == "+b-b"
}

test "a new task never inherits an old one's release, or its name" {
  var input = Dispatcher.new(Settings { max_tasks: 2 })
  (dialog, editor) = (input.add_task(), input.add_task())
  _ = input.press(key('E'), 0s, :may_move_focus)
  expect read_all(edit input, dialog) == "+E"
  input.answer(dialog, 0, editor, 0s)
  input.end_task(dialog, 0s)
  expect input.add_task() fails :too_many_tasks
  _ = input.release(key('E'), 0s)
  expect input.add_task() fails :too_many_tasks
  expect salvage_all(edit input, dialog) == "-E"

  newcomer = input.add_task()
  expect newcomer.slot == dialog.slot and newcomer != dialog
  expect input.state(dialog) == :ended and input.state(newcomer) == :responsive
  expect input.press(key('T'), 0s, :shortcut(dialog)) fails :no_such_task
}

test "a new task never inherits an old one's focus" {
  var input = Dispatcher.new(Settings { max_tasks: 2 })
  (editor, shell) = (input.add_task(), input.add_task())
  input.end_task(editor, 0s)
  expect input.add_task() fails :too_many_tasks
  input.request_focus(shell, 0s)
  expect input.add_task().slot == editor.slot
}

test "if a shortcut's task ends while the shortcut waits, what followed it is held" {
  var input = Dispatcher.new(Settings { max_tasks: 2 })
  (shell, chat) = (input.add_task(), input.add_task())
  tap(edit input, 'E', :may_move_focus)
  tap(edit input, 'T', :shortcut(chat))
  type_text(edit input, "a")
  input.end_task(chat, 0s)
  expect input.add_task() fails :too_many_tasks
  expect read_all(edit input, shell) == "+E"
  expect input.answer(shell, 0, chat, 0s) fails :no_such_task
  input.answer(shell, 0, shell, 0s)
  expect read_all(edit input, shell) == "-E"
  expect salvage_all(edit input, chat) == "+T-T+a-a"
}
