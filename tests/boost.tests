import typeahead { Dispatcher, Settings }
import ./helpers { read_all, tap, type_text }

test "the boost lasts until the answer, and then passes to the task that reads the backlog" {
  var input = Dispatcher.new()
  (launcher, editor, backup) = (input.add_task(0), input.add_task(3), input.add_task(255))
  expect input.boosted() is none

  tap(edit input, 'E', :may_move_focus)
  type_text(edit input, "hi")
  expect input.priority(launcher) == 256 and input.priority(backup) == 255
  expect read_all(edit input, launcher) == "+E"
  expect input.boosted() == launcher

  input.answer(launcher, editor, 0s)
  expect input.priority(launcher) == 0 and input.priority(editor) == 259
  expect read_all(edit input, editor) == "+h-h+i-i"
  expect input.boosted() is none and input.priority(editor) == 3
}

test "a smaller boost leaves more urgent tasks on top" {
  var input = Dispatcher.new(Settings { boost: 10 })
  (editor, audio) = (input.add_task(5), input.add_task(200))
  type_text(edit input, "a")
  expect input.priority(editor) == 15 and input.priority(audio) == 200
}
