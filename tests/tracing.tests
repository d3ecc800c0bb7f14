import typeahead { Dispatcher, Settings }
import ./helpers { key, read_all, salvage_all, take_trace, tap, type_text }

// Takes the whole trace, and names the tasks A, B and so on.
fn trace_lines(edit input: Dispatcher) -> List<Text> {
  take_trace(edit input)
    .map(record => "{record.time} {record.step.describe(task => "{Char('A' + u8(task.slot))}")}")
}

test "the trace follows input through a hang and a change of focus" {
  var input = Dispatcher.new()
  (launcher, editor) = (input.add_task(), input.add_task())
  expect trace_lines(edit input) == ["0s A added", "0s A has the focus", "0s B added"]

  _ = input.press(key('E'), 1s, :may_move_focus)
  _ = input.press(key('a'), 2s)
  expect input.press(key('a'), 2s) fails :already_down
  expect input.request_focus(editor, 3s) fails :input_pending
  _ = input.tick(6s)
  _ = input.read(launcher, 7s)
  input.answer(launcher, 0, editor, 8s)
  expect trace_lines(edit input) == [
    "1s #0 accepted",
    "1s #0 routed to A",
    "1s later input waits for A to answer",
    "2s #1 accepted",
    "2s #1 waits for the answer",
    "2s press refused: that key or switch is already down",
    "3s B was refused the focus",
    "6s A hung, with 2 events set aside",
    "7s A recovered",
    "7s #0 read by A",
    "8s A answered",
    "8s B has the focus",
    "8s #1 routed to B",
  ]
}

test "the trace follows input that's salvaged" {
  var input = Dispatcher.new()
  editor = input.add_task()
  tap(edit input, 'E', :may_move_focus)
  _ = trace_lines(edit input)
  input.end_task(editor, 1s)
  _ = salvage_all(edit input, editor, 2s)
  expect trace_lines(edit input) == [
    "1s A ended, with 1 event set aside",
    "1s gave up on an answer from A",
    "1s #1 held for A",
    "2s #0 salvaged from A",
    "2s #1 salvaged from A",
  ]
}

test "the trace follows copies, by their numbers" {
  var input = Dispatcher.new()
  editor = input.add_task(copy_limit: 100)
  type_text(edit input, "a")
  _ = read_all(edit input, editor)
  _ = trace_lines(edit input)
  input.restart(editor, 1s)
  _ = input.read(editor, 2s)
  input.save(editor, 0, 3s)
  input.end_task(editor, 4s)
  _ = salvage_all(edit input, editor, 5s)
  expect trace_lines(edit input) == [
    "2s #0 replayed to A",
    "3s A saved through #0",
    "4s A ended, with 0 events set aside",
    "5s copy of #1 salvaged from A",
  ]
}

test "the trace doesn't say that input was set aside when it went on to another task" {
  var input = Dispatcher.new()
  (editor, chat) = (input.add_task(), input.add_task())
  _ = input.press(key('E'), 0s, :may_move_focus)
  _ = input.press(key('T'), 0s, :shortcut(chat))
  type_text(edit input, "hello")
  _ = trace_lines(edit input)

  what = each("hung", "ended")
  if what == "hung" { _ = input.tick(5s) } else { input.end_task(editor, 5s) }
  expect input.counts().held == 1
  expect trace_lines(edit input)[0] == "5s A {what}, with 1 event set aside"
}

test "the trace shows a hung task getting another chance" {
  var input = Dispatcher.new()
  (editor, chat) = (input.add_task(), input.add_task())
  type_text(edit input, "a")
  _ = input.tick(5s)
  _ = input.press(key('T'), 5s, :shortcut(chat))
  _ = input.read(chat, 5s)
  _ = trace_lines(edit input)
  input.answer(chat, 2, editor, 6s)
  expect trace_lines(edit input)
    == ["6s B answered", "6s A has the focus", "6s A gets another chance"]
}

test "a trace that overflows says how much is missing, and keeps the newest" {
  var input = Dispatcher.new(Settings { trace_size: 3 })
  _ = input.add_task()
  type_text(edit input, "a", 1s)
  expect trace_lines(edit input)
    == ["1s 3 records missed", "1s #0 routed to A", "1s #1 accepted", "1s #1 routed to A"]

  _ = input.press(key('b'), 2s)
  expect trace_lines(edit input) == ["2s #2 accepted", "2s #2 routed to A"]
}
