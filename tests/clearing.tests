import typeahead { Counts, Dispatcher, Settings, Task, TraceRecord }
import ./helpers {
  clear, copies_of, held_for, key, read_all, read_one, salvage_all, switch_to, take_trace, tap,
  type_text,
}

// The editor has the focus.
fn editor_and_chat(
  settings: Settings = Settings {},
  copy_limit: Size = 100,
) -> (Dispatcher, Task, Task) {
  var input = Dispatcher.new(settings)
  (editor, chat) = (input.add_task(copy_limit: copy_limit), input.add_task())
  (input, editor, chat)
}

test "the Backspaces that I typed at a frozen editor never reach it" {
  var (input, editor, _) = editor_and_chat()
  type_text(edit input, "h")
  expect read_all(edit input, editor) == "+h-h"
  type_text(edit input, "BBB", 1s)
  _ = input.tick(6s)
  expect clear(edit input, editor, 6s) == [2, 3, 4, 5, 6, 7]
  expect input.counts() == Counts { accepted: 8, delivered: 2, salvaged: 6, waiting: 0, held: 0 }
  expect input.state(editor) == :hung and input.focus() == editor and not input.has_input(editor)
  expect clear(edit input, editor, 6s) == []
  type_text(edit input, "i", 6s)
  expect read_all(edit input, editor, 6s) == "+i-i"
  expect copies_of(input, editor) == [0, 1, 8, 9]
}

test "clearing takes a switch's events too, and leaves the copies and replays" {
  var (input, editor, _) = editor_and_chat()
  type_text(edit input, "h")
  expect read_all(edit input, editor) == "+h-h"
  input.restart(editor, 10s)
  _ = input.press(:switch(0), 11s)
  _ = input.release(:switch(0), 11s)
  _ = input.tick(15s)
  expect clear(edit input, editor, 15s) == [2, 3]
  expect read_all(edit input, editor, 15s) == "(+h)(-h)"
  expect copies_of(input, editor) == [0, 1] and not input.has_gap(editor)
  input.restart(editor, 15s)
  expect read_all(edit input, editor, 15s) == "(+h)(-h)"
}

test "a task that's responsive or has ended can't be cleared" {
  var (input, editor, _) = editor_and_chat()
  type_text(edit input, "x")
  _ = input.tick(4s)
  expect clear(edit input, editor, 4s) fails :cannot_clear
  expect input.counts().waiting == 2
  input.end_task(editor, 4s)
  expect clear(edit input, editor, 4s) fails :no_such_task
  expect salvage_all(edit input, editor, 4s) == "+x-x"
}

test "a task whose answer is awaited can't be cleared until I leave it" {
  var (input, editor, chat) = editor_and_chat()
  type_text(edit input, "x")
  tap(edit input, 'E', :may_move_focus)
  type_text(edit input, "h")
  _ = input.tick(5s)
  expect input.state(editor) == :hung
  expect clear(edit input, editor, 5s) fails :cannot_clear
  switch_to(edit input, chat, 6s)
  expect clear(edit input, editor, 6s) == [0, 1, 2, 3, 4, 5]
  expect input.focus() == chat
}

test "clearing one hung task leaves another's input" {
  var (input, editor, chat) = editor_and_chat()
  type_text(edit input, "x")
  switch_to(edit input, chat, 1s)
  type_text(edit input, "y", 2s)
  _ = input.tick(7s)
  expect input.state(editor) == :hung and input.state(chat) == :hung
  expect clear(edit input, editor, 7s) == [0, 1]
  expect input.counts().held == 2
  expect read_all(edit input, chat, 7s) == "+y-y"
}

test "clearing frees the room in the pool" {
  var (input, editor, _) = editor_and_chat(Settings { pool_size: 40 })
  type_text(edit input, "x".repeat(19))
  expect input.press(key('x'), 0s) fails :backlog_full
  _ = input.tick(5s)
  expect clear(edit input, editor, 5s) == List.filled_by(38, number => number)
  type_text(edit input, "x".repeat(19), 5s)
  expect input.press(key('x'), 5s) fails :backlog_full
}

test "a wait for another task's answer doesn't stop a clear, and isn't touched by it" {
  var (input, editor, chat) = editor_and_chat()
  type_text(edit input, "x")
  tap(edit input, 'T', :shortcut(chat), 4s)
  type_text(edit input, "y", 4s)
  _ = input.tick(5s)
  expect clear(edit input, editor, 5s) == [0, 1]
  expect read_all(edit input, chat, 5s) == "+T"
  input.answer(chat, 2, editor, 5s)
  expect read_all(edit input, editor, 5s) == "+y-y"
}

test "a clear is traced as salvage at its own time, and a refused one changes nothing" {
  var (input, editor, chat) = editor_and_chat()
  type_text(edit input, "x")
  _ = input.tick(5s)
  _ = take_trace(edit input)
  expect clear(edit input, chat, 1h) fails :cannot_clear
  _ = clear(edit input, editor, 6s)
  expect take_trace(edit input) == [
    TraceRecord { time: 6s, step: :salvaged(0, editor) },
    TraceRecord { time: 6s, step: :salvaged(1, editor) },
  ]
}

test "clearing doesn't put off a hung task's turn with the boost" {
  var (input, editor, _) = editor_and_chat()
  type_text(edit input, "x")
  expect input.tick(5s) == 10s
  _ = clear(edit input, editor, 8s)
  type_text(edit input, "y", 9s)
  expect held_for(input, editor) == "+y-y" and input.boosted() is none
  _ = input.tick(10s)
  expect input.boosted() == editor
}

test "a key that was down when the editor froze doesn't stick" {
  var (input, editor, _) = editor_and_chat()
  _ = input.press(key('S'), 0s)
  _ = input.press(key('C'), 0s)
  expect read_all(edit input, editor) == "+S+C"
  type_text(edit input, "B")
  _ = input.release(key('C'), 0s)
  type_text(edit input, "C")
  _ = input.release(key('S'), 0s)
  type_text(edit input, "B")
  _ = input.tick(5s)
  expect clear(edit input, editor, 5s) == [2, 3, 5, 6, 8, 9]
  expect input.counts() == Counts { accepted: 10, delivered: 2, salvaged: 6, waiting: 0, held: 2 }
  expect clear(edit input, editor, 5s) == [] and held_for(input, editor) == "-C-S"

  type_text(edit input, "i", 5s)
  is_restarted = each(false, true)
  if is_restarted { input.restart(editor, 5s) }
  expect read_all(edit input, editor, 5s)
    == if is_restarted { "(+S)(+C)-C-S+i-i" } else { "-C-S+i-i" }
}

test "a press that was saved before a restart still gets its release" {
  var (input, editor, _) = editor_and_chat()
  type_text(edit input, "SB")
  expect read_one(edit input, editor) == "+S"
  input.save(editor, 0, 0s)
  input.restart(editor, 0s)
  _ = input.tick(5s)
  expect clear(edit input, editor, 5s) == [2, 3]
  expect read_all(edit input, editor, 5s) == "-S"
}

test "a Backspace that I'm still holding down keeps its place, and a later clear can take it" {
  var (input, editor, _) = editor_and_chat()
  _ = input.press(key('S'), 0s)
  expect read_all(edit input, editor) == "+S"
  type_text(edit input, "B")
  _ = input.press(key('B'), 0s)
  type_text(edit input, "x")
  _ = input.release(key('S'), 0s)
  _ = input.tick(5s)
  expect clear(edit input, editor, 5s) == [1, 2, 4, 5] and input.is_down(key('B'))
  _ = input.release(key('B'), 6s)
  is_cleared_again = each(false, true)
  if is_cleared_again { expect clear(edit input, editor, 6s) == [3, 7] }
  expect read_all(edit input, editor, 6s) == if is_cleared_again { "-S" } else { "+B-S-B" }
}

test "a key that another task saw go down is cleared, even if that task had the same slot" {
  var (input, editor, chat) = editor_and_chat()
  type_text(edit input, "x")
  expect read_one(edit input, editor) == "+x"
  switch_to(edit input, chat, 0s)
  is_reused = each(false, true)
  if is_reused {
    input.end_task(editor, 0s)
    expect salvage_all(edit input, editor) == "(+x)-x"
  }

  newcomer = input.add_task()
  expect (newcomer.slot == editor.slot) == is_reused
  switch_to(edit input, newcomer, 0s)
  type_text(edit input, "x")
  _ = input.tick(5s)
  expect clear(edit input, newcomer, 5s) == [6, 7]
}

test "a switch that I haven't let go of stays held, and reaches the editor with its release" {
  var (input, editor, _) = editor_and_chat()
  type_text(edit input, "B")
  _ = input.press(:switch(0), 0s)
  _ = input.tick(5s)
  expect clear(edit input, editor, 5s) == [0, 1]
  expect input.counts() == Counts { accepted: 3, delivered: 0, salvaged: 2, waiting: 0, held: 1 }
  _ = input.release(:switch(0), 6s, may_move_focus: true)
  for number in [2, 3] {
    expect input.read(editor, 6s) is some(delivery)
      and (delivery.event.number, delivery.must_answer) == (number, number == 3)
  }
}

test "a press stays held while its release waits for another task's answer" {
  var (input, editor, chat) = editor_and_chat()
  _ = input.press(key('B'), 0s)
  _ = input.tick(5s)
  _ = input.press(key('T'), 6s, :shortcut(chat))
  _ = input.release(key('B'), 6s)
  _ = input.release(key('T'), 6s)
  expect clear(edit input, editor, 6s) == []
  expect read_all(edit input, chat, 6s) == "+T"
  input.answer(chat, 1, chat, 6s)
  expect clear(edit input, editor, 6s) == [0, 2]
  expect read_all(edit input, editor, 6s) == ""
}

test "a task that has been cleared stays hung until it calls read" {
  var (input, editor, _) = editor_and_chat(copy_limit: 0)
  type_text(edit input, "B")
  _ = input.tick(5s)
  expect clear(edit input, editor, 5s) == [0, 1]
  _ = input.tick(1h)
  expect input.state(editor) == :hung and not input.has_input(editor)
  expect input.read(editor, 1h) is none
  expect input.state(editor) == :responsive
}

test "a task that's restarted can't be cleared until it hangs again" {
  var (input, editor, _) = editor_and_chat(copy_limit: 0)
  type_text(edit input, "B")
  _ = input.tick(5s)
  input.restart(editor, 5s)
  expect clear(edit input, editor, 5s) fails :cannot_clear
  _ = input.tick(9s)
  expect clear(edit input, editor, 9s) fails :cannot_clear
  _ = input.tick(10s)
  expect clear(edit input, editor, 10s) == [0, 1]
}
