import typeahead { Counts, Dispatcher, Settings }
import ./helpers { DiskFull, copies_of, held_for, read_all, salvage_all, type_text }

test "past its limit, a task's oldest copy is pushed out and leaves a gap" {
  var input = Dispatcher.new()
  editor = input.add_task(copy_limit: 4)
  type_text(edit input, "ab")
  expect copies_of(input, editor) == []  // Only what has been read is copied.
  _ = read_all(edit input, editor)
  expect copies_of(input, editor) == [0, 1, 2, 3] and not input.has_gap(editor)

  type_text(edit input, "c")
  _ = read_all(edit input, editor)
  expect copies_of(input, editor) == [2, 3, 4, 5] and input.has_gap(editor)
}

test "a save closes the gap once it reaches it, and leaves later input alone" {
  var input = Dispatcher.new()
  editor = input.add_task(copy_limit: 3)
  type_text(edit input, "abc")
  _ = read_all(edit input, editor)
  expect copies_of(input, editor) == [3, 4, 5] and input.has_gap(editor)
  input.save(editor, 1, 0s)
  expect copies_of(input, editor) == [3, 4, 5] and input.has_gap(editor)
  input.save(editor, 2, 0s)
  expect copies_of(input, editor) == [3, 4, 5] and not input.has_gap(editor)

  type_text(edit input, "d")
  input.save(editor, 99, 0s)
  expect copies_of(input, editor) == []
  expect read_all(edit input, editor) == "+d-d"
  expect copies_of(input, editor) == [6, 7] and not input.has_gap(editor)
}

test "any number can be saved, and only the task's own copies go" {
  var input = Dispatcher.new()
  (editor, chat) = (input.add_task(copy_limit: 100), input.add_task(copy_limit: 100))
  type_text(edit input, "a")
  _ = read_all(edit input, editor)
  input.save(chat, Int.max_value(), 0s)
  input.save(editor, Int.min_value(), 0s)
  expect copies_of(input, editor) == [0, 1]
  input.save(editor, Int.max_value(), 0s)
  expect copies_of(input, editor) == []
}

test "a password prompt has no copies, and needs none of the total" {
  var input = Dispatcher.new(Settings { max_copies: each(0, 4096) })
  prompt = input.add_task()
  type_text(edit input, "a")
  expect not input.has_gap(prompt)
  expect read_all(edit input, prompt) == "+a-a"
  expect copies_of(input, prompt) == [] and input.has_gap(prompt)
  input.end_task(prompt, 0s)
  expect salvage_all(edit input, prompt) == ""
}

test "the limits share a total, and copies never cause a press to be refused" {
  var input = Dispatcher.new(Settings { pool_size: 40, max_copies: 100 })
  editor = input.add_task(copy_limit: 60)
  expect input.add_task(copy_limit: 41) fails :too_many_copies
  _ = input.add_task(copy_limit: 40)
  for _ in 0..100 {
    type_text(edit input, "a")
    expect read_all(edit input, editor) == "+a-a"
  }

  expect copies_of(input, editor) == List.filled_by(60, at => 140 + at)
  input.end_task(editor, 0s)
  expect input.add_task(copy_limit: 60) fails :too_many_copies
  _ = salvage_all(edit input, editor)
  newcomer = input.add_task(copy_limit: 60)
  expect copies_of(input, newcomer) == [] and not input.has_gap(newcomer)
}

test "too many tasks is reported first, and a task that ends with no copies frees its limit" {
  var input = Dispatcher.new(Settings { max_tasks: 2 })
  expect input.add_task(copy_limit: 4097) fails :too_many_copies
  expect input.focus() is none and input.next_trace() is none
  (_, chat) = (input.add_task(), input.add_task(copy_limit: 4096))
  expect input.add_task(copy_limit: 1) fails :too_many_tasks
  input.end_task(chat, 0s)
  expect input.add_task(copy_limit: 4096) succeeds
}

test "salvage hands over the copies and then the unread input, and what fails stays" {
  var input = Dispatcher.new()
  editor = input.add_task(copy_limit: 100)
  type_text(edit input, "a")
  _ = read_all(edit input, editor)
  type_text(edit input, "b")
  input.end_task(editor, 0s)
  expect input.save(editor, 1, 0s) fails :no_such_task
  expect held_for(input, editor) == "+b-b"

  var kept = List<(Int, Bool)>()
  expect input.salvage(0s, (_, event, is_replay) => {
    if kept.size == 1 { fail DiskFull {} }
    kept.push((event.number, is_replay))
  }) fails DiskFull {}

  expect kept == [(0, true)]
  expect salvage_all(edit input, editor) == "(-a)+b-b"
  expect input.counts() == Counts { accepted: 4, delivered: 2, salvaged: 2, waiting: 0, held: 0 }
  expect salvage_all(edit input, editor) == ""
}

test "a new task never inherits an old one's copies, or its gap" {
  var input = Dispatcher.new(Settings { max_tasks: 2 })
  (editor, shell) = (input.add_task(copy_limit: 1), input.add_task())
  type_text(edit input, "a")
  _ = read_all(edit input, editor)
  input.end_task(editor, 0s)
  input.request_focus(shell, 1h)
  expect input.add_task() fails :too_many_tasks
  expect salvage_all(edit input, editor) == "(-a)" and input.has_gap(editor)

  newcomer = input.add_task(copy_limit: 1)
  expect newcomer.slot == editor.slot and not input.has_gap(newcomer)

  // Nor does the old one's name show the new one's.
  input.request_focus(newcomer, 1h)
  type_text(edit input, "b", 1h)
  _ = read_all(edit input, newcomer, 1h)
  expect copies_of(input, newcomer) == [3] and input.has_gap(newcomer)
  expect copies_of(input, editor) == [] and not input.has_gap(editor)
}
