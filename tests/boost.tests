import typeahead { Counts, Dispatcher, Settings }
import ./helpers { held_for, key, read_all, switch_to, tap, type_text }

test "the boost lasts until the answer, and then passes to the task that reads the backlog" {
  var input = Dispatcher.new()
  (launcher, editor, backup) = (input.add_task(0), input.add_task(3), input.add_task(255))
  expect input.boosted() is none

  tap(edit input, 'E', :may_move_focus)
  type_text(edit input, "hi")
  expect input.priority(launcher) == 256 and input.priority(backup) == 255
  expect read_all(edit input, launcher) == "+E"
  expect input.boosted() == launcher

  input.answer(launcher, 0, editor, 0s)
  expect input.priority(launcher) == 0 and input.priority(editor) == 259
  expect read_all(edit input, editor) == "+h-h+i-i"
  expect input.boosted() is none and input.priority(editor) == 3
}

test "a smaller boost leaves more urgent tasks on top" {
  var input = Dispatcher.new(Settings { boost: 10 })
  (editor, audio) = (input.add_task(5), input.add_task(200))
  type_text(edit input, "a")
  expect input.priority(editor) == 15 and input.priority(audio) == 200
}

fn tick_each_second(edit input: Dispatcher, from: Int, to: Int) {
  for second in from..=to { _ = input.tick(second * 1s) }
}

test "a hung task with the focus gets the boost in turns, and is hung throughout" {
  var input = Dispatcher.new()
  editor = input.add_task()
  type_text(edit input, "a")
  for second in 0..=20 {
    next = input.tick(second * 1s)
    has_boost = second is 0..=4 | 10..=14 | 20
    expect input.boosted() == if has_boost { editor } else { none }
    expect input.priority(editor) == if has_boost { 256 } else { 0 }
    expect next <= (second / 5 + 1) * 5s
    if second < 5 { continue }
    expect input.state(editor) == :hung
    expect input.counts() == Counts { accepted: 2, delivered: 0, salvaged: 0, waiting: 0, held: 2 }
  }
}

test "a shortcut leaves a hung task at once in its turn with the boost" {
  var input = Dispatcher.new()
  (editor, chat) = (input.add_task(), input.add_task())
  type_text(edit input, "a")
  tick_each_second(edit input, 0, 12)
  _ = input.press(key('T'), 12s, :shortcut(chat))
  expect input.focus() == chat and input.boosted() == chat

  // The chat never reads either, and gets turns of its own.
  for second in 13..=40 {
    _ = input.tick(second * 1s)
    expect input.boosted() == if second is 13..=16 | 22..=26 | 32..=36 { chat } else { none }
    expect input.priority(editor) == 0 and held_for(input, editor) == "+a-a"
  }
}

test "a turn is timed from the tick that began it" {
  var input = Dispatcher.new()
  editor = input.add_task()
  type_text(edit input, "a")
  for (now, has_boost) in [(5s, false), (13s, true), (17.9s, true), (18s, false)] {
    _ = input.tick(now)
    expect input.boosted() == if has_boost { editor } else { none }
  }
}

test "reading ends the turns, and the next hang starts them afresh" {
  var input = Dispatcher.new()
  editor = input.add_task()
  type_text(edit input, "a")
  tick_each_second(edit input, 0, 7)
  _ = input.read(editor, 7s)
  expect input.state(editor) == :responsive and input.boosted() == editor
  tick_each_second(edit input, 8, 12)
  expect input.state(editor) == :hung and input.boosted() is none
  tick_each_second(edit input, 13, 16)
  expect input.boosted() is none
  _ = input.tick(17s)
  expect input.state(editor) == :hung and input.boosted() == editor
}

test "a task that ends in its turn with the boost isn't boosted again" {
  var input = Dispatcher.new()
  editor = input.add_task()
  type_text(edit input, "a")
  tick_each_second(edit input, 0, 10)
  input.end_task(editor, 10s)
  for second in 10..=20 {
    _ = input.tick(second * 1s)
    expect input.boosted() is none
  }
}

test "a hung task with nothing to do isn't boosted, but its turns go on" {
  var input = Dispatcher.new(Settings { pool_size: 4 })
  (editor, chat) = (input.add_task(), input.add_task())
  type_text(edit input, "a")
  switch_to(edit input, chat)
  _ = input.press(:switch(1), 0s)
  _ = input.release(:switch(1), 0s, may_move_focus: true)
  expect read_all(edit input, chat) == "+1-1"
  tick_each_second(edit input, 0, 5)

  // The refused shortcut ends the wait for the chat's answer.
  expect input.press(key('T'), 5s, :shortcut(editor)) fails :backlog_full
  tick_each_second(edit input, 6, 12)
  expect input.state(chat) == :hung and input.boosted() is none
  type_text(edit input, "x", 12s)
  expect input.boosted() == chat
  _ = input.tick(15s)
  expect input.boosted() is none
}
