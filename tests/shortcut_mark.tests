// A task can tell a shortcut's press from typing, by `is_shortcut`.

import typeahead { Dispatcher }
import ./helpers { key, tap, type_text }

test "only a shortcut's press says that it is one, as it's read, replayed, shown or salvaged" {
  var input = Dispatcher.new()
  (_, chat) = (input.add_task(), input.add_task(copy_limit: 100))
  _ = input.press(key('A'), 0s)
  tap(edit input, '2', :shortcut(chat))
  _ = input.release(key('A'), 0s)
  type_text(edit input, "hi")
  expected = [1, 2, 4, 5, 6, 7].map(number => (number, number == 1))
  var marks = List<(Int, Bool)>()
  for is_replay in [false, true] {
    while input.read(chat, 0s) is some(delivery) {
      marks.push((delivery.event.number, delivery.event.is_shortcut))
      expect delivery.is_replay == is_replay
      if delivery.must_answer { input.answer(chat, 1, chat, 0s) }
    }

    expect replace(edit marks, []) == expected
    input.restart(chat, 0s)
  }

  input.each_copy(chat, event => marks.push((event.number, event.is_shortcut)))
  expect replace(edit marks, []) == expected
  input.end_task(chat, 0s)
  input.salvage(0s, (_, event, _) => marks.push((event.number, event.is_shortcut)))
  expect marks == expected
}

test "a shortcut's press still says that it is one when it's cleared" {
  var input = Dispatcher.new()
  (editor, chat) = (input.add_task(), input.add_task())
  tap(edit input, 'T', :shortcut(chat))
  _ = input.tick(5s)
  tap(edit input, 'T', :shortcut(editor), 5s)
  var marks = List<(Int, Bool)>()
  input.clear_held(chat, 5s, event => marks.push((event.number, event.is_shortcut)))
  expect marks == [(0, true), (1, false)] and input.focus() == editor
}
