import typeahead { Dispatcher }

fn main() {
  var input = Dispatcher.new()
  launcher = input.add_task()  // The first task starts with the focus.

  // The user presses Enter, and types a letter before the editor has opened.
  _ = input.press(:key(28), 0s, :may_move_focus)
  _ = input.release(:key(28), 1s)
  _ = input.press(:key(35), 2s)
  _ = input.release(:key(35), 3s)
  _ = input.tick(3s)  // This notices hung tasks. Call it again by the time that it returns.

  // The launcher gets to run, opens the editor and passes it the focus.
  editor = input.add_task()
  while input.read(launcher, 4s) is some(delivery) {
    Console.print("launcher: {delivery.event.action} {delivery.event.control}")
    if delivery.must_answer { input.answer(launcher, delivery.event.number, editor, 4s) }
  }

  while input.read(editor, 4s) is some(delivery) {
    Console.print("editor: {delivery.event.action} {delivery.event.control}")

    // It keeps the focus.
    if delivery.must_answer { input.answer(editor, delivery.event.number, editor, 4s) }
  }
}
