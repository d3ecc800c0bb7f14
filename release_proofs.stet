// Why a release goes to the task that got its press. None of this is ever run.

part of typeahead

// Whether a control's latest event is a press.
spec fn is_pressed(entries: [Entry], control: Control) -> Bool {
  last = entries.last() else return false
  if last.event.control == control { return last.event.action is :press }
  is_pressed(entries[..entries.size - 1], control)
}

// The task that was routed a control's latest event, if that's a press.
spec fn holder(routed: [Receipt], control: Control) -> Task? {
  last = routed.last() else return none
  if last.event.control != control { return holder(routed[..routed.size - 1], control) }
  if last.event.action is :press { last.task } else { none }
}

// Whether the second of these events is a release, and the first is the event before it, of those
// for its control. `a_release_follows_its_press` shows that that's a press.
spec fn is_keystroke(routed: [Receipt], press: Int, release: Int) -> Bool {
  0 <= press < release < routed.size
    and routed[release].event.action is :release
    and routed[press].event.control == routed[release].event.control
    and every between in press + 1..release {
      routed[between].event.control != routed[release].event.control
    }
}

// The number of a control's latest event before this number, or -1.
spec fn previous(routed: [Receipt], number: Int, control: Control) -> Int {
  require 0 <= number <= routed.size
  claim -1 <= result < number and (result == -1 or routed[result].event.control == control)
  claim every between in result + 1..number { routed[between].event.control != control }

  if number == 0 or routed[number - 1].event.control == control { return number - 1 }
  previous(routed, number - 1, control)
}

// The number of a control's first event after this number, or `routed.size`.
spec fn following(routed: [Receipt], number: Int, control: Control) -> Int {
  require 0 <= number < routed.size
  decreases routed.size - number
  claim number < result <= routed.size
  claim result == routed.size or routed[result].event.control == control
  claim every between in number + 1..result { routed[between].event.control != control }

  if number + 1 == routed.size or routed[number + 1].event.control == control { return number + 1 }
  following(routed, number + 1, control)
}

// Every release has a press before it.
pub proof fn a_release_has_a_press(input: Dispatcher, release: Size) {
  require release < input.routed.size and input.routed[release].event.action is :release
  claim any press in 0..release {
    input.routed[press].event.control == input.routed[release].event.control
      and input.routed[press].event.action is :press
  }
}

// The event before a release, of those for its control, is a press that went to the same task.
pub proof fn a_release_follows_its_press(input: Dispatcher, before: Size, release: Size) {
  require is_keystroke(input.routed, before, release)
  claim input.routed[before].event.action is :press
  claim input.routed[before].task == input.routed[release].task

  holder_is_the_latest(input.routed[..release], input.routed[release].event.control, before)
}

// The event after a press, of those for its control, is a release.
proof fn a_press_is_followed_by_its_release(input: Dispatcher, press: Size, after: Size) {
  require press < after < input.routed.size and input.routed[press].event.action is :press

  spec control = input.routed[press].event.control

  require input.routed[after].event.control == control
  require every between in press + 1..after { input.routed[between].event.control != control }

  claim is_keystroke(input.routed, press, after)

  is_pressed_is_the_latest(input.typed[..after], control, press)
}

proof fn is_pressed_is_the_latest(entries: [Entry], control: Control, at: Size) {
  require at < entries.size and entries[at].event.control == control
  require every later in at + 1..entries.size { entries[later].event.control != control }
  claim is_pressed(entries, control) == (entries[at].event.action is :press)
}

proof fn holder_is_the_latest(routed: [Receipt], control: Control, at: Size) {
  require at < routed.size and routed[at].event.control == control
  require every later in at + 1..routed.size { routed[later].event.control != control }
  claim holder(routed, control)
    == if routed[at].event.action is :press { routed[at].task } else { none }
}
