// What comes in from keyboards and switches.

part of typeahead

// This has room for all of Linux's key codes, and for those of a USB keyboard.
const key_count = 1024
const control_count = key_count + 256

type ControlIndex = Int where 0 <= it < control_count
pub type KeyCode = u16 where it < key_count

// Something that the user can press. Switches, such as a head switch, are routed just like keys.
pub type Control = key(KeyCode) | switch(u8)
pub type Action = press | release

// Accepted events are numbered from 0. Their order goes by that number, and never by their time.
pub data Event {
  number: Size,
  time: Duration,
  control: Control,
  action: Action,

  // Whether it's the press of a shortcut, which a task shouldn't take for typing. It's false for
  // that key's release.
  is_shortcut: Bool = false,
}

// What a press may do to the focus. The host says which, since it knows the key map and the chords.
//
// - `typing` goes to the focused task, and leaves the focus alone.
// - `may_move_focus`, such as Enter, goes to the focused task. Later events wait for its answer.
// - `shortcut`, such as Alt+Tab, gives the focus to a task, and then acts like `may_move_focus`.
//
// We call the last two *focus events*.
pub type Intent = typing | may_move_focus | shortcut(Task)

// If `must_answer` is true, later input is waiting until the task calls `answer`. A replay is an
// event that an earlier run of the task read and didn't save. It never has to be answered.
pub data Delivery { event: Event, must_answer: Bool, is_replay: Bool = false }

// A control's place in the dispatcher's table.
fn Control.index(self) -> ControlIndex {
  match self {
    :key(code) => Int(code)
    :switch(number) => key_count + Int(number)
  }
}
