// What comes in from keyboards and switches.

part of typeahead

// This has room for all of Linux's key codes, and for those of a USB keyboard.
const key_count = 1024
const control_count = key_count + 256

pub type KeyCode = u16 where it < key_count

// Something that the user can press. Switches, such as a head switch, are routed just like keys.
pub type Control = key(KeyCode) | switch(u8)
pub type Action = press | release

// Accepted events are numbered from 0. Their order goes by that number, and never by their time.
pub data Event { number: Size, time: Duration, control: Control, action: Action }

// A control's place in the dispatcher's table.
fn Control.index(self) -> Size {
  match self {
    :key(code) => Int(code)
    :switch(number) => key_count + Int(number)
  }
}
