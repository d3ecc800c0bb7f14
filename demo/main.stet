// Sam types a message one slow letter at a time, on a computer where everything goes wrong. Pass
// --trace to see each event's way as well.

import typeahead { Control, Event, Task }
import ../simulation { Machine, Program }

const enter: Control = :key('\n')
const head_switch: Control = :switch(0)

type Story { machine: Machine, shows_events: Bool }

fn Story.say(edit self, line: Str) {
  @print_trace()
  Console.print("\n{line}")
}

fn Story.print_trace(edit self) {
  while @machine.input.next_trace() is some(record) {
    is_about_an_event = record.step is :accepted(_) | :typed_ahead(_) | :routed(_, _) | :held(_, _)
      or record.step is :delivered(_, _) | :replayed(_, _)
    if is_about_an_event and not @shows_events { continue }
    time = record.time.float_seconds().to_fixed(3).pad_start(9)
    Console.print("{time}s  {record.step.describe(task => @machine.name(task))}")
  }
}

fn Story.type_slowly(edit self, text: Str) {
  for letter in text.bytes {
    @machine.tap(:key(letter), 600ms)
    @machine.run_for(2400ms)
  }
}

fn letters(events: [Event]) -> Text {
  var text = ""
  for event in events {
    is_typed = event.action is :press and not event.is_shortcut
    if is_typed and event.control is :key(code) and code >= ' ' { text.push_char(Char(u8(code))) }
  }

  text
}

fn Story.text_in(self, task: Task) -> Text { letters(@machine.memory(task)) }

fn Story.held_letters(self, task: Task) -> Text {
  var events = List<Event>()
  @machine.input.each_held(task, event => events.push(event))
  letters(events)
}

fn tell(shows_events: Bool) {
  var story = Story { machine: Machine.new(), shows_events }
  story.say("The computer starts.")
  launcher = story.machine.start(Program { name: "launcher", answer_time: 4s })
  editor = story.machine.start(Program { name: "editor", copy_limit: 100 })
  helper = story.machine.start(Program { name: "helper" })
  updater = story.machine.start(Program { name: "updater", is_busy: true })
  story.machine.link(launcher, enter, editor)
  story.machine.link(helper, enter, editor)

  story.say("Sam opens the editor, which is slow to appear, and starts typing without waiting.")
  story.machine.tap(enter, 600ms, :may_move_focus)
  story.type_slowly("see you ")

  story.say("The updater tries to pop up between two letters.")
  story.machine.input.request_focus(updater, story.machine.now) catch _ {}  // It's in the trace.

  story.say("The editor freezes. Sam is looking at the keyboard, and finishes the sentence.")
  story.machine.freeze(editor)
  story.type_slowly("at the lake")

  story.say("Sam presses the head switch for help, and is shown \"{story.held_letters(editor)}\".")
  story.machine.tap(head_switch, 1s, :shortcut(helper))
  story.machine.run_for(5s)

  story.say(
    "The helper restarts the editor, which had \"{story.text_in(editor)}\" and hadn't saved it."
  )
  story.machine.restart(editor)
  story.say("The new editor starts with \"{story.text_in(editor)}\".")
  story.machine.run_for(1s)

  story.say("A second later it has \"{story.text_in(editor)}\", and Sam goes back to it.")
  story.machine.tap(enter, 600ms, :may_move_focus)
  story.type_slowly("!")

  story.say("What each task has:")
  for task in [launcher, editor, helper, updater] {
    Console.print("  {story.machine.name(task).pad_end(9)}\"{story.text_in(task)}\"")
  }

  counts = story.machine.input.counts()
  story.say("Of {counts.accepted} events, {counts.delivered} were delivered.")
}

fn main() -> u8 {
  match Env.args() {
    [] => tell(false)
    ["--trace"] => tell(true)
    else => {
      Log.line("usage: demo [--trace]")
      return 2
    }
  }

  0
}
