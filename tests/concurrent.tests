// A dispatcher that's shared by tasks which really do run at the same time.

import sim
import tasks
import typeahead { Dispatcher, Event, Settings, Task }
import ./helpers { held_for, key, spell }

type Kernel { input: Dispatcher, started: MonotonicTime }

shared port Syscalls = Kernel { press, release, read, answer, request_focus, clear }

// Each call begins with a tick, so that tasks are also found to be hung along the way.
fn Kernel.now(edit self) -> Duration {
  now = Clock.monotonic() - @started
  _ = @input.tick(now)
  now
}

fn Kernel.press(edit self, letter: u8) -> Bool {
  _ = @input.press(key(letter), @now()) catch _ { return false }
  true
}

fn Kernel.release(edit self, letter: u8) -> Bool {
  _ = @input.release(key(letter), @now()) catch _ { return false }
  true
}

fn Kernel.read(edit self, task: Task) -> (Event, Bool)? {
  delivery = try (@input.read(task, @now()) catch _ { panic("no task ends") })
  (delivery.event, delivery.must_answer)
}

fn Kernel.answer(edit self, task: Task, number: Size, next: Task) -> Bool {
  @input.answer(task, number, next, @now()) catch _ { return false }
  true
}

// Once the request is granted, this returns how many events had been delivered, and what was held
// for another task.
fn Kernel.request_focus(edit self, task: Task, other: Task) -> (Size, Text)? {
  @input.request_focus(task, @now()) catch _ { return none }
  (@input.counts().delivered, held_for(@input, other))
}

fn Kernel.clear(edit self, task: Task) -> List<Event> {
  var found = List<Event>()
  @input.clear_held(task, @now(), event => found.push(event)) catch _ {}
  found
}

fn pause(most_ms: Int) { _ = tasks.sleep(Sim.below(most_ms) * 1ms) }

// E is already down. Each key goes down before the last one is let go, so that input is pending
// from start to end.
fn typist() {
  for (last, next) in [(u8('E'), u8('a')), ('a', 'b')] {
    pause(2000)
    expect Syscalls.press(next)
    pause(2000)
    expect Syscalls.release(last)
  }

  expect Syscalls.release('b')
}

fn reader(task: Task, next: Task, expected: Str) {
  var text = ""
  while text.size < expected.size {
    pause(8000)
    (event, must_answer) = Syscalls.read(task) else continue
    text.add(spell(event))
    if must_answer {
      pause(8000)
      expect Syscalls.answer(task, event.number, next)
    }
  }

  expect text == expected
}

fn intruder(task: Task, launcher: Task) {
  loop {
    if Syscalls.request_focus(task, launcher) is some((delivered, held)) {
      // All has been read, unless the launcher hung in the background before it read its release.
      expect (delivered, held) == (6, "") or (delivered, held) == (5, "-E")
      return
    }

    _ = tasks.sleep(500ms)
  }
}

test "a typist, two slow readers and an intruder act at once" {
  var input = Dispatcher.new(Settings { quiet_time: 0s })
  (launcher, editor, pop_up) = (input.add_task(), input.add_task(), input.add_task())
  _ = input.press(key('E'), 0s, :may_move_focus)
  with Syscalls = Kernel { input, started: Clock.monotonic() } {
    simulate(() => {
      _ = tasks.all(
        () => typist(),
        () => reader(launcher, editor, "+E-E"),
        () => reader(editor, editor, "+a+b-a-b"),
        () => intruder(pop_up, launcher),
      )
    })
  }
}

fn read_slowly(task: Task) -> List<Event> {
  var events = List<Event>()
  for turn in 0..12 {
    pause(12_000)
    if turn == 6 { _ = tasks.sleep(1m) }  // The typist has finished by then, and made six events.
    if Syscalls.read(task) is some((event, _)) { events.push(event) }
  }

  events
}

fn clear_often(task: Task) -> List<Event> {
  var events = List<Event>()
  for _ in 0..12 {
    pause(4000)
    events.append(Syscalls.clear(task))
  }

  events
}

test "a typist, a slow reader and a host that clears act at once" {
  var input = Dispatcher.new()
  editor = input.add_task()
  _ = input.press(key('E'), 0s)
  with Syscalls = Kernel { input, started: Clock.monotonic() } {
    simulate(() => {
      (_, got, cleared) =
        tasks.all(() => typist(), () => read_slowly(editor), () => clear_often(editor))
      expect (got + cleared).map(event => event.number).sorted() == [0, 1, 2, 3, 4, 5]
      expect got.map(event => event.number).is_sorted()
      for half in got {
        expect got.any(event => event.control == half.control and event.action != half.action)
      }
    })
  }
}
