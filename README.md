# typeahead

A kernel input dispatcher for people whose every keystroke takes effort. It routes timed key and
switch events among tasks, through one fixed pool.

- **Typing ahead is safe.** After an event that may move the focus, later events wait until the task
  says where the focus went. That task is boosted, and then so is the one that has to catch up.
- **Nothing steals the focus** while input is pending, or between one slow letter and the next.
- **A hung task's input is held.** It gets it all back if it wakes or is restarted, and the host can
  salvage it if the task ends. Meanwhile a shortcut takes the user elsewhere.
- **A trace** shows where each event went.

## Using it
Add the package with `stet add DIR you/typeahead`, where DIR is this folder.

```stet
import you/typeahead { Dispatcher }

fn main() {
  var input = Dispatcher.new()
  launcher = input.add_task()  // The first task starts with the focus.

  // The user presses Enter, and types a letter before the editor has opened.
  _ = input.press(:key(28), 0s, :may_move_focus)
  _ = input.release(:key(28), 1s)
  _ = input.press(:key(35), 2s)
  _ = input.release(:key(35), 3s)
  _ = input.tick(3s)  // This notices hung tasks. Call it again by the time that it returns.

  // The launcher gets to run, opens the editor and passes it the focus.
  editor = input.add_task()
  while input.read(launcher, 4s) is some(delivery) {
    Console.print("launcher: {delivery.event.action} {delivery.event.control}")
    if delivery.must_answer { input.answer(launcher, editor, 4s) }
  }

  while input.read(editor, 4s) is some(delivery) {
    Console.print("editor: {delivery.event.action} {delivery.event.control}")
    if delivery.must_answer { input.answer(editor, editor, 4s) }  // It keeps the focus.
  }
}
```
```text
launcher: press key(28)
launcher: release key(28)
editor: press key(35)
editor: release key(35)
```

The dispatcher never waits or reads a clock. Pass it the time since boot, and make one call at a
time. A call that's refused fails with a `Refusal`. The sizes and times are in `Settings`, at the top
of typeahead.stet.

| Caller | Call | What it does |
|-|-|-|
| Driver | `press(control, now, intent)` | Accepts a press. Its intent is `:typing`, `:may_move_focus` or `:shortcut(task)`. If there's no room it's refused, and nothing older is dropped. |
| | `release(control, now)` | Accepts a release. Add `may_move_focus: true` for a switch that acts when it's let go. |
| Task | `read(task, now)` | Delivers its next event. |
| | `answer(task, next, now)` | Says who has the focus now. It's due after each delivery with `must_answer`. |
| | `request_focus(task, now)` | Asks for the focus, as a pop-up does. |
| Scheduler | `has_input(task)`, `priority(task)`, `boosted()` | Say whom to wake and whom to run. |
| | `tick(now)` | Marks tasks as hung. |
| Host | `add_task(priority)`, `restart(task, now)`, `end_task(task, now)` | Report a task's start, restart and end. |
| | `each_held(task, visit)` | Shows held input, and leaves it there. |
| | `salvage(now, keep)` | Takes the input of tasks that have ended. Call it regularly, since that input takes up the pool until you do. |
| | `focus()`, `state(task)`, `counts()`, `next_trace()` | Say what's going on. |

## Simulated tasks and the demo
`you/typeahead/simulation` has a `Machine` that runs slow, busy and frozen tasks on one simulated
processor. The demo uses it to follow one message through a slow launch, a pop-up and a hang:

    stet build demo/main.stet -o tmp/demo
    tmp/demo            # Add --trace to see every event.

## Speed
Each event takes constant time to accept, route and read: about 25 to 50 ns in all where it
was written, with the trace on, and with up to 20 million events waiting. An `answer` routes all
that was typed ahead up to the next focus event. `add_task`, `request_focus`, `is_input_pending`,
`salvage`, `counts` and a `tick` that's due look at every slot in the task table. The default
settings take about 560 KB, most of it for the trace.

    stet build bench/main.stet -o tmp/bench && tmp/bench

## How sure it is
NOTES.md lists the rules. These are **proved**, for calls that return:
- The counts always add up: accepted = delivered + salvaged + waiting + held.
- `request_focus` never moves the focus while input is pending: an event is waiting, input is held
  for the focused task, a key is down or an answer is due. With nothing pending, it's granted to any
  live task once the quiet time is over.
- A release is refused only if its key isn't down, and the pool always counts a free slot for each
  key that is.
- A refused `answer` changes nothing.
- No method of the dispatcher allocates after `new`, apart from what your own closures do.

These are **only tested**: that each event comes out once, unchanged and in order; that a release
goes to the task that got its press; that typed-ahead input goes to the same task however slow the
tasks are; and the boost, hangs, the quiet time, the reserve, the pool's links, the trace and the
simulation. The tests check the rules from outside on generated calls, and compare the dispatcher
with a plain version (tests/model.tests). Indexes and sums are **checked at run time**, so a bug
there would panic.
