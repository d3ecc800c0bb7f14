// What's typed ahead goes where it would have gone if the tasks had kept up.

import typeahead { Dispatcher, Event, Intent, Settings, Task }
import ./driver { Which, controls }
import ./helpers { catch_up, run_once }

// Each stroke presses its control, or releases it if it's down. `turns` are the tasks that get to
// run after it, when they're slow.
data Stroke { control: Which, kind: Kind, turns: List<Which> }
type Kind = typing | enter | shortcut(Which)

// Returns the numbers of the events that each task read.
fn play(strokes: [Stroke], is_slow: Bool, can_hang: Bool) -> List<List<Int>> {
  var input =
    Dispatcher.new(Settings { pool_size: strokes.size + 5, reserve_percent: 0, trace_size: 1 })
  tasks = [input.add_task(), input.add_task(), input.add_task()]
  var seen = List.filled(3, List<Int>()), now = 0s
  for stroke in strokes {
    control = controls[stroke.control]

    // A shortcut is how the user gives up on a hung task, so the two aren't tried together.
    intent: Intent = match stroke.kind {
      :typing => :typing
      :shortcut(which) if not can_hang => :shortcut(tasks[which])
      :shortcut(_) | :enter => :may_move_focus
    }

    _ = if input.is_down(control) {
      input.release(control, now, intent is not :typing)
    } else {
      input.press(control, now, intent)
    }

    now += 3s
    if can_hang { _ = input.tick(now) }
    if is_slow {
      for which in stroke.turns {
        run_once(
          edit input,
          tasks[which],
          now,
          (task, event) => handle(edit seen, tasks, task, event),
        )
      }
    } else {
      finish(edit input, tasks, edit seen, now)
    }
  }

  finish(edit input, tasks, edit seen, now)
  seen
}

// A task's answer depends only on the event, so it's the same whenever the task gets to it.
fn handle(edit seen: List<List<Int>>, tasks: [Task], task: Task, event: Event) -> Task {
  seen[task.slot].push(event.number)
  tasks[event.number % 3]
}

// Has the tasks read all that has been typed so far.
fn finish(edit input: Dispatcher, tasks: [Task], edit seen: List<List<Int>>, now: Duration) {
  catch_up(edit input, tasks, now, (task, event) => handle(edit seen, tasks, task, event))
  expect input.counts().delivered == input.counts().accepted
}

test "each task reads the same input, however slow the tasks are" (
  strokes: List<Stroke>,
  can_hang: Bool,
) {
  expect play(strokes, true, can_hang) == play(strokes, false, can_hang)
}
