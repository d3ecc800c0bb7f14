// Room to get away from a hung task.
//
// `max_backlog` keeps a task's own presses out of the reserve. But a press that waits for an answer
// could go to any task, so that alone wouldn't keep one task from getting the whole pool.

part of typeahead

// Whether one more press would take the last slots that a shortcut could use.
fn Dispatcher.is_nearly_full(self) -> Bool {
  @settings.reserve_percent > 0 and @pool.free < @controls_down + 2 * tap_size
}

// Whether a press that has to wait could leave no room for a shortcut. At worst, all that's typed
// ahead goes to the task that has the most already, and that task hangs. The user then has the free
// slots, and those that the other tasks give back by reading.
fn Dispatcher.could_trap(self) -> Bool {
  if not @is_asking or not @is_nearly_full() { return false }
  var total = 0, largest = 0
  for slot in 0..@tasks.size {
    invariant 0 <= largest <= total <= slot * (1 << 34)

    total += @share(slot)
    largest = max(largest, @share(slot))
  }

  @pool.free + total - largest < @controls_down + 2 * tap_size
}

// The slots, taken or promised, whose events are sure to go to this task.
fn Dispatcher.share(self, slot: Size) -> Int {
  proved require slot < @tasks.size
  claim 0 <= result <= 1 << 34

  Int(@pool.size(slot)) + @tasks[slot].expected
}

// Whether this press is a try at leaving a hung task, and may find no room. The task then loses its
// say at once, even if the press is refused. That settles where the typed-ahead input goes, and
// lets other tasks read any releases that were stuck in it, which makes room for the next try.
fn Dispatcher.is_tight_escape(self, control: Control, intent: Intent) -> Bool {
  intent is :shortcut(task)
    and @is_nearly_full()
    and @tasks[@focused].state is :hung
    and not @is_down(control)
    and @state(task) is not :ended
    and task.slot != @focused
}
