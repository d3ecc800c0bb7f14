// Room to get away from a hung task.
//
// `max_backlog` keeps a task's own presses out of the reserve. But a press that waits for an answer
// could go to any task, so that alone wouldn't keep one task from getting the whole pool.

part of typeahead

// Whether one more press would take the last slots that a shortcut could use.
fn Dispatcher.is_nearly_full(self) -> Bool {
  @settings.reserve_percent > 0 and @pool.free < @controls_down + 2 * tap_size
}

// Whether a press that has to wait could leave no room for a shortcut. At worst, all that's typed
// ahead goes to the task that has the most already, and that task hangs. The user then has the free
// slots, and those that the other tasks give back by reading, even if no key is let go.
fn Dispatcher.could_trap(self) -> Bool {
  claim result == (@must_wait() and not @can_spare_a_tap(none))
  claim if result { @is_nearly_full() }

  if not @must_wait() or not @is_nearly_full() { return false }
  var total = 0, largest = 0
  for slot in 0..@tasks.size {
    invariant 0 <= largest <= total <= slot * (1 << 34)  // So the sum never overflows.
    invariant total
      == @pool.items[..slot].sum(items => items.size)
        + @tasks[..slot].sum(task => task.events_ahead())
    invariant every done in 0..slot { @share(done) <= largest }
    invariant largest == 0 or any done in 0..slot { @share(done) == largest }

    total += @share(slot)
    largest = max(largest, @share(slot))
  }

  @pool.free + total - largest < @controls_down + 2 * tap_size
}

// The slots that this task can give back by reading. That leaves out the one that's promised to the
// release of a key that's down, since the key may stay down.
fn Dispatcher.share(self, slot: Size) -> Int {
  proved require slot < @tasks.size
  claim 0 <= result <= 1 << 34

  Int(@pool.size(slot)) + @tasks[slot].events_ahead()
}

// How many slots would be free for new presses if every task but this one read all that's sure to
// go to it, and no key were let go.
spec fn Dispatcher.room_without(self, slot: Int) -> Int {
  require 0 <= slot < @tasks.size < @pool.items.size

  unread = @settings.pool_size - @pool.free - @pool.items[@ahead].size
  shares = unread + @tasks.sum(task => task.events_ahead())
  @pool.free - @controls_down + shares - @pool.items[slot].size - @tasks[slot].events_ahead()
}

// Whether there would still be room for a shortcut if this task, or with none any task, got one
// more press and its release, and then hung.
spec fn Dispatcher.can_spare_a_tap(self, receiver: TaskSlot?) -> Bool {
  @settings.reserve_percent == 0 or every slot in 0..@tasks.size {
    (receiver is some(only) and only != slot) or @room_without(slot) >= 2 * tap_size
  }
}

// What storing one event does to the room that's left if the task in this slot hangs.
spec fn Dispatcher.is_room_after_storing(
  self,
  before: Dispatcher,
  slot: Int,
  action: Action,
  receiver: TaskSlot?,
) -> Bool {
  require 0 <= slot < @tasks.size < @pool.items.size and slot < before.tasks.size

  (had, has) = (before.room_without(slot), @room_without(slot))
  match action {
    // A press for another task only takes its release's slot, as that task can read the press.
    :press if receiver is some(to) and to != slot =>
      had >= tap_size and has == had - 1 and @is_last_key_down_elsewhere(slot)

    // Any other takes at most a tap's worth.
    :press => has >= had - tap_size

    // A release takes none, and letting go of the key that was pressed last gives its slot back.
    :release => has >= had
      and if before.is_last_key_down_elsewhere(slot) {
        @is_last_key_down_elsewhere(slot) or has > had
      }
  }
}

// Whether the key that was pressed last is still down, in some task other than this one. It may be
// the shortcut that took the last room, and letting go of it gives that room back.
spec fn Dispatcher.is_last_key_down_elsewhere(self, slot: Int) -> Bool {
  last = last_pressed(@typed) else return false
  control = @controls[last.index()]
  control.is_down and control.events_ahead == 0 and control.receiver is some(to) and to != slot
}

spec fn last_pressed(entries: [Entry]) -> Control? {
  last = entries.last() else return none
  if last.event.action is :press { return last.event.control }
  last_pressed(entries[..entries.size - 1])
}
