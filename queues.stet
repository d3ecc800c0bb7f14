// Puts events in the pool's queues, and keeps the counts of what's there.
//
// `store` puts a new event in `ahead` or in a mailbox, and `forward` moves one from `ahead` to a
// mailbox. Each of those steps has one function below for its counts. They take fields, since the
// dispatcher's claims don't hold halfway through, and so no method can be called.

part of typeahead

type ControlState {
  is_down: Bool = false,

  // The task that has been routed the control's press, and not yet its release.
  receiver: TaskSlot? = none,

  // The number of its newest event that has been routed, if any has.
  last_routed: Size = 0,

  // How many of its events are waiting in `ahead`.
  events_ahead: u32 = 0,
}

// Puts a new event in its receiver's mailbox, or in `ahead` if it has no receiver yet.
inline fn Dispatcher.store(edit self, entry: Entry, receiver: TaskSlot?) {
  proved require @can_accept(entry)
  proved require entry.event.action is :release or @can_spare_a_tap(receiver)
  proved require if receiver is some(slot) {
    @routed.size == @typed.size and @is_receiver(entry, slot)
  }

  claim @typed == old @typed + [entry]
  claim @routed
    == if receiver is some(slot) {
      old @routed + [receipt(@tasks, slot, entry)]
    } else {
      old @routed
    }

  (index, action) = (entry.event.control.index(), entry.event.action)
  @accepted += 1
  @typed = proof_only(@typed + [entry])
  @quiet_at = @clock + @settings.quiet_time
  count_into_pool(edit @controls[index], edit @controls_down, action)
  if receiver is some(slot) {
    @pool.push(slot, entry)
    @routed = proof_only(@routed + [receipt(@tasks, slot, entry)])
    count_into_mailbox(edit @controls[index], edit @tasks[slot], slot, entry.event)
  } else {
    @pool.push(@ahead, entry)
    count_into_ahead(edit @controls[index], edit @tasks, edit @shortcuts_ahead, entry.intent)
  }

  // This shows that there's still room for a shortcut.
  prove every slot in 0..@tasks.size { @is_room_after_storing(old self, slot, action, receiver) }
}

// Moves the first event in `ahead` to its receiver's mailbox.
inline fn Dispatcher.forward(edit self, entry: Entry, slot: TaskSlot) {
  proved require @typed.get(@routed.size) == entry and @is_receiver(entry, slot)
  claim @routed == old @routed + [receipt(@tasks, slot, entry)]
  claim @pool.items[@ahead].size < (old @pool.items)[@ahead].size

  // Only a press adds to a task's share of the pool, as a release was sure to go to it already.
  claim every other in 0..@tasks.size {
    (other == slot and entry.event.action is :press) or @share(other) == (old self).share(other)
  }

  index = entry.event.control.index()
  @pool.move_first(@ahead, slot)
  @routed = proof_only(@routed + [receipt(@tasks, slot, entry)])
  count_out_of_ahead(edit @controls[index], edit @tasks[slot], edit @shortcuts_ahead, entry)
  count_into_mailbox(edit @controls[index], edit @tasks[slot], slot, entry.event)
}

// A key that's down keeps a slot of the pool for its release.
inline fn count_into_pool(edit control: ControlState, edit controls_down: Size, action: Action) {
  control.is_down = action is :press
  if action is :press { controls_down += 1 } else { controls_down -= 1 }
}

// While a control has a receiver, the first of its events in `ahead` is that task's release.
inline fn count_into_ahead(
  edit control: ControlState,
  edit tasks: [TaskRecord],
  edit shortcuts_ahead: Size,
  intent: Intent,
) {
  if control.events_ahead == 0 and control.receiver is some(slot) {
    tasks[slot].releases_ahead += 1
  }

  control.events_ahead += 1
  if intent is :shortcut(task) {
    shortcuts_ahead += 1
    tasks[task.slot].shortcuts_ahead += 1
  }
}

// Undoes `count_into_ahead`, for an event that goes to this task. If it's a press whose release is
// in `ahead` too, that release wasn't sure of a task until now.
inline fn count_out_of_ahead(
  edit control: ControlState,
  edit task: TaskRecord,
  edit shortcuts_ahead: Size,
  entry: Entry,
) {
  control.events_ahead -= 1
  match entry.event.action {
    :press => if control.events_ahead > 0 { task.releases_ahead += 1 }
    :release => task.releases_ahead -= 1
  }

  if entry.intent is :shortcut(_) {
    shortcuts_ahead -= 1
    task.shortcuts_ahead -= 1
  }
}

// A press makes its task the control's receiver, which is owed the release, and a release ends
// that.
inline fn count_into_mailbox(
  edit control: ControlState,
  edit task: TaskRecord,
  slot: TaskSlot,
  event: Event,
) {
  control.last_routed = event.number
  if event.action is :press {
    control.receiver = slot
    task.releases_owed += 1
  } else {
    control.receiver = none
    task.releases_owed -= 1
  }
}
