// What a task has read and not saved, which it would lose in a crash.

part of typeahead

// Reports that a task has saved all that it has read through the event with this number, and drops
// its copies of those. The number comes from a task, so it may be anything. It isn't remembered, so
// it has no effect on what the task reads later. A save isn't progress.
pub fn Dispatcher.save(edit self, task: Task, through: Int, now: Duration) fails Refusal {
  claim never allocates
  claim terminates
  claim fails == ((old self).state(task) is :ended)
  claim if fails { identical(self, old self) }
  claim if succeeds {
    @changed_only_copies_of(task, old @copies)
      and @unsaved(task) == newer_than((old self).unsaved(task), through)
      and @replays(task) == newer_than((old self).replays(task), through)
  }

  // It isn't progress, and leaves unread input alone.
  claim identical(@tasks, old @tasks) and identical(@pool, old @pool)

  // The harm: something that the task has saved comes back.
  claim if succeeds {
    every event in @copies_of(task) { event.number > through }
  }

  slot = @slot_of(task)
  @set_clock(now)
  @copies.save(slot, through)
  @log(:saved(through, task))
}

// Gives a task the next of its copies that's due.
fn Dispatcher.replay(edit self, slot: TaskSlot) -> Delivery {
  proved require slot < @tasks.size and @copies.view(slot).due.size > 0

  if not @is_being_left(slot) { @note_progress(slot) }
  event = @copies.replay(slot)
  @log(:replayed(event.number, @task_in(slot)))
  Delivery { event, must_answer: false, is_replay: true }
}

// Visits a task's copies, oldest first, and leaves them there.
pub fn Dispatcher.each_copy(self, task: Task, visit: fn(Event)) {
  if @is_in_table(task) { @copies.each(task.slot, visit) }
}

// Whether something that a task read and hasn't saved has been pushed out of its copies.
pub fn Dispatcher.has_gap(self, task: Task) -> Bool {
  claim never allocates
  claim if @state(task) is not :ended { result == (@copies_of(task).size < @unsaved(task).size) }

  @is_in_table(task) and @copies.has_gap(task.slot)
}

// All that a task has read and not saved, whatever its limit.
spec fn Dispatcher.unsaved(self, task: Task) -> [Event] {
  if @is_in_table(task) { @copies.unsaved[task.slot] } else { [] }
}

internal spec fn Dispatcher.copies_of(self, task: Task) -> [Event] {
  if @is_in_table(task) { @copies.view(task.slot).all() } else { [] }
}

// The replays that are due for a task.
spec fn Dispatcher.replays(self, task: Task) -> [Event] {
  if @is_in_table(task) { @copies.view(task.slot).due } else { [] }
}

spec fn Dispatcher.copy_limit(self, task: Task) -> Int {
  if @is_in_table(task) { @copies.view(task.slot).limit } else { 0 }
}

// Whether this task's limit is as it was, and so is everything about the other tasks' copies.
spec fn Dispatcher.changed_only_copies_of(self, task: Task, before: Copies) -> Bool {
  @is_in_table(task)
    and @copies.differs_only_at(before, task.slot)
    and @copy_limit(task) == before.view(task.slot).limit
}

// A task's copies are in order, none is there twice, and each was delivered to that task.
pub proof fn copies_are_the_tasks_own(input: Dispatcher, task: Task) {
  claim is_rising(input.copies_of(task))
  claim every event in input.copies_of(task) { input.came_out.has(Receipt { task, event }) }

  // A copy is unsaved, and what's unsaved was read by this task.
  prove every event in input.copies_of(task) { input.unsaved(task).has(event) }
  prove every event in input.unsaved(task) { events_for(input.came_out, task).has(event) }

  events_are_the_tasks(input.came_out, task)
}

// The next event in a task's mailbox is newer than all that it has read.
proof fn next_is_newest(input: Dispatcher, task: Task) {
  require input.is_in_table(task) and input.pool.items[task.slot].size > 0

  spec next = input.pool.items[task.slot][0].event

  claim every event in input.unsaved(task) { event.number < next.number }

  events_keep_their_numbers(input.routed, input.cleared, task)
  spec done = events_for(input.came_out, task)
  prove meant_for(input.routed, input.cleared, task)[done.size] == next
}
