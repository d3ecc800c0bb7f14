// What a task has read and not saved, which it would lose in a crash.

part of typeahead

// Reports that a task has saved all that it has read through the event with this number, and drops
// its copies of those. The number comes from a task, so it may be anything. It isn't remembered, so
// it has no effect on what the task reads later. A save isn't progress.
pub fn Dispatcher.save(edit self, task: Task, through: Int, now: Duration) fails Refusal {
  claim never allocates
  claim terminates

  slot = @slot_of(task)
  @set_clock(now)
  @copies.save(slot, through)
  @log(:saved(through, task))
}

// Gives a task the next of its copies that's due.
fn Dispatcher.replay(edit self, slot: TaskSlot) -> Delivery {
  hint.no_inline()  // Replays are rare, and this code would slow down every caller of `read`.

  if not @is_being_left(slot) { @note_progress(slot) }
  event = @copies.replay(slot)
  @log(:replayed(event.number, @task_in(slot)))
  Delivery { event, must_answer: false, is_replay: true }
}

// Visits a task's copies, oldest first, and leaves them there.
pub fn Dispatcher.each_copy(self, task: Task, visit: fn(Event)) {
  if @is_in_table(task) { @copies.each(task.slot, visit) }
}

// Whether something that a task read and hasn't saved has been pushed out of its copies.
pub fn Dispatcher.has_gap(self, task: Task) -> Bool {
  claim never allocates

  @is_in_table(task) and @copies.has_gap(task.slot)
}
