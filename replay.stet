// What a task has read and not saved, which it would lose in a crash.

part of typeahead

// Visits a task's copies, oldest first, and leaves them there.
pub fn Dispatcher.each_copy(self, task: Task, visit: fn(Event)) {
  if @is_in_table(task) { @copies.each(task.slot, visit) }
}

// Whether something that a task read and hasn't saved has been pushed out of its copies.
pub fn Dispatcher.has_gap(self, task: Task) -> Bool {
  claim never allocates

  @is_in_table(task) and @copies.has_gap(task.slot)
}
