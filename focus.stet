// How the focus moves from one task to another.

part of typeahead

// Reports the outcome of the focus event that `task` has just read. `next` is the task that has the
// focus now, which may be `task` itself. What was typed ahead is then routed from there.
pub fn Dispatcher.answer(edit self, task: Task, next: Task) fails Refusal {
  claim if fails { identical(self, old self) }

  slot = @slot_of(task)
  next_slot = @slot_of(next)
  if not @owes_answer(slot) { fail :not_asked }
  @is_asking = false
  @focused = next_slot
  @route_ahead()
}

// Whether a task has read the focus event that later input is waiting on.
fn Dispatcher.owes_answer(self, slot: TaskSlot) -> Bool {
  @is_asking and slot == @focused and @tasks[slot].mailbox.is_empty()
}
