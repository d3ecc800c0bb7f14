// Taking back what was typed at a hung task.

part of typeahead

// Takes the input that's held for a hung task, and hands it to `hand_over`, oldest first. It counts
// as salvaged. The task is still hung, and keeps its copies and any replays that are due.
pub fn Dispatcher.clear_held(edit self, task: Task, now: Duration, hand_over: fn(Event))
    fails Refusal {
  slot = @slot_of(task)
  if @tasks[slot].state is :responsive or (@is_asking and slot == @focused) { fail :cannot_clear }
  @set_clock(now)
  while @first_unread(slot) is some(event) {
    hand_over(event)
    @drop_salvaged(slot)
  }
}
