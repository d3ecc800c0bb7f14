// Taking back what was typed at a hung task.

part of typeahead

// Takes the input that's held for a hung task, and hands it to `hand_over`, oldest first. It counts
// as salvaged. The task is still hung, and keeps its copies and any replays that are due.
//
// The release of a press that the task has read stays held, or that key would stick.
pub fn Dispatcher.clear_held(edit self, task: Task, now: Duration, hand_over: fn(Event))
    fails Refusal {
  slot = @slot_of(task)
  if @tasks[slot].state is :responsive or (@is_asking and slot == @focused) { fail :cannot_clear }
  @set_clock(now)

  // Each event leaves the front of the mailbox, and one that stays goes round to the back.
  var down = copy @seen_down[slot]
  for _ in 0..@pool.size(slot) {
    entry = @pool.pop(slot)
    if entry.event.action is :release and down.has(entry.event.control) {
      down.set(entry.event.control, false)
      @pool.push(slot, entry)
    } else {
      @salvaged += 1
      @log(:salvaged(entry.event.number, task))
      hand_over(entry.event)
    }
  }
}
