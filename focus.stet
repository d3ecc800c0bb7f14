// How the focus moves from one task to another.

part of typeahead

// Reports the outcome of the focus event that `task` has just read. `next` is the task that has the
// focus now, which may be `task` itself. What was typed ahead is then routed from there.
pub fn Dispatcher.answer(edit self, task: Task, next: Task, now: Duration) fails Refusal {
  claim never allocates
  claim if fails { identical(self, old self) }

  slot = @slot_of(task)
  next_slot = @slot_of(next)
  if not @owes_answer(slot) { fail :not_asked }
  @set_clock(now)
  @note_progress(slot)
  @is_asking = false
  @log(:answered(task))
  @move_focus(next_slot)
  @route_ahead()
}

// Gives the focus to a task that asks for it by itself, such as a pop-up. A request that's refused
// isn't remembered, so the task has to ask again.
pub fn Dispatcher.request_focus(edit self, task: Task, now: Duration) fails Refusal {
  claim never allocates
  claim @focused == if succeeds { task.slot } else { old @focused }
  claim if fails {
    identical(@tasks, old @tasks) and identical(@pool, old @pool)
  }

  claim if (old self).has_pending_input() { @focused == old @focused }
  claim if (old self).state(task) is not :ended
      and not (old self).has_pending_input()
      and now >= old @quiet_at {
    succeeds
  }

  // The harm: the focus is taken from a task that hasn't read its input, or that the user is
  // holding a key down in, or from under what was typed ahead.
  claim if @focused != old @focused {
    old @controls_down == 0
      and old @pool.items[@ahead()].size == 0
      and old @pool.items[@focused].size == 0
  }

  slot = @slot_of(task)
  @set_clock(now)
  if slot == @focused { return }
  if @focus_refusal() is some(reason) {
    @log(:focus_refused(task))
    fail reason
  }

  @move_focus(slot)
}

// Whether any event is waiting, any key or switch is down, or a focus event has no answer yet.
// Input that's held for recovery only counts while its task has the focus.
pub fn Dispatcher.is_input_pending(self) -> Bool {
  claim never allocates

  @is_asking
    or not @pool.is_empty(@ahead())
    or @controls_down > 0
    or not @pool.is_empty(@focused)
    or any slot, record in @tasks { record.state is :responsive and not @pool.is_empty(slot) }
}

fn Dispatcher.focus_refusal(self) -> Refusal? {
  if @is_input_pending() { return :input_pending }
  if @clock < @quiet_at { :user_is_typing } else { none }
}

// A task that gains the focus gets its full time again, even if it was hung. It had no boost in the
// background, so it may only have been starved.
fn Dispatcher.move_focus(edit self, slot: TaskSlot) {
  proved require slot < @tasks.size

  if slot == @focused { return }
  @focused = slot
  @log(:focused(@task_in(slot)))
  @tasks[slot].since = @clock
  if @tasks[slot].state is :hung {
    @tasks[slot].state = :responsive
    @log(:retried(@task_in(slot)))
  }
}

// Whether a task has read the focus event that later input is waiting on.
fn Dispatcher.owes_answer(self, slot: TaskSlot) -> Bool {
  @is_asking and slot == @focused and @pool.is_empty(slot)
}

// What the claims mean by pending input.
pub spec fn Dispatcher.has_pending_input(self) -> Bool {
  @is_asking or @pool.items[@ahead()].size > 0 or @controls_down > 0 or any slot, record in @tasks {
    @pool.items[slot].size > 0 and (record.state is :responsive or slot == @focused)
  }
}
