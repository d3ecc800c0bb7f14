// How the focus moves from one task to another.

part of typeahead

// Reports the outcome of the focus event with this number, which `task` has read. `next` is the
// task that has the focus now, which may be `task` itself. What was typed ahead is then routed from
// there. The number comes from a task, so it may be anything.
pub fn Dispatcher.answer(edit self, task: Task, number: Int, next: Task, now: Duration)
    fails Refusal {
  claim never allocates
  claim terminates
  claim if fails { identical(self, old self) }
  claim succeeds
    == ((old self).state(task) is not :ended
      and (old self).state(next) is not :ended
      and (old self).has_read_question(task)
      and number == old @routed.size - 1)
  claim if succeeds { @follows_shortcuts(next, old @routed.size) }

  // The harm: a background task takes the focus by answering.
  claim if (old self).focus() != task { fails }

  // The harm: an answer for one event decides where the input behind another goes.
  claim if succeeds {
    0 <= number < @typed.size
      and @typed[number].intent is not :typing
      and old @pool.items[@ahead] == @typed[number + 1..]
  }

  slot = @slot_of(task)
  next_slot = @slot_of(next)
  if not @owes_answer(slot) or number != @question_number() { fail :not_asked }
  @set_clock(now)
  @note_progress(slot)
  @is_asking = false
  @log(:answered(task))
  @move_focus(next_slot)
  @route_ahead()
}

// Gives the focus to a task that asks for it by itself, such as a pop-up. A request that's refused
// isn't remembered, so the task has to ask again.
pub fn Dispatcher.request_focus(edit self, task: Task, now: Duration) fails Refusal {
  claim never allocates
  claim terminates
  claim @focused == if succeeds { task.slot } else { old @focused }
  claim if fails {
    identical(@tasks, old @tasks) and identical(@pool, old @pool)
  }

  claim if (old self).has_pending_input() { @focused == old @focused }
  claim if (old self).state(task) is not :ended
      and not (old self).has_pending_input()
      and now >= old @quiet_at {
    succeeds
  }

  // The harm: the focus is taken from a task that hasn't read its input, or that the user is
  // holding a key down in, or from under what was typed ahead.
  claim if @focused != old @focused {
    old @controls_down == 0
      and old @pool.items[@ahead].size == 0
      and old @pool.items[@focused].size == 0
  }

  // The same in terms of what the user did, and not of the counts and queues that the code tests.
  claim if @focused != old @focused {
    @routed.size == @typed.size
      and (every control: Control { not is_pressed(@typed, control) })
      and (every entry in @typed {
        entry.event.time + @settings.quiet_time <= max(old @clock, now)
      })
      and every other: Task {
        if (old self).state(other) is :responsive or (old self).focus() == other {
          events_for(@came_out, other) == meant_for(@routed, @cleared, other)
            and @replays(other).size == 0
        }
      }
  }

  slot = @slot_of(task)
  @set_clock(now)
  if slot == @focused { return }
  if @focus_refusal() is some(reason) {
    @log(:focus_refused(task))
    fail reason
  }

  @move_focus(slot)
}

// Whether any event is waiting, any key or switch is down, or a focus event has no answer yet.
// Input that's held for recovery only counts while its task has the focus. Replays that are due
// count like unread input.
pub fn Dispatcher.is_input_pending(self) -> Bool {
  claim never allocates
  claim terminates

  @is_asking
    or not @pool.is_empty(@ahead)
    or @controls_down > 0
    or @has_unread(@focused)
    or any slot, record in @tasks { record.state is :responsive and @has_unread(slot) }
}

fn Dispatcher.focus_refusal(self) -> Refusal? {
  if @is_input_pending() { return :input_pending }
  if @clock < @quiet_at { :user_is_typing } else { none }
}

// A task that gains the focus gets its full time again, even if it was hung. It had no boost in the
// background, so it may only have been starved.
fn Dispatcher.move_focus(edit self, slot: TaskSlot) {
  proved require slot < @tasks.size and @tasks[slot].generation > 0 and not @is_asking
  claim @focused == slot
  claim if (old self).is_check_in_time() { @is_check_in_time() }

  if slot == @focused { return }
  @focused = slot
  @log(:focused(@task_in(slot)))
  @tasks[slot].since = @clock
  if @tasks[slot].state is :hung {
    @tasks[slot].state = :responsive
    @log(:retried(@task_in(slot)))
  }
}

// Whether a task has read the focus event that later input is waiting on.
fn Dispatcher.owes_answer(self, slot: TaskSlot) -> Bool {
  @is_asking and slot == @focused and @pool.is_empty(slot)
}

// The number of the event that the open question is about, which is the newest to have been routed.
fn Dispatcher.question_number(self) -> Int {
  proved require @is_asking

  Int(@accepted) - @pool.size(@ahead) - 1
}

// What the claims mean by pending input.
pub spec fn Dispatcher.has_pending_input(self) -> Bool {
  @is_asking or @pool.items[@ahead].size > 0 or @controls_down > 0 or any slot, record in @tasks {
    (@pool.items[slot].size > 0 or @copies.view(slot).due.size > 0)
      and (record.state is :responsive or slot == @focused)
  }
}

// Whether a question is open, and this task has the focus and has nothing left to read.
spec fn Dispatcher.has_read_question(self, task: Task) -> Bool {
  @is_asking
    and @focus() == task
    and events_for(@came_out, task) == meant_for(@routed, @cleared, task)
}

// Whether a task that's alive has an answer to give, and no shortcut away from it is waiting.
spec fn Dispatcher.is_user_waiting(self) -> Bool {
  @is_asking and @tasks[@focused].state is not :ended and not @has_asked_to_leave()
}

// The task that the last shortcut among these events names, or else `start`.
spec fn focus_after(start: Task?, entries: [Entry]) -> Task? {
  claim result == start
    or any entry in entries { entry.intent is :shortcut(task) and result == task }

  last = entries.last() else return start
  if last.intent is :shortcut(task) {
    task
  } else {
    focus_after(start, entries[..entries.size - 1])
  }
}

// Whether, from the event with this number on, the focus has gone from `start` just where the
// shortcuts say, and each press has gone to the task that had it at that point.
spec fn Dispatcher.follows_shortcuts(self, start: Task?, from: Int) -> Bool {
  0 <= from <= @routed.size
    and @focus() == focus_after(start, @typed[from..@routed.size])
    and every number in from..@routed.size {
      @routed[number].event.action is :release
        or @routed[number].task == focus_after(start, @typed[from..number + 1])
    }
}

// Two stretches that each follow the shortcuts do so together.
proof fn shortcuts_join(middle: Dispatcher, end: Dispatcher, start: Task?, from: Int) {
  require middle.typed.is_prefix_of(end.typed) and middle.routed.is_prefix_of(end.routed)
  require middle.follows_shortcuts(start, from)
  require end.follows_shortcuts(middle.focus(), middle.routed.size)
  claim end.follows_shortcuts(start, from)

  at = middle.routed.size
  prove every to in at..=end.routed.size {
    focus_after(start, end.typed[from..to]) == focus_after(middle.focus(), end.typed[at..to])
  }
}
