// How the user leaves a task that input is waiting for.
//
// A shortcut away from that task normally waits its turn in `ahead`. While it does, a restart or a
// replay gives the task no more time, and once the task is hung we give up on its answer. A
// shortcut that the pool may have no room for has to do the same, and `insist_on_leaving` sees to
// that. room.stet keeps the room that lets a later try succeed.

part of typeahead

// Whether this press is a shortcut to another live task, which only lack of room could stop.
fn Dispatcher.is_try_at_leaving(self, control: Control, intent: Intent) -> Bool {
  intent is :shortcut(task)
    and not @is_down(control)
    and @state(task) is not :ended
    and task.slot != @focused
}

// Has a try at leaving take effect without the help of a shortcut that's waiting.
//
// A hung task loses its say at once. That settles where the typed-ahead input goes, and lets other
// tasks read any releases that were stuck in it, which makes room for the next try. For a task that
// isn't hung, the try is remembered until the wait for its answer is over.
inline fn Dispatcher.insist_on_leaving(edit self) {
  if @tasks[@focused].state is :hung {
    @route_ahead(waits_if_hung: false)
  } else if @is_asking {
    @tried_to_leave_at = @question_number()
  }
}

// Whether a shortcut away from the focused task has been accepted, and is waiting in `ahead`.
fn Dispatcher.is_shortcut_away_waiting(self) -> Bool {
  claim result == @has_asked_to_leave()

  @shortcuts_ahead > @tasks[@focused].shortcuts_ahead
}

// Whether the user has tried to leave this task while input waits for its answer, even by a
// shortcut that found no room. A restart or a replay isn't progress then, or a program that keeps
// crashing would never hang, and the user would never get away.
fn Dispatcher.is_being_left(self, slot: TaskSlot) -> Bool {
  slot == @focused
    and @is_asking
    and (@is_shortcut_away_waiting() or @tried_to_leave_at == @question_number())
}

// Whether to stop waiting for the answer to the open question. A hang isn't reason enough, as the
// task may only be slow, and then what was typed ahead should still go where its answer says. But
// the user mustn't be kept from leaving.
fn Dispatcher.should_give_up_on_answer(self) -> Bool {
  match @tasks[@focused].state {
    :responsive => false
    :hung => @is_shortcut_away_waiting()
    :ended => true
  }
}

// Closes the open question, and leaves the focus where it is.
fn Dispatcher.give_up_on_answer(edit self) {
  @is_asking = false
  @log(:gave_up(@task_in(@focused)))
}

// Whether a press with this intent is the user's way of leaving a task.
spec fn leads_away(intent: Intent, from: Task?) -> Bool {
  intent is :shortcut(task) and from != task
}

// Whether a shortcut away from the focused task is waiting its turn.
spec fn Dispatcher.has_asked_to_leave(self) -> Bool {
  any entry in @pool.items[@ahead] { leads_away(entry.intent, @focus()) }
}

// Whether such a shortcut is waiting, or met a nearly full pool during the present question.
spec fn Dispatcher.has_tried_to_leave(self) -> Bool {
  @has_asked_to_leave() or (@is_asking and @tried_to_leave_at == @question_number())
}

// Whether the focused task is hung, no other task has input coming to it, and the keys that are
// down are ones that may stay down.
spec fn Dispatcher.is_stuck_only_on_focus(self) -> Bool {
  @settings.reserve_percent > 0
    and @is_settled()
    and @tasks[@focused].state is :hung
    and @controls_down + tap_size <= @max_backlog
    and not @is_last_key_down_elsewhere(@focused)
    and every slot, task in @tasks {
      slot == @focused or (@pool.items[slot].size == 0 and task.events_ahead() == 0)
    }
}

// Whether the focused task is hung, and the newest event is the only shortcut away from it.
spec fn Dispatcher.is_leaving_by_last(self) -> Bool {
  @tasks[@focused].state is :hung
    and @routed.size < @typed.size
    and every number in @routed.size..@typed.size {
      leads_away(@typed[number].intent, @focus()) == (number == @typed.size - 1)
    }
}

// If only the focused task is stuck, the pool has a shortcut's slots free.
proof fn a_shortcut_fits(input: Dispatcher) {
  require input.is_stuck_only_on_focus()
  claim input.pool.free >= input.controls_down + tap_size

  prove input.tasks.sum(task => task.events_ahead()) == input.tasks[input.focused].events_ahead()
  prove input.pool.items.sum(queue => queue.size)
    == input.pool.items[input.focused].size + input.pool.items[input.ahead].size
}
