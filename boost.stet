// The extra priority of the task that the user is waiting for. `tick` changes a hung task's turns.

part of typeahead

// A hung task with the focus gets the boost in turns. It may only be slow, and would starve without
// the boost. Or it may be spinning, and would starve all the others with it.
type Turn { has_boost: Bool, end: Duration }

// The task that the user is waiting for: the focused one, while it has input to read or an answer
// to give. So the boost passes on with the focus, and lasts until what was typed ahead is read.
// A hung task only has it in every other turn, since one that's spinning would starve the others.
pub fn Dispatcher.boosted(self) -> Task? {
  claim never allocates
  claim if result is some(task) { @focus() == task and @state(task) is not :ended }

  may_have_boost = match @tasks[@focused].state {
    :responsive => true
    :hung => @turn.has_boost
    :ended => false
  }

  if may_have_boost and @has_work(@focused) { @task_in(@focused) } else { none }
}

// The priority that the host's scheduler should run a task at now, or none if it has ended.
pub fn Dispatcher.priority(self, task: Task) -> Int? {
  claim never allocates

  if @state(task) is :ended { return none }
  base = Int(@tasks[task.slot].base_priority)
  if @boosted() == task { base + @settings.boost } else { base }
}

fn Dispatcher.begin_turn(edit self, has_boost: Bool) {
  @turn = Turn { has_boost, end: @clock + @settings.patience }
}

// Whether the focused task is alive and has input to read or an answer to give, and the user hasn't
// tried to leave it.
spec fn Dispatcher.is_waiting_for_focus(self) -> Bool {
  @is_user_waiting()
    or (@routed.size == @typed.size
      and @tasks[@focused].state is not :ended
      and (@pool.items[@focused].size > 0 or @copies.view(@focused).due.size > 0))
}

// When the focused task next loses or gains the boost, if it has work and makes no progress.
spec fn Dispatcher.boost_due(self) -> Duration {
  record = @tasks[@focused]
  if record.state is :hung { @turn.end } else { record.since + @settings.patience }
}

// Whether `tick` will look at the focused task again by that time.
spec fn Dispatcher.is_check_in_time(self) -> Bool {
  match @tasks[@focused].state {
    :responsive => (not @is_asking
        and @pool.items[@focused].size == 0
        and @copies.view(@focused).due.size == 0)
      or @next_check <= @boost_due()
    :hung => @next_check <= @boost_due()
    :ended => true
  }
}
