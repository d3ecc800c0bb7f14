// Noticing that a task has hung, and holding its input.
//
// Held input stays in its task's mailbox, so setting it aside and giving it back move nothing, and
// can't change its order. A hung task also keeps the focus until the user leaves it. Someone who is
// looking at the keyboard will finish their sentence, and all of it should end up in one place.

part of typeahead

// Marks the tasks that have run out of time as hung, and changes the focused one's turn if that's
// due. It returns the time by which it should be called again. Before that time it does no work, so
// it can also be called on every timer tick.
pub fn Dispatcher.tick(edit self, now: Duration) -> Duration {
  claim never allocates
  claim terminates

  // The boost comes or goes just when that's due, and the host is told to call again in time.
  claim if (old self).is_waiting_for_focus() and (old self).is_check_in_time() {
    result <= @boost_due()
      and if @clock >= (old self).boost_due() {
        @boosted() != (old self).boosted() and @boost_due() == @clock + @settings.patience
      } else {
        @boosted() == (old self).boosted() and @boost_due() == (old self).boost_due()
      }
  }

  // The harm: while I wait for a task, it's starved for good, or it keeps the processor for good.
  claim if (old self).is_waiting_for_focus() and now >= old @clock + @settings.patience {
    (@boosted() is none) != ((old self).boosted() is none)
  }

  @set_clock(now)
  if @clock < @next_check { return @next_check }

  // The clock never goes back, so work that's handed out from now on isn't due before this.
  @next_check = @clock + @settings.patience
  if @tasks[@focused].state is :hung {
    if @turn.end <= @clock { @begin_turn(has_boost: not @turn.has_boost) }
    @next_check = min(@next_check, @turn.end)
  }

  spec before = self
  for slot in 0..@tasks.size {
    invariant if @focused < slot and before.is_overdue() {
      @tasks[@focused].state is :hung
        and @turn == Turn { has_boost: false, end: @clock + @settings.patience }
    } else {
      @tasks[@focused].state == before.tasks[@focused].state and @turn == before.turn
    }

    invariant @tasks[@focused].since == before.tasks[@focused].since

    invariant @next_check <= before.next_check
    invariant if @focused < slot { @is_check_in_time() }

    if @tasks[slot].state is not :responsive or not @has_work(u16(slot)) { continue }
    deadline = @tasks[slot].since + @settings.patience
    if deadline <= @clock {
      @tasks[slot].state = :hung
      if slot == @focused { @begin_turn(has_boost: false) }
      @log(:hung(@task_in(u16(slot)), @set_aside_count(u16(slot))))
    } else {
      @next_check = min(@next_check, deadline)
    }
  }

  @route_ahead()
  @next_check
}

// Whether the focused task has run out of time, and isn't marked as hung yet.
spec fn Dispatcher.is_overdue(self) -> Bool {
  @tasks[@focused].state is :responsive
    and @has_work(@focused)
    and @tasks[@focused].since + @settings.patience <= @clock
}

fn Dispatcher.note_progress(edit self, slot: TaskSlot) {
  proved require slot < @tasks.size and @tasks[slot].state is not :ended

  if @tasks[slot].state is :hung { @log(:recovered(@task_in(slot))) }
  @tasks[slot].state = :responsive
  @tasks[slot].since = @clock
}

// How many events are set aside with a task that has just hung or ended. If the wait for its answer
// is over, those that waited are about to be routed, perhaps elsewhere, and are traced then.
fn Dispatcher.set_aside_count(self, slot: TaskSlot) -> Size {
  proved require slot < @tasks.size

  if @should_give_up_on_answer() { @pool.size(slot) } else { @backlog(slot) }
}

// Visits the input that's held for a task, oldest first, and leaves it there. A host can use this
// to show the user that their sentence is safe.
pub fn Dispatcher.each_held(self, task: Task, visit: fn(Event)) {
  if not @is_in_table(task) or @state(task) is :responsive { return }
  @pool.each(task.slot, entry => visit(entry.event))
  if task.slot == @focused { @pool.each(@ahead, entry => visit(entry.event)) }
}
