// Tasks that hang or end, and the input that's held for them.
//
// Held input stays in its task's mailbox, so setting it aside and giving it back move nothing, and
// can't change its order. A hung task also keeps the focus until the user leaves it. Someone who is
// looking at the keyboard will finish their sentence, and all of it should end up in one place.

part of typeahead

// A hung task with the focus gets the boost in turns. It may only be slow, and would starve without
// the boost. Or it may be spinning, and would starve all the others with it.
type Turn { has_boost: Bool, end: Duration }

// Marks the tasks that have run out of time as hung, and changes the focused one's turn if that's
// due. It returns the time by which it should be called again. Before that time it does no work, so
// it can also be called on every timer tick.
pub fn Dispatcher.tick(edit self, now: Duration) -> Duration {
  claim never allocates
  claim terminates

  // The boost comes or goes just when that's due, and the host is told to call again in time.
  claim if (old self).is_waiting_for_focus() and (old self).is_check_in_time() {
    result <= @boost_due()
      and if @clock >= (old self).boost_due() {
        @boosted() != (old self).boosted() and @boost_due() == @clock + @settings.patience
      } else {
        @boosted() == (old self).boosted() and @boost_due() == (old self).boost_due()
      }
  }

  // The harm: while I wait for a task, it's starved for good, or it keeps the processor for good.
  claim if (old self).is_waiting_for_focus() and now >= old @clock + @settings.patience {
    (@boosted() is none) != ((old self).boosted() is none)
  }

  @set_clock(now)
  if @clock < @next_check { return @next_check }

  // The clock never goes back, so work that's handed out from now on isn't due before this.
  @next_check = @clock + @settings.patience
  if @tasks[@focused].state is :hung {
    if @turn.end <= @clock { @begin_turn(has_boost: not @turn.has_boost) }
    @next_check = min(@next_check, @turn.end)
  }

  spec before = self
  for slot in 0..@tasks.size {
    invariant if @focused < slot and before.is_overdue() {
      @tasks[@focused].state is :hung
        and @turn == Turn { has_boost: false, end: @clock + @settings.patience }
    } else {
      @tasks[@focused].state == before.tasks[@focused].state and @turn == before.turn
    }

    invariant @tasks[@focused].since == before.tasks[@focused].since

    invariant @next_check <= before.next_check
    invariant if @focused < slot { @is_check_in_time() }

    if @tasks[slot].state is not :responsive or not @has_work(u16(slot)) { continue }
    deadline = @tasks[slot].since + @settings.patience
    if deadline <= @clock {
      @tasks[slot].state = :hung
      if slot == @focused { @begin_turn(has_boost: false) }
      @log(:hung(@task_in(u16(slot)), @set_aside_count(u16(slot))))
    } else {
      @next_check = min(@next_check, deadline)
    }
  }

  @route_ahead()
  @next_check
}

// When the focused task next loses or gains the boost, if it has work and makes no progress.
spec fn Dispatcher.boost_due(self) -> Duration {
  record = @tasks[@focused]
  if record.state is :hung { @turn.end } else { record.since + @settings.patience }
}

// Whether `tick` will look at the focused task again by that time.
spec fn Dispatcher.is_check_in_time(self) -> Bool {
  match @tasks[@focused].state {
    :responsive => (not @is_asking
        and @pool.items[@focused].size == 0
        and @copies.view(@focused).due.size == 0)
      or @next_check <= @boost_due()
    :hung => @next_check <= @boost_due()
    :ended => true
  }
}

// Whether the focused task has run out of time, and isn't marked as hung yet.
spec fn Dispatcher.is_overdue(self) -> Bool {
  @tasks[@focused].state is :responsive
    and @has_work(@focused)
    and @tasks[@focused].since + @settings.patience <= @clock
}

fn Dispatcher.begin_turn(edit self, has_boost: Bool) {
  @turn = Turn { has_boost, end: @clock + @settings.patience }
}

// Reports that the host has started a task's program again. It's still the same task, and the new
// run reads all of its copies as replays, and then the input that the old one hadn't read. If the
// old run owed an answer, which the new one can't know, the task keeps the focus.
pub fn Dispatcher.restart(edit self, task: Task, now: Duration) fails Refusal {
  claim never allocates
  claim terminates
  claim if (old self).is_user_waiting() and (old self).focus() != task {
    @is_asking and @routed == old @routed
  }

  // All that it read and hasn't saved is due, up to its limit.
  spec unsaved = (old self).unsaved(task)
  claim fails == ((old self).state(task) is :ended)
  claim if fails { identical(self, old self) }
  claim if succeeds {
    @changed_only_copies_of(task, old @copies)
      and @unsaved(task) == unsaved
      and @replays(task) == unsaved[max(0, unsaved.size - @copy_limit(task))..]
  }

  slot = @slot_of(task)
  @set_clock(now)
  @copies.rewind(slot)
  if not @is_being_left(slot) { @note_progress(slot) }
  if @owes_answer(slot) {
    @give_up_on_answer()
    @route_ahead()
  }
}

// Reports that a task is gone for good. Its unread input, and any more that's meant for it, is held
// until it's salvaged. It keeps the focus if it has it, so that the rest of a sentence isn't typed
// into some other program. A task that closes normally should pass the focus on by `answer` first.
pub fn Dispatcher.end_task(edit self, task: Task, now: Duration) fails Refusal {
  claim never allocates
  claim terminates
  claim if (old self).is_user_waiting() and (old self).focus() != task {
    @is_asking and @routed == old @routed
  }

  claim if fails { identical(self, old self) }
  claim if succeeds {
    @copies.differs_only_at(old @copies, task.slot)
      and @copies_of(task) == (old self).copies_of(task)
      and @replays(task).size == 0
  }

  slot = @slot_of(task)
  @set_clock(now)
  @tasks[slot].state = :ended
  @copies.close(slot)
  @log(:ended(task, @set_aside_count(slot)))
  @route_ahead()
}

// How many events are set aside with a task that has just hung or ended. If the wait for its answer
// is over, those that waited are about to be routed, perhaps elsewhere, and are traced then.
fn Dispatcher.set_aside_count(self, slot: TaskSlot) -> Size {
  proved require slot < @tasks.size

  if @should_give_up_on_answer() { @pool.size(slot) } else { @backlog(slot) }
}

// Hands the input of tasks that have ended to `keep`, each task's in order, and frees its room in
// the pool. A task's copies come before its unread input, and `keep`'s last argument marks them as
// replays. If `keep` fails, as it might on a full disk, that event and the rest stay.
pub fn Dispatcher.salvage<E>(edit self, now: Duration, keep: fn(Task, Event, Bool) fails E)
    fails E {
  claim @has_salvaged(old @pool.items, old @copies, if succeeds { @tasks.size } else { 0 })

  @set_clock(now)
  for slot in 0..@tasks.size {
    // An importer's `stet add` needs this, since it tries any closure.
    invariant @has_salvaged(old @pool.items, old @copies, slot)

    if @tasks[slot].state is not :ended { continue }
    task = @task_in(u16(slot))
    while @first_copy(u16(slot)) is some(event) {
      decreases @copies.view(slot).all().size
      invariant @has_salvaged(old @pool.items, old @copies, slot)  // It needs these too.

      keep(task, event, true)
      @drop_salvaged_copy(u16(slot))
    }

    while @first_unread(u16(slot)) is some(event) {
      decreases @pool.items[slot].size
      invariant @has_salvaged(old @pool.items, old @copies, slot)
      invariant @copies.view(slot).all().size == 0

      keep(task, event, false)
      @drop_salvaged(u16(slot))
    }
  }
}

// Whether the ended tasks in the first `count` slots have no input or copies left, and no live task
// has lost any.
spec fn Dispatcher.has_salvaged(self, before: [[Entry]], copies: Copies, count: Int) -> Bool {
  before.size == @pool.items.size
    and copies.unsaved == @copies.unsaved
    and every slot, record in @tasks {
      if record.state is :ended {
        slot >= count or (@pool.items[slot].size == 0 and @copies.view(slot).all().size == 0)
      } else {
        @pool.items[slot] == before[slot] and @copies.view(slot) == copies.view(slot)
      }
    }
}

// These four are apart from `salvage`, since claims can't prove the guards that generic code
// reaches.
fn Dispatcher.first_copy(self, slot: TaskSlot) -> Event? {
  proved require slot < @tasks.size
  claim result == @copies.view(slot).all().first()

  @copies.oldest(slot)
}

fn Dispatcher.drop_salvaged_copy(edit self, slot: TaskSlot) {
  proved require slot < @tasks.size and @tasks[slot].state is :ended
  proved require @copies.view(slot).all().size > 0
  claim @copies.differs_only_at(old @copies, slot) and @copies.unsaved == old @copies.unsaved
  claim @copies.view(slot).all() == (old @copies).view(slot).all()[1..]

  event = @copies.salvage(slot)
  @log(:salvaged_copy(event.number, @task_in(slot)))
}

fn Dispatcher.first_unread(self, slot: TaskSlot) -> Event? {
  proved require slot < @tasks.size

  @pool.first(slot)?.event
}

fn Dispatcher.drop_salvaged(edit self, slot: TaskSlot) {
  proved require slot < @tasks.size and @tasks[slot].state is :ended
  proved require @pool.items[slot].size > 0
  claim @came_out
    == old @came_out + [Receipt { task: @task_in(slot), event: (old @pool.items)[slot][0].event }]
  claim @pool.items == (old @pool.items).with_item_at(slot, (old @pool.items)[slot][1..])

  task = @task_in(slot)
  entry = @pool.pop(slot)
  @salvaged += 1
  @came_out = proof_only(@came_out + [Receipt { task, event: entry.event }])
  @log(:salvaged(entry.event.number, task))
}

// Visits the input that's held for a task, oldest first, and leaves it there. A host can use this
// to show the user that their sentence is safe.
pub fn Dispatcher.each_held(self, task: Task, visit: fn(Event)) {
  if not @is_in_table(task) or @state(task) is :responsive { return }
  @pool.each(task.slot, entry => visit(entry.event))
  if task.slot == @focused { @pool.each(@ahead, entry => visit(entry.event)) }
}

fn Dispatcher.note_progress(edit self, slot: TaskSlot) {
  proved require slot < @tasks.size and @tasks[slot].state is not :ended

  if @tasks[slot].state is :hung { @log(:recovered(@task_in(slot))) }
  @tasks[slot].state = :responsive
  @tasks[slot].since = @clock
}
