// The tasks that input is routed to, and how they are added, restarted and ended.

part of typeahead

type TaskSlot = u16

// Names a task of the dispatcher that returned it. The slot is below `max_tasks`, so a host can use
// it as an index into its own tables. A slot is reused, but with a new generation, so the name of a
// task that has ended never comes to mean another.
pub type Task { pub readonly slot: u16, generation: u32 }

Task is Equal

// The input of a task that's hung or has ended is held for recovery.
pub type TaskState = responsive | hung | ended

// The defaults are those of a slot that has never been used.
type TaskRecord {
  generation: u32 = 0,
  state: TaskState = :ended,
  base_priority: u8 = 0,

  // When it last made progress, or was given work after having none.
  since: Duration = 0s,

  // How many releases and shortcuts are meant for it, but haven't been routed yet.
  releases_owed: Size = 0,
  shortcuts_ahead: Size = 0,

  // How many of those releases have been accepted. The others are of keys that are still down.
  releases_ahead: Size = 0,
}

// How many events have yet to be routed to this task, counting the releases of keys that are down.
fn TaskRecord.events_owed(self) -> Int { Int(@releases_owed) + @shortcuts_ahead }

// How many of those are already in `ahead`, so not counting keys that are down.
fn TaskRecord.events_ahead(self) -> Int { Int(@releases_ahead) + @shortcuts_ahead }

// Adds a task. A higher priority is more urgent. The first task starts with the focus.
// `copy_limit` is how many of the events that it has read are kept, in case it crashes. Leave it at
// 0 for a task that reads secrets.
pub fn Dispatcher.add_task(edit self, priority: u8 = 0, copy_limit: Size = 0) -> Task
    fails Refusal {
  claim never allocates
  claim terminates
  claim @routed == old @routed
  claim if (old self).focus() is not none { @focus() == (old self).focus() }
  claim if fails { identical(self, old self) }
  claim if succeeds {
    @copies.differs_only_at(old @copies, result.slot)
      and (old @copies).view(result.slot).has_ended
      and (old @copies).view(result.slot).all().size == 0
      and @copies.unsaved[result.slot].size == 0
      and @copies.view(result.slot).limit == copy_limit
  }

  slot = @free_slot() else fail :too_many_tasks
  if copy_limit > @copies.spare { fail :too_many_copies }
  is_first = @focus() is none
  generation = @tasks[slot].generation + 1
  @tasks[slot] = TaskRecord { generation, state: :responsive, base_priority: priority }
  @copies.open(slot, copy_limit)
  task = @task_in(slot)
  @log(:added(task))
  if is_first { @log(:focused(task)) }
  task
}

// A task that has ended keeps its slot while it has copies or any input could reach it, since the
// slot's next task would get those. A slot that has run out of generations is never used again.
fn Dispatcher.free_slot(self) -> TaskSlot? {
  for index, record in @tasks {
    slot = u16(index)
    if record.state is not :ended or record.generation == u32.max_value() { continue }
    if @copies.oldest(slot) is not none { continue }
    if @pool.is_empty(slot) and record.events_owed() == 0 and @focus() != @task_in(slot) {
      return slot
    }
  }

  none
}

// Reports that the host has started a task's program again. It's still the same task, and the new
// run reads all of its copies as replays, and then the input that the old one hadn't read. If the
// old run owed an answer, which the new one can't know, the task keeps the focus.
pub fn Dispatcher.restart(edit self, task: Task, now: Duration) fails Refusal {
  claim never allocates
  claim terminates
  claim if (old self).is_user_waiting() and (old self).focus() != task {
    @is_asking and @routed == old @routed
  }

  // All that it read and hasn't saved is due, up to its limit.
  spec unsaved = (old self).unsaved(task)
  claim fails == ((old self).state(task) is :ended)
  claim if fails { identical(self, old self) }
  claim if succeeds {
    @changed_only_copies_of(task, old @copies)
      and @unsaved(task) == unsaved
      and @replays(task) == unsaved[max(0, unsaved.size - @copy_limit(task))..]
  }

  slot = @slot_of(task)
  @set_clock(now)
  @copies.rewind(slot)
  if not @is_being_left(slot) { @note_progress(slot) }
  if @owes_answer(slot) {
    @give_up_on_answer()
    @route_ahead()
  }
}

// Reports that a task is gone for good. Its unread input, and any more that's meant for it, is held
// until it's salvaged. It keeps the focus if it has it, so that the rest of a sentence isn't typed
// into some other program. A task that closes normally should pass the focus on by `answer` first.
pub fn Dispatcher.end_task(edit self, task: Task, now: Duration) fails Refusal {
  claim never allocates
  claim terminates
  claim if (old self).is_user_waiting() and (old self).focus() != task {
    @is_asking and @routed == old @routed
  }

  claim if fails { identical(self, old self) }
  claim if succeeds {
    @copies.differs_only_at(old @copies, task.slot)
      and @copies_of(task) == (old self).copies_of(task)
      and @replays(task).size == 0
  }

  slot = @slot_of(task)
  @set_clock(now)
  @tasks[slot].state = :ended
  @copies.close(slot)
  @log(:ended(task, @set_aside_count(slot)))
  @route_ahead()
}

// The task that has the focus, even if it's hung or has ended. It's none until a task has been
// added.
pub fn Dispatcher.focus(self) -> Task? {
  claim never allocates

  if @tasks[@focused].generation > 0 { @task_in(@focused) } else { none }
}

pub fn Dispatcher.state(self, task: Task) -> TaskState {
  claim never allocates

  if @is_in_table(task) { @tasks[task.slot].state } else { :ended }
}

fn Dispatcher.has_work(self, slot: TaskSlot) -> Bool {
  proved require slot < @tasks.size

  @has_unread(slot) or (@is_asking and slot == @focused)
}

// Whether a task has an event in its mailbox, or a replay that's due.
fn Dispatcher.has_unread(self, slot: Size) -> Bool {
  proved require slot < @tasks.size

  not @pool.is_empty(slot) or @copies.has_due(slot)
}

// How many events can't be delivered until this task reads or answers.
fn Dispatcher.backlog(self, slot: TaskSlot) -> Size {
  proved require slot < @tasks.size

  Int(@pool.size(slot)) + if slot == @focused { Int(@pool.size(@ahead)) } else { 0 }
}

fn Dispatcher.task_in(self, slot: TaskSlot) -> Task {
  proved require slot < @tasks.size

  Task { slot, generation: @tasks[slot].generation }
}

fn Dispatcher.is_in_table(self, task: Task) -> Bool {
  task.slot < @tasks.size and @tasks[task.slot].generation == task.generation
}

// The slot of a task that hasn't ended.
fn Dispatcher.slot_of(self, task: Task) -> TaskSlot fails Refusal {
  if @state(task) is :ended { fail :no_such_task }
  task.slot
}
