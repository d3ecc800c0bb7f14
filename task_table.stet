// The tasks that input is routed to.

part of typeahead

type TaskSlot = u16

// Names a task of the dispatcher that returned it. The slot is below `max_tasks`, so a host can use
// it as an index into its own tables.
pub type Task { pub readonly slot: u16 }

Task is Equal

// A hung task's input is held for recovery.
pub type TaskState = responsive | hung

type TaskRecord {
  is_in_use: Bool = false,
  state: TaskState = :responsive,
  base_priority: u8 = 0,

  // The events that have been routed to this task, and that it hasn't read.
  mailbox: Queue = Queue.empty(),

  // When it last made progress, or was given work after having none.
  since: Duration = 0s,
}

// Adds a task. A higher priority is more urgent. The first task starts with the focus.
pub fn Dispatcher.add_task(edit self, priority: u8 = 0) -> Task fails Refusal {
  slot = @tasks.find_where(record => not record.is_in_use) else fail :too_many_tasks
  @tasks[slot] = TaskRecord { is_in_use: true, base_priority: priority }
  @task_in(u16(slot))
}

// The task that has the focus. It's none until a task has been added.
pub fn Dispatcher.focus(self) -> Task? {
  if @tasks[@focused].is_in_use { @task_in(@focused) } else { none }
}

pub fn Dispatcher.state(self, task: Task) -> TaskState fails Refusal {
  @tasks[@slot_of(task)].state
}

// The task that the user is waiting for: the focused one, while it has input to read or an answer
// to give. So the boost passes on with the focus, and lasts until what was typed ahead is read.
// A hung task has no boost, since one that's spinning would starve all the others.
pub fn Dispatcher.boosted(self) -> Task? {
  if @tasks[@focused].state is :responsive and @has_work(@focused) {
    @task_in(@focused)
  } else {
    none
  }
}

// The priority that the host's scheduler should run a task at now.
pub fn Dispatcher.priority(self, task: Task) -> Int fails Refusal {
  base = Int(@tasks[@slot_of(task)].base_priority)
  if @boosted() == task { base + @settings.boost } else { base }
}

fn Dispatcher.has_work(self, slot: TaskSlot) -> Bool {
  not @tasks[slot].mailbox.is_empty() or (@is_asking and slot == @focused)
}

// How many events can't be delivered until this task reads or answers.
fn Dispatcher.backlog(self, slot: TaskSlot) -> Size {
  Int(@tasks[slot].mailbox.size) + if slot == @focused { Int(@ahead.size) } else { 0 }
}

fn Dispatcher.task_in(self, slot: TaskSlot) -> Task { Task { slot } }

fn Dispatcher.slot_of(self, task: Task) -> TaskSlot fails Refusal {
  record = @tasks.get(task.slot) else fail :no_such_task
  if not record.is_in_use { fail :no_such_task }
  task.slot
}
