// The tasks that input is routed to.

part of typeahead

type TaskSlot = u16

// Names a task of the dispatcher that returned it. The slot is below `max_tasks`, so a host can use
// it as an index into its own tables.
pub type Task { pub readonly slot: u16 }

Task is Equal

type TaskRecord {
  is_in_use: Bool = false,

  // The events that have been routed to this task, and that it hasn't read.
  mailbox: Queue = Queue.empty(),
}

// Adds a task. The first one starts with the focus.
pub fn Dispatcher.add_task(edit self) -> Task fails Refusal {
  slot = @tasks.find_where(record => not record.is_in_use) else fail :too_many_tasks
  @tasks[slot].is_in_use = true
  @task_in(u16(slot))
}

// The task that has the focus. It's none until a task has been added.
pub fn Dispatcher.focus(self) -> Task? {
  if @tasks[@focused].is_in_use { @task_in(@focused) } else { none }
}

fn Dispatcher.task_in(self, slot: TaskSlot) -> Task { Task { slot } }

fn Dispatcher.slot_of(self, task: Task) -> TaskSlot fails Refusal {
  record = @tasks.get(task.slot) else fail :no_such_task
  if not record.is_in_use { fail :no_such_task }
  task.slot
}
