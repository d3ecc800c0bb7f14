// Why nothing is lost, doubled or reordered, and the words that the claims use for what has gone in
// and come out. None of this is ever run.

part of typeahead

// An event, and the task that it was routed to or that it came out at.
internal data Receipt { task: Task, event: Event }

spec fn receipt(tasks: [TaskRecord], slot: TaskSlot, entry: Entry) -> Receipt {
  require slot < tasks.size

  Receipt { task: Task { slot, generation: tasks[slot].generation }, event: entry.event }
}

// One task's events, in the same order.
spec fn events_for(receipts: [Receipt], task: Task) -> [Event] {
  last = receipts.last() else return []
  earlier = events_for(receipts[..receipts.size - 1], task)
  if last.task == task { earlier + [last.event] } else { earlier }
}

// The events that were routed to a task and haven't been cleared, in the same order.
spec fn meant_for(routed: [Receipt], cleared: [Event], task: Task) -> [Event] {
  last = routed.last() else return []
  earlier = meant_for(routed[..routed.size - 1], cleared, task)
  if last.task == task and not cleared.has(last.event) { earlier + [last.event] } else { earlier }
}

spec fn events_of(entries: [Entry]) -> [Event] { entries.map(entry => entry.event) }

// What a task's mailbox holds. A task whose slot has been reused has none.
spec fn unread(tasks: [TaskRecord], queues: [[Entry]], task: Task) -> [Event] {
  has_slot = task.slot < tasks.size
    and task.slot < queues.size
    and tasks[task.slot].generation == task.generation
  if has_slot { events_of(queues[task.slot]) } else { [] }
}

// The input that can't be delivered until a task reads or answers, if that task is hung or has
// ended.
internal spec fn Dispatcher.held_for(self, task: Task) -> [Event] {
  if @state(task) is :responsive { return [] }
  mailbox = unread(@tasks, @pool.items, task)
  if task == @task_in(@focused) { mailbox + events_of(@pool.items[@ahead]) } else { mailbox }
}

// An event comes out just as it was accepted, and at the task that it was routed to.
pub proof fn comes_out_unchanged(input: Dispatcher, out: Receipt) {
  require input.came_out.has(out)
  claim out.event.number < input.routed.size and input.routed[out.event.number] == out
  claim input.typed[out.event.number].event == out.event

  // The harm: an event reaches a task, and is also cleared.
  claim not input.cleared.has(out.event)

  events_are_the_tasks(input.came_out, out.task)
  events_keep_their_numbers(input.routed, input.cleared, out.task)
}

// No event comes out twice, and none comes out at a task after one that was typed later.
pub proof fn comes_out_once_and_in_order(input: Dispatcher, i: Int, j: Int) {
  require 0 <= i < j < input.came_out.size

  spec earlier = input.came_out[i]
  spec later = input.came_out[j]
  claim earlier.event.number != later.event.number
  claim if earlier.task == later.task { earlier.event.number < later.event.number }

  comes_out_unchanged(input, earlier)
  comes_out_unchanged(input, later)
  events_keep_their_numbers(input.routed, input.cleared, later.task)
  if earlier.task == later.task { order_shows(input.came_out, i, j) }
}

// Every event that was accepted has come out, has been cleared, is in its task's mailbox or is
// waiting to be routed.
pub proof fn nothing_is_lost(input: Dispatcher, number: Size) {
  require number < input.typed.size

  spec event = input.typed[number].event
  claim if number < input.routed.size {
    input.came_out.has(input.routed[number])
      or input.cleared.has(event)
      or unread(input.tasks, input.pool.items, input.routed[number].task).has(event)
  } else {
    input.pool.items[input.ahead][number - input.routed.size].event == event
  }

  if number < input.routed.size {
    the_rest_are_meant(input.routed, input.cleared, input.routed[number].task)
    events_are_the_tasks(input.came_out, input.routed[number].task)
  }
}

internal spec fn is_rising(events: [Event]) -> Bool {
  every j in 0..events.size {
    every i in 0..j { events[i].number < events[j].number }
  }
}

spec fn are_distinct(events: [Event]) -> Bool {
  every j in 0..events.size {
    every i in 0..j { events[i] != events[j] }
  }
}

proof fn the_rest_are_meant(routed: [Receipt], cleared: [Event], task: Task) {
  claim every receipt in routed {
    receipt.task != task
      or cleared.has(receipt.event)
      or meant_for(routed, cleared, task).has(receipt.event)
  }
}

proof fn events_are_the_tasks(receipts: [Receipt], task: Task) {
  claim every receipt in receipts {
    receipt.task != task or events_for(receipts, task).has(receipt.event)
  }

  claim every event in events_for(receipts, task) { receipts.has(Receipt { task, event }) }
}

proof fn events_keep_their_numbers(routed: [Receipt], cleared: [Event], task: Task) {
  require every number, receipt in routed { receipt.event.number == number }
  claim is_rising(meant_for(routed, cleared, task))
  claim every event in meant_for(routed, cleared, task) {
    event.number < routed.size
      and routed[event.number] == Receipt { task, event }
      and not cleared.has(event)
  }
}

proof fn order_shows(receipts: [Receipt], i: Int, j: Int) {
  require 0 <= i < j < receipts.size and receipts[i].task == receipts[j].task
  require is_rising(events_for(receipts, receipts[j].task))
  claim receipts[i].event.number < receipts[j].event.number

  before = receipts[..receipts.size - 1]
  if j < before.size { order_shows(before, i, j) }
}
