// Copies of the events that each task has read, in case its program crashes. A task is named by its
// slot in the dispatcher's table.

must only panic explicitly

import ./pool { Capacity, Pool }
import ./typeahead { Event }

// The defaults are those of a slot that has never been used.
type Account {
  limit: Size = 0,
  has_ended: Bool = true,

  // The number of the newest copy that was pushed out, until a save reaches it.
  gap_end: Size? = none,
}

pub type Copies {
  // A task's copies are in two queues: those that its present run has seen, and then those that
  // are due for replay.
  pool: Pool<Event>,
  accounts: List<Account>,

  // How much of the pool no task's limit has taken.
  pub readonly spare: Size,
}

fn seen(slot: Size) -> Size { 2 * slot }
fn due(slot: Size) -> Size { 2 * slot + 1 }

pub fn Copies.new(total: Capacity, slot_count: Size, blank: Event) -> Copies {
  Copies {
    pool: Pool.new(total, 2 * slot_count, blank),
    accounts: List.filled(slot_count, Account {}),
    spare: total,
  }
}

pub fn Copies.count(self, slot: Size) -> Size {
  Int(@pool.size(seen(slot))) + @pool.size(due(slot))
}

pub fn Copies.has_due(self, slot: Size) -> Bool { not @pool.is_empty(due(slot)) }

pub fn Copies.oldest(self, slot: Size) -> Event? {
  @pool.first(seen(slot)) else @pool.first(due(slot))
}

pub fn Copies.has_gap(self, slot: Size) -> Bool { @accounts[slot].gap_end is not none }

// Visits a task's copies, oldest first.
pub fn Copies.each(self, slot: Size, visit: fn(Event)) {
  @pool.each(seen(slot), visit)
  @pool.each(due(slot), visit)
}

// Sets room aside for a new task.
pub fn Copies.open(edit self, slot: Size, limit: Size) {
  @accounts[slot] = Account { limit, has_ended: false }
  @spare -= limit
}

// Keeps a copy of an event that a task has just read. It reads nothing new while replays are due.
pub fn Copies.keep(edit self, slot: Size, event: Event) {
  limit = @accounts[slot].limit
  if limit == 0 {
    @accounts[slot].gap_end = event.number
    return
  }

  if @pool.size(seen(slot)) == limit { @accounts[slot].gap_end = @pool.pop(seen(slot)).number }
  @pool.push(seen(slot), event)
}

// Drops a task's copies with this number or a lower one.
pub fn Copies.save(edit self, slot: Size, through: Int) {
  if @accounts[slot].gap_end is some(end) and end <= through { @accounts[slot].gap_end = none }
  while @oldest(slot) is some(event) and event.number <= through {
    _ = @pool.pop(if @pool.is_empty(seen(slot)) { due(slot) } else { seen(slot) })
  }
}

// Makes all of a task's copies due, from the oldest.
pub fn Copies.rewind(edit self, slot: Size) {
  @pool.move_all(due(slot), seen(slot))
  @pool.move_all(seen(slot), due(slot))
}

// Returns the next copy that's due, which stays a copy.
pub fn Copies.replay(edit self, slot: Size) -> Event {
  event = @pool.first(due(slot)) else never
  @pool.move_first(due(slot), seen(slot))
  event
}

// Notes that a task has ended. Its copies stay until they're salvaged, but none is due.
pub fn Copies.close(edit self, slot: Size) {
  @pool.move_all(due(slot), seen(slot))
  @accounts[slot].has_ended = true
  @free_limit_if_empty(slot)
}

// Takes the oldest copy of a task that has ended.
pub fn Copies.salvage(edit self, slot: Size) -> Event {
  event = @pool.pop(seen(slot))
  @free_limit_if_empty(slot)
  event
}

fn Copies.free_limit_if_empty(edit self, slot: Size) {
  if @count(slot) > 0 { return }
  @spare += @accounts[slot].limit
  @accounts[slot].limit = 0
}
