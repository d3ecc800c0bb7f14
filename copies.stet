// Copies of the events that each task has read, in case its program crashes. A task is named by its
// slot in the dispatcher's table.

must only panic explicitly

import ./pool { Capacity, Pool }
import ./typeahead { Event }

// The defaults are those of a slot that has never been used.
type Account {
  limit: Size = 0,
  has_ended: Bool = true,

  // The number of the newest copy that was pushed out, until a save reaches it.
  gap_end: Size? = none,
}

pub type Copies {
  // Queue n has the copies of the task in slot n.
  pool: Pool<Event>,
  accounts: List<Account>,

  // How much of the pool no task's limit has taken.
  pub readonly spare: Size,
}

pub fn Copies.new(total: Capacity, slot_count: Size, blank: Event) -> Copies {
  Copies {
    pool: Pool.new(total, slot_count, blank),
    accounts: List.filled(slot_count, Account {}),
    spare: total,
  }
}

pub fn Copies.count(self, slot: Size) -> Size { @pool.size(slot) }

pub fn Copies.oldest(self, slot: Size) -> Event? { @pool.first(slot) }

pub fn Copies.has_gap(self, slot: Size) -> Bool { @accounts[slot].gap_end is not none }

// Visits a task's copies, oldest first.
pub fn Copies.each(self, slot: Size, visit: fn(Event)) { @pool.each(slot, visit) }

// Sets room aside for a new task.
pub fn Copies.open(edit self, slot: Size, limit: Size) {
  @accounts[slot] = Account { limit, has_ended: false }
  @spare -= limit
}

// Keeps a copy of an event that a task has just read.
pub fn Copies.keep(edit self, slot: Size, event: Event) {
  limit = @accounts[slot].limit
  if limit == 0 {
    @accounts[slot].gap_end = event.number
    return
  }

  if @pool.size(slot) == limit { @accounts[slot].gap_end = @pool.pop(slot).number }
  @pool.push(slot, event)
}

// Drops a task's copies with this number or a lower one.
pub fn Copies.save(edit self, slot: Size, through: Int) {
  if @accounts[slot].gap_end is some(end) and end <= through { @accounts[slot].gap_end = none }
  while @pool.first(slot) is some(event) and event.number <= through { _ = @pool.pop(slot) }
}

// Notes that a task has ended. Its copies stay until they're salvaged.
pub fn Copies.close(edit self, slot: Size) {
  @accounts[slot].has_ended = true
  @free_limit_if_empty(slot)
}

// Takes the oldest copy of a task that has ended.
pub fn Copies.salvage(edit self, slot: Size) -> Event {
  event = @pool.pop(slot)
  @free_limit_if_empty(slot)
  event
}

fn Copies.free_limit_if_empty(edit self, slot: Size) {
  if @count(slot) > 0 { return }
  @spare += @accounts[slot].limit
  @accounts[slot].limit = 0
}
