// A fixed pool of slots, shared by any number of first-in, first-out queues.
//
// A queue is a list that's linked through the slots, so an item moves from one queue to another
// without being copied, and no queue has a limit of its own.

// Slots are linked by a u32.
pub type Capacity = Int where 1 <= it <= 0xffff_ffff

// Nothing ties a queue to its pool, so use it with one pool only. The ends of an empty queue mean
// nothing, and nor does the link in a queue's last slot.
pub type Queue { first: u32 = 0, last: u32 = 0, pub readonly size: u32 = 0 }

pub fn Queue.empty() -> Queue { Queue {} }

pub fn Queue.is_empty(self) -> Bool { @size == 0 }

type Slot<T: Plain> { item: T, next: u32 }

// The free slots are a stack, so that a pool that's nearly idle keeps reusing the same cache lines.
pub type Pool<T: Plain> { slots: List<Slot<T>>, first_free: u32, pub readonly free: u32 }

// `blank` fills the slots until they're used, and is never returned.
pub fn Pool.new(capacity: Capacity, blank: T) -> Pool<T> {
  slots = List.filled_by(capacity, index => Slot { item: blank, next: u32(index + 1) })
  Pool { slots, first_free: 0, free: u32(capacity) }
}

pub fn Pool.push(edit self, edit queue: Queue, item: T) {
  require @free > 0

  index = @first_free
  @first_free = @slots[index].next
  @free -= 1
  @slots[index].item = item
  @link(edit queue, index)
}

pub fn Pool.first(self, queue: Queue) -> T? {
  if queue.is_empty() { none } else { @slots[queue.first].item }
}

pub fn Pool.pop(edit self, edit queue: Queue) -> T? {
  if queue.is_empty() { return none }
  index = @unlink(edit queue)
  @slots[index].next = @first_free
  @first_free = index
  @free += 1
  @slots[index].item
}

// Moves the first item of one queue to the end of another. It needs no free slot.
pub fn Pool.move_first(edit self, edit from: Queue, edit to: Queue) {
  require not from.is_empty()

  @link(edit to, @unlink(edit from))
}

// Visits a queue's items, oldest first.
pub fn Pool.each(self, queue: Queue, visit: fn(T)) {
  var index = queue.first
  for _ in 0..queue.size {
    visit(@slots[index].item)
    index = @slots[index].next
  }
}

fn Pool.link(edit self, edit queue: Queue, index: u32) {
  if queue.is_empty() { queue.first = index } else { @slots[queue.last].next = index }
  queue.last = index
  queue.size += 1
}

fn Pool.unlink(self, edit queue: Queue) -> u32 {
  index = queue.first
  queue.first = @slots[index].next
  queue.size -= 1
  index
}
