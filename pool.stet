// A fixed pool of slots, shared by a fixed number of first-in, first-out queues.
//
// A queue is a list that's linked through the slots, so an item moves from one queue to another
// without being copied, and no queue has a limit of its own.

must only panic explicitly

// Slots are linked by a u32.
pub type Capacity = Int where 0 <= it <= 0xffff_ffff

type Slot<T: Plain> { item: T, next: u32 }

// The ends of an empty queue mean nothing, and nor does the link in a queue's last slot.
type Queue { first: u32 = 0, last: u32 = 0, size: u32 = 0 }

// The free slots are a stack, so that a pool that's nearly idle keeps reusing the same cache lines.
pub type Pool<T: Plain> {
  slots: List<Slot<T>>,
  queues: List<Queue>,
  first_free: u32,
  pub readonly free: u32,

  // For the proofs: the slots of each queue and of the free stack, in order, and what each holds.
  chains: ProofOnly<List<List<u32>>>,
  free_chain: ProofOnly<List<u32>>,
  pub readonly items: ProofOnly<List<List<T>>>,
}
  claim @slots.size <= 0xffff_ffff and @chains.size == @queues.size and @items.size == @queues.size
  claim @free + @items.sum(items => items.size) == @slots.size
  claim is_chain(@slots, @free_chain, @first_free, @free)
  claim every at, queue in @queues {
    is_chain(@slots, @chains[at], queue.first, queue.size)
      and (queue.size == 0 or queue.last == @chains[at][queue.size - 1])
      and @items[at].size == queue.size
      and every i in 0..queue.size { identical(@items[at][i], @slots[@chains[at][i]].item) }
  }
  // No slot is in two places.
  claim every chain in @chains { are_apart(chain, @free_chain) }
  claim every b in 0..@chains.size {
    every a in 0..@chains.size { a == b or are_apart(@chains[a], @chains[b]) }
  }

// Whether following `size` links from `first` visits just these slots, and none of them twice.
spec fn is_chain<T: Plain>(slots: [Slot<T>], chain: [u32], first: u32, size: u32) -> Bool {
  chain.size == size
    and (size == 0 or chain[0] == first)
    and (every index in chain { index < slots.size })
    and (every i in 1..size { slots[chain[i - 1]].next == chain[i] })
    and every j in 0..size {
      every i in 0..j { chain[i] != chain[j] }
    }
}

spec fn are_apart(a: [u32], b: [u32]) -> Bool {
  every x in a {
    every y in b { x != y }
  }
}

pub spec fn Pool.capacity(self) -> Int { @free + @items.sum(items => items.size) }

// `blank` fills the slots until they're used, and is never returned.
pub fn Pool.new(capacity: Capacity, queue_count: Size, blank: T) -> Pool<T> {
  claim result.free == capacity and result.capacity() == capacity
  claim result.items.size == queue_count and every items in result.items { items.size == 0 }

  Pool {
    slots: List.filled_by(capacity, index => Slot { item: blank, next: u32(index + 1) }),
    queues: List.filled(queue_count, Queue {}),
    first_free: 0,
    free: u32(capacity),
    chains: proof_only(range_list(0, queue_count).map(_ => List<u32>())),
    free_chain: proof_only(range_list(0, capacity).map(index => u32(index))),
    items: proof_only(range_list(0, queue_count).map(_ => List<T>())),
  }
}

pub fn Pool.size(self, queue: Size) -> u32 {
  proved require queue < @items.size
  claim result == @items[queue].size

  @queues[queue].size
}

pub fn Pool.is_empty(self, queue: Size) -> Bool {
  proved require queue < @items.size

  @size(queue) == 0
}

pub fn Pool.push(edit self, queue: Size, item: T) {
  proved require queue < @items.size and @free > 0
  claim identical(@items, (old @items).with_item_at(queue, (old @items)[queue] + [item]))
  claim @free == old @free - 1 and @capacity() == (old self).capacity()

  index = @first_free
  @first_free = @slots[index].next
  @free -= 1
  @slots[index].item = item
  @queues[queue].link(edit @slots, index)
  @free_chain = proof_only(@free_chain[1..])
  @chains = proof_only(@chains.with_item_at(queue, @chains[queue] + [index]))
  @items = proof_only(@items.with_item_at(queue, @items[queue] + [item]))
}

pub fn Pool.first(self, queue: Size) -> T? {
  proved require queue < @items.size
  claim identical(result, @items[queue].first())

  if @is_empty(queue) { none } else { @slots[@queues[queue].first].item }
}

pub fn Pool.pop(edit self, queue: Size) -> T {
  proved require queue < @items.size and @items[queue].size > 0
  claim identical(result, (old @items)[queue][0])
  claim identical(@items, (old @items).with_item_at(queue, (old @items)[queue][1..]))
  claim @free == old @free + 1 and @capacity() == (old self).capacity()

  index = @queues[queue].unlink(@slots)
  @slots[index].next = @first_free
  @first_free = index
  @free += 1
  @free_chain = proof_only([index] + @free_chain)
  @chains = proof_only(@chains.with_item_at(queue, @chains[queue][1..]))
  @items = proof_only(@items.with_item_at(queue, @items[queue][1..]))
  @slots[index].item
}

// Moves the first item of one queue to the end of another. It needs no free slot.
pub fn Pool.move_first(edit self, from: Size, to: Size) {
  proved require from < @items.size and to < @items.size and from != to and @items[from].size > 0
  claim identical(@items, with_first_moved(old @items, from, to))
  claim @free == old @free and @capacity() == (old self).capacity()

  index = @queues[from].unlink(@slots)
  @queues[to].link(edit @slots, index)
  @chains = proof_only(with_first_moved(@chains, from, to))
  @items = proof_only(with_first_moved(@items, from, to))
}

pub spec fn with_first_moved<T: Exact>(lists: [[T]], from: Size, to: Size) -> [[T]] {
  require from < lists.size and to < lists.size and lists[from].size > 0

  lists.with_item_at(from, lists[from][1..]).with_item_at(to, lists[to] + [lists[from][0]])
}

// Moves all of one queue's items to the end of another, in constant time.
pub fn Pool.move_all(edit self, from: Size, to: Size) {
  proved require from < @items.size and to < @items.size and from != to
  claim identical(@items, with_all_moved(old @items, from, to))
  claim @free == old @free and @capacity() == (old self).capacity()

  moved = @queues[from]
  if moved.size == 0 { return }
  @queues[from].size = 0
  @queues[to].link(edit @slots, moved.first)
  @queues[to].last = moved.last
  @queues[to].size += moved.size - 1
  @chains = proof_only(with_all_moved(@chains, from, to))
  @items = proof_only(with_all_moved(@items, from, to))
}

pub spec fn with_all_moved<T: Exact>(lists: [[T]], from: Size, to: Size) -> [[T]] {
  require from < lists.size and to < lists.size

  lists.with_item_at(from, []).with_item_at(to, lists[to] + lists[from])
}

// Visits a queue's items, oldest first.
pub fn Pool.each(self, queue: Size, visit: fn(T)) {
  proved require queue < @items.size

  var index = @queues[queue].first
  for done in 0..@queues[queue].size {
    invariant done == @chains[queue].size or index == @chains[queue][done]

    visit(@slots[index].item)
    index = @slots[index].next
  }
}

inline fn Queue.link<T: Plain>(edit self, edit slots: [Slot<T>], index: u32) {
  if @size == 0 { @first = index } else { slots[@last].next = index }
  @last = index
  @size += 1
}

inline fn Queue.unlink<T: Plain>(edit self, slots: [Slot<T>]) -> u32 {
  index = @first
  @first = slots[index].next
  @size -= 1
  index
}
