// Copies of the events that each task has read, in case its program crashes. A task is named by its
// slot in the dispatcher's table.

must only panic explicitly

import ./pool { Capacity, Pool }
import ./typeahead { Event, is_rising }

// The defaults are those of a slot that has never been used.
type Account {
  limit: Size = 0,
  has_ended: Bool = true,

  // The number of the newest copy that was pushed out, until a save reaches it.
  gap_end: Size? = none,
}

pub type Copies {
  // A task's copies are in two queues: those that its present run has seen, and then those that
  // are due for replay.
  pool: Pool<Event>,
  accounts: List<Account>,

  // How much of the pool no task's limit has taken.
  pub readonly spare: Size,

  // For the proofs: all that each task has read and not saved, whatever its limit.
  pub readonly unsaved: ProofOnly<List<List<Event>>>,
}
  claim @unsaved.size == @accounts.size and @pool.items.size == 2 * @accounts.size
  claim @spare + @accounts.sum(account => account.limit) == @pool.capacity() <= 0xffff_ffff
  claim every events in @unsaved { is_rising(events) }
  claim every slot in 0..@accounts.size {
    is_sound(view_of(@accounts, @pool.items, slot), @unsaved[slot])
  }

fn seen(slot: Size) -> Int { 2 * slot }
fn due(slot: Size) -> Int { 2 * slot + 1 }

// What the claims know of one task's copies.
pub spec data View { limit: Int, has_ended: Bool, gap_end: Size?, seen: [Event], due: [Event] }

pub spec fn Copies.view(self, slot: Int) -> View {
  require 0 <= slot < @unsaved.size

  view_of(@accounts, @pool.items, slot)
}

spec fn view_of(accounts: [Account], queues: [[Event]], slot: Int) -> View {
  require 0 <= slot < accounts.size and queues.size == 2 * accounts.size

  Account { limit, has_ended, gap_end } = accounts[slot]
  View { limit, has_ended, gap_end, seen: queues[2 * slot], due: queues[2 * slot + 1] }
}

pub spec fn View.all(self) -> [Event] { @seen + @due }

// The copies are the newest of what's unsaved. A live task has as many as its limit allows, and a
// gap just if that isn't all.
spec fn is_sound(view: View, unsaved: [Event]) -> Bool {
  count = view.seen.size + view.due.size
  missing = unsaved.size - count
  missing >= 0
    and count <= view.limit
    and (every at, event in view.seen { event == unsaved[missing + at] })
    and (every at, event in view.due { event == unsaved[missing + view.seen.size + at] })
    and if view.has_ended {
      view.due.size == 0 and (count > 0 or view.limit == 0)
    } else if missing > 0 {
      count == view.limit and view.gap_end == unsaved[missing - 1].number
    } else {
      view.gap_end is none
    }
}

// Whether every other task's copies are as they were.
pub spec fn Copies.differs_only_at(self, before: Copies, slot: Int) -> Bool {
  @unsaved.size == before.unsaved.size and every other in 0..@unsaved.size {
    other == slot
      or (@view(other) == before.view(other) and @unsaved[other] == before.unsaved[other])
  }
}

pub spec fn newer_than(events: [Event], number: Int) -> [Event] {
  events.filter(event => event.number > number)
}

pub fn Copies.new(total: Capacity, slot_count: Size, blank: Event) -> Copies {
  proved require slot_count <= 1 << 16
  claim result.spare == total and result.unsaved.size == slot_count
  claim every slot in 0..slot_count {
    result.view(slot).has_ended and result.unsaved[slot].size == 0
  }

  Copies {
    pool: Pool.new(total, 2 * slot_count, blank),
    accounts: List.filled(slot_count, Account {}),
    spare: total,
    unsaved: proof_only(range_list(0, slot_count).map(_ => List<Event>())),
  }
}

pub fn Copies.has_due(self, slot: Size) -> Bool {
  proved require slot < @unsaved.size
  claim result == (@view(slot).due.size > 0)

  not @pool.is_empty(due(slot))
}

pub fn Copies.oldest(self, slot: Size) -> Event? {
  proved require slot < @unsaved.size
  claim result == @view(slot).all().first()

  @pool.first(seen(slot)) else @pool.first(due(slot))
}

pub fn Copies.has_gap(self, slot: Size) -> Bool {
  proved require slot < @unsaved.size

  @accounts[slot].gap_end is not none
}

// Visits a task's copies, oldest first.
pub fn Copies.each(self, slot: Size, visit: fn(Event)) {
  proved require slot < @unsaved.size

  @pool.each(seen(slot), visit)
  @pool.each(due(slot), visit)
}

// Sets room aside for a new task.
pub fn Copies.open(edit self, slot: Size, limit: Size) {
  proved require slot < @unsaved.size and limit <= @spare
  proved require @view(slot).has_ended and @view(slot).all().size == 0
  claim @differs_only_at(old self, slot) and @unsaved[slot].size == 0
  claim @view(slot).limit == limit and not @view(slot).has_ended

  @accounts[slot] = Account { limit, has_ended: false }
  @spare -= limit
  @unsaved = proof_only(@unsaved.with_item_at(slot, []))
}

// Keeps a copy of an event that a task has just read. It reads nothing new while replays are due.
pub fn Copies.keep(edit self, slot: Size, event: Event) {
  proved require slot < @unsaved.size and not @view(slot).has_ended and @view(slot).due.size == 0
  proved require every earlier in @unsaved[slot] { earlier.number < event.number }
  claim @differs_only_at(old self, slot) and @unsaved[slot] == old @unsaved[slot] + [event]
  claim @view(slot).limit == (old self).view(slot).limit
  claim not @view(slot).has_ended and @view(slot).due.size == 0

  proof limits_leave_room(@pool.items, @accounts, slot)
  @unsaved = proof_only(@unsaved.with_item_at(slot, @unsaved[slot] + [event]))
  limit = @accounts[slot].limit
  if limit == 0 {
    @accounts[slot].gap_end = event.number
    return
  }

  if @pool.size(seen(slot)) == limit { @accounts[slot].gap_end = @pool.pop(seen(slot)).number }
  @pool.push(seen(slot), event)
}

// Drops a task's copies with this number or a lower one.
pub fn Copies.save(edit self, slot: Size, through: Int) {
  proved require slot < @unsaved.size and not @view(slot).has_ended
  claim terminates
  claim @differs_only_at(old self, slot)
  claim @unsaved[slot] == newer_than(old @unsaved[slot], through)
  claim @view(slot).due == newer_than((old self).view(slot).due, through)
  claim @view(slot).limit == (old self).view(slot).limit and not @view(slot).has_ended

  proof save_is_sound(@view(slot), @unsaved[slot], through)
  if @accounts[slot].gap_end is some(end) and end <= through { @accounts[slot].gap_end = none }
  drop_through(edit @pool, seen(slot), through)
  drop_through(edit @pool, due(slot), through)
  @unsaved = proof_only(@unsaved.with_item_at(slot, newer_than(@unsaved[slot], through)))
}

fn drop_through(edit pool: Pool<Event>, queue: Size, through: Int) {
  proved require queue < pool.items.size and is_rising(pool.items[queue])
  claim terminates
  claim pool.items
    == (old pool.items).with_item_at(queue, newer_than(old pool.items[queue], through))
  claim pool.capacity() == (old pool).capacity()

  spec all = pool.items[queue]
  while pool.first(queue) is some(event) and event.number <= through {
    decreases pool.items[queue].size
    invariant pool.items
      == (old pool.items).with_item_at(queue, all[all.size - pool.items[queue].size..])
    invariant every at in 0..all.size - pool.items[queue].size { all[at].number <= through }

    _ = pool.pop(queue)
  }

  proof newer_is_the_rest(all, through)
}

// Makes all of a task's copies due, from the oldest.
pub fn Copies.rewind(edit self, slot: Size) {
  proved require slot < @unsaved.size and not @view(slot).has_ended
  claim @differs_only_at(old self, slot) and @unsaved == old @unsaved
  claim @view(slot) == View { ..(old self).view(slot), seen: [], due: (old self).view(slot).all() }

  @pool.move_all(due(slot), seen(slot))
  @pool.move_all(seen(slot), due(slot))
}

// Returns the next copy that's due, which stays a copy.
pub fn Copies.replay(edit self, slot: Size) -> Event {
  proved require slot < @unsaved.size and @view(slot).due.size > 0

  spec was = (old self).view(slot)

  claim @differs_only_at(old self, slot) and @unsaved == old @unsaved
  claim result == was.due[0]
    and @view(slot) == View { ..was, seen: was.seen + [result], due: was.due[1..] }

  event = @pool.first(due(slot)) else never
  @pool.move_first(due(slot), seen(slot))
  event
}

// Notes that a task has ended. Its copies stay until they're salvaged, but none is due.
pub fn Copies.close(edit self, slot: Size) {
  proved require slot < @unsaved.size
  claim @differs_only_at(old self, slot) and @unsaved == old @unsaved
  claim @view(slot).has_ended and @view(slot).all() == (old self).view(slot).all()

  @pool.move_all(due(slot), seen(slot))
  @accounts[slot].has_ended = true
  if @pool.is_empty(seen(slot)) { @spare += replace(edit @accounts[slot].limit, 0) }
}

// Takes the oldest copy of a task that has ended.
pub fn Copies.salvage(edit self, slot: Size) -> Event {
  proved require slot < @unsaved.size and @view(slot).has_ended and @view(slot).all().size > 0
  claim @differs_only_at(old self, slot) and @unsaved == old @unsaved
  claim result == (old self).view(slot).all()[0]
  claim @view(slot).has_ended and @view(slot).all() == (old self).view(slot).all()[1..]

  event = @pool.pop(seen(slot))
  if @pool.is_empty(seen(slot)) { @spare += replace(edit @accounts[slot].limit, 0) }
  event
}

spec fn View.after_save(self, through: Int) -> View {
  View {
    ..self,
    gap_end: if @gap_end is some(end) and end <= through { none } else { @gap_end },
    seen: newer_than(@seen, through),
    due: newer_than(@due, through),
  }
}

proof fn save_is_sound(view: View, unsaved: [Event], through: Int) {
  require is_rising(unsaved) and is_sound(view, unsaved) and not view.has_ended
  claim is_rising(view.seen) and is_rising(view.due) and is_rising(newer_than(unsaved, through))
  claim is_sound(view.after_save(through), newer_than(unsaved, through))

  newer_is_the_rest(unsaved, through)
  newer_is_the_rest(view.seen, through)
  newer_is_the_rest(view.due, through)
  spec due_gone = view.due.size - newer_than(view.due, through).size
  prove due_gone == 0 or view.due[due_gone - 1].number <= through
}

// The pool has room for whatever one task's limit still allows.
proof fn limits_leave_room(queues: [[Event]], accounts: [Account], slot: Int) {
  require queues.size == 2 * accounts.size
  require every at, account in accounts {
    queues[2 * at].size + queues[2 * at + 1].size <= account.limit
  }

  spec room = accounts.sum(account => account.limit) - queues.sum(queue => queue.size)

  claim room >= 0
  claim if 0 <= slot < accounts.size {
    room >= accounts[slot].limit - queues[2 * slot].size - queues[2 * slot + 1].size
  }

  if accounts.size > 0 {
    limits_leave_room(queues[..queues.size - 2], accounts[..accounts.size - 1], slot)
  }
}

// Of events in order, those newer than a number are the last ones.
proof fn newer_is_the_rest(events: [Event], number: Int) {
  require is_rising(events)

  spec start = events.size - newer_than(events, number).size

  claim 0 <= start and newer_than(events, number) == events[start..]
  claim every at, event in events { (event.number > number) == (at >= start) }

  if events.size > 0 { newer_is_the_rest(events[..events.size - 1], number) }
}
