// Handing the host what's left of the tasks that have ended.

part of typeahead

// Hands the input of tasks that have ended to `keep`, each task's in order, and frees its room in
// the pool. A task's copies come before its unread input, and `keep`'s last argument marks them as
// replays. If `keep` fails, as it might on a full disk, that event and the rest stay.
pub fn Dispatcher.salvage<E>(edit self, now: Duration, keep: fn(Task, Event, Bool) fails E)
    fails E {
  claim @has_salvaged(old @pool.items, old @copies, if succeeds { @tasks.size } else { 0 })

  @set_clock(now)
  for slot in 0..@tasks.size {
    // An importer's `stet add` needs this, since it tries any closure.
    invariant @has_salvaged(old @pool.items, old @copies, slot)

    if @tasks[slot].state is not :ended { continue }
    task = @task_in(u16(slot))
    while @first_copy(u16(slot)) is some(event) {
      decreases @copies.view(slot).all().size
      invariant @has_salvaged(old @pool.items, old @copies, slot)  // It needs these too.

      keep(task, event, true)
      @drop_salvaged_copy(u16(slot))
    }

    while @first_unread(u16(slot)) is some(event) {
      decreases @pool.items[slot].size
      invariant @has_salvaged(old @pool.items, old @copies, slot)
      invariant @copies.view(slot).all().size == 0

      keep(task, event, false)
      @drop_salvaged(u16(slot))
    }
  }
}

// Whether the ended tasks in the first `count` slots have no input or copies left, and no live task
// has lost any.
spec fn Dispatcher.has_salvaged(self, before: [[Entry]], copies: Copies, count: Int) -> Bool {
  before.size == @pool.items.size
    and copies.unsaved == @copies.unsaved
    and every slot, record in @tasks {
      if record.state is :ended {
        slot >= count or (@pool.items[slot].size == 0 and @copies.view(slot).all().size == 0)
      } else {
        @pool.items[slot] == before[slot] and @copies.view(slot) == copies.view(slot)
      }
    }
}

// These four are apart from `salvage`, since claims can't prove the guards that generic code
// reaches.
fn Dispatcher.first_copy(self, slot: TaskSlot) -> Event? {
  proved require slot < @tasks.size
  claim result == @copies.view(slot).all().first()

  @copies.oldest(slot)
}

fn Dispatcher.drop_salvaged_copy(edit self, slot: TaskSlot) {
  proved require slot < @tasks.size and @tasks[slot].state is :ended
  proved require @copies.view(slot).all().size > 0
  claim @copies.differs_only_at(old @copies, slot) and @copies.unsaved == old @copies.unsaved
  claim @copies.view(slot).all() == (old @copies).view(slot).all()[1..]

  event = @copies.salvage(slot)
  @log(:salvaged_copy(event.number, @task_in(slot)))
}

fn Dispatcher.first_unread(self, slot: TaskSlot) -> Event? {
  proved require slot < @tasks.size

  @pool.first(slot)?.event
}

fn Dispatcher.drop_salvaged(edit self, slot: TaskSlot) {
  proved require slot < @tasks.size and @tasks[slot].state is :ended
  proved require @pool.items[slot].size > 0
  claim @came_out
    == old @came_out + [Receipt { task: @task_in(slot), event: (old @pool.items)[slot][0].event }]
  claim @pool.items == (old @pool.items).with_item_at(slot, (old @pool.items)[slot][1..])

  task = @task_in(slot)
  entry = @pool.pop(slot)
  @salvaged += 1
  @came_out = proof_only(@came_out + [Receipt { task, event: entry.event }])
  @log(:salvaged(entry.event.number, task))
}
