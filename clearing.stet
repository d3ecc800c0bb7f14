// Taking back what was typed at a hung task.

part of typeahead

// Takes the input that's held for a hung task, and hands it to `hand_over`, oldest first. It counts
// as salvaged. The task is still hung, and keeps its copies and any replays that are due.
//
// The release of a press that the task has read stays held, or that key would stick.
pub fn Dispatcher.clear_held(edit self, task: Task, now: Duration, hand_over: fn(Event))
    fails Refusal {
  claim succeeds
    == ((old self).state(task) is :hung and not (old @is_asking and (old self).focus() == task))
  claim if fails { identical(self, old self) }

  // It takes all of this task's mailbox but those releases, and nothing from any other queue.
  spec seen = events_for(old @came_out, task)
  claim if succeeds {
    @cleared == old @cleared + taken(seen, old @pool.items[task.slot])
      and @pool.items
        == (old @pool.items).with_item_at(task.slot, left(seen, old @pool.items[task.slot]))
      and @salvaged == old @salvaged + taken(seen, old @pool.items[task.slot]).size
  }

  // It isn't progress, and never moves the focus.
  claim identical(@tasks, old @tasks) and @focused == old @focused and @turn == old @turn

  slot = @slot_of(task)
  var (count, down) = @begin_clear(slot)
  @set_clock(now)
  spec before = self
  spec held = @pool.items[slot]

  // The mailbox is out of order until it has gone all the way round, so no method can be called.
  for done in 0..count {
    invariant @pool.items
      == before.pool.items.with_item_at(slot, held[done..] + left(seen, held[..done]))
    invariant @cleared == before.cleared + taken(seen, held[..done])
    invariant @salvaged == before.salvaged + taken(seen, held[..done]).size
    invariant @pool.free == before.pool.free + taken(seen, held[..done]).size
    invariant @pool.capacity() == before.pool.capacity()
    invariant every control: Control {
      down.has(control) == needs_release(seen, held[..done], control)
    }

    event = sift_first(edit @pool, slot, edit down) else continue
    hand_over(event)
    @salvaged += 1
    @cleared = proof_only(@cleared + [event])
    @trace_ring.push(TraceRecord { time: @clock, step: :salvaged(event.number, task) })
  }

  proof clearing_keeps_the_order(before, task)
}

// If a live task can be cleared, returns the size of its mailbox and the controls that it has seen
// go down. This and `sift_first` are apart from `clear_held`, since claims can't prove the guards
// that generic code reaches.
fn Dispatcher.begin_clear(self, slot: TaskSlot) -> (u32, ControlSet) fails Refusal {
  proved require slot < @tasks.size

  if @tasks[slot].state is :responsive or (@is_asking and slot == @focused) { fail :cannot_clear }
  (@pool.size(slot), @seen_down[slot])
}

// Takes the first event out of a mailbox. But if it's the release of a control in `down`, it goes
// round to the back, and that control is no longer down.
fn sift_first(edit pool: Pool<Entry>, slot: TaskSlot, edit down: ControlSet) -> Event? {
  proved require slot < pool.items.size and pool.items[slot].size > 0

  entry = pool.pop(slot)
  if entry.event.action is :press or not down.has(entry.event.control) { return entry.event }
  down.set(entry.event.control, false)
  pool.push(slot, entry)
  none
}
