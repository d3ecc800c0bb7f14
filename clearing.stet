// Taking back what was typed at a hung task.

part of typeahead

// Takes the keystrokes that are held for a hung task, and hands their events to `hand_over`, oldest
// first. They count as salvaged. The task is still hung, and keeps its copies and any replays that
// are due.
//
// A press and its release are only taken together, and either stays held if the other isn't. A task
// might act on a release with no press, and a press with no release would stick.
pub fn Dispatcher.clear_held(edit self, task: Task, now: Duration, hand_over: fn(Event))
    fails Refusal {
  claim succeeds
    == ((old self).state(task) is :hung and not (old @is_asking and (old self).focus() == task))
  claim if fails { identical(self, old self) }

  // It takes all the pairs in this task's mailbox, and nothing from any other queue.
  claim if succeeds {
    mailbox = old @pool.items[task.slot]
    @cleared == old @cleared + taken(mailbox, mailbox.size)
      and @pool.items == (old @pool.items).with_item_at(task.slot, left(mailbox, mailbox.size))
      and @salvaged == old @salvaged + taken(mailbox, mailbox.size).size
  }

  // It isn't progress, and never moves the focus.
  claim identical(@tasks, old @tasks) and @focused == old @focused and @turn == old @turn

  slot = @slot_of(task)
  count = @begin_clear(slot)
  @set_clock(now)
  spec before = self
  spec held = @pool.items[slot]
  proof paired_presses_are_not_last(before, task)
  var pressed = ControlSet {}

  // The mailbox is out of order until it has gone all the way round, so no method can be called.
  for done in 0..count {
    invariant @pool.items == before.pool.items.with_item_at(slot, held[done..] + left(held, done))
    invariant @cleared == before.cleared + taken(held, done)
    invariant @salvaged == before.salvaged + taken(held, done).size
    invariant @pool.free == before.pool.free + taken(held, done).size
    invariant @pool.capacity() == before.pool.capacity()
    invariant every control: Control {
      pressed.has(control) == has_press_before(held, done, control)
    }

    event = sift_first(edit @pool, slot, @controls, edit pressed) else continue
    hand_over(event)
    @salvaged += 1
    @cleared = proof_only(@cleared + [event])
    @trace_ring.push(TraceRecord { time: @clock, step: :salvaged(event.number, task) })
  }

  proof clearing_keeps_the_order(before, task)
  proof clearing_takes_whole_keystrokes(before, task)
}

// If a live task can be cleared, returns the size of its mailbox. This and `sift_first` are apart
// from `clear_held`, since claims can't prove the guards that generic code reaches.
fn Dispatcher.begin_clear(self, slot: TaskSlot) -> u32 fails Refusal {
  proved require slot < @tasks.size

  if @tasks[slot].state is :responsive or (@is_asking and slot == @focused) { fail :cannot_clear }
  @pool.size(slot)
}

// Takes the first event out of a mailbox if it's one of a pair there, and otherwise sends it round
// to the back. `pressed` collects the controls whose presses have gone by.
fn sift_first(
  edit pool: Pool<Entry>,
  slot: TaskSlot,
  controls: [ControlState; control_count],
  edit pressed: ControlSet,
) -> Event? {
  proved require slot < pool.items.size and pool.items[slot].size > 0

  entry = pool.pop(slot)
  Event { number, control, action, .. } = entry.event
  if action is :press { pressed.add(control) }

  // If a press's release has been routed, it's further on in the same mailbox.
  has_partner = match action {
    :press => controls[control.index()].last_routed != number
    :release => pressed.has(control)
  }

  if has_partner { return entry.event }
  pool.push(slot, entry)
  none
}

// One bit for each control.
type ControlSet { words: [u64; control_count / 64] = [0; control_count / 64] }

fn ControlSet.has(self, control: Control) -> Bool {
  index = control.index()
  ((@words[index / 64] >> (index % 64)) & 1) == 1
}

fn ControlSet.add(edit self, control: Control) {
  claim every other: Control { @has(other) == (other == control or (old self).has(other)) }

  index = control.index()
  @words[index / 64] |= u64(1) << (index % 64)
}
