// Why what's cleared is gone for good, and is never half of a keystroke. None of this is ever run.

part of typeahead

// The harm: a task reads a release, and was never given the press.
pub proof fn a_read_release_follows_a_read_press(input: Dispatcher, at: Size) {
  require at < input.came_out.size and input.came_out[at].event.action is :release

  spec release = input.came_out[at]
  claim any earlier in 0..at {
    input.came_out[earlier].task == release.task
      and input.came_out[earlier].event.action is :press
      and is_keystroke(input.routed, input.came_out[earlier].event.number, release.event.number)
  }

  comes_out_unchanged(input, release)
  a_release_has_a_press(input, release.event.number)
  spec press = previous(input.routed, release.event.number, release.event.control)
  a_release_follows_its_press(input, press, release.event.number)
  the_rest_are_meant(input.routed, input.cleared, release.task)
  events_keep_their_numbers(input.routed, input.cleared, release.task)
  events_are_the_tasks(input.came_out, release.task)
  prove events_for(input.came_out, release.task).has(input.routed[press].event)
  spec earlier = input.came_out.find(input.routed[press]) else never
  if at < earlier { comes_out_once_and_in_order(input, at, earlier) }
}

// The harm: a task reads a press, and its release is cleared.
pub proof fn a_read_press_keeps_its_release(input: Dispatcher, press: Size, release: Size) {
  require is_keystroke(input.routed, press, release) and input.came_out.has(input.routed[press])
  claim not input.cleared.has(input.routed[release].event)

  comes_out_unchanged(input, input.routed[press])
}

// The harm: an event that was cleared reaches a task, as input or as a replay.
pub proof fn cleared_never_comes_back(input: Dispatcher, event: Event, task: Task) {
  require input.cleared.has(event)
  claim not input.came_out.has(Receipt { task, event })
  claim not unread(input.tasks, input.pool.items, task).has(event)
  claim not events_of(input.pool.items[input.ahead]).has(event)
  claim not input.copies_of(task).has(event)

  events_are_the_tasks(input.came_out, task)
  events_keep_their_numbers(input.routed, input.cleared, task)
  copies_are_the_tasks_own(input, task)
}

spec fn has_press_before(held: [Entry], at: Int, control: Control) -> Bool {
  any other, entry in held {
    other < at and entry.event.control == control and entry.event.action is :press
  }
}

spec fn has_release_after(held: [Entry], at: Int, control: Control) -> Bool {
  any other, entry in held {
    other > at and entry.event.control == control and entry.event.action is :release
  }
}

// Whether a mailbox has the other half of the keystroke at this place in it.
spec fn is_paired(held: [Entry], at: Int) -> Bool {
  require 0 <= at < held.size

  match held[at].event.action {
    :press => has_release_after(held, at, held[at].event.control)
    :release => has_press_before(held, at, held[at].event.control)
  }
}

// What a clear leaves of a mailbox's first `count` events, and what it takes.
spec fn left(held: [Entry], count: Int) -> [Entry] {
  require 0 <= count <= held.size

  if count == 0 { return [] }
  earlier = left(held, count - 1)
  if is_paired(held, count - 1) { earlier } else { earlier + [held[count - 1]] }
}

spec fn taken(held: [Entry], count: Int) -> [Event] {
  require 0 <= count <= held.size
  claim result.size + left(held, count).size == count

  if count == 0 { return [] }
  earlier = taken(held, count - 1)
  if is_paired(held, count - 1) { earlier + [held[count - 1].event] } else { earlier }
}

spec fn without(events: [Event], gone: [Event]) -> [Event] {
  last = events.last() else return []
  earlier = without(events[..events.size - 1], gone)
  if gone.has(last) { earlier } else { earlier + [last] }
}

// What `Dispatcher` claims of its history still holds once this task has been cleared.
proof fn clearing_keeps_the_order(input: Dispatcher, task: Task) {
  require input.is_in_table(task)

  spec seen = events_for(input.came_out, task)
  spec held = input.pool.items[task.slot]
  spec gone = taken(held, held.size)
  claim every event in gone { event.number < input.routed.size }
  claim are_distinct(input.cleared + gone)
  claim meant_for(input.routed, input.cleared + gone, task)
    == seen + events_of(left(held, held.size))
  claim every other: Task {
    other == task
      or meant_for(input.routed, input.cleared + gone, other)
        == meant_for(input.routed, input.cleared, other)
  }

  events_keep_their_numbers(input.routed, input.cleared, task)
  taken_are_held(held, held.size)
  clearing_more(input.routed, input.cleared, gone, task)
  without_taken(seen, held, held.size, gone)
  prove every other: Task {
    other == task
      or meant_for(input.routed, input.cleared + gone, other)
        == meant_for(input.routed, input.cleared, other)
  } by {
    clearing_more(input.routed, input.cleared, gone, other)
    events_keep_their_numbers(input.routed, input.cleared, other)
    if other != task {
      without_none(meant_for(input.routed, input.cleared, other), gone)
    }
  }
}

// So does what it claims of presses and their releases.
proof fn clearing_takes_whole_keystrokes(input: Dispatcher, task: Task) {
  require input.is_in_table(task)

  spec held = input.pool.items[task.slot]
  spec gone = taken(held, held.size)
  claim every release in 0..input.routed.size {
    every press in 0..release {
      if is_keystroke(input.routed, press, release) {
        gone.has(input.routed[press].event) == gone.has(input.routed[release].event)
      }
    }
  } by {
    if is_keystroke(input.routed, press, release) { taken_together(input, task, press, release) }
  }

  claim every event in gone {
    event.action is :release or event.number != input.controls[event.control.index()].last_routed
  }

  mailbox_is_routed(input, task)
  taken_are_held(held, held.size)
  paired_presses_are_not_last(input, task)
}

proof fn taken_together(input: Dispatcher, task: Task, press: Size, release: Size) {
  require input.is_in_table(task) and is_keystroke(input.routed, press, release)

  spec held = input.pool.items[task.slot]
  spec gone = taken(held, held.size)
  claim gone.has(input.routed[press].event) == gone.has(input.routed[release].event)

  mailbox_is_routed(input, task)
  taken_are_held(held, held.size)
  a_release_follows_its_press(input, press, release)
  if gone.has(input.routed[press].event) {
    spec at = events_of(held).find(input.routed[press].event) else never
    is_further_on(input, task, at, release)
  } else if gone.has(input.routed[release].event) {
    spec at = events_of(held).find(input.routed[release].event) else never
    prove is_paired(held, at)
    spec first = held.find_where(
      entry => entry.event.control == held[at].event.control and entry.event.action is :press
    ) else never
    is_further_on(input, task, first, press)
  }
}

// The table of controls tells which of a mailbox's presses have their releases there too.
proof fn paired_presses_are_not_last(input: Dispatcher, task: Task) {
  require input.is_in_table(task)

  spec held = input.pool.items[task.slot]
  claim every at in 0..held.size {
    held[at].event.action is :release
      or is_paired(held, at)
        == (input.controls[held[at].event.control.index()].last_routed != held[at].event.number)
  } by {
    mailbox_is_routed(input, task)
    Event { number, control, action, .. } = held[at].event
    spec last = input.controls[control.index()].last_routed
    if action is :press and last != number {
      spec release = following(input.routed, number, control)
      prove release <= last
      a_press_is_followed_by_its_release(input, number, release)
      a_release_follows_its_press(input, number, release)
      is_further_on(input, task, at, release)
    }
  }
}

proof fn mailbox_is_routed(input: Dispatcher, task: Task) {
  require input.is_in_table(task)

  spec held = input.pool.items[task.slot]
  claim is_rising(events_of(held))
  claim every entry in held {
    entry.event.number < input.routed.size
      and input.routed[entry.event.number] == Receipt { task, event: entry.event }
      and not input.cleared.has(entry.event)
  }

  events_keep_their_numbers(input.routed, input.cleared, task)
}

// From any event in a task's mailbox on, all that was routed to it and not cleared is there too.
proof fn is_further_on(input: Dispatcher, task: Task, from: Size, number: Size) {
  require input.is_in_table(task)

  spec held = input.pool.items[task.slot]

  require from < held.size and held[from].event.number <= number < input.routed.size
  require input.routed[number].task == task and not input.cleared.has(input.routed[number].event)

  claim any at in from..held.size { held[at].event == input.routed[number].event }

  events_keep_their_numbers(input.routed, input.cleared, task)
  the_rest_are_meant(input.routed, input.cleared, task)
  spec seen = events_for(input.came_out, task)
  spec all = meant_for(input.routed, input.cleared, task)
  spec found = (all.find(input.routed[number].event) else never) - seen.size
  prove from <= found and held[found].event == input.routed[number].event
}

proof fn taken_are_held(held: [Entry], count: Int) {
  require is_rising(events_of(held)) and 0 <= count <= held.size
  claim is_rising(taken(held, count))
  claim every event in taken(held, count) { events_of(held[..count]).has(event) }
  claim every at, entry in held {
    taken(held, count).has(entry.event) == (at < count and is_paired(held, at))
  }

  if count > 0 { taken_are_held(held, count - 1) }
}

proof fn clearing_more(routed: [Receipt], cleared: [Event], gone: [Event], task: Task) {
  claim meant_for(routed, cleared + gone, task) == without(meant_for(routed, cleared, task), gone)
}

proof fn without_none(events: [Event], gone: [Event]) {
  require every event in events { not gone.has(event) }
  claim without(events, gone) == events
}

proof fn without_taken(seen: [Event], held: [Entry], count: Int, gone: [Event]) {
  require 0 <= count <= held.size and every event in seen { not gone.has(event) }
  require every at, entry in held { gone.has(entry.event) == is_paired(held, at) }
  claim without(seen + events_of(held[..count]), gone) == seen + events_of(left(held, count))

  if count == 0 { without_none(seen, gone) } else { without_taken(seen, held, count - 1, gone) }
}
