// Why what's cleared is gone for good, and leaves no key stuck. None of this is ever run.

part of typeahead

// The harm: a task reads a press, and its release is cleared. The press is the event before the
// release, of those for its control.
pub proof fn a_read_press_keeps_its_release(input: Dispatcher, task: Task, press: Size, at: Size) {
  require input.is_in_table(task) and at < input.pool.items[task.slot].size

  spec held = input.pool.items[task.slot]
  spec release = held[at].event

  require release.action is :release and press < release.number < input.routed.size
  require input.routed[press].event.control == release.control
  require every between in press + 1..release.number {
    input.routed[between].event.control != release.control
  }

  require input.came_out.has(input.routed[press])

  claim not taken(events_for(input.came_out, task), held).has(release)

  spec seen = events_for(input.came_out, task)
  events_keep_their_numbers(input.routed, input.cleared, task)
  prove meant_for(input.routed, input.cleared, task)[seen.size + at] == release
  a_release_follows_its_press(input, press, release.number)
  events_are_the_tasks(input.came_out, task)
  latest_is_seen(seen, input.routed[press].event)
  prove must_stay(seen, held[..at], release)
  taken_are_held(seen, held)
}

// The harm: an event that was cleared reaches a task, as input or as a replay.
pub proof fn cleared_never_comes_back(input: Dispatcher, event: Event, task: Task) {
  require input.cleared.has(event)
  claim not input.came_out.has(Receipt { task, event })
  claim not unread(input.tasks, input.pool.items, task).has(event)
  claim not events_of(input.pool.items[input.ahead()]).has(event)
  claim not input.copies_of(task).has(event)

  events_are_the_tasks(input.came_out, task)
  events_keep_their_numbers(input.routed, input.cleared, task)
  copies_are_the_tasks_own(input, task)
}

// Whether a control's latest event among these is a press.
spec fn is_seen_down(seen: [Event], control: Control) -> Bool {
  last = seen.last() else return false
  if last.control == control { return last.action is :press }
  is_seen_down(seen[..seen.size - 1], control)
}

spec fn ControlSet.matches(self, seen: [Event]) -> Bool {
  every control: Control { @has(control) == is_seen_down(seen, control) }
}

// Whether a task that has read `seen` has this control down, and `held` has no release of it.
spec fn needs_release(seen: [Event], held: [Entry], control: Control) -> Bool {
  is_seen_down(seen, control) and every entry in held {
    entry.event.control != control or entry.event.action is :press
  }
}

spec fn must_stay(seen: [Event], earlier: [Entry], event: Event) -> Bool {
  event.action is :release and needs_release(seen, earlier, event.control)
}

// What a clear leaves of a mailbox, and what it takes.
spec fn left(seen: [Event], held: [Entry]) -> [Entry] {
  last = held.last() else return []
  earlier = held[..held.size - 1]
  if must_stay(seen, earlier, last.event) {
    left(seen, earlier) + [last]
  } else {
    left(seen, earlier)
  }
}

spec fn taken(seen: [Event], held: [Entry]) -> [Event] {
  claim result.size + left(seen, held).size == held.size

  last = held.last() else return []
  earlier = held[..held.size - 1]
  if must_stay(seen, earlier, last.event) {
    taken(seen, earlier)
  } else {
    taken(seen, earlier) + [last.event]
  }
}

spec fn without(events: [Event], gone: [Event]) -> [Event] {
  last = events.last() else return []
  earlier = without(events[..events.size - 1], gone)
  if gone.has(last) { earlier } else { earlier + [last] }
}

// What `Dispatcher` claims of its history still holds once this task has been cleared.
proof fn clearing_keeps_the_order(input: Dispatcher, task: Task) {
  require input.is_in_table(task)

  spec seen = events_for(input.came_out, task)
  spec held = input.pool.items[task.slot]
  spec gone = taken(seen, held)
  claim every event in gone { event.number < input.routed.size }
  claim are_distinct(input.cleared + gone)
  claim meant_for(input.routed, input.cleared + gone, task) == seen + events_of(left(seen, held))
  claim every other: Task {
    other == task
      or meant_for(input.routed, input.cleared + gone, other)
        == meant_for(input.routed, input.cleared, other)
  }

  events_keep_their_numbers(input.routed, input.cleared, task)
  taken_are_held(seen, held)
  clearing_more(input.routed, input.cleared, gone, task)
  without_taken(seen, held, gone)
  prove every other: Task {
    other == task
      or meant_for(input.routed, input.cleared + gone, other)
        == meant_for(input.routed, input.cleared, other)
  } by {
    clearing_more(input.routed, input.cleared, gone, other)
    events_keep_their_numbers(input.routed, input.cleared, other)
    if other != task {
      without_none(meant_for(input.routed, input.cleared, other), gone)
    }
  }
}

proof fn taken_are_held(seen: [Event], held: [Entry]) {
  require is_rising(events_of(held))
  claim is_rising(taken(seen, held))
  claim every event in taken(seen, held) { events_of(held).has(event) }
  claim every at, entry in held {
    taken(seen, held).has(entry.event) != must_stay(seen, held[..at], entry.event)
  }
}

proof fn latest_is_seen(seen: [Event], press: Event) {
  require is_rising(seen) and seen.has(press) and press.action is :press
  require every event in seen {
    event.control != press.control or event.number <= press.number
  }

  claim is_seen_down(seen, press.control)
}

proof fn clearing_more(routed: [Receipt], cleared: [Event], gone: [Event], task: Task) {
  claim meant_for(routed, cleared + gone, task) == without(meant_for(routed, cleared, task), gone)
}

proof fn without_none(events: [Event], gone: [Event]) {
  require every event in events { not gone.has(event) }
  claim without(events, gone) == events
}

proof fn without_taken(seen: [Event], held: [Entry], gone: [Event]) {
  require every event in seen { not gone.has(event) }
  require every at, entry in held {
    gone.has(entry.event) != must_stay(seen, held[..at], entry.event)
  }

  claim without(seen + events_of(held), gone) == seen + events_of(left(seen, held))

  if held.size == 0 {
    without_none(seen, gone)
  } else {
    without_taken(seen, held[..held.size - 1], gone)
  }
}
