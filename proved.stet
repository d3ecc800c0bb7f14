// Proofs of the methods that take a closure. Such a method is only proved for the closures that
// something passes to it, so this passes some. No host runs it. It isn't named like the other
// proofs, since `stet prove` looks for a file called proved.stet.

import ./typeahead { Dispatcher, Event, Receipt, Task }

pub data NoRoom {}

// The methods that visit events come to an end, and allocate nothing of their own.
pub fn visit_held(edit input: Dispatcher, task: Task, now: Duration, limit: Int) -> Int {
  claim never allocates
  claim terminates

  var last = -1
  input.each_held(task, event => { last = event.number })
  input.each_copy(task, event => { last = event.number })
  input.clear_held(task, now, event => { last = event.number }) catch _ {}
  input.salvage(now, (_, event, _) => if event.number > limit { fail NoRoom {} })
  last
}

// What's recorded as salvaged is just what the host has kept, wherever the host's closure fails.
pub fn keep_some(edit input: Dispatcher, now: Duration, room: Size) -> List<Receipt> {
  claim input.came_out == old input.came_out + result

  var kept = List<Receipt>()
  input.salvage(now, (task, event, is_replay) => {
    invariant input.came_out == old input.came_out + kept

    if kept.size == room { fail NoRoom {} }
    if not is_replay { kept.push(Receipt { task, event }) }
  }) catch _ {}

  kept
}

// The copies that salvage takes from a task are just those that the host has kept as its replays.
pub fn keep_copies(edit input: Dispatcher, owner: Task, now: Duration, room: Size) -> List<Event> {
  claim result + input.copies_of(owner) == (old input).copies_of(owner)

  var kept = List<Event>()
  input.salvage(now, (task, event, is_replay) => {
    invariant kept + input.copies_of(owner) == (old input).copies_of(owner)

    if kept.size == room { fail NoRoom {} }
    if task == owner and is_replay { kept.push(event) }
  }) catch _ {}

  kept
}

// What's recorded as cleared is just what the host was handed.
pub fn list_cleared(edit input: Dispatcher, task: Task, now: Duration) -> List<Event> {
  claim input.cleared == old input.cleared + result

  var handed = List<Event>()
  input.clear_held(task, now, event => {
    invariant input.cleared == old input.cleared + handed

    handed.push(event)
  }) catch _ {}

  handed
}

// `each_held` shows all of a task's held input, in order.
pub fn list_held(input: Dispatcher, task: Task) -> List<Event> {
  claim result == input.held_for(task)

  var shown = List<Event>()
  input.each_held(task, event => {
    // An importer's `stet add` needs this, since it gets no saved proofs.
    invariant shown.is_prefix_of(input.held_for(task))

    shown.push(event)
  })

  shown
}

// `each_copy` shows all of a task's copies, in order.
pub fn list_copies(input: Dispatcher, task: Task) -> List<Event> {
  claim result == input.copies_of(task)

  var shown = List<Event>()
  input.each_copy(task, event => {
    // An importer's `stet add` needs this too.
    invariant shown.is_prefix_of(input.copies_of(task))

    shown.push(event)
  })

  shown
}
