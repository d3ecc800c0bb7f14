// This file is only here for its proofs. A method that takes a closure is proved for the closures
// that something passes to it.

import ./typeahead { Dispatcher, Task }

pub data NoRoom {}

// The methods that visit events come to an end, and allocate nothing of their own.
pub fn visit_held(edit input: Dispatcher, task: Task, now: Duration, limit: Int) -> Int {
  claim never allocates
  claim terminates

  var last = -1
  input.each_held(task, event => { last = event.number })
  input.salvage(now, (_, event) => if event.number > limit { fail NoRoom {} })
  last
}
