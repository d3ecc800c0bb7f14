// Cases that callers can't reach in the time that a test has. The others are in tests/.

test "a task's slot is retired before its generation can wrap around" {
  var input = Dispatcher.new(Settings { max_tasks: 2 })
  _ = input.add_task()
  input.tasks[1].generation = u32.max_value() - 1
  input.end_task(input.add_task(), 0s)
  expect input.add_task() fails :too_many_tasks
}

type RingSize = Int where 1 <= it <= 4

test "the trace's ring agrees with a plain list" (size: RingSize, is_push: List<Bool>) {
  var ring = TraceRing.new(size), kept = List<TraceRecord>(), missed = 0
  for number, pushes in is_push {
    if pushes {
      record = TraceRecord { time: number * 1s, step: :accepted(number) }
      ring.push(record)
      kept.push(record)
      if kept.size > size {
        _ = kept.remove(0)
        missed += 1
      }
    } else if missed > 0 {
      expect ring.pop() == TraceRecord { time: kept[0].time, step: :missed(missed) }
      missed = 0
    } else {
      expect ring.pop() == if kept.is_empty() { none } else { kept.remove(0) }
    }
  }
}

test "a trace that's never read doesn't stop the input" {
  var input = Dispatcher.new(Settings { trace_size: 1 })
  input.trace_ring.offset = most_missed
  _ = input.add_task()
  expect input.press(:key(1), 0s) == 0
  expect input.next_trace()?.step == :missed(most_missed - 1)
}
