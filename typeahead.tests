// Cases that callers can't reach in the time that a test has. The others are in tests/.

test "a task's slot is retired before its generation can wrap around" {
  var input = Dispatcher.new(Settings { max_tasks: 2 })
  _ = input.add_task()
  input.tasks[1].generation = u32.max_value() - 1
  input.end_task(input.add_task(), 0s)
  expect input.add_task() fails :too_many_tasks
}
