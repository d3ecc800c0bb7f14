// Checks the rules in NOTES.md from outside, by what goes in and what comes out.

import typeahead { Event, Task }
import ./driver { Driver, Outcome, Step, long_run }

// Each accepted event, by its number, and the task that it came out at.
data Ledger { events: List<Event> = [], receivers: List<Task?> = [] }

fn Ledger.note(edit self, outcome: Outcome) {
  match outcome {
    :accepted(event) => {
      expect event.number == @events.size
      @events.push(event)
      @receivers.push(none)
    }
    :delivered(task, delivery) => @receive(task, delivery.event)
    :salvaged(found) => for (task, event) in found { @receive(task, event) }
    :done | :refused(_) => {}
  }
}

fn Ledger.receive(edit self, task: Task, event: Event) {
  expect event == @events[event.number]            // It's unchanged.
  expect @receivers[event.number] is none          // It comes out once.
  expect not @receivers[event.number..].has(task)  // It comes out before the task's later events.
  @receivers[event.number] = task
  if event.action is :release {
    press = @events[..event.number].find_last_where(other => other.control == event.control)
    expect press is some(number) and @events[number].action == :press and @receivers[number] == task
  }
}

fn Ledger.undelivered(self) -> Int { @receivers.count(receiver => receiver is none) }

fn held_count(driver: Driver, task: Task) -> Int {
  var count = 0
  driver.input.each_held(task, _ => { count += 1 })
  count
}

fn take_step(edit driver: Driver, edit ledger: Ledger, step: Step) {
  focus = driver.task(0)
  held_elsewhere =
    driver.tasks.sum(task => if task == focus { 0 } else { held_count(driver, task) })
  keys_down = ledger.events.sum(event => if event.action is :press { 1 } else { -1 })
  is_pending = ledger.undelivered() > held_elsewhere or keys_down > 0

  outcome = driver.apply(step)
  ledger.note(outcome)
  if step is :request(_) and is_pending { expect driver.task(0) == focus }
  if step is :release(_, _) and outcome is :refused(reason) { expect reason == :not_down }

  counts = driver.input.counts()
  expect counts.accepted == ledger.events.size
  expect counts.waiting + counts.held == ledger.undelivered()
  expect counts.held == driver.tasks.sum(task => held_count(driver, task))
}

// Lets go of every key, and has every task wake up and read to the end.
fn wind_down(edit driver: Driver, edit ledger: Ledger) {
  for which in 0..3 { take_step(edit driver, edit ledger, :release(which, false)) }

  // A focus event takes one round to read, and another to give up on its answer.
  for _ in 0..=2 * ledger.undelivered() {
    for task in copy driver.tasks {
      if driver.input.state(task) is :ended { continue }
      driver.input.restart(task, driver.now)
      if driver.input.read(task, driver.now) is some(delivery) {
        ledger.receive(task, delivery.event)
      }
    }
  }

  take_step(edit driver, edit ledger, :salvage)
}

// The trace, by itself, says where each event went, and that it was routed there first.
fn receivers_in_trace(edit driver: Driver) -> List<Task?> {
  var routes = List<Task?>(), receivers = List<Task?>()
  while driver.input.next_trace() is some(record) {
    match record.step {
      :accepted(_) => receivers.push(none)
      :routed(number, task) | :held(number, task) => {
        expect number == routes.size
        routes.push(task)
      }
      :delivered(number, task) | :salvaged(number, task) => receivers[number] = task
      else => {}
    }
  }

  expect routes == receivers
  receivers
}

fn check_rules(steps: [Step]) {
  var driver = Driver.new(), ledger = Ledger {}
  for step in steps { take_step(edit driver, edit ledger, step) }
  wind_down(edit driver, edit ledger)
  expect ledger.undelivered() == 0
  expect receivers_in_trace(edit driver) == ledger.receivers
}

test "the rules hold for any calls" (steps: List<Step>) { check_rules(steps) }

test "the rules hold through long runs" (seed: u64) { check_rules(long_run(seed, 400)) }

test "the rules hold when shortcuts pass the focus back and forth" {
  check_rules([
    :press_shortcut(0, 1),
    :press_shortcut(1, 2),
    :release(0, false),
    :press_shortcut(0, 0),
    :release(0, true),
  ])
}
