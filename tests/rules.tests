// Checks the rules in NOTES.md from outside, by what goes in and what comes out.

import typeahead { Event, Task, TaskState, TraceStep }
import ./driver { Driver, Limit, Outcome, Step, long_run, run_with_clears, run_with_crashes }
import ./helpers { take_trace }

// Each accepted event, by its number, and the task that it came out at or was cleared from.
data Ledger { events: List<Event> = [], receivers: List<Task?> = [], cleared: Set<Int> = Set() }

fn Ledger.note(edit self, outcome: Outcome) {
  match outcome {
    :accepted(event) => {
      expect event.number == @events.size
      @events.push(event)
      @receivers.push(none)
    }
    :delivered(task, delivery) if delivery.is_replay => {
      @check_copy(task, delivery.event)
      expect not delivery.must_answer
    }
    :delivered(task, delivery) => @receive(task, delivery.event)
    :salvaged(found) => for (task, event, is_replay) in found {
      if is_replay { @check_copy(task, event) } else { @receive(task, event) }
    }
    :cleared(task, found) => {
      expect found.map(event => event.number).is_sorted()
      for event in found {
        @cleared.add(event.number)
        @receive(task, event)
      }

      // It takes whole keystrokes.
      presses = found.filter(event => event.action is :press).map(event => event.number)
      releases = found.filter(event => event.action is :release)
      expect releases.map(event => @press_of(event)).sorted() == presses
    }
    :done | :refused(_) => {}
  }
}

fn Ledger.receive(edit self, task: Task, event: Event) {
  expect event == @events[event.number]    // It's unchanged.
  expect @receivers[event.number] is none  // It comes out once.

  // It comes out before the task's later events. Only a clear may pass it.
  for later in event.number..@events.size {
    if @receivers[later] == task { expect @cleared.has(later) }
  }

  @receivers[event.number] = task
  if event.action is :release {
    press = @press_of(event)
    expect @events[press].action == :press and @receivers[press] == task
    expect @cleared.has(press) == @cleared.has(event.number)
  }
}

fn Ledger.press_of(self, release: Event) -> Int {
  @events[..release.number].find_last_where(other => other.control == release.control)
    else panic("a release has a press before it")
}

// A copy is of an event that the same task has read.
fn Ledger.check_copy(self, task: Task, event: Event) {
  expect event == @events[event.number] and @receivers[event.number] == task
  expect not @cleared.has(event.number)
}

fn Ledger.undelivered(self) -> Int { @receivers.count(receiver => receiver is none) }

fn held_count(driver: Driver, task: Task) -> Int {
  var count = 0
  driver.input.each_held(task, _ => { count += 1 })
  count
}

fn take_step(edit driver: Driver, edit ledger: Ledger, step: Step) {
  focus = driver.task(0)
  held_elsewhere =
    driver.tasks.sum(task => if task == focus { 0 } else { held_count(driver, task) })
  keys_down = ledger.events.sum(event => if event.action is :press { 1 } else { -1 })
  is_pending = ledger.undelivered() > held_elsewhere or keys_down > 0

  outcome = driver.apply(step)
  ledger.note(outcome)
  if step is :request(_) and is_pending { expect driver.task(0) == focus }
  if step is :release(_, _) and outcome is :refused(reason) { expect reason == :not_down }

  counts = driver.input.counts()
  expect counts.accepted == ledger.events.size
  expect counts.waiting + counts.held == ledger.undelivered()
  expect counts.held == driver.tasks.sum(task => held_count(driver, task))
  for task in driver.tasks {
    driver.input.each_held(task, event => { expect event == ledger.events[event.number] })
  }
}

// Lets go of every key, and has every task wake up and read to the end.
fn wind_down(edit driver: Driver, edit ledger: Ledger) {
  for which in 0..3 { take_step(edit driver, edit ledger, :release(which, false)) }

  // A focus event takes one round to read, and another to give up on its answer.
  for _ in 0..=2 * ledger.undelivered() {
    for task in copy driver.tasks {
      if driver.input.state(task) is :ended { continue }
      driver.input.restart(task, driver.now)
      while driver.input.read(task, driver.now) is some(delivery) {
        ledger.note(:delivered(task, delivery))
        if not delivery.is_replay { break }
      }
    }
  }

  take_step(edit driver, edit ledger, :salvage)
}

// What someone would know from the trace alone.
data TraceView {
  routes: List<Task?> = [],
  receivers: List<Task?> = [],
  states: Map<Task, TaskState> = Map(),
  focus: Task? = none,
  asked: Task? = none,
}

fn TraceView.change(edit self, task: Task, from: TaskState, to: TaskState) {
  expect @states[task] == from
  @states[task] = to
}

fn TraceView.note(edit self, step: TraceStep, cleared: Set<Int>) {
  match step {
    :accepted(number) => {
      expect number == @receivers.size
      @receivers.push(none)
    }
    :typed_ahead(number) => expect number == @receivers.size - 1 and @asked is not none
    :routed(number, task) | :held(number, task) => {
      expect number == @routes.size and @asked is none
      expect (step is :routed(_, _)) == (@states[task] is :responsive)
      @routes.push(task)
    }
    :delivered(number, task) | :salvaged(number, task) => {
      expect @routes[number] == task
      salvaged_in: TaskState = if cleared.has(number) { :hung } else { :ended }
      expect @states[task] == if step is :delivered(_, _) { :responsive } else { salvaged_in }
      @receivers[number] = task
    }
    :replayed(number, task) => expect @receivers[number] == task and @states[task] is not :ended
    :saved(_, task) => expect @states[task] is not :ended
    :salvaged_copy(number, task) => expect @receivers[number] == task and @states[task] is :ended
    :asked(task) => {
      expect @asked is none and @focus == task
      @asked = task
    }
    :answered(task) | :gave_up(task) => expect @asked.take() == task
    :focused(task) => @focus = task
    :added(task) => @states[task] = :responsive
    :hung(task, _) => @change(task, :responsive, :hung)
    :recovered(task) | :retried(task) => @change(task, :hung, :responsive)
    :ended(task, _) => @states[task] = :ended
    :press_refused(_) | :focus_refused(_) => {}
    :missed(_) => panic("the trace has room for a whole step")
  }
}

// When a task hangs or ends, the trace accounts once for each event that's then held for it.
fn check_set_aside(driver: Driver, steps: [TraceStep]) {
  for step in steps {
    if step is :hung(task, count) | :ended(task, count) and not steps.has(:retried(task)) {
      joined = steps.count(other => other is :held(_, owner) and owner == task)
      expect count + joined == held_count(driver, task)
    }
  }
}

// The trace, by itself, says who has the focus, what state each task is in and where each event
// went.
fn follow_trace(edit driver: Driver, edit view: TraceView, ledger: Ledger) {
  steps = take_trace(edit driver.input).map(record => record.step)
  for step in steps { view.note(step, ledger.cleared) }
  check_set_aside(driver, steps)
  expect view.focus == driver.input.focus()
  expect driver.tasks.all(task => view.states[task] == driver.input.state(task))
  expect view.receivers == ledger.receivers
}

fn check_rules(limits: [Limit; 2], steps: [Step]) {
  var driver = Driver.new(limits), ledger = Ledger {}, view = TraceView {}
  for step in steps {
    take_step(edit driver, edit ledger, step)
    follow_trace(edit driver, edit view, ledger)
  }

  wind_down(edit driver, edit ledger)
  expect ledger.undelivered() == 0
  follow_trace(edit driver, edit view, ledger)
  expect view.routes == view.receivers
}

test "the rules hold for any calls" (limits: [Limit; 2], steps: List<Step>) {
  check_rules(limits, steps)
}

test "the rules hold through long runs" (limits: [Limit; 2], seed: u64) {
  check_rules(limits, long_run(seed, 400))
}

test "the rules hold through many crashes" (limits: [Limit; 2], seed: u64) {
  check_rules(limits, run_with_crashes(seed, 400))
}

test "the rules hold through many clears" (limits: [Limit; 2], seed: u64) {
  check_rules(limits, run_with_clears(seed, 400))
}

test "the rules hold when shortcuts pass the focus back and forth" {
  check_rules(
    [0, 0],
    [
      :press_shortcut(0, 1),
      :press_shortcut(1, 2),
      :release(0, false),
      :press_shortcut(0, 0),
      :release(0, true),
    ],
  )
}
