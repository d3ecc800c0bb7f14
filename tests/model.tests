// A slow, plain dispatcher to compare the real one with. It keeps every event and task for ever,
// and works everything else out by searching them. It has no pool, queues, counters or key table.

import typeahead { Control, Counts, Delivery, Event, Intent, Refusal, Task, TaskState }
import ./driver {
  Driver, Limit, Outcome, Step, controls, long_run, run_with_clears, run_with_crashes, small,
}

// The most slots that one task's input may take.
const all_but_the_reserve = small.pool_size - small.pool_size * small.reserve_percent / 100

// The most that may be taken if a shortcut's press and release are still to fit.
const all_but_a_shortcut = small.pool_size - 2

// An event has no owner until it's routed.
data Item {
  event: Event,
  intent: Intent,
  owner: Task? = none,
  is_out: Bool = false,
  backup: Backup = :absent,
}

// What has become of an event's copy.
type Backup = absent | kept | due | pushed_out

// `turns` has the time at which each turn of its present hang began.
data Process {
  priority: Int,
  limit: Int,
  state: TaskState = :responsive,
  since: Duration = 0s,
  turns: List<Duration> = [],
}

data Model {
  items: List<Item> = [],
  tasks: Map<Task, Process>,
  focus: Task,
  question: Int? = none,          // The number of the focus event that later ones wait for.
  refused_tries: List<Int> = [],  // The questions at which a try at leaving found no room.
  clock: Duration = 0s,
  last_input: Duration? = none,
  salvaged: Int = 0,
}

fn Model.unread(self, task: Task) -> List<Item> {
  @items.filter(item => not item.is_out and (item.owner else @focus) == task)
}

fn Model.copies(self, task: Task) -> List<Event> {
  @items.filter(item => item.owner == task and item.backup is :kept | :due).map(item => item.event)
}

fn Model.next_replay(self, task: Task) -> Int? {
  if @tasks[task].state is :ended { return none }
  @items.find_where(item => item.owner == task and item.backup is :due)
}

// The gap is forgotten when a later task takes the slot.
fn Model.has_gap(self, task: Task) -> Bool {
  @tasks.keys().last_where(other => other.slot == task.slot) == task
    and @items.any(item => item.owner == task and item.backup is :pushed_out)
}

fn Model.limits_in_use(self) -> Int {
  @tasks.keys()
    .filter(task => @tasks[task].state is not :ended or not @copies(task).is_empty())
    .sum(task => @tasks[task].limit)
}

fn Model.down(self) -> List<Control> {
  controls.filter(control => @items.count(item => item.event.control == control) % 2 == 1)
}

fn Model.has_work(self, task: Task) -> Bool {
  @next_replay(task) is not none
    or @items.any(
      item => item.owner == task and (not item.is_out or @question == item.event.number)
    )
}

fn Model.owes_answer(self, task: Task) -> Bool {
  @question is some(number) and @items[number].owner == task and @items[number].is_out
}

// Whether a task needs a slot: it's alive, it has copies, or input may still reach it.
fn Model.is_kept(self, task: Task) -> Bool {
  routed = @items.filter(item => item.owner == task)
  @tasks[task].state is not :ended
    or @focus == task
    or not @copies(task).is_empty()
    or routed.any(item => not item.is_out)
    or routed.count(item => item.event.action is :press) * 2 > routed.size
    or @items.any(item => item.owner is none and item.intent == :shortcut(task))
}

// A task's unread input, and the releases and shortcuts that are waiting and sure to go to it. A
// key that's down counts for nothing, as it may stay down.
fn Model.share(self, task: Task) -> Int {
  @items.count(item => if item.owner is some(owner) {
    owner == task and not item.is_out
  } else if item.event.action is :release {
    @partner(item.event) is some(press) and @items[press.number].owner == task
  } else {
    item.intent == :shortcut(task)
  })
}

fn Model.check_alive(self, task: Task) {
  if @tasks[task].state is :ended { fail Refusal.no_such_task }
}

fn Model.wake(edit self, task: Task) {
  @tasks[task] = Process { ..@tasks[task], state: :responsive, since: @clock, turns: [] }
}

fn Model.give_focus(edit self, task: Task) {
  if task != @focus and @tasks[task].state is not :ended { @wake(task) }
  @focus = task
}

fn Model.turn_due(self) -> Duration? {
  if @tasks[@focus].state is not :hung { return none }
  @tasks[@focus].turns.last().map(began => began + small.patience)
}

// A hung task has the boost in its second turn, its fourth and so on.
fn Model.boosted(self) -> Task? {
  process = @tasks[@focus]
  if process.state is :ended or not @has_work(@focus) { return none }
  if process.state is :responsive or process.turns.size % 2 == 0 { @focus } else { none }
}

fn Model.has_shortcut_away(self) -> Bool {
  @items.any(item => item.owner is none and item.intent is :shortcut(task) and task != @focus)
}

fn Model.is_being_left(self, task: Task) -> Bool {
  was_refused = @question is some(number) and @refused_tries.has(number)
  task == @focus and (@has_shortcut_away() or was_refused)
}

fn Model.route(edit self, has_tried_to_leave: Bool = false) {
  loop {
    is_leaving = has_tried_to_leave or @has_shortcut_away()
    state = @tasks[@focus].state
    if state is :ended or (state is :hung and is_leaving) { @question = none }
    if @question is not none { return }

    number = @items.find_where(item => item.owner is none) else return
    Item { event, intent, .. } = @items[number]
    if intent is :shortcut(task) { @give_focus(task) }
    owner = if event.action is :press {
      @focus
    } else {
      press = @items[..number].last_where(item => item.event.control == event.control)
      press?.owner else panic("a press is routed before its release")
    }

    if not @has_work(owner) { @tasks[owner].since = @clock }
    @items[number].owner = owner
    if intent is not :typing and owner == @focus { @question = number }
  }
}

fn Model.accept(edit self, event: Event, intent: Intent) -> Outcome {
  @items.push(Item { event, intent })
  @last_input = @clock
  :accepted(event)
}

fn Model.press(edit self, control: Control, intent: Intent, now: Duration) -> Outcome {
  @clock = max(@clock, now)
  if @down().has(control) { fail Refusal.already_down }
  if intent is :shortcut(task) { @check_alive(task) }
  target = if intent is :shortcut(task) { task } else { @focus }
  needed = @down().size + 2
  taken = @items.count(item => not item.is_out) + needed
  if taken > all_but_a_shortcut and target != @focus { @route(has_tried_to_leave: true) }
  @check_room(target, needed, taken) catch reason {
    if taken > all_but_a_shortcut and target != @focus and @question is some(number) {
      @refused_tries.push(number)
    }

    fail reason
  }

  is_shortcut = intent is :shortcut(_)
  @accept(Event { number: @items.size, time: now, control, action: :press, is_shortcut }, intent)
}

fn Model.check_room(self, target: Task, needed: Int, taken: Int) {
  if taken > small.pool_size { fail Refusal.pool_full }
  if @unread(target).size + needed > all_but_the_reserve { fail Refusal.backlog_full }

  // Two slots have to be left if any one task gets all that isn't sure to go to another.
  tasks = @tasks.keys()
  could_trap = tasks.any(
    task => taken - tasks.sum(other => if other == task { 0 } else { @share(other) })
      > all_but_a_shortcut
  )
  if @question is not none and could_trap { fail Refusal.backlog_full }
}

fn Model.read(edit self, task: Task, now: Duration) -> Outcome {
  @check_alive(task)
  @clock = max(@clock, now)
  if @next_replay(task) is some(number) {
    if not @is_being_left(task) { @wake(task) }
    @items[number].backup = :kept
    return :delivered(task, Delivery {
      event: @items[number].event,
      must_answer: false,
      is_replay: true,
    })
  }

  if not @owes_answer(task) { @wake(task) }
  number = @items.find_where(item => item.owner == task and not item.is_out) else return :done
  @items[number].is_out = true
  @items[number].backup = :kept
  copies = @copies(task)
  if copies.size > @tasks[task].limit { @items[copies[0].number].backup = :pushed_out }
  :delivered(task, Delivery { event: @items[number].event, must_answer: @question == number })
}

fn Model.answer(edit self, task: Task, number: Int, next: Task, now: Duration) {
  @check_alive(task)
  @check_alive(next)
  if not @owes_answer(task) or @question != number { fail Refusal.not_asked }
  @clock = max(@clock, now)
  @wake(task)
  @question = none
  @give_focus(next)
}

fn Model.save(edit self, task: Task, through: Int, now: Duration) {
  @check_alive(task)
  @clock = max(@clock, now)
  for edit item in @items {
    if item.owner == task and item.event.number <= through { item.backup = :absent }
  }
}

fn Model.request(edit self, task: Task, now: Duration) {
  @check_alive(task)
  @clock = max(@clock, now)
  if task == @focus { return }
  is_unread = @counts().waiting > 0 or not @unread(@focus).is_empty()
  is_replaying = @tasks.any(
    (other, process) => @next_replay(other) is not none
      and (process.state is :responsive or other == @focus)
  )
  if is_replaying { fail Refusal.input_pending }
  if is_unread or @question is not none or not @down().is_empty() { fail Refusal.input_pending }
  if @last_input is some(time) and @clock - time < small.quiet_time { fail Refusal.user_is_typing }
  @give_focus(task)
}

fn Model.salvage(edit self) -> Outcome {
  var found = List<(Task, Event, Bool)>()
  for task, process in @tasks {
    if process.state is not :ended { continue }
    for event in @copies(task) {
      @items[event.number].backup = :absent
      found.push((task, event, true))
    }

    for edit item in @items {
      if item.owner != task or item.is_out { continue }
      item.is_out = true
      found.push((task, item.event, false))
      @salvaged += 1
    }
  }

  :salvaged(found)
}

fn Model.clear(edit self, task: Task, now: Duration) -> Outcome {
  @check_alive(task)
  is_awaited = @question is some(number) and @items[number].owner == task
  if @tasks[task].state is :responsive or is_awaited { fail Refusal.cannot_clear }
  @clock = max(@clock, now)
  held = @unread(task).map(item => item.event)
  found = held.filter(event => @partner(event) is some(other) and held.has(other))
  for event in found { @items[event.number].is_out = true }
  @salvaged += found.size
  :cleared(task, found)
}

// The release of a press, or the press of a release.
fn Model.partner(self, event: Event) -> Event? {
  match event.action {
    :press =>
      @items[event.number + 1..].first_where(item => item.event.control == event.control)?.event
    :release =>
      @items[..event.number].last_where(item => item.event.control == event.control)?.event
  }
}

// The driver is only asked for the time, and for which task or event a step means.
fn Model.call(edit self, step: Step, driver: Driver) -> Outcome {
  now = driver.now
  match step {
    :add(_, limit) => {
      if @tasks.count((task, _) => @is_kept(task)) == small.max_tasks {
        fail Refusal.too_many_tasks
      }

      if @limits_in_use() + limit > small.max_copies { fail Refusal.too_many_copies }
    }
    :press(which) => return @press(controls[which], :typing, now)
    :press_enter(which) => return @press(controls[which], :may_move_focus, now)
    :press_shortcut(which, pick) =>
      return @press(controls[which], :shortcut(driver.task(pick)), now)
    :release(which, may_move_focus) => {
      if not @down().has(controls[which]) { fail Refusal.not_down }
      @clock = max(@clock, now)
      event = Event { number: @items.size, time: now, control: controls[which], action: :release }
      return @accept(event, if may_move_focus { :may_move_focus } else { :typing })
    }
    :read(pick) => return @read(driver.task(pick), now)
    :answer(pick, next) => @answer(driver.task(pick), driver.last_question, driver.task(next), now)
    :answer_other(age, next) => @answer(@focus, driver.last_question - age, driver.task(next), now)
    :save(pick, age) => @save(driver.task(pick), driver.last_read - age, now)
    :request(pick) => @request(driver.task(pick), now)
    :restart(pick) => {
      @check_alive(driver.task(pick))
      @clock = max(@clock, now)
      for event in @copies(driver.task(pick)) { @items[event.number].backup = :due }
      if not @is_being_left(driver.task(pick)) { @wake(driver.task(pick)) }
      if @owes_answer(driver.task(pick)) { @question = none }
    }
    :end(pick) => {
      @check_alive(driver.task(pick))
      @clock = max(@clock, now)
      @tasks[driver.task(pick)].state = :ended
    }
    :salvage => {
      @clock = max(@clock, now)
      return @salvage()
    }
    :clear(pick) => return @clear(driver.task(pick), now)
    :wait(_) => {}
    :tick => {
      @clock = max(@clock, now)
      for task, process in copy @tasks {
        is_late = @has_work(task) and @clock - process.since >= small.patience
        if process.state is :responsive and is_late {
          @tasks[task].state = :hung
          @tasks[task].turns = [@clock]
        } else if task == @focus and @turn_due() is some(due) and @clock >= due {
          @tasks[task].turns.push(@clock)
        }
      }
    }
  }

  :done
}

fn Model.counts(self) -> Counts {
  unread = @items.filter(item => not item.is_out)
  waiting = unread.count(item => @tasks[item.owner else @focus].state is :responsive)
  Counts {
    accepted: @items.size,
    delivered: @items.size - unread.size - @salvaged,
    salvaged: @salvaged,
    waiting,
    held: unread.size - waiting,
  }
}

fn compare(limits: [Limit; 2], steps: [Step]) {
  var driver = Driver.new(limits)
  var model = Model {
    tasks: Map.of(driver.tasks, task => (task, Process { priority: 0, limit: limits[task.slot] })),
    focus: driver.tasks[0],
  }

  for step in steps {
    expected: Outcome = model.call(step, driver) catch reason { :refused(reason) }
    model.route()
    expect driver.apply(step) == expected
    if step is :add(priority, limit) and expected is :done {
      expect not model.tasks.has(driver.task(1))
      model.tasks[driver.task(1)] = Process { priority, limit }
    }

    expect driver.input.focus() == model.focus
    expect driver.input.counts() == model.counts()
    expect driver.input.boosted() == model.boosted()
    if step is :tick and model.turn_due() is some(due) {
      expect model.clock < driver.next_tick <= due
    }

    for task, process in model.tasks {
      expect driver.input.state(task) == process.state
      var copies = List<Event>()
      driver.input.each_copy(task, event => copies.push(event))
      expect copies == model.copies(task) and driver.input.has_gap(task) == model.has_gap(task)
      is_ready = model.next_replay(task) is not none
        or model.items.any(item => item.owner == task and not item.is_out)
      expect driver.input.has_input(task) == (is_ready and process.state is not :ended)
      if process.state is :ended { continue }
      is_boosted = model.boosted() == task
      expect driver.input.priority(task) == process.priority + if is_boosted { 256 } else { 0 }
    }
  }
}

test "the dispatcher agrees with the plain version on any calls" (
  limits: [Limit; 2],
  steps: List<Step>,
) {
  compare(limits, steps)
}

test "the dispatcher agrees with the plain version through long runs" (
  limits: [Limit; 2],
  seed: u64,
) {
  compare(limits, long_run(seed, 300))
}

test "the dispatcher agrees with the plain version through long hangs" (
  limits: [Limit; 2],
  seed: u64,
) {
  // Time passes where the focused task would have read.
  var steps = List<Step>()
  for step in long_run(seed, 200) {
    if step is :read(0) { steps.extend([Step.wait(2), Step.tick]) } else { steps.push(step) }
  }

  compare(limits, steps)
}

test "the dispatcher agrees with the plain version through many crashes" (
  limits: [Limit; 2],
  seed: u64,
) {
  compare(limits, run_with_crashes(seed, 300))
}

test "the dispatcher agrees with the plain version through many clears" (
  limits: [Limit; 2],
  seed: u64,
) {
  compare(limits, run_with_clears(seed, 250))
}
