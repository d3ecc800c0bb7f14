// Simulated tasks that share one processor and one dispatcher, for trying out settings and stories.
// Time is simulated too, so a run always comes out the same. It also shows what a host has to do.

pub module

import ./typeahead { Control, Delivery, Dispatcher, Event, Intent, Refusal, Settings, Task }

// The longest that a task runs before another of the same priority gets a turn.
const time_slice = 10ms

pub type Time = Duration where it >= 0s

pub data Program {
  name: Text,
  priority: u8 = 0,

  // The processor time that it needs to handle an event, and to handle one that it must answer.
  event_time: Time = 5ms,
  answer_time: Time = 5ms,

  // Whether it has work of its own, and so uses all the time that it's given.
  is_busy: Bool = false,

  // How many of the events that it has read are replayed after a restart. It never saves.
  copy_limit: Size = 0,
}

// An event that a task has read, and is still working on.
type Job { delivery: Delivery, time_left: Duration }

type Process {
  program: Program,
  links: Map<Control, Task> = Map(),
  job: Job? = none,
  is_frozen: Bool = false,
  last_turn: Size = 0,
  received: List<Event> = [],
  memory: List<Event> = [],
}

pub unique type Machine {
  pub input: Dispatcher,
  pub readonly now: Duration = 0s,
  processes: Map<Task, Process> = Map(),
  turns: Size = 0,
}

pub fn Machine.new(settings: Settings = Settings {}) -> Machine {
  Machine { input: Dispatcher.new(settings) }
}

// The other methods take only tasks that this one has returned.
pub fn Machine.start(edit self, take program: Program) -> Task fails Refusal {
  task = @input.add_task(program.priority, program.copy_limit)
  @processes[task] = Process { program }
  task
}

// Has a task give the focus to `next` when it answers for this control. For others it keeps it.
pub fn Machine.link(edit self, task: Task, control: Control, next: Task) {
  @processes[task].links[control] = next
}

// A frozen task spins: it takes all the time that it's given, and gets nothing done.
pub fn Machine.freeze(edit self, task: Task) { @processes[task].is_frozen = true }
pub fn Machine.thaw(edit self, task: Task) { @processes[task].is_frozen = false }

// Kills a task's program and starts it again, with nothing in its memory. An event that it was
// working on is only read again if there's a copy of it.
pub fn Machine.restart(edit self, task: Task) fails Refusal {
  @input.restart(task, @now)
  @processes[task].job = none
  @processes[task].memory.clear()
  @thaw(task)
}

pub fn Machine.name(self, task: Task) -> Text { @processes[task].program.name }

// All the events that have been delivered to a task, in any of its runs.
pub fn Machine.received(self, task: Task) -> [Event] { @processes[task].received }

// The events that a task has read since it was last started, replays included.
pub fn Machine.memory(self, task: Task) -> [Event] { @processes[task].memory }

// Presses a control, runs the machine while it's held down, and releases it.
pub fn Machine.tap(edit self, control: Control, hold: Time, intent: Intent = :typing)
    fails Refusal {
  _ = @input.press(control, @now, intent)
  @run_for(hold)
  _ = @input.release(control, @now)
}

pub fn Machine.run_for(edit self, time: Time) {
  end = @now + time
  while @now < end {
    until = min(end, @input.tick(@now))
    if @next_to_run() is some(task) {
      @run(task, min(until, @now + time_slice))
    } else {
      @now = until
    }
  }

  _ = @input.tick(@now)
}

// The most urgent task that can run, and of those the one that has waited longest for a turn.
fn Machine.next_to_run(self) -> Task? {
  var best: Task? = none, best_rank = (-1, 0)
  for task, process in @processes {
    priority = @input.priority(task) else continue
    is_working = process.program.is_busy or process.is_frozen or process.job is not none
    rank = (priority, -process.last_turn)
    if (is_working or @input.has_input(task)) and rank > best_rank {
      (best, best_rank) = (task, rank)
    }
  }

  best
}

fn Machine.run(edit self, task: Task, until: Duration) {
  @turns += 1
  edit process = @processes[task]
  process.last_turn = @turns
  if not process.is_frozen and process.job is none {
    next = @input.read(task, @now) catch _ { panic("a task that has ended isn't run") }
    if next is some(delivery) { process.begin(delivery) }
  }

  if not process.is_frozen and process.job is some(job) {
    spent = min(job.time_left, until - @now)
    @now += spent
    process.job = if spent < job.time_left {
      Job { ..job, time_left: job.time_left - spent }
    } else {
      none
    }

    if process.job is none and job.delivery.must_answer { @answer(task, job.delivery.event) }
  } else {
    @now = until
  }
}

fn Process.begin(edit self, delivery: Delivery) {
  if not delivery.is_replay { @received.push(delivery.event) }
  @memory.push(delivery.event)
  time_left = if delivery.must_answer { @program.answer_time } else { @program.event_time }
  @job = Job { delivery, time_left }
}

fn Machine.answer(edit self, task: Task, event: Event) {
  linked = @processes[task].links.get(event.control) else task
  next = if @input.state(linked) is :ended { task } else { linked }
  @input.answer(task, event.number, next, @now) catch reason {
    // An answer comes too late if the user left while the task was hung.
    if reason is not :not_asked { panic("both tasks are alive") }
  }
}
