// Makes any sequence of calls on a dispatcher, sensible or not, for the tests that generate them.

import random
import typeahead { Control, Delivery, Dispatcher, Event, Intent, Refusal, Settings, Task }

// The world is small, so that the pool fills, slots are reused and calls often meet.
pub const small = Settings {
  pool_size: 12,
  reserve_percent: 25,
  max_tasks: 3,
  patience: 5s,
  quiet_time: 2s,
  max_copies: 8,
}

pub const controls: List<Control> = [:key(0), :key(1023), :switch(0)]

pub type Which = Int where 0 <= it < 3
pub type Limit = Int where 0 <= it <= 4
pub type Seconds = Int where -1 <= it <= 6

// A task is picked by counting back from the newest, or is the focused one if the pick is 0.
pub type Pick = Int where 0 <= it <= 5

// An answer is for the latest event that a task was told to answer, or for one this much older.
pub type Age = Int where -2 <= it <= 12

// A save is for the latest event that any task has read, or for one that's an Age older.
pub type Step =
  | add(u8, Limit)
  | press(Which)
  | press_enter(Which)
  | press_shortcut(Which, Pick)
  | release(Which, Bool)
  | read(Pick)
  | answer(Pick, Pick)
  | answer_other(Age, Pick)
  | save(Pick, Age)
  | request(Pick)
  | restart(Pick)
  | end(Pick)
  | salvage
  | clear(Pick)
  | wait(Seconds)
  | tick

pub type Outcome =
  | done
  | refused(Refusal)
  | accepted(Event)
  | delivered(Task, Delivery)
  | salvaged(List<(Task, Event, Bool)>)
  | cleared(Task, List<Event>)

pub data Driver {
  input: Dispatcher,
  tasks: List<Task>,
  now: Duration = 0s,
  next_tick: Duration = 0s,
  last_question: Size = 0,
  last_read: Size = 0,
}

// It starts with two tasks, which have these limits on their copies.
pub fn Driver.new(limits: [Limit; 2]) -> Driver {
  var input = Dispatcher.new(small)
  tasks: List<Task> = [input.add_task(0, limits[0]), input.add_task(0, limits[1])]
  Driver { input, tasks }
}

pub fn Driver.task(self, pick: Pick) -> Task {
  if pick == 0 {
    return @input.focus() else panic("there's a task from the start")
  }

  @tasks[max(@tasks.size - pick, 0)]
}

pub fn Driver.apply(edit self, step: Step) -> Outcome {
  @call(step) catch reason { :refused(reason) }
}

fn Driver.call(edit self, step: Step) -> Outcome {
  match step {
    :add(priority, limit) => @tasks.push(@input.add_task(priority, limit))
    :press(which) => return @press(which, :typing)
    :press_enter(which) => return @press(which, :may_move_focus)
    :press_shortcut(which, pick) => return @press(which, :shortcut(@task(pick)))
    :release(which, may_move_focus) => {
      number = @input.release(controls[which], @now, may_move_focus)
      return :accepted(Event { number, time: @now, control: controls[which], action: :release })
    }
    :read(pick) => {
      task = @task(pick)
      if @input.read(task, @now) is some(delivery) {
        if delivery.must_answer { @last_question = delivery.event.number }
        @last_read = delivery.event.number
        return :delivered(task, delivery)
      }
    }
    :answer(pick, next) => @input.answer(@task(pick), @last_question, @task(next), @now)
    :answer_other(age, next) => @input.answer(@task(0), @last_question - age, @task(next), @now)
    :save(pick, age) => @input.save(@task(pick), @last_read - age, @now)
    :request(pick) => @input.request_focus(@task(pick), @now)
    :restart(pick) => @input.restart(@task(pick), @now)
    :end(pick) => @input.end_task(@task(pick), @now)
    :salvage => {
      var found = List<(Task, Event, Bool)>()
      @input.salvage(@now, (task, event, is_replay) => found.push((task, event, is_replay)))
      return :salvaged(
        found.sorted_by(((task, _, _)) => @tasks.find(task) else panic("it was added"))
      )
    }
    :clear(pick) => {
      var found = List<Event>()
      @input.clear_held(@task(pick), @now, event => found.push(event))
      return :cleared(@task(pick), found)
    }
    :wait(seconds) => @now += seconds * 1s
    :tick => @next_tick = @input.tick(@now)
  }

  :done
}

fn Driver.press(edit self, which: Which, intent: Intent) -> Outcome {
  number = @input.press(controls[which], @now, intent)
  is_shortcut = intent is :shortcut(_)
  :accepted(Event { number, time: @now, control: controls[which], action: :press, is_shortcut })
}

// A long run in which most calls are ones that a real host would make. Generated lists are short,
// and end their tasks too soon to get far.
pub fn long_run(seed: u64, size: Size) -> List<Step> {
  var rng = random.new(seed), steps = List<Step>()
  for _ in 0..size {
    (which, pick) = (rng.below(3), rng.below(6))
    steps.push(match rng.below(108) {
      0..=11 => :press(which)
      12..=16 => :press_enter(which)
      17..=20 => :press_shortcut(which, pick)
      21..=40 => :release(which, rng.below(5) == 0)
      41..=54 => :read(0)
      55..=66 => :read(pick)
      67..=74 => :answer(0, pick)
      75..=78 => :request(pick)
      79..=85 => :wait(rng.below(8) - 1)
      86..=91 => :tick
      92..=93 => :salvage
      94..=96 => :add(u8(rng.below(256)), rng.below(5))
      97 => :answer(pick, 0)
      98 => :restart(pick)
      99 => :end(pick)
      100..=103 => :save(pick, rng.below(8) - 2)
      else => :answer_other(rng.below(15) - 2, pick)
    })
  }

  steps
}

// A long run in which some task is restarted before each request for the focus.
pub fn run_with_crashes(seed: u64, size: Size) -> List<Step> {
  long_run(seed, size).flat_map(step => if step is :request(pick) {
    [Step.restart(pick), Step.request(1)]
  } else {
    [step]
  })
}

// A long run with crashes, in which tasks often hang and are cleared.
pub fn run_with_clears(seed: u64, size: Size) -> List<Step> {
  run_with_crashes(seed, size).flat_map(step => match step {
    :tick => [Step.wait(5), Step.tick, Step.clear(0)]
    :answer_other(_, pick) => [Step.tick, Step.clear(pick)]
    else => [step]
  })
}
