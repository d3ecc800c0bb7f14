// Routes key and switch events among tasks, and holds what's typed ahead through focus changes.
//
// The dispatcher never waits or reads a clock. Its host, such as a kernel, passes in the time since
// boot as `now`, and makes one call at a time.

pub module

// In a kernel, a panic would lose all that was typed. Nothing here calls `panic` either.
must only panic explicitly

part events, task_table, routing, queues, focus, boost, hanging, leaving, room
part replay, clearing, salvage, tracing

// These have only proofs, and the spec functions that claims use. None of that is ever run.
part order_proofs, release_proofs, clearing_proofs

import ./copies { Copies, newer_than }
import ./pool { Pool }

pub data Settings {
  // How many events can be stored. A press needs two free slots, as one is kept for its release.
  pool_size: PoolSize = 4096,

  // The share of the pool that's kept for the user to switch away from a hung task and work in
  // another. A press is refused if its task's unread input would reach into it. What's typed ahead
  // may still end up there, when an answer sends it to a task that has unread input, but leaves two
  // slots for a shortcut. Unless it's 0, the reserve is at least those two slots.
  reserve_percent: ReservePercent = 5,
  max_tasks: TaskCount = 64,

  // What a boost adds to a task's priority. The default lifts it above every other task.
  boost: u16 = 256,

  // How long a task may go without reading or answering, while it has input, before it's hung.
  // It's also the length of a hung task's turns with and without the boost.
  patience: Patience = 5s,

  // How long after the latest event a task still can't take the focus. A slow typist has nothing
  // pending between one letter and the next, but is still in the middle of a sentence.
  quiet_time: QuietTime = 10s,

  // How many trace records are kept. An event makes three, or four if it's typed ahead.
  trace_size: TraceSize = 16_384,

  // The total that the tasks' limits on copies share. Copies take no room in the pool.
  max_copies: CopyCount = 4096,
} where reserve_percent == 0 or pool_size >= 2 * tap_size, "a pool with a reserve needs 4 slots"

// The slots that a press and its release take.
const tap_size = 2

// How many slots no one task may fill. Fewer than a shortcut takes would be of no use.
fn Settings.reserve(self) -> Size {
  if @reserve_percent == 0 { 0 } else { max(tap_size, @pool_size * @reserve_percent / 100) }
}

pub type Patience = Duration where it > 0s
pub type QuietTime = Duration where it >= 0s
pub type PoolSize = Int where 2 <= it <= 0xffff_ffff

// Under half, so that there's always room for one press and its release beside the reserve.
pub type ReservePercent = Int where 0 <= it < 50
pub type TaskCount = Int where 1 <= it <= 1 << 16
pub type TraceSize = Size where it >= 1
pub type CopyCount = Int where 0 <= it <= 0xffff_ffff

// Why a call was refused.
pub type Refusal =
  | pool_full
  | backlog_full
  | already_down
  | not_down
  | too_many_tasks
  | no_such_task
  | not_asked
  | input_pending
  | user_is_typing
  | too_many_copies
  | cannot_clear

Refusal is Shown {
  fn text(self) -> Text {
    match self {
      :pool_full => "there's no room for more input (see pool_size)"
      :backlog_full => "that task has too much unread input (see reserve_percent)"
      :already_down => "that key or switch is already down"
      :not_down => "that key or switch isn't down"
      :too_many_tasks => "there's no room for another task (see max_tasks)"
      :no_such_task => "there's no such task, or it has ended"
      :not_asked => "that task doesn't owe an answer for that event"
      :input_pending => "the focus can't move while input is pending"
      :user_is_typing => "the focus can't move so soon after input (see quiet_time)"
      :too_many_copies => "there's no room for that many copies (see max_copies)"
      :cannot_clear => "that task isn't hung, or its answer is still awaited"
    }
  }
}

pub unique type Dispatcher {
  pub readonly settings: Settings,

  // Queue n is the mailbox of the task in slot n: the events that have been routed to it, and that
  // it hasn't read. The last queue, whose number is `ahead`, has the events that were typed ahead
  // and haven't been routed yet.
  pool: Pool<Entry>,
  ahead: Size,
  max_backlog: Size,
  tasks: List<TaskRecord>,
  copies: Copies,
  controls: [ControlState; control_count] = [ControlState {}; control_count],
  trace_ring: TraceRing,
  focused: TaskSlot = 0,

  // A question is open from when a focus event is routed to the focused task until that task
  // answers. Meanwhile later events wait in `ahead`, so the focus event is last in its mailbox.
  is_asking: Bool = false,
  shortcuts_ahead: Size = 0,

  // The latest question at which the user tried to leave with the pool nearly full, by its event.
  tried_to_leave_at: Int? = none,

  // The pool always has this many slots free, one for each release that's still to come.
  controls_down: Size = 0,

  // The latest time that the host has passed in. It never goes back.
  clock: Duration = 0s,
  quiet_at: Duration = 0s,

  // No task can become hung before this, and no turn can end.
  next_check: Duration = 0s,

  // This only means something while the focused task is hung. A task isn't hung when it gains the
  // focus, so it never inherits another's turn.
  turn: Turn = Turn { has_boost: false, end: 0s },

  accepted: Size = 0,
  delivered: Size = 0,
  salvaged: Size = 0,

  // For the proofs: every event that was accepted, every one that was routed, every one that came
  // out by `read` or `salvage`, and every one that was cleared, each in the order that it happened.
  typed: ProofOnly<List<Entry>> = proof_only([]),
  routed: ProofOnly<List<Receipt>> = proof_only([]),
  internal readonly came_out: ProofOnly<List<Receipt>> = proof_only([]),
  internal readonly cleared: ProofOnly<List<Event>> = proof_only([]),
} where focused < tasks.size <= 1 << 16 and ahead == tasks.size
  // Part 1: sizes. These come first, since the other claims index by them.
  claim @tasks.size == @settings.max_tasks and @pool.items.size == @tasks.size + 1
  claim @copies.unsaved.size == @tasks.size
  claim every control in @controls {
    if control.receiver is some(slot) { slot < @tasks.size }
  }

  // Part 2: promises to the user, numbered as under "What is proved" in README.md. The methods
  // that a promise names have more claims of their own.
  //
  // Promise 1: nothing is lost, doubled, changed or reordered.
  // As many events have come out or are still queued as were accepted.
  claim @accepted == @delivered + @salvaged + @pool.items.sum(queue => queue.size)
  // Events are routed in the order that they were accepted, and the rest wait in that order.
  claim @typed.size == @accepted and every number, entry in @typed { entry.event.number == number }
  claim @routed.size <= @typed.size and @pool.items[@ahead] == @typed[@routed.size..]
  claim every number, receipt in @routed { receipt.event == @typed[number].event }
  // What has come out at a task, followed by its mailbox, is exactly what was routed to it and
  // hasn't been cleared.
  claim every task: Task {
    meant_for(@routed, @cleared, task)
      == events_for(@came_out, task) + unread(@tasks, @pool.items, task)
  }
  // The history is never rewritten. The calls that are left out say what they add to it.
  claim every pub method except [press, release] { @typed == old @typed }
  claim every pub method except [read, salvage] { @came_out == old @came_out }
  claim every pub method { (old @routed).is_prefix_of(@routed) }

  // Promise 2: what's cleared is handed to the host once, and never reaches a task.
  // Only an event that was routed is cleared, only once, and only by `clear_held`.
  claim every event in @cleared { event.number < @routed.size }
  claim are_distinct(@cleared)
  claim every pub method except [clear_held] { @cleared == old @cleared }
  // A press and its release are both cleared, or neither is.
  claim every release in 0..@routed.size {
    every press in 0..release {
      if is_keystroke(@routed, press, release) {
        @cleared.has(@routed[press].event) == @cleared.has(@routed[release].event)
      }
    }
  }

  // Promise 3: a restarted task gets back what it read and hadn't saved.
  // A task's copies are of events that it has read itself.
  claim every slot, record in @tasks {
    every event in @copies.unsaved[slot] {
      events_for(@came_out, Task { slot: u16(slot), generation: record.generation }).has(event)
    }
  }
  // Nothing else touches the copies or starts a replay, and those calls say what they do.
  claim every pub method except [add_task, read, save, restart, end_task, salvage] {
    identical(@copies, old @copies)
  }

  // Promise 4: a release goes to the task that got its press.
  // Each control's presses and releases take turns, and a release is routed where its press was.
  claim every number, entry in @typed {
    (entry.event.action is :release) == is_pressed(@typed[..number], entry.event.control)
  }
  claim every number, receipt in @routed {
    receipt.event.action is :press
      or holder(@routed[..number], receipt.event.control) == receipt.task
  }
  // The pool has a free slot for each key or switch that's down.
  claim @controls_down == @controls.count(control => control.is_down)
    and @controls_down <= @pool.free

  // Promise 5: a task can tell a shortcut's press from typing.
  claim every entry in @typed {
    entry.event.is_shortcut == (entry.event.action is :press and entry.intent is :shortcut(_))
  }

  // Promise 6: a background task can't take the focus while input is pending.
  // Only the user's own focus event opens a question, and only for the task that has the focus.
  claim if @is_asking {
    @routed.last() is some(last)
      and last.task == @focus()
      and @typed[@routed.size - 1].intent is not :typing
  }
  // The quiet time covers every event, whatever order their times came in.
  claim every entry in @typed { entry.event.time + @settings.quiet_time <= @quiet_at }
  // Apart from an answer or a request, only the user's shortcuts move the focus.
  claim every pub method except [add_task, answer, request_focus] {
    @follows_shortcuts((old self).focus(), old @routed.size)
  }
  claim every pub method except [answer, request_focus] {
    if (old self).focus() is some(before) and @focus() is some(now) and now != before {
      any number in old @routed.size..@routed.size { @typed[number].intent == :shortcut(now) }
    }
  }

  // Promise 7: input waits for an answer, and for nothing else.
  // Later input waits for a task's answer, until that task is hung, restarted or has ended.
  claim every pub method except [answer, tick, restart, end_task] {
    if old @is_asking and old @tasks[@focused].state is :responsive {
      @is_asking and @routed == old @routed
    }
  }
  // A hang doesn't end that wait unless the user tries to leave. The calls that are left out say
  // when they may end it.
  claim every pub method except [press, answer, restart, end_task] {
    if (old self).is_user_waiting() { @is_asking and @routed == old @routed }
  }
  // Input doesn't wait for anything else.
  claim every pub method {
    if (old self).is_settled() { @is_settled() }
  }

  // Promises 8 and 9: the user can leave one hung task, and a press that leaves the reserve free is
  // accepted. `press` claims both from these.
  claim @max_backlog == @settings.pool_size - @settings.reserve()
  claim @pool.capacity() == @settings.pool_size
  // Whichever task hangs, the others can give back enough of the pool for a shortcut. At most,
  // the user has to let go of the key that they pressed last.
  claim @settings.reserve_percent == 0 or every slot in 0..@tasks.size {
    @room_without(slot) >= if @is_last_key_down_elsewhere(slot) { tap_size - 1 } else { tap_size }
  }

  // Promise 10: a task can't stall a shortcut away from it.
  // Once the user has tried to leave a task, that stands until the wait for its answer is over, and
  // only reading its input gives it more time or ends its hang.
  claim every pub method {
    if (old self).is_settled()
        and (old self).has_tried_to_leave()
        and @is_asking
        and @routed.size == old @routed.size {
      @has_tried_to_leave()
        and (@pool.items[@focused].size < old @pool.items[@focused].size
          or (@tasks[@focused].since == old @tasks[@focused].since
            and (old @tasks[@focused].state is :responsive or @tasks[@focused].state is :hung)))
    }
  }

  // Promise 11: if the task that the user is waiting for makes no progress, it has the boost in
  // turns.
  // A `tick` is never skipped while the focused task's boost is due to change.
  claim every pub method {
    if (old self).is_check_in_time() { @is_check_in_time() }
  }
  // Typing neither changes the boost of the task that the user waits for, nor puts a change off.
  claim every pub method except [tick, read, answer, restart] {
    if (old self).is_waiting_for_focus() and @is_waiting_for_focus() and @focused == old @focused {
      @boosted() == (old self).boosted() and @boost_due() == (old self).boost_due()
    }
  }

  // Part 3: bookkeeping. The prover needs these to show the promises, but no user relies on them.
  //
  // The table of controls agrees with the history, and no two controls share a place in it.
  claim every control: Control {
    @controls[control.index()].is_down == is_pressed(@typed, control)
  }
  claim every control: Control {
    match @controls[control.index()].receiver {
      some(slot) => holder(@routed, control) == Task { slot, generation: @tasks[slot].generation }
      none => holder(@routed, control) is none
    }
  }
  claim every control: Control {
    (@controls[control.index()].receiver is not none) == is_pressed(@typed[..@routed.size], control)
  }
  // It also knows each control's newest event that has been routed.
  claim every number, receipt in @routed {
    control = @controls[receipt.event.control.index()]
    number <= control.last_routed < @routed.size
      and @routed[control.last_routed].event.control == receipt.event.control
      and (@routed[control.last_routed].event.action is :press) == (control.receiver is not none)
  }
  // A press isn't cleared before its release is routed.
  claim every event in @cleared {
    event.action is :release or event.number != @controls[event.control.index()].last_routed
  }

  // A shortcut that's waiting still names the task in its slot.
  claim every entry in @pool.items[@ahead] {
    if entry.intent is :shortcut(task) {
      entry.event.action is :press
        and task.slot < @tasks.size
        and task.generation > 0
        and @tasks[task.slot].generation == task.generation
    }
  }
  // A task's slot isn't reused while events are owed to it, so these counts have to be exact.
  claim every slot, record in @tasks {
    record.releases_owed == @controls.count(control => control.receiver is some(to) and to == slot)
  }
  claim every slot, record in @tasks {
    record.shortcuts_ahead
      == @pool.items[@ahead].count(entry => entry.intent is :shortcut(to) and to.slot == slot)
  }
  claim @shortcuts_ahead == @pool.items[@ahead].count(entry => entry.intent is :shortcut(_))
  // These counts say how much room a task can give back.
  claim every control: Control {
    @controls[control.index()].events_ahead
      == @pool.items[@ahead].count(entry => entry.event.control == control)
  }
  claim every slot, record in @tasks {
    record.releases_ahead == @controls.count(
      control => control.receiver is some(to) and to == slot and control.events_ahead > 0
    )
  }

  // A slot that has never been used counts as ended, and a task's copies know when it has ended.
  claim every record in @tasks { record.generation > 0 or record.state is :ended }
  claim every slot, record in @tasks { @copies.view(slot).has_ended == (record.state is :ended) }
  // Once there's input, some task has the focus.
  claim @typed.size == 0 or @focus() is not none

  // The quiet time ends in time, and nothing that `tick` has to do is more than `patience` away.
  claim @quiet_at <= @clock + @settings.quiet_time
  claim @clock >= 0s and every record in @tasks { record.since <= @clock }
  claim @next_check <= @clock + @settings.patience and @turn.end <= @clock + @settings.patience

// Takes all the memory that the dispatcher will ever use.
pub fn Dispatcher.new(settings: Settings = Settings {}) -> Dispatcher {
  claim result.is_settled() and result.is_check_in_time() and result.settings == settings
  claim result.typed.size == 0 and result.came_out.size == 0 and result.cleared.size == 0

  blank = Event { number: 0, time: 0s, control: :key(0), action: :press }
  Dispatcher {
    settings,
    pool: Pool.new(settings.pool_size, settings.max_tasks + 1, Entry {
      event: blank,
      intent: :typing,
    }),
    ahead: settings.max_tasks,
    max_backlog: settings.pool_size - settings.reserve(),
    tasks: List.filled(settings.max_tasks, TaskRecord {}),
    copies: Copies.new(settings.max_copies, settings.max_tasks, blank),
    trace_ring: TraceRing.new(settings.trace_size),
  }
}

// Where the accepted events are. The other four add up to `accepted`.
pub data Counts { accepted: Size, delivered: Size, salvaged: Size, waiting: Size, held: Size }

pub fn Dispatcher.counts(self) -> Counts {
  claim never allocates
  claim terminates
  claim result.accepted == result.delivered + result.salvaged + result.waiting + result.held

  var waiting = 0, held = 0
  for slot, record in @tasks {
    invariant waiting + held
      == @pool.items[..slot].sum(queue => queue.size)
        + if @focused < slot { @pool.size(@ahead) } else { 0 }

    if record.state is :responsive {
      waiting += @backlog(u16(slot))
    } else {
      held += @backlog(u16(slot))
    }
  }

  Counts { accepted: @accepted, delivered: @delivered, salvaged: @salvaged, waiting, held }
}

fn Dispatcher.set_clock(edit self, now: Duration) { @clock = max(@clock, now) }
