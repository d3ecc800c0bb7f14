// An event's way from its device to the task that reads it.

part of typeahead

type Entry { event: Event, intent: Intent }

// Accepts a press, and returns the event's number. Nothing is ever dropped to make room for it. A
// shortcut that's refused for lack of room still counts as a try at leaving the focused task.
pub fn Dispatcher.press(
  edit self,
  control: Control,
  now: Duration,
  intent: Intent = :typing,
) -> Size fails Refusal {
  claim never allocates
  claim terminates
  claim if fails { @typed == old @typed }
  claim if succeeds {
    is_shortcut = intent is :shortcut(_)
    event = Event { number: result, time: now, control, action: :press, is_shortcut }
    @typed == old @typed + [Entry { event, intent }]
  }

  // A press that makes sense is accepted, unless it would take the pool into its reserve.
  spec makes_sense = not (old self).is_down(control)
    and (old self).focus() is not none
    and if intent is :shortcut(task) { (old self).state(task) is not :ended } else { true }
  claim if not makes_sense { fails }
  claim if makes_sense and old @pool.free - old @controls_down >= tap_size + @settings.reserve() {
    succeeds
  }

  // The harm: the user can't get away from the one task that has hung.
  spec is_leaving_a_hang = makes_sense
    and intent is :shortcut(_)
    and (old self).is_stuck_only_on_focus()
    and target(intent, old @focused) != old @focused
  claim if is_leaving_a_hang and intent is :shortcut(task) { succeeds and @focus() == task }

  // The harm: a try at leaving is forgotten, though the task that it leads to had room for it.
  claim if makes_sense
      and @settings.reserve_percent > 0
      and intent is :shortcut(task)
      and task.slot != old @focused
      and old @pool.items[task.slot].size + old @controls_down + tap_size <= @max_backlog
      and old @is_asking {
    not @is_asking or @routed.size > old @routed.size or @has_tried_to_leave()
  }

  // The harm: what's typed ahead goes to a task that was only slow, though the user never left it.
  claim if (old self).is_user_waiting() and not leads_away(intent, (old self).focus()) {
    @is_asking and @routed == old @routed
  }

  @set_clock(now)
  prove if is_leaving_a_hang {
    not @is_shortcut_away_waiting() and @pool.free >= @controls_down + tap_size
  } by {
    a_shortcut_fits(self)
  }

  // A try at leaving counts even if it's refused below. Otherwise a task that has filled the pool
  // could keep the user for good, since the shortcut that would end the wait for it never gets in.
  if @is_try_at_leaving(control, intent) and @is_nearly_full() { @insist_on_leaving() }
  prove if is_leaving_a_hang {
    @pool.items[target(intent, @focused)].size == 0
      and target(intent, @focused) != @focused
      and not @could_trap()
  }

  if @press_refusal(control, intent) is some(reason) {
    @log(:press_refused(reason))
    fail reason
  }

  spec before = self
  is_shortcut = intent is :shortcut(_)
  event = Event { number: @accepted, time: now, control, action: :press, is_shortcut }
  @accept(Entry { event, intent })
  proof shortcuts_join(before, self, (old self).focus(), old @routed.size)
  event.number
}

// Accepts the release of a control that's down, however full the pool is, and returns the event's
// number. For a control that acts when it's let go, pass `may_move_focus`. That only has an effect
// if the task that got the press still has the focus.
pub fn Dispatcher.release(
  edit self,
  control: Control,
  now: Duration,
  may_move_focus: Bool = false,
) -> Size fails Refusal {
  claim never allocates
  claim terminates
  claim fails == not (old self).is_down(control)
  claim if fails { identical(self, old self) }
  claim if succeeds {
    @typed
      == old @typed + [
        Entry {
          event: Event { number: result, time: now, control, action: :release },
          intent: if may_move_focus { :may_move_focus } else { :typing },
        },
      ]
  }

  if not @is_down(control) { fail :not_down }
  @set_clock(now)
  event = Event { number: @accepted, time: now, control, action: :release }
  @accept(Entry { event, intent: if may_move_focus { :may_move_focus } else { :typing } })
  event.number
}

// Whether a press of this control has been accepted, and its release hasn't.
pub fn Dispatcher.is_down(self, control: Control) -> Bool {
  claim never allocates
  claim result == is_pressed(@typed, control)

  @controls[control.index()].is_down
}

// Whether `read` has an event for this task. A scheduler uses this to wake it.
pub fn Dispatcher.has_input(self, task: Task) -> Bool {
  claim never allocates
  claim result
    == (@state(task) is not :ended
      and (events_for(@came_out, task) != meant_for(@routed, @cleared, task)
        or @replays(task).size > 0))

  @state(task) is not :ended and @has_unread(task.slot)
}

// Delivers the oldest event that's ready for this task, if there is one. A hung task that reads is
// responsive again, and starts with the input that was held for it. Replays that are due come
// before any other input.
pub fn Dispatcher.read(edit self, task: Task, now: Duration) -> Delivery? fails Refusal {
  claim never allocates
  claim fails == ((old self).state(task) is :ended)
  claim if fails { identical(self, old self) }

  // The replays that are due come first, each once. They aren't deliveries, and stay copies.
  spec due = (old self).replays(task)
  claim if succeeds and due.size > 0 {
    result == Delivery { event: due[0], must_answer: false, is_replay: true }
      and @replays(task) == due[1..]
      and @unsaved(task) == (old self).unsaved(task)
      and @came_out == old @came_out
      and @focused == old @focused
      and @is_asking == old @is_asking
  }

  // It returns none only if all that was routed to the task has come out or been cleared.
  claim if succeeds and due.size == 0 {
    @replays(task).size == 0
      and if result is some(delivery) {
        @came_out == old @came_out + [Receipt { task, event: delivery.event }]
          and delivery.must_answer == @has_read_question(task)
          and not delivery.is_replay
          and @unsaved(task) == (old self).unsaved(task) + [delivery.event]
      } else {
        @came_out == old @came_out
          and events_for(@came_out, task) == meant_for(@routed, @cleared, task)
          and identical(@copies, old @copies)
      }
  }

  claim if succeeds { @changed_only_copies_of(task, old @copies) }

  slot = @slot_of(task)
  @set_clock(now)
  if @copies.has_due(slot) { return @replay(slot) }

  // Polling isn't progress while an answer is due, or a task could hold up the input for ever.
  if @owes_answer(slot) { return none }
  @note_progress(slot)
  if @pool.is_empty(slot) { return none }
  proof next_is_newest(self, task)
  entry = @pool.pop(slot)
  @copies.keep(slot, entry.event)
  @delivered += 1
  @came_out = proof_only(@came_out + [Receipt { task, event: entry.event }])
  @log(:delivered(entry.event.number, task))
  Delivery { event: entry.event, must_answer: @owes_answer(slot) }
}

fn Dispatcher.press_refusal(self, control: Control, intent: Intent) -> Refusal? {
  claim if result is none {
    @can_spare_a_tap(if @must_wait() { none } else { target(intent, @focused) })
  }

  if @is_down(control) { return :already_down }
  if @focus() is none { return :no_such_task }
  if intent is :shortcut(task) and @state(task) is :ended { return :no_such_task }

  // The press, its release, and the releases that have already been promised a slot.
  needed = tap_size + @controls_down
  if @settings.pool_size - @pool.free + needed <= @max_backlog { return none }  // The usual case.
  if needed > @pool.free { return :pool_full }
  if @backlog(target(intent, @focused)) + needed > @max_backlog { return :backlog_full }
  if @could_trap() { :backlog_full } else { none }
}

// The task that a press would go to if it were routed now.
fn target(intent: Intent, focused: TaskSlot) -> TaskSlot {
  if intent is :shortcut(task) { task.slot } else { focused }
}

inline fn Dispatcher.accept(edit self, entry: Entry) {
  proved require @can_accept(entry)
  proved require entry.event.action is :release
    or @can_spare_a_tap(if @must_wait() { none } else { target(entry.intent, @focused) })
  claim @typed == old @typed + [entry]
  claim if (old self).is_settled() { @is_settled() }
  claim if (old self).is_check_in_time() { @is_check_in_time() }
  claim if entry.intent is :shortcut(task)
      and (old self).is_settled()
      and (not old @is_asking or old @tasks[@focused].state is :hung) {
    @focus() == task
  }

  claim (old @routed).is_prefix_of(@routed)
  claim @follows_shortcuts((old self).focus(), old @routed.size)
  claim if old @is_asking and old @tasks[@focused].state is :responsive {
    @is_asking and @routed == old @routed
  }

  claim if (old self).is_user_waiting() and not leads_away(entry.intent, (old self).focus()) {
    @is_asking and @routed == old @routed
  }

  claim if @routed.size == old @routed.size { @tasks[@focused].since == old @tasks[@focused].since }
  claim if (old self).is_settled() and @focused == old @focused {
    @tasks[@focused].state == old @tasks[@focused].state
      and if (old self).has_work(@focused) { @boost_due() == (old self).boost_due() }
  }

  @log(:accepted(entry.event.number))
  if @must_wait() {
    @log(:typed_ahead(entry.event.number))
    @store(entry, none)
    if entry.intent is :shortcut(_) { @route_ahead() }
  } else {
    slot = @route(entry)
    @store(entry, slot)
    @ask_about(entry, slot)
  }
}

spec fn Dispatcher.can_accept(self, entry: Entry) -> Bool {
  entry.event.number == @accepted
    and entry.event.time <= @clock
    and @focus() is not none
    and @is_well_formed(entry)
    and entry.event.is_shortcut == (entry.intent is :shortcut(_))
    and @is_down(entry.event.control) == (entry.event.action is :release)
    and (entry.event.action is :release or @controls_down + tap_size <= @pool.free)
}

// Only a press can be a shortcut, and its task has to have a slot.
spec fn Dispatcher.is_well_formed(self, entry: Entry) -> Bool {
  if entry.intent is :shortcut(task) {
    entry.event.action is :press and task.generation > 0 and @is_in_table(task)
  } else {
    true
  }
}

// Whether a new event has to wait its turn in `ahead`.
fn Dispatcher.must_wait(self) -> Bool { @is_asking or not @pool.is_empty(@ahead) }

// Whether events are only waiting in `ahead` for an answer that's worth waiting for.
spec fn Dispatcher.is_settled(self) -> Bool {
  if @is_asking { not @should_give_up_on_answer() } else { @routed.size == @typed.size }
}

// Routes what was typed ahead, up to the next question that's worth waiting for. Without
// `waits_if_hung`, none of a hung task's is.
fn Dispatcher.route_ahead(edit self, waits_if_hung: Bool = true) {
  claim @is_settled()
  claim if (old self).is_check_in_time() { @is_check_in_time() }
  claim every task: Task {
    (@state(task) is :ended) == ((old self).state(task) is :ended)
  }

  claim if not waits_if_hung
      and old @tasks[@focused].state is :hung
      and not (old self).is_shortcut_away_waiting() {
    not @must_wait() and @focused == old @focused and every slot in 0..@tasks.size {
      slot == @focused or @share(slot) == (old self).share(slot)
    }
  }

  claim if (old self).is_leaving_by_last() { @routed.size == @typed.size }
  claim (old @routed).is_prefix_of(@routed)
  claim @follows_shortcuts((old self).focus(), old @routed.size)
  claim if old @is_asking and old @tasks[@focused].state is :responsive {
    @is_asking and @routed == old @routed
  }

  claim if (old self).is_user_waiting() and waits_if_hung { @is_asking and @routed == old @routed }

  claim if @routed.size == old @routed.size {
    @focused == old @focused
      and identical(@tasks, old @tasks)
      and @pool.items == old @pool.items
      and (old @is_asking or not @is_asking)
  }

  claim if old @tasks[@focused].state is :hung and not (old self).is_shortcut_away_waiting() {
    @focused == old @focused and @tasks[@focused].state is :hung
  }

  claim if not old @is_asking and old @routed.size < @typed.size { @routed.size > old @routed.size }

  loop {
    decreases @pool.items[@ahead].size

    // The prover can find this one by itself, but only by a long search.
    invariant every task: Task {
      (@state(task) is :ended) == ((old self).state(task) is :ended)
    }

    invariant if (old self).is_leaving_by_last() {
      @is_leaving_by_last() or @routed.size == @typed.size
    }

    invariant if old @tasks[@focused].state is :hung and not (old self).is_shortcut_away_waiting() {
      @tasks[@focused].state is :hung
        and not @is_shortcut_away_waiting()
        and @focused == old @focused
        and every slot in 0..@tasks.size {
          slot == @focused or @share(slot) == (old self).share(slot)
        }
    }

    if @is_asking {
      may_wait = waits_if_hung or @tasks[@focused].state is not :hung
      if may_wait and not @should_give_up_on_answer() { return }
      @give_up_on_answer()
    }

    entry = @pool.first(@ahead) else return
    slot = @route(entry)
    @forward(entry, slot)
    @ask_about(entry, slot)
  }
}

// Chooses the task that gets an event, and applies a shortcut's effect on the focus. Events have to
// come here in their original order, and never while a question is open.
inline fn Dispatcher.route(edit self, entry: Entry) -> TaskSlot {
  proved require @is_well_formed(entry) and not @is_asking
  proved require entry.event.action is :press
    or @controls[entry.event.control.index()].receiver is not none
  claim @is_receiver(entry, result)
  claim @tasks.map(task => task.events_ahead()) == (old @tasks).map(task => task.events_ahead())
  claim @focus() == if entry.intent is :shortcut(task) { task } else { (old self).focus() }
  claim if (old self).is_check_in_time() {
    @is_check_in_time()
      and (result != @focused or @tasks[result].state is :ended or @next_check <= @boost_due())
  }

  claim if @focused == old @focused { @tasks[@focused].state == old @tasks[@focused].state }

  if entry.intent is :shortcut(task) { @move_focus(task.slot) }
  slot = match entry.event.action {
    :press => @focused
    :release => @controls[entry.event.control.index()].receiver else never
  }

  if not @has_work(slot) { @tasks[slot].since = @clock }
  (number, task, state) = (entry.event.number, @task_in(slot), @tasks[slot].state)
  @log(if state is :responsive { :routed(number, task) } else { :held(number, task) })
  slot
}

// Whether the next event to be routed belongs in this slot's mailbox.
spec fn Dispatcher.is_receiver(self, entry: Entry, slot: TaskSlot) -> Bool {
  not @is_asking and match entry.event.action {
    :press => slot == @focused
      and if entry.intent is :shortcut(task) { task.slot == slot } else { true }
    :release => @controls[entry.event.control.index()].receiver == slot
  }
}

// Opens a question if the event that was just routed calls for one.
inline fn Dispatcher.ask_about(edit self, entry: Entry, slot: TaskSlot) {
  proved require slot < @tasks.size and @routed.last() == receipt(@tasks, slot, entry)
  proved require @typed[@routed.size - 1] == entry

  if entry.intent is not :typing and slot == @focused and @tasks[slot].state is not :ended {
    @is_asking = true
    @log(:asked(@task_in(slot)))
  }
}
