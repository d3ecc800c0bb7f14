// An event's way from its device to the task that reads it.

part of typeahead

// `receiver` is the task that the control's latest press was routed to.
type ControlState { is_down: Bool = false, receiver: TaskSlot = 0 }

// Accepts a press, and returns the event's number. Nothing is ever dropped to make room for it.
pub fn Dispatcher.press(edit self, control: Control, now: Duration) -> Size fails Refusal {
  if @press_refusal(control) is some(reason) { fail reason }
  @controls[control.index()].is_down = true
  @controls_down += 1
  @accept(control, :press, now)
}

// Accepts the release of a control that's down, however full the pool is, and returns the event's
// number.
pub fn Dispatcher.release(edit self, control: Control, now: Duration) -> Size fails Refusal {
  claim fails == not (old self).is_down(control)

  if not @is_down(control) { fail :not_down }
  @controls[control.index()].is_down = false
  @controls_down -= 1
  @accept(control, :release, now)
}

// Whether a press of this control has been accepted, and its release hasn't.
pub fn Dispatcher.is_down(self, control: Control) -> Bool { @controls[control.index()].is_down }

// Delivers the oldest event that's ready for this task, if there is one.
pub fn Dispatcher.read(edit self, task: Task) -> Event? fails Refusal {
  slot = @slot_of(task)
  event = try @pool.pop(edit @tasks[slot].mailbox)
  @delivered += 1
  event
}

fn Dispatcher.press_refusal(self, control: Control) -> Refusal? {
  if @is_down(control) { return :already_down }
  if @focus() is none { return :no_such_task }
  if Int(@pool.free) - @controls_down < 2 { :pool_full } else { none }
}

fn Dispatcher.accept(edit self, control: Control, action: Action, now: Duration) -> Size {
  event = Event { number: @accepted, time: now, control, action }
  @accepted += 1
  slot = @route(event)
  @pool.push(edit @tasks[slot].mailbox, event)
  event.number
}

// Chooses the task that gets an event.
fn Dispatcher.route(edit self, event: Event) -> TaskSlot {
  edit control = @controls[event.control.index()]
  if event.action is :press { control.receiver = @focused }
  control.receiver
}
