// A record of where each event went, and why.
//
// The trace names events by their numbers and never says which key they were, so that it isn't a
// key logger.

part of typeahead

pub data TraceRecord { time: Duration, step: TraceStep }

pub type TraceStep =
  // What happened to the event with this number. It's `held` in place of `routed` if its task is
  // hung or has ended.
  | accepted(Size)
  | typed_ahead(Size)
  | routed(Size, Task)
  | held(Size, Task)
  | delivered(Size, Task)
  | salvaged(Size, Task)
  | press_refused(Refusal)
  // What happened to the copy of the event with this number. A save has the number that the task
  // gave, and drops the earlier copies too.
  | replayed(Size, Task)
  | saved(Int, Task)
  | salvaged_copy(Size, Task)
  // The focus, and the question of where it goes next.
  | asked(Task)
  | answered(Task)
  | gave_up(Task)
  | focused(Task)
  | focus_refused(Task)
  // A task's life. The number is how many events were set aside. Any that are routed to it
  // afterward have a `held` record each.
  | added(Task)
  | hung(Task, Size)
  | recovered(Task)
  | retried(Task)
  | ended(Task, Size)
  // This many records were overwritten before the host took them.
  | missed(Size)

// Takes the oldest record out of the trace.
pub fn Dispatcher.next_trace(edit self) -> TraceRecord? {
  claim never allocates

  @trace_ring.pop()
}

// Puts a step into words, with the host's names for its tasks.
pub fn TraceStep.describe(self, name: fn(Task) -> Text) -> Text {
  match self {
    :accepted(number) => "#{number} accepted"
    :typed_ahead(number) => "#{number} waits for the answer"
    :routed(number, task) => "#{number} routed to {name(task)}"
    :held(number, task) => "#{number} held for {name(task)}"
    :delivered(number, task) => "#{number} read by {name(task)}"
    :salvaged(number, task) => "#{number} salvaged from {name(task)}"
    :press_refused(reason) => "press refused: {reason}"
    :replayed(number, task) => "#{number} replayed to {name(task)}"
    :saved(number, task) => "{name(task)} saved through #{number}"
    :salvaged_copy(number, task) => "copy of #{number} salvaged from {name(task)}"
    :asked(task) => "later input waits for {name(task)} to answer"
    :answered(task) => "{name(task)} answered"
    :gave_up(task) => "gave up on an answer from {name(task)}"
    :focused(task) => "{name(task)} has the focus"
    :focus_refused(task) => "{name(task)} was refused the focus"
    :added(task) => "{name(task)} added"
    :hung(task, count) => "{name(task)} hung, with {count.with_noun("event", "events")} set aside"
    :recovered(task) => "{name(task)} recovered"
    :retried(task) => "{name(task)} gets another chance"
    :ended(task, count) => "{name(task)} ended, with {count.with_noun("event", "events")} set aside"
    :missed(count) => "{count.with_noun("record", "records")} missed"
  }
}

fn Dispatcher.log(edit self, step: TraceStep) {
  @trace_ring.push(TraceRecord { time: @clock, step })
}

// When the ring is full, the oldest record is overwritten, since input mustn't wait for a trace.
// `offset + next` records are unread, counting those, so a push only has to move `next`.
type TraceRing { records: List<TraceRecord>, next: Size = 0, offset: Int = 0 }
  where next < records.size and -records.size <= offset <= most_missed

// The count of missed records stops here, since nor should input be lost to a panic over the trace.
const most_missed = 1 << 56

fn TraceRing.new(size: TraceSize) -> TraceRing {
  TraceRing { records: List.filled(size, TraceRecord { time: 0s, step: :missed(0) }) }
}

fn TraceRing.push(edit self, record: TraceRecord) {
  @records[@next] = record
  if @next + 1 < @records.size {
    @next += 1
  } else {
    @next = 0
    @offset = min(@offset + @records.size, most_missed)
  }
}

fn TraceRing.pop(edit self) -> TraceRecord? {
  unread = @offset + @next
  if unread <= 0 { return none }
  if unread > @records.size {
    @offset = @records.size - @next
    return TraceRecord { time: @records[@next].time, step: :missed(unread - @records.size) }
  }

  oldest = if unread <= @next { @next - unread } else { @next + @records.size - unread }
  @offset -= 1
  @records[oldest]
}
