# typeahead

This package sends each keystroke to the right program, even when programs are slow, frozen or
crashing. It's for people whose every keystroke takes effort, and who can't afford to type a
sentence twice. It's meant to run inside a kernel, so it takes all of its memory at the start.

- You can type ahead. If you press Enter to open an editor and go on typing, your letters wait until
  the editor is open, and then go there.
- A pop-up can't take the keyboard from you in the middle of a sentence.
- If a program freezes, what you type is kept for it, and you can still switch to another.
- If a program crashes, its next run can be given what you typed since it last saved.
- A trace shows where each keystroke went.

## How it works
The package has one main type, the `Dispatcher`. The *host* is the program that uses it, such as a
kernel. The dispatcher never waits or reads a clock, so the host passes it the time since boot, and
makes one call at a time.

**Events and tasks.** An *event* is one press or one release of a key or a switch. A *task* is a
program that reads events. One task has the *focus*, and new presses go to that task. Until it's
read, an event takes one slot in the *pool*, which has a fixed size.

**Answers.** The host knows the key map, so it says which presses may move the focus, as Enter may.
A task that reads such a press has to *answer*, by naming the task that has the focus now. Later
events wait for that answer, and are then *routed*, which settles which task gets them. A *shortcut*
is a press, such as Alt+Tab, that names a task itself. It moves the focus there when its turn comes,
even if earlier input is still unread, and that task then has to answer for it.

**The boost.** While the focused task has input to read or an answer to give, the user is waiting
for it. So the dispatcher raises the priority that the host should run it at, which is its *boost*.

**Hanging.** If a task has input to read or an answer to give, and does neither for 5 seconds, the
host's next call of `tick` marks it as *hung*. Its input is then *held* until it reads again, unless
the host *clears* it, which takes the keystrokes back. A hung task with the focus has the boost in
turns, 5 seconds off and 5 on, so it isn't starved if it's only slow, and doesn't keep the processor
if it's frozen. If a task ends for good, the host can *salvage* the input that it left.

**The reserve.** Part of the pool is kept as a *reserve*, so that the user has room for a shortcut
away from a hung task. It's 5% of the pool, and at least two slots.

**Copies.** The dispatcher can keep *copies* of the events that a task has read, until the task says
that it has saved them. If the task crashes and is restarted, it reads them again as *replays*.

The times and sizes here are defaults. You can change them in `Settings`, at the top of
typeahead.stet.

## Using it
Make a program and add this package to it, where DIR is the path of this folder:

    stet new host tool empty
    cd host
    stet add DIR you/typeahead

Put the code below in src/main.stet, and run it with `stet run`. To try it without leaving this
folder, run `stet run demo/launcher.stet`.

```stet
import you/typeahead { Dispatcher }

fn main() {
  var input = Dispatcher.new()
  launcher = input.add_task()  // The first task starts with the focus.

  // The user presses Enter, and types a letter before the editor has opened.
  _ = input.press(:key(28), 0s, :may_move_focus)
  _ = input.release(:key(28), 1s)
  _ = input.press(:key(35), 2s)
  _ = input.release(:key(35), 3s)
  _ = input.tick(3s)  // This notices hung tasks. Call it again by the time that it returns.

  // The launcher gets to run, opens the editor and passes it the focus.
  editor = input.add_task()
  while input.read(launcher, 4s) is some(delivery) {
    Console.print("launcher: {delivery.event.action} {delivery.event.control}")
    if delivery.must_answer { input.answer(launcher, delivery.event.number, editor, 4s) }
  }

  while input.read(editor, 4s) is some(delivery) {
    Console.print("editor: {delivery.event.action} {delivery.event.control}")

    // It keeps the focus.
    if delivery.must_answer { input.answer(editor, delivery.event.number, editor, 4s) }
  }
}
```
```text
launcher: press key(28)
launcher: release key(28)
editor: press key(35)
editor: release key(35)
```

The letter was typed before the editor existed, and still reached it. Enter's release went to the
launcher, because that's where its press had gone.

## The calls
The host makes every call, on behalf of its keyboard driver, a task, its scheduler or itself. A call
that's refused fails with a `Refusal`, which says why.

| For | Call | What it does |
|-|-|-|
| Driver | `press(control, now, intent)` | Accepts a press. Its intent is `:typing`, `:may_move_focus` or `:shortcut(task)`. If there's no room it's refused, and nothing older is dropped. It's also refused if that key is already down, so auto-repeat is up to the task. |
| | `release(control, now)` | Accepts a release. Add `may_move_focus: true` for a switch that acts when it's let go. |
| Task | `read(task, now)` | Delivers its next event. After a restart its copies come first, marked `is_replay`. An event with `is_shortcut` is the press of a shortcut to this task, and isn't typing. |
| | `answer(task, number, next, now)` | Says who has the focus now. It's due after each delivery with `must_answer`, and gives that event's number. If input isn't waiting on that event, as when the task hung and the user left it, it's refused with `not_asked`, and the task should carry on. |
| | `save(task, through, now)` | Says that it has saved everything through that event number, and drops those copies. |
| | `request_focus(task, now)` | Asks for the focus, as a pop-up does. It's refused while `is_input_pending()` is true, and during the *quiet time*, which is the 10 seconds after the latest event. |
| Scheduler | `has_input(task)`, `priority(task)`, `boosted()` | Say which tasks to wake, and which one to run. |
| | `tick(now)` | Marks tasks as hung, and changes a hung task's turn with or without the boost. It returns the time by which to call it again. |
| Host | `add_task(priority, copy_limit)`, `restart(task, now)`, `end_task(task, now)` | Report a task's start, restart and end. `copy_limit` is how many copies to keep for it, out of `max_copies` for all tasks. It's 0 by default, and should stay so for a password prompt. |
| | `each_copy(task, visit)`, `has_gap(task)` | Show a task's copies, oldest first, and say whether something unsaved was pushed out by its limit. |
| | `each_held(task, visit)` | Shows held input, and leaves it there. |
| | `clear_held(task, now, hand_over)` | Takes a hung task's held keystrokes, oldest event first, by `hand_over(event)`, which can't fail. They count as salvaged, and never reach a task. A press and its release are only taken together, when both are held for that task. Any other event stays held, in its place. It's refused with `cannot_clear` if the task isn't hung or its answer is awaited. |
| | `salvage(now, keep)` | Takes the copies and then the unread input of tasks that have ended, by `keep(task, event, is_replay)`. Call it regularly, since they take up room until you do. |
| | `focus()`, `state(task)`, `counts()`, `next_trace()` | Say who has the focus, whether a task is responsive, hung or ended, how many events are where, and what has happened. |

## How a task saves
A task writes its state and the number of the last event that's in it to disk, in one atomic write,
and then calls `save`. Each run begins by calling `save` with the number that's on disk. It handles
a replay like any other event. The chat below is in demo/chat.stet.

```stet
import you/typeahead { Dispatcher, Task }

const enter = 28
const copy_limit = 100

data Chat { draft: Text = "", messages: List<Text> = [], through: Int = -1 }

// `disk` stands for the chat's file.
fn write_and_save(edit input: Dispatcher, task: Task, chat: Chat, edit disk: Chat, now: Duration) {
  disk = copy chat
  input.save(task, chat.through, now)
}

// One run of a chat program.
fn run(edit input: Dispatcher, task: Task, edit disk: Chat, now: Duration) {
  var chat = copy disk

  // The last run may have crashed after it wrote and before it said so. This skips what's on disk.
  input.save(task, chat.through, now)

  // Look before reading, since a later save would close the gap.
  if input.has_gap(task) {
    Console.print("warning: some of what you typed was lost in a crash")
  }

  while input.read(task, now) is some(delivery) {
    event = delivery.event
    chat.through = event.number
    is_typed = event.action is :press and not event.is_shortcut
    if is_typed and event.control == :key(enter) {
      message = replace(edit chat.draft, "")
      chat.messages.push(message)

      // Write, save and only then send, or a replay of Enter could send it again.
      write_and_save(edit input, task, chat, edit disk, now)
      Console.print("sent: {message}")
    } else if is_typed and event.control is :key(code) and code < 128 {
      chat.draft.push_char(Char(u8(code)))
    }

    // Save well before a copy is pushed out. Each event that's unsaved adds at least 1 to this.
    if chat.through - disk.through >= copy_limit / 2 {
      write_and_save(edit input, task, chat, edit disk, now)
    }

    if delivery.must_answer { input.answer(task, event.number, task, now) }
  }

  Console.print("draft: {chat.draft}")
}

fn main() {
  var input = Dispatcher.new(), disk = Chat {}
  task = input.add_task(copy_limit: copy_limit)
  for code in [u8('h'), 'i', enter, 'o', 'k'] {
    _ = input.press(:key(code), 0s)
    _ = input.release(:key(code), 0s)
  }

  run(edit input, task, edit disk, 1s)
  input.restart(task, 2s)  // It crashed, with "ok" only in its memory.
  run(edit input, task, edit disk, 2s)
}
```
```text
sent: hi
draft: ok
draft: ok
```

- A crash between the write and the send leaves the message on disk, unsent. To be sure that it
  arrives, keep it there until it's confirmed, with an id by which the receiver drops repeats.
- Each dispatcher numbers its events from 0. So set `through` on disk back to -1 when the task is
  first added, as after a boot, or an old number would drop copies that were never saved.
- A letter is two events. Save before the limit is reached, and after a restart tell the user if
  `has_gap` is true all the same, since the start of what wasn't saved is then missing.

## Limits that a host should know
- An answer that names an ended task is refused with `no_such_task`. Input goes on waiting, so the
  task has to answer again, and can name itself.
- Clear a hung task before you restart it. A restart normally ends the hang, and the task then can't
  be cleared unless it hangs again.
- A task that wakes after a clear stays hung until it calls `read`. It may have no input left, so
  don't wait for `has_input` before you let it make that call.
- Keep track of chords in the driver, and not by `is_down`. When a hung task has all the input that
  it may, Alt is refused, but the Tab after it is still accepted as a shortcut.
- A release can wait behind another task's hang, until that task answers or the user leaves it. So a
  task should auto-repeat a key only while it has the focus.
- A shortcut waits its turn behind a task that owes an answer, until that task answers or is hung.
- Two tasks that aren't reading can fill the pool, and a shortcut back to a task that has all the
  input that it may is refused. That lasts until one of them reads again, is cleared, or is ended
  and salvaged.
- Typing ahead leaves room for a shortcut even if the keys that are down stay down. But a key that's
  down keeps a slot for its release, and may still leave no room, as the very key that moved the
  focus may. Letting go of it is then the way out.
- A replay may crash the program again. The user can still leave it, but each restart gives it the
  boost if it has the focus, and holds off requests for the focus. So after a few tries, end the
  task and salvage its copies.
- The host's time is trusted. One time far in the future stops hang detection, and a hung task's
  turns with it, until the real time catches up.

## Simulated tasks and the demo
The module `you/typeahead/simulation` has a `Machine` that runs slow, busy and frozen tasks on one
simulated processor. The demo uses it to follow one message through a slow launch, a pop-up, a hang
and a restart:

    stet build demo/main.stet -o tmp/demo
    tmp/demo            # Add --trace to see every event.

## Speed
Each event takes constant time to accept, route and read: about 30 to 50 ns in all where it was
written, with the trace on, and with up to 20 million events waiting. Keeping a copy adds about
4 ns. A `restart` takes no longer for having copies, and a `save` takes constant time for each one
that it drops, as `clear_held` does for each event that's held. An `answer`, or a call that gives up
on one, routes all that was typed ahead up to the next focus event. `add_task`, `request_focus`,
`is_input_pending`, `salvage`, `counts` and a `tick` that's due look at every slot in the task
table, and so does a typed-ahead press when the pool has under four slots to spare. The default
settings take about 700 KB, most of it for the trace.

To measure it on your machine, run:

    stet build bench/main.stet -o tmp/bench && tmp/bench

## How sure it is
It's proved, for any settings and any sequence of calls, that no accepted event is lost, doubled or
reordered, that a release goes to the task that got its press, and that a background task can't take
the focus while input is pending. It's also proved that a restarted task gets back what it hadn't
saved, up to its limit, and that the user can leave one hung task, on the conditions in promise 8
below.

It's only tested that what's typed ahead goes to the same task however slow the tasks are, that a
task is marked as hung at the right time, and that the boost gets a slow task's text through. The
trace and the simulation are only tested too.

The rest of this section gives the details, and NOTES.md lists the rules.

### What is proved
Here a task is *live* if it hasn't ended, and *responsive* if it isn't hung either. An unread event
is *waiting* if it isn't held. `patience` is the setting for the 5 seconds that a task has.

1. **Nothing is lost, doubled, changed or reordered.**
   - Each accepted event is still in the pool, or has come out once, by `read`, `salvage` or
     `clear_held`. Replays don't count. So accepted = delivered + salvaged + waiting + held.
   - Unless it's cleared, it comes out as it went in, at the task that it was routed to, after that
     task's earlier events.
   - A live task is only told that it has no input when nothing that was routed to it is left.
2. **What's cleared is handed to the host once, and never reaches a task,** even as a replay.
   - `clear_held` succeeds just if the task is hung and its answer isn't awaited. A refused one
     changes nothing.
   - Of the task's unread input, it hands over each press whose release is there too, and that
     release, in order, and counts them as salvaged. The rest stays, in order.
   - It touches no other task's input, and no copies or replays. It gives the task no more time, and
     never moves the focus.
3. **A restarted task gets back what it read and hadn't saved, up to its `copy_limit`.**
   - `restart` makes the newest of those events due, as many as the limit allows. `read` then gives
     each once, in order and marked as a replay, before anything new. No other call makes a replay
     due, and a replay never asks for an answer or moves the focus.
   - `save` is refused only if the task has ended. It drops just that task's copies through its
     number, even those that are due. It leaves unread input alone, and gives the task no more time.
   - Each of a task's copies is an event that was delivered to that task. `each_copy` shows them
     all. For a live task, `has_gap` is true just if something unsaved is missing from them.
   - Ending a task keeps its copies, and leaves none due. `salvage` takes just those that the host
     keeps, in order and marked as replays, and takes them all if it succeeds.
4. **A release goes to the task that got its press,** even if that task has ended. No task reads a
   release unless it has read that press, and a clear takes both or neither. A release is refused
   only if its key isn't down, however full the pool is.
5. **A task can tell a shortcut's press from typing.** An event has `is_shortcut` just if it's the
   press of a shortcut, wherever it's read, replayed, shown or handed over.
6. **A background task can't take the focus while input is pending.**
   - Input is pending while an event is waiting, a key is down, an answer is due, input is held for
     the focused task, or a replay is due for that task or a responsive one.
   - `request_focus` never moves the focus then, or within the quiet time after any event. With
     nothing pending, it's granted to any live task once the quiet time is over.
   - `answer` is accepted only from the focused task, once it has read the event that input is
     waiting on, and only with that event's number. A refused one changes nothing.
   - Otherwise the focus only goes to the first task that's added, and to where a shortcut says, at
     its place in the input. A press goes to the task that has the focus at its place.
7. **Input waits for an answer, and for nothing else.** While a task owes one, nothing is routed
   until it answers, is restarted or ends, or the user presses a shortcut to another task.
8. **The user can leave one hung task,** unless `reserve_percent` is 0. A shortcut from it to
   another live task is accepted, and moves the focus at once, if no other task has input waiting or
   held. Keys may stay down, with two exceptions: the key that was pressed last is still down in
   another task, or so many are down that their releases and the shortcut alone would reach into the
   reserve.
9. **A press is accepted if it leaves the pool's reserve free,** unless its key is already down,
   there's no task yet, or it's a shortcut to a task that has ended.
10. **A task can't stall a shortcut away from it** by polling, replaying or being restarted. Once
    the user has tried one while input waits for that task's answer, only reading new input gives
    the task more time or ends its hang, until that wait is over. Unless `reserve_percent` is 0,
    that goes for a shortcut that's refused for lack of room too, if the task that it leads to had
    room for it.
11. **If the task that the user is waiting for makes no progress, it has the boost in turns.**
    - That's a live task with the focus, which has something to read or an answer to give, and which
      the user hasn't tried to leave.
    - The first `tick` that's due takes its boost away or gives it back, and the next change is due
      `patience` later. `tick` never returns a time past that, and typing doesn't put it off.
    - What `read`, `answer` and `restart` do to the turns is only tested. A task that's restarted
      again and again can keep the boost for good.
    - `boosted` never names a task that's in the background or has ended.
12. **No call of the dispatcher panics or loops for ever, and none allocates after `new`.**

### Where the proofs stop
- The counts of events are checked at run time, and would panic after 2^56 of them. So are the
  limits on `Settings` and on a key's code, where you make those values. `new` can run out of
  memory.
- `salvage`, `clear_held`, `each_held` and `each_copy` take a closure. What they pass to it, and
  that they end and don't allocate, is proved with the sample closures in proved.stet. Your own may
  panic, loop or allocate.
- The simulation isn't proved. A `Machine` panics if it's given a task that it didn't start. `stet
  add` counts its guards and panics, and the counters above. It also lists five loops: the
  simulation's, and four that the claims prove to end.

### What is only tested
- **Typing ahead:** that it goes to the same task however slow the tasks are, and so that later
  input waits after each press that may move the focus.
- **Hanging:** when a task is marked as hung. That decides which input counts as held, when it can
  be cleared, and when a waiting shortcut gets past a frozen task.
- **The boost:** that a task starts with it, what `priority` adds for it, and that a slow task's
  text then arrives.
- **Leaving when the pool is nearly full:** the size of the reserve, that a refused shortcut frees
  the releases behind a hung task, and that the user is then away in seconds from a task that keeps
  crashing.
- **Adding and ending tasks:** that `add_task` and `end_task` do so when they should, which limits
  on copies fit, and when a limit is free again.
- **Recovery:** that salvage gives a task's copies before its unread input, an ended task's gap,
  which reason a refused clear gives, and that the chat above loses and doubles nothing, or
  warns if it's given too few copies.
- **The rest:** how long the quiet time lasts at most, the trace, and the simulation.

The tests check the rules from outside on generated calls, and compare the dispatcher with a plain
version, which is in tests/model.tests.

### Where to find the proofs
The claims about the whole dispatcher are below `Dispatcher` in typeahead.stet, under the numbers of
the promises above. Others are at the top of each method, and below `Pool` and `Copies`. The files
order_proofs.stet, release_proofs.stet and clearing_proofs.stet draw the promises on order, releases
and clearing from those claims.

To check everything, run `stet prove --thorough` and `stet test --thorough --scripts`. After
changing a claim, also run slow/importer.sh, which takes a few minutes. It proves the package as an
importer's `stet add` does.
