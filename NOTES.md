# Notes

## Open questions about the spec
None.

## Rules that must always hold
1. Nothing I type is lost or doubled. Every accepted event has been delivered or handed to the host
   once, is still waiting or is held for recovery.
2. Each task gets my input in the order that I typed it.
3. What I type ahead goes where it would have gone if the computer had kept up with me, unless a
   task ends or is restarted before it answers, I clear it, or I try to leave it and it's hung. That
   covers a shortcut that I press during the hang, and one that was already waiting when it hung.
4. A background task can't take the focus while my input is pending.
5. A key never sticks. Its release is always accepted, and goes to the task that got its press. No
   task reads a release unless it was given that key's press.
6. A hung task can't trap me. I can switch away, and what I typed is still there when it's back,
   unless I clear it. Restarting a program that doesn't read, however often, never traps me in it.
7. The dispatcher takes all of its memory at the start, and never allocates again.
8. The task that I'm typing to is never starved for good, and a frozen one never keeps its boost for
   good.
9. Only the answer to the event that my input is waiting on decides where that input goes.
10. After a restart, a task gets back all that it read and hadn't saved, up to its limit, once and
    in order, before anything new. Nothing that it saved comes back, and no other task ever gets its
    copies. A replay isn't a second delivery, so rules 1 and 2 leave replays out.
11. Each event that's cleared is handed to the host once, and never reaches any task, even after a
    restart. Clearing one task never touches another task's input.
12. A task can always tell a shortcut's press from typing.

## Other rules
These are the ones that neither SPEC.md nor README.md gives. The times and sizes are the defaults.

### Keys and the focus
- Key codes are below 1,024, and switches below 256.
- A release waits its turn like any other event, so a task has to answer for a press without seeing
  its release. A release that's marked `may_move_focus` is an ordinary one if its task has lost the
  focus.
- A shortcut's press is marked even if its task already had the focus. A modifier that was pressed
  for it isn't.
- A request for the focus that's refused isn't remembered.
- A time that's earlier than one already seen is kept on its event, but doesn't turn the clock back.

### Hanging and the boost
- Reading an event or a replay, answering, being restarted or gaining the focus gives a task its
  full 5 s again, and ends a hang. README.md has the exception for a task that the user is leaving.
- A hung or ended task keeps the focus, and collects what's typed, until the user leaves it or
  another task's request is granted.
- If a task hangs before it answers, its answer still decides where the input behind it goes. If the
  user leaves by a shortcut first, or the task ends, that input stays with that task.
- A task isn't boosted while it works on the last event that it read, unless it owes an answer.
- The `tick` that marks the focused task as hung begins a turn without the boost. The task is hung
  through all of its turns, and they end with the hang.

### Leaving a task, and room for a shortcut
- A shortcut to the task that owes an answer isn't a way of leaving it, so it waits for the answer
  even if that task is hung.
- A press is refused if it would leave no room for a shortcut away from one hung task. That's so if
  its task's unread input would reach into the reserve, even for a shortcut back to that task. It's
  also so if the press has to wait for an answer, and there would be no room should all that's typed
  ahead go to one task and the keys that are down stay down.
- Rule 6 has three limits. A `reserve_percent` of 0 gives it up, and any other needs a pool of four
  slots. A key that's down may have to be let go first. And two tasks that aren't reading can fill
  the pool. A restart alone doesn't free it: the task then has to read.
- If the pool has under four slots to spare, a shortcut away counts even if it's refused. A hung
  task loses its say in where the waiting input goes, at once. Any other task that owes an answer
  gets no more time from a restart or a replay, until that wait is over. A shortcut that's refused
  with more to spare, only because the task that it leads to has a full backlog, doesn't count.

### Restarts and copies
- A restarted program is the same task, so it may read the release of a key whose press its old run
  read. A restart in the middle of a replay begins it again from the oldest copy.
- Each event that's delivered leaves a copy, which stays through any replays until it's saved or
  pushed out. Past the task's limit its oldest copy is pushed out, or with a limit of 0, the new
  one. That's a gap until a save reaches its number, or the task's slot is reused after it ends.
- A save accepts any number, and has no effect on later copies.
- Replays that are due count like unread input for waking, the boost and hanging. The counts, the
  backlog and held input leave copies out, so copies never cause a press to be refused.
- A task whose limit doesn't fit in what's left of `max_copies` is refused, but too many tasks is
  reported first. A limit is free again once its task has ended and has no copies.
- An ended task counts toward `max_tasks` until it has lost the focus, its keys are up, no shortcut
  to it is waiting and its copies and input are salvaged.

### Clearing
- Clearing leaves a press whose key is down or whose release waits for another task's answer, and a
  later clear can take the pair. It also leaves the release of a press that the task has read, even
  if it has saved that press or been restarted since.
- A clear that finds nothing to take still succeeds. One is refused while the task's answer is
  awaited, even for an event that it hasn't read, and with `no_such_task` if the task has ended.

### The trace
- A full trace overwrites its oldest records, and says how many, up to about 2^56. It never records
  which key it was. It has each replay, save and salvaged copy, and shows a clear as salvage.
