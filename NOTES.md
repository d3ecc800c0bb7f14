# Notes

## Open questions about the spec
None.

## Rules that must always hold
1. Nothing I type is lost or doubled. Every accepted event has been delivered or handed to the host
   once, is still waiting or is held for recovery.
2. Each task gets my input in the order that I typed it.
3. What I type ahead goes where it would have gone if the computer had kept up with me, unless a
   task ends or is restarted before it answers, I try to leave it while it's hung, or I clear it.
4. A background task can't take the focus while my input is pending.
5. A key never sticks. Its release is always accepted, and goes to the task that got its press. No
   task reads a release unless it was given that key's press.
6. A hung task can't trap me. I can switch away, and what I typed is still there when it's back,
   unless I clear it. Restarting a program that doesn't read, however often, never traps me in it.
7. The dispatcher takes all of its memory at the start, and never allocates again.
8. The task that I'm typing to is never starved for good, and a frozen one never keeps its boost for
   good.
9. Only the answer to the event that my input is waiting on decides where that input goes.
10. After a restart, a task gets back all that it read and hadn't saved, up to its limit, once and
    in order, before anything new. Nothing that it saved comes back, and no other task ever gets its
    copies. A replay isn't a second delivery, so rules 1 and 2 leave replays out.
11. Each event that's cleared is handed to the host once, and never reaches any task, even after a
    restart.
12. Clearing one task never touches another task's input.
13. A task can always tell a shortcut's press from typing.

## Other rules
- The host says which events may move the focus. A shortcut is the user's own move, so it changes
  the focus even with input pending, at its place in the input.
- A shortcut's press is marked `is_shortcut`, even if its task already had the focus. Its release
  isn't, and nor is a modifier that was pressed for it. It's delivered, answered and copied like any
  other focus event.
- A release waits its turn like any other event. So a task has to answer for a press without seeing
  its release, and a control that acts when it's let go should mark the release instead.
- A release can wait without limit behind another task's hang, until that task answers or the user
  leaves it.
- The release of a key whose task has ended is held for that task, and the host salvages it.
- A release that's marked `may_move_focus` is an ordinary one if its task has lost the focus.
- A second press of a key that's down is refused. Auto-repeat is up to the task that reads it.
- Key codes are below 1,024, and switches below 256.
- A task is hung after 5 s with input to read or an answer to give, and no progress. Reading an
  event, answering, being restarted or gaining the focus gives it the full time again. A restart or
  a replay doesn't while a shortcut away from it is waiting, and a save never does.
- A restarted program is the same task. It may read the release of a key whose press its old run
  read. Of the events that the old run read, only its copies are repeated.
- A shortcut waits behind a task that owes an answer until that task answers or is hung, however
  slow it is. A shortcut to that same task isn't a way of leaving it, so it waits for the answer
  even then.
- If a task hangs before it answers, its answer still decides where the input behind it goes. If the
  user leaves by a shortcut first, or the task ends, that input stays with that task.
- If the pool has under four slots to spare, a shortcut away from a hung task ends the wait for its
  answer even if the shortcut is refused, and even if that frees no release for another task.
- A shortcut away that's refused with so little room, while input waits for an answer, counts as
  waiting until that wait is over, whether or not the task has copies or replays due. That's only
  for whether a replay or a restart is progress.
- A hung or ended task keeps the focus, and collects what's typed, until the user leaves it or
  another task's request is granted.
- Only the focused task is boosted, while it has input to read or an answer to give and hasn't
  ended. So it isn't boosted while it works on the last event that it read, unless it owes an
  answer.
- A hung task with the focus gets the boost in turns. The `tick` that marks it as hung begins a turn
  without it, and the first `tick` at least `patience` into a turn begins the opposite kind. `tick`
  never returns a time later than that. The task is hung throughout, and the turns end with the
  hang.
- Held input counts as pending only while its task has the focus.
- A request for the focus is also refused for 10 s after any event. It isn't remembered.
- A press is refused if its task's unread input would reach into the reserve, which is 5% of the
  pool and at least two slots. That goes for a shortcut back to it too. It leaves room to get away
  from one hung task. If two that aren't reading fill the pool, the user can't leave until the host
  restarts or ends one.
- A press that has to wait for an answer is refused if, should all that's typed ahead go to one
  task and the keys that are down stay down, there would be no room left for a shortcut.
- Where a key that's down still leaves no room for a shortcut, as the very key that moved the focus
  may, rule 6 holds once it's let go.
- A pool with a reserve needs at least four slots. A `reserve_percent` of 0 gives up rule 6.
- An ended task counts toward `max_tasks` until it has lost the focus, its keys are up, no shortcut
  to it is waiting and its copies and input are salvaged.
- The host's time is trusted. After one time far in the future, no task is marked as hung and no
  turn ends until the real time catches up.
- A time that's earlier than one already seen is kept on its event, but doesn't turn the clock back.
- A full trace overwrites its oldest records, and says how many, up to about 2^56. It never records
  which key it was. It has each replay, save and salvaged copy.
- Each event that's delivered to a task leaves a copy. Past the task's limit its oldest copy is
  pushed out, or with the default limit of 0, the new one. Copies never cause a press to be refused.
- The limits share `max_copies`. A task whose limit doesn't fit in what's left is refused, but too
  many tasks is reported first. A limit is free again once its task has ended and has no copies.
- A task's copies have a gap if one was pushed out and no save since has reached its number. That
  goes for a limit of 0 too. An ended task's gap outlasts its salvage, until its slot is reused.
- A save drops the task's copies through its number, even those due for replay. Any number is
  accepted, and it never affects unread input or later copies. Only an ended task's is refused.
- A restart makes all of a task's copies due, from the oldest, even in the middle of a replay. A
  task that wakes by itself gets no new replay, and one that has ended has none due.
- A replay stays a copy until it's saved or pushed out. It never asks for an answer or moves the
  focus.
- Replays that are due count like unread input for waking, the boost, hanging, turns and requests
  for the focus. The counts, the backlog and held input leave copies out.
- Salvage hands over a task's copies, marked as replays, and then its unread input.
- Clearing hands the host a hung task's held keystrokes, from keys and switches, oldest event first.
  They're counted and traced as salvaged, free their room and leave no copies. With none, it still
  succeeds.
- Clearing takes a press only together with its release, when both are held for that task. A press
  whose key is down, or whose release waits for another task's answer, stays held in its place, and
  a later clear can take the pair.
- Clearing leaves the release of a press that the task has read, even if it has saved that press or
  been restarted since.
- Clearing isn't progress, and leaves the focus, the task's copies and its due replays as they are.
- Clearing is refused with `cannot_clear` if the task is responsive or its answer is awaited, even
  for an event that it hasn't read, and with `no_such_task` if it has ended. That changes nothing.
