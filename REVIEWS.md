# Reviews

## 2027-01-09, of 9d5a9f6
One bug was found, and it's older than clearing. I saw no input lost, doubled or reordered.

### Bug: a program that keeps crashing traps the user when the pool is nearly full
**Input.** The pool holds 40 events, as in the ticket's case 6, and the other settings are the
defaults. The editor has the focus and no copies, and the chat is a second task.
1. At 0 s, tap Enter, which may move the focus, and then 18 letters. All are accepted.
2. The editor crashes as it starts, so it never reads. The host restarts it at 2 s, 4 s and so on.
3. Each second, after any restart, tick and then press a shortcut to the chat.

**Right answer.** The user reaches the chat in a few seconds. With no restarts, the press at 5 s
gets there. Rule 6 says that the user can switch away, and README.md said that a task can't stall a
shortcut by being restarted. The ticket says that a shortcut that's refused for lack of room counts
as waiting, and a restart isn't progress while one is waiting. NOTES.md limits that to a task with
replays due, but no owner would want the user trapped by a program because it has no copies.

**What it did.** For a simulated hour, all 3,600 shortcuts were refused with `backlog_full`. The
editor kept the focus and the boost, and was never marked as hung, so it couldn't be cleared either.

The user is also trapped:
- by a frozen editor that the host restarts as soon as a tick marks it as hung. It was marked 720
  times in the hour, and every shortcut was refused.
- with pools of 8 and 79, though not 80, and with a `copy_limit` of 100 if the editor has nothing
  unsaved. If it has a copy, the user gets away within three tries.
- with the default pool, once another hung task holds 1,946 taps. Take a shortcut to the editor, and
  tap 101 letters. Here there are two tasks that aren't reading, and README.md gives a restart as a
  way out of that, but restarting the editor doesn't help.

### For the owner to decide
README.md, NOTES.md or the ticket allows each of these. I saw each happen, and each could hurt.
1. **A switch that acts when it's let go still acts after a clear.** Press it at a frozen editor,
   clear at 5 s and let go at 6 s: the editor reads the release, with no press. If the release may
   move the focus, a second clear is refused. And if the editor read the press before it froze, no
   clear takes the release. That departs from the ticket, and a pop-up is refused while it's held.
   These are the open questions in NOTES.md.
2. **A key that's already up can leave a lone release too.** Hold Backspace at a hung editor, press
   a shortcut to the chat, and let go of both. Clear the editor before the chat answers: it takes
   only the press, and the editor later reads the release.
3. **Going back to look at a frozen program stops me from clearing it.** The shortcut awaits its
   answer, so a clear is refused until I leave again. The same goes for one Enter among the
   Backspaces. A clear is also refused just after a restart, so a host that restarts hung programs
   by itself gives them every Backspace.
4. **A clear lets a pop-up in at once.** Tap Backspace at 0 s, and tick and clear at 20 s. A pop-up
   that asks at 20 s gets the focus, just as I'm about to type again.
5. **A full pool can shut me in or out.** With a pool of 40, leave a hung editor that holds 19 taps.
   A shortcut back is refused. If the chat is frozen too, so is a shortcut to a third task, which
   may be the one where I'd ask for a clear. A clear by the host frees both.
6. **A launcher that's restarted before it answers gets the text that I typed ahead,** and the
   replay of its Enter can't pass the focus on.
7. **One time far in the future turns clearing off,** as no task is marked as hung after it.
8. **An answer that names a task that has just ended is refused** with `no_such_task`, and the
   question stays open. A task that carries on, as it should after `not_asked`, has no input and is
   hung 5 s later. It has to answer again, which README.md doesn't say.

### What I tried
- 100,000 random runs of 400 calls, from a caller outside the package's tests, with pools of 4 to
  93, reserves of 1% to 49%, reused slots, and controls at the ends of their ranges. They made about
  313,000 clears. Each clear, replay and count matched an account kept from outside. In the end
  each event had come out once, and no key was stuck in any live task's latest run.
- At the end of each run, the focused task froze or kept crashing, and the user tried to leave. That
  failed 875 times, always with a crashing task that had no copies, as in the bug above.
- README.md's two examples in a project that adds the package, the demo, the benchmark (22 to 24 ns
  an event) and the three largest inputs in test/ (under 1 s each).
