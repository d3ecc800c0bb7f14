# Reviews

## 2027-01-09, of 9d5a9f6
One bug was found, and it's older than clearing. I saw no input lost, doubled or reordered.

### Bug: a program that keeps crashing traps the user when the pool is nearly full
**Input.** The pool holds 40 events, as in the ticket's case 6, and the other settings are the
defaults. The editor has the focus and no copies, and the chat is a second task.
1. At 0 s, tap Enter, which may move the focus, and then 18 letters. All are accepted.
2. The editor crashes as it starts, so it never reads. The host restarts it at 2 s, 4 s and so on.
3. Each second, after any restart, tick and then press a shortcut to the chat.

**Right answer.** The user reaches the chat in a few seconds. With no restarts, the press at 5 s
gets there. Rule 6 says that the user can switch away, and README.md said that a task can't stall a
shortcut by being restarted. The ticket says that a shortcut that's refused for lack of room counts
as waiting, and a restart isn't progress while one is waiting. NOTES.md limits that to a task with
replays due, but no owner would want the user trapped by a program because it has no copies.

**What it did.** For a simulated hour, all 3,600 shortcuts were refused with `backlog_full`. The
editor kept the focus and the boost, and was never marked as hung, so it couldn't be cleared either.

The user is also trapped:
- by a frozen editor that the host restarts as soon as a tick marks it as hung. It was marked 720
  times in the hour, and every shortcut was refused.
- with pools of 8 and 79, though not 80, and with a `copy_limit` of 100 if the editor has nothing
  unsaved. If it has a copy, the user gets away within three tries.
- with the default pool, once another hung task holds 1,946 taps. Take a shortcut to the editor, and
  tap 101 letters. Here there are two tasks that aren't reading, and README.md gives a restart as a
  way out of that, but restarting the editor doesn't help.

### For the owner to decide
README.md, NOTES.md or the ticket allows each of these. I saw each happen, and each could hurt.
1. **A switch that acts when it's let go still acts after a clear.** Press it at a frozen editor,
   clear at 5 s and let go at 6 s: the editor reads the release, with no press. If the release may
   move the focus, a second clear is refused. And if the editor read the press before it froze, no
   clear takes the release. That departs from the ticket, and a pop-up is refused while it's held.
   These are the open questions in NOTES.md.
2. **A key that's already up can leave a lone release too.** Hold Backspace at a hung editor, press
   a shortcut to the chat, and let go of both. Clear the editor before the chat answers: it takes
   only the press, and the editor later reads the release.
3. **Going back to look at a frozen program stops me from clearing it.** The shortcut awaits its
   answer, so a clear is refused until I leave again. The same goes for one Enter among the
   Backspaces. A clear is also refused just after a restart, so a host that restarts hung programs
   by itself gives them every Backspace.
4. **A clear lets a pop-up in at once.** Tap Backspace at 0 s, and tick and clear at 20 s. A pop-up
   that asks at 20 s gets the focus, just as I'm about to type again.
5. **A full pool can shut me in or out.** With a pool of 40, leave a hung editor that holds 19 taps.
   A shortcut back is refused. If the chat is frozen too, so is a shortcut to a third task, which
   may be the one where I'd ask for a clear. A clear by the host frees both.
6. **A launcher that's restarted before it answers gets the text that I typed ahead,** and the
   replay of its Enter can't pass the focus on.
7. **One time far in the future turns clearing off,** as no task is marked as hung after it.
8. **An answer that names a task that has just ended is refused** with `no_such_task`, and the
   question stays open. A task that carries on, as it should after `not_asked`, has no input and is
   hung 5 s later. It has to answer again, which README.md doesn't say.

### What I tried
- 100,000 random runs of 400 calls, from a caller outside the package's tests, with pools of 4 to
  93, reserves of 1% to 49%, reused slots, and controls at the ends of their ranges. They made about
  313,000 clears. Each clear, replay and count matched an account kept from outside. In the end
  each event had come out once, and no key was stuck in any live task's latest run.
- At the end of each run, the focused task froze or kept crashing, and the user tried to leave. That
  failed 875 times, always with a crashing task that had no copies, as in the bug above.
- README.md's two examples in a project that adds the package, the demo, the benchmark (22 to 24 ns
  an event) and the three largest inputs in test/ (under 1 s each).

## 2027-01-09, second review, of b1bbfb9
One more bug was found, a smaller one. I saw no input lost, doubled or reordered. The code is as it
was at the review above, so that one's bug is still open.

### Bug: a key that stays down can trap the user in one hung task
**Input.** The pool holds 40 events, and the other settings are the defaults. The editor has the
focus and never reads. The chat reads all that it's given.
1. At 0 s, tap a letter (0, 1), and a shortcut to the chat (2, 3). The chat answers naming itself.
2. Press Shift (4) and leave it down, as a latched modifier or a stuck switch would be.
3. Tap Enter (5, 6), which may move the focus, and type 18 letters ahead. All are accepted.
4. The chat answers for 5, naming the editor, and reads 6.
5. Each second, tick and then press a shortcut to the chat.

**Right answer.** The user reaches the chat. Only one task is hung, and rule 6 says that it can't
trap the user. NOTES.md says that a typed-ahead press is refused if there would then be no room for
a shortcut, so the 18th letter should have been refused. README.md's proof leaves out a key that's
down, but rule 6 doesn't, and nor do the limits for a host.

**What it did.** For a simulated hour, all 3,600 shortcuts were refused with `pool_full`, while the
editor was hung with 38 events held. Once Shift was let go and the chat had read that, the next
shortcut worked. So it lasts as long as the key is down, and the refusal doesn't say that this is
the way out. It also happens with the default settings, if step 1 has 1,000 letters and step 3 has
1,047. With those counts and no Shift, the first shortcut works.

### For the owner to decide
README.md, NOTES.md or a ticket allows each of these, and none is in the list above. I saw each
happen, and each could hurt. A *busy* task here has a higher priority and never stops working.
1. **A shortcut to the program that's opening sends my text to the launcher.** Tap Enter at a
   launcher that needs 6 s, type "hi", and at 1.5 s take a shortcut to the editor that it's opening.
   The launcher gets "hi", and the editor doesn't. With no shortcut, the editor gets it. Rule 3 only
   makes an exception for leaving a task "while it's hung", and it wasn't hung when I pressed.
2. **README.md's chat can send a message without its start.** It saves only at Enter, and never
   looks at `has_gap`, though the notes below it say to do more. Type "Do not come to the lake at
   six today, we will meet you there.", restart it and tap Enter. It sends " to the lake at six
   today, we will meet you there." with no warning. Hosts are likely to copy the example.
3. **A shortcut's key looks like typing to the task that it leads to.** Go to README.md's chat by
   Alt+2 and type "hi": its draft is "2hi". The Alt went to the other task, and a delivery doesn't
   say that it's a shortcut. In a replay it doesn't even have `must_answer`.
4. **A program that wakes after a clear stays hung until it next reads.** With nothing to read, it
   isn't woken. An hour later it was still hung, so a host that ends hung programs would end it.
   Beside a busy task, my next letter took 5 s to reach it.
5. **A healthy program that I leave can starve, and its text can then be cleared.** Type "hello" at
   an editor that needs 1 s an event, beside a busy task, and take a shortcut away. An hour later it
   had read only "he" and was hung, and a clear took "llo".
6. **Restarting a frozen program doesn't always let me back in.** With a pool of 40, leave it with
   19 taps held, and restart it beside a busy task. It has no boost, so it never reads, and all
   3,600 shortcuts back in an hour were refused.
7. **A slow program can keep me for minutes.** Type 40 letters and Enter at an editor that needs 4 s
   an event. It isn't hung, and my shortcut away took about 280 s.
8. **Typing ahead can use all but two slots of the reserve,** even with a `reserve_percent` of 49. A
   hung editor came to hold 4,094 of 4,096 events. I could leave, but couldn't type a capital letter
   in the chat. The comment on `reserve_percent` says that presses for one task can't fill it.
9. **A new program can't take over from one that has ended while I keep typing.** At a letter every
   3 s, its 600 requests in 10 minutes were all refused, and all 200 letters went to salvage. With a
   `max_tasks` of 1, no task can ever be added after the first has ended.
10. **One task can wipe the trace.** A pop-up that asked for the focus every 1 ms for 20 s left
    nothing in it but its own refusals.

### What I tried
All of it was from callers that I didn't commit, and mostly on what README.md calls only tested.
- **The trace, ticks and the task table:** 50,000 random runs of 400 calls, with 1 to 6 slots and
  patience from 0.1 s to 5 s. The trace alone gave each event's place, the focus and each task's
  state after every call. An extra `tick` before the time that it had returned never found anything.
  Priorities, `each_held`, the quiet time, the limits on copies and about 354,000 salvages that
  failed partway matched an outside account. Rings of 1 to 9 records counted what they missed.
- **The simulation:** 10,000 stories run with instant tasks, and again with slow and freezing ones,
  gave each task the same events. After each of 10,000 more, with busy tasks, restarts, ends and
  clears, Alt+Tab got a sentence to a healthy task.
- **Leaving one frozen task by Alt+Tab:** 100,000 runs with pools of 4 to 63. About 3,600 took two
  or three tries. In 217 the user was trapped, always with another key down, and got away after
  letting it go. That's how I found the bug.
- The smallest pool, patience of 1 µs and of for ever, negative and huge times, saves at both ends
  of Int, the demo with `--trace`, and slow/importer.sh, which passes.
