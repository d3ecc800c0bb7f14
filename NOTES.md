# Notes

## Open questions about the spec
- **Does input that's held for recovery count as "pending"?** It does while its task has the focus,
  since the user may be in the middle of a sentence. It doesn't once the user has switched away, or
  one dead task would block every request for good.
- **Who gets a release if the task that read the press has ended?** It's held for that task, and
  the host salvages it. No other task ever reads it.
- **Who gets what was typed after a focus event, if the task hangs before it answers?** If the task
  comes back, its answer still decides. If the user leaves by a shortcut first, or the task ends,
  that input stays with that task, since nobody knows where else it was meant to go.

## Rules that must always hold
1. Nothing I type is lost or doubled. Every accepted event has been delivered once, is still
   waiting or is held for recovery.
2. Each task gets my input in the order that I typed it.
3. What I type ahead goes where it would have gone if the computer had kept up with me.
4. A background task can't take the focus while my input is pending.
5. A key never sticks. Its release is always accepted, and goes to the task that got its press.
6. A hung task can't trap me. I can switch away, and what I typed is still there when it's back.
7. The dispatcher takes all of its memory at the start, and never allocates again.
