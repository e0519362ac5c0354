# Notes

## Open questions
- **What if the watch oversleeps?** SPEC.md says that an alarm fires inside its window, which can't
  be done once the window has closed. We report the alarm once as *missed*, and never as fired, and
  the firmware decides whether the chore is still worth doing.
- **Should the planner allow for slow waking and slow chores?** It wakes at the deadline itself, as
  SPEC.md says, and takes chores to be instant. So one tick of delay misses an alarm, and a chore
  that's queued behind a slow one is reported as fired though it starts after its window. Firmware
  has to leave its own slack. A margin given to `new` would do that for it, but could cost wake-ups.
- **Can the clock be set?** We assume that it's a count since boot. If it jumps a year ahead and is
  corrected, one-off alarms are reported missed, and repeating ones are silent for that year. The
  alternative is a call that shifts every alarm when the clock is set.
- **Should a retry wait for the next wake-up?** An alarm that's added with an open window fires in
  the current one, which saves a wake-up. But a chore that always adds itself again that way never
  lets the watch sleep. Making it wait would end that, and cost some wake-ups.

## Rules that must always hold
1. An alarm never fires outside its window.
2. If I wake when I'm told to, every alarm fires exactly once, unless I cancelled it or cleared the
   table. If I oversleep, I'm told of each one that I missed.
3. For alarms known in advance, no other plan wakes the watch fewer times.
4. A full table refuses a new alarm and loses none of the old ones. One with room never says that
   it's full.
5. The handle of an alarm that's gone can never cancel or move another alarm in its planner, even
   after I start over by clearing the table.
6. Nothing is allocated after setup, even when I start over.
7. After I clear the table, no earlier alarm fires, is reported missed or wakes the watch, and every
   slot can be used again.
8. A window may be as wide and as far ahead, and a period as long, as the clock allows.
9. A refusal's text gives its real reason.

## Other rules
- In a wake-up, alarms that are at or past their deadlines come before those that could wait. No
  other order is promised.
- An alarm that's added or moved in the middle of a wake-up, to a window that's open, fires in that
  same wake-up.
- Moving a repeating alarm replaces its next window, and the later ones follow from the new one.
- If several refusals apply, the first of these is given: a stale handle, a backward window, a
  window that has closed, windows that overlap, a full table.
- The planner doesn't remember the time. If the caller's clock goes back, alarms wait for their
  windows, and those that have fired don't fire again.
