# Notes

## Open questions
- **What if the watch oversleeps?** SPEC.md says that an alarm fires inside its window, which can't
  be done once the window has closed. We report the alarm once as *missed*, and never as fired, and
  the firmware decides whether the chore is still worth doing.

## Rules that must always hold
1. An alarm never fires outside its window.
2. If I wake when I'm told to, every alarm fires exactly once, unless I cancelled it. If I
   oversleep, I'm told of each one that I missed.
3. For alarms known in advance, no other plan wakes the watch fewer times.
4. A full table refuses a new alarm and loses none of the old ones. One with room never says that
   it's full.
5. The handle of an alarm that's gone can never cancel or move another alarm.
6. Nothing is allocated after setup.

## Other rules
- In a wake-up, alarms that are at or past their deadlines come before those that could wait. No
  other order is promised.
- An alarm that's added or moved in the middle of a wake-up, to a window that's open, fires in that
  same wake-up.
- Moving a repeating alarm replaces its next window, and the later ones follow from the new one.
- If several refusals apply, the first of these is given: a stale handle, a backward window, a
  window that has closed, windows that overlap, a full table.
- The planner doesn't remember the time. If the caller's clock goes back, alarms wait for their
  windows, and those that have fired don't fire again.
