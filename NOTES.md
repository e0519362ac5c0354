# Notes

## Open questions
None.

## Rules that must always hold
1. An alarm never fires outside its window.
2. If I wake when I'm told to, every alarm fires exactly once, unless I cancelled it or cleared the
   table. If I sleep through a window, it's reported once, as missed, with a count, and never as
   fired.
3. For alarms known in advance, no other plan wakes the watch fewer times.
4. A full table refuses a new alarm and loses none of the old ones. One with room never says that
   it's full.
5. The handle of an alarm that's gone can never cancel or move another alarm in its planner, even
   after I start over by clearing the table.
6. Nothing is allocated after setup, even when I start over.
7. After I clear the table, no earlier alarm fires, is reported missed or wakes the watch, and every
   slot can be used again.
8. A window may be as wide and as far ahead, and a period as long, as the clock allows.
9. A refusal's text gives its real reason.

## Other rules
- In a wake-up, alarms that are at or past their deadlines come before those that could wait. No
  other order is promised.
- An alarm that's added or moved in the middle of a wake-up, to a window that's open, fires in that
  same wake-up, even if it's a retry.
- Moving a repeating alarm replaces its next window, and the later ones follow from the new one.
- If several refusals apply, the first of these is given: a stale handle, a backward window, a
  window that has closed, windows that overlap, a full table.
- The planner doesn't remember the time. If the caller's clock goes back, alarms wait for their
  windows, and those that have fired don't fire again.
