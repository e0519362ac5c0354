# Notes

## Open questions
- **Is it right that the advice on slack asks more of a window that's already open?** The ticket
  asks only that each window close at least the chores' time after it opens. But add 100 to 1,000
  and 101 to 1,000 at 1,000, and the second is missed if the first takes a tick. So the README also
  has such a window close at least that long after now. An undo can bring back one that doesn't.
- **Is rule 18 meant for instant chores?** We take it so, since the planner does. A slow chore can
  delay the next alarm until its deadline is kept, and the watch then waits again. The rule holds if
  each window is wider again by the chores' total, so the README advises that.

## Rules that must always hold
1. An alarm never fires outside its window.
2. If I do as I'm told, and never wake more than the lag after my timer, every alarm fires exactly
   once, unless I cancelled it or cleared the table. That includes windows narrower than the lag,
   and waking early. If I sleep through a window, it's reported once, as missed, with a count, and
   never as fired.
3. For alarms known in advance, no other plan wakes instant hardware fewer times. Slow hardware
   wakes no more often than that, apart from sleeps that the longest sleep cuts short.
4. A full table refuses a new alarm and loses none of the old ones. One with room never says that
   it's full.
5. The handle of an alarm that's gone can never cancel or move another alarm in its planner, even
   after I start over by clearing the table. It stays stale if an undo brings its alarm back.
6. Nothing is allocated after setup, even when I start over or undo a cancel.
7. After I clear the table, no earlier alarm fires, is reported missed or wakes the watch, and every
   slot can be used again. The last cancel is forgotten too.
8. A window may be as wide and as far ahead, a period as long, and each of the hardware's limits as
   large, as the clock allows. No alarm is refused because of those limits.
9. A refusal's text gives its real reason.
10. Every timer that I'm given is within my limits. A wait that I'm told to stay awake for ends
    after now, and is less than the lag plus the shortest sleep.
11. Whenever the most urgent alarm has opened, the next event is about it. That's the one with the
    soonest deadline, and of several, the one that opens first.
12. Asking what to do next changes nothing, never fails, and doesn't look through the whole table.
13. Changing the limits leaves every alarm and handle alone, and clearing the table keeps the
    limits.
14. One cancel brings back one alarm at most. No window that has fired, or been reported missed,
    comes back with it.
15. An undo leaves every other alarm as it was. A refused one changes nothing, so I can try again
    when there's room.
16. The alarm that's remembered for an undo takes no slot, and doesn't wake the watch. An undo takes
    no longer for a cancel that was long ago.
17. The package never stops my firmware from being released, whichever calls I make and whatever my
    chores are.
18. Suppose that every window closes at least the lag plus the shortest sleep after it opens. If I
    do as I'm told, keep my limits and give no alarm a window that's already open, my waits between
    one sleep and the next add up to the lag at most.
19. Firmware that follows the README's advice on slack misses nothing, though its chores take time.

## Other rules
- No order is promised between alarms with the same window, or among the open ones while the most
  urgent has yet to open.
- An alarm that's added, moved or brought back in the middle of a wake-up, to a window that's open,
  fires in that same wake-up, even if it's a retry.
- Moving a repeating alarm replaces its next window, and the later ones follow from the new one.
- If several refusals apply, the first of these is given: a stale handle, a backward window, a
  window that has closed, windows that overlap, a full table.
- The planner doesn't remember the time. If the caller's clock goes back, alarms wait for their
  windows, and those that have fired don't fire again.
- A window that I move an alarm to is a new one, even if the alarm has already fired at those times.
  So an undo brings it back like any other.
- The misses that a cancel drops aren't reported after an undo either.
