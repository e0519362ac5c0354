# Notes

## Rules that must always hold
1. **Firing.** An alarm never fires outside its window. If I do as I'm told, and never wake more
   than the lag after my timer, every alarm fires exactly once, unless I cancelled it or cleared the
   table. That includes windows narrower than the lag, and waking early. If I sleep through a
   window, it's reported once, as missed, with a count, and never as fired.
2. **Slack.** Firmware that follows the README's advice on slack misses nothing, though its chores
   take time. A window that's already open when it's given needs its slack counted from now.
3. **Wake-ups.** For alarms known in advance, no other plan wakes instant hardware fewer times. Slow
   hardware wakes no more often than that, apart from sleeps that the longest sleep cuts short.
4. **Staying awake.** Each wait that I'm told to stay awake for ends after now, and is less than the
   lag plus the shortest sleep. Suppose that every window closes at least that long after it opens,
   and is wider again by my chores' total if they take time. If I do as I'm told, keep my limits and
   give no alarm a window that's already open, my waits between one sleep and the next add up to the
   lag at most.
5. **Urgency.** Whenever the most urgent alarm has opened, the next event is about it. That's the
   one with the soonest deadline, and of several, the one that opens first.
6. **Room.** A full table refuses a new alarm and loses none of the old ones. One with room never
   says that it's full.
7. **Handles.** The handle of an alarm that's gone, however it went, is stale for good. It can never
   cancel or move an alarm in its planner, even its own once that's been brought back.
8. **Clearing.** After I clear the table, no earlier alarm fires, is reported missed or wakes the
   watch, and every slot can be used again. The last cancel is forgotten, and the limits are kept.
9. **Undo.** One cancel brings back one alarm at most, with no window that has fired or been
   reported missed. Until then, that alarm takes no slot and doesn't wake the watch. An undo leaves
   every other alarm as it was, and takes no longer for a cancel that was long ago. A refused one
   changes nothing, so I can try again when there's room.
10. **Limits.** Every timer that I'm given is within my limits. No alarm is refused because of them,
    and changing them leaves every alarm and handle alone.
11. **Range.** A window may be as wide and as far ahead, a period as long, and each of the
    hardware's limits as large, as the clock allows.
12. **Refusals.** A refusal's text gives its real reason.
13. **Asking.** Asking what to do next changes nothing, never fails, and doesn't look through the
    whole table.
14. **Memory.** Nothing is allocated after setup, whichever calls I make.
15. **Releasing.** The package never stops my firmware from being released, whichever calls I make
    and whatever my chores are.

## Other rules
- No order is promised between alarms with the same window, or among the open ones while the most
  urgent has yet to open.
- An alarm that's added, moved or brought back in the middle of a wake-up, to a window that's open,
  fires in that same wake-up, even if it's a retry.
- A window that I move an alarm to is a new one, even if the alarm has already fired at those times,
  so an undo brings it back like any other. If the alarm repeats, that replaces its next window, and
  the later ones follow from it.
- If several refusals apply to an add or a move, the first of these is given: a stale handle, a
  backward window, a window that has closed, windows that overlap, a full table.
- The planner doesn't remember the time. If the caller's clock goes back, alarms wait for their
  windows, and those that have fired don't fire again.
- The misses that a cancel drops aren't reported after an undo either.
