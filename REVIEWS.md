# Reviews

## 2027-01-06, after undo was added

**No bug found.** I tried the package from a project of its own, added with `stet add`:

- The README's example and the simulated year print what the README says.
- 15 million random steps agreed with a new model that counts in 128 bits. They used every call, 1
  to 9 slots, a clock that jumps both ways, and times, periods and limits near 0, 2^62 and 2^63 - 1.
  There were 409,371 undos that succeeded, 190,284 misses, and each of an undo's three refusals.
- Tables of 40,001, 65,535 and 65,536 slots, with windows that all tie, are apart or are nested. I
  cancelled each alarm and brought it back. As many fired as were added, in the fewest wake-ups, and
  each run took about 30 ms or less.
- Chores of other types came back from an undo unchanged: optionals, a NaN, a variant, a tuple, an
  i128 and a 4 KB array.
- A negative time, period or lag, and a capacity of 0 or 65,537, panic in the caller. The compiler
  refused five more ways to copy a planner, and writes to `size` and `limits`.

### For the owner to decide

Each of these follows the rules as they're written, but could hurt a user.

1. **Alarms that each leave time to sleep can together keep the watch awake for good.** Set the lag
   to 10 and the shortest sleep to 1. Add six alarms with a period of 60, for 0 to 45, 10 to 55, and
   so on up to 50 to 95. Do as `next_action` says. In 86,400 ticks the watch never slept, though
   after any event it could have slept for over 30 ticks and missed nothing. With a lag of 9, it was
   awake for 7,200 ticks. `next_action`'s rule 4 waits for any window that opens within the lag,
   however far off its deadline is, and there's always another. The proofs limit each wait and the
   number of wake-ups, but not the time awake. Should a run of such waits have a limit?
2. **Firmware's own cancel loses the wearer's undo.** Cancel a reminder, then cancel a repeating
   chore, and undo. The chore comes back, and the reminder is gone for good. Firmware can't stop a
   chore without this, or ask what an undo would bring back before it offers one. The README warns
   of it. Should there be a cancel that isn't remembered?
3. **A window that has fired can come back by way of a move.** Add 100 to 110, with a period of 100.
   It fires at 105. Move it to 100 to 110, cancel it and undo, all at 105, and it fires again. It
   would without the cancel too, and NOTES.md calls a moved window a new one.
4. **An undo after `clear` is refused,** with "there is no cancel to undo". That's the open question
   in NOTES.md. It seems the safer answer to me.

These older gaps are still as the README warns. Another planner's handle cancels an unrelated alarm.
Staying awake a tick too long misses a one-tick window. A clock that's put ahead silences a
repeating alarm, and now does so through an undo too: one with a period of 100, brought back at a
mistaken 1,000,000, still waits for that time once the clock is corrected to 50.
