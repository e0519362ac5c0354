# Reviews

## 2027-01-06, after undo was added

**No bug found.** I tried the package from a project of its own, added with `stet add`:

- The README's example and the simulated year print what the README says.
- 15 million random steps agreed with a new model that counts in 128 bits. They used every call, 1
  to 9 slots, a clock that jumps both ways, and times, periods and limits near 0, 2^62 and 2^63 - 1.
  There were 409,371 undos that succeeded, 190,284 misses, and each of an undo's three refusals.
- Tables of 40,001, 65,535 and 65,536 slots, with windows that all tie, are apart or are nested. I
  cancelled each alarm and brought it back. As many fired as were added, in the fewest wake-ups, and
  each run took about 30 ms or less.
- Chores of other types came back from an undo unchanged: optionals, a NaN, a variant, a tuple, an
  i128 and a 4 KB array.
- A negative time, period or lag, and a capacity of 0 or 65,537, panic in the caller. The compiler
  refused five more ways to copy a planner, and writes to `size` and `limits`.

### For the owner to decide

Each of these follows the rules as they're written, but could hurt a user.

1. **Alarms that each leave time to sleep can together keep the watch awake for good.** Set the lag
   to 10 and the shortest sleep to 1. Add six alarms with a period of 60, for 0 to 45, 10 to 55, and
   so on up to 50 to 95. Do as `next_action` says. In 86,400 ticks the watch never slept, though
   after any event it could have slept for over 30 ticks and missed nothing. With a lag of 9, it was
   awake for 7,200 ticks. `next_action`'s rule 4 waits for any window that opens within the lag,
   however far off its deadline is, and there's always another. The proofs limit each wait and the
   number of wake-ups, but not the time awake. Should a run of such waits have a limit?
2. **Firmware's own cancel loses the wearer's undo.** Cancel a reminder, then cancel a repeating
   chore, and undo. The chore comes back, and the reminder is gone for good. Firmware can't stop a
   chore without this, or ask what an undo would bring back before it offers one. The README warns
   of it. Should there be a cancel that isn't remembered?
3. **A window that has fired can come back by way of a move.** Add 100 to 110, with a period of 100.
   It fires at 105. Move it to 100 to 110, cancel it and undo, all at 105, and it fires again. It
   would without the cancel too, and NOTES.md calls a moved window a new one.
4. **An undo after `clear` is refused,** with "there is no cancel to undo". That's the open question
   in NOTES.md. It seems the safer answer to me.

These older gaps are still as the README warns. Another planner's handle cancels an unrelated alarm.
Staying awake a tick too long misses a one-tick window. A clock that's put ahead silences a
repeating alarm, and now does so through an undo too: one with a period of 100, brought back at a
mistaken 1,000,000, still waits for that time once the clock is corrected to 50.

## 2027-01-06, a second look: shipping it, and following the README's advice

### Bug: firmware that takes an event can't be released

**Input.** In a new project, run `stet add PATH/TO/THIS/FOLDER watch/wakeup`, as the README says.
Put the README's example in src/main.stet, unchanged, and run `stet release`. This is enough too:

```stet
import watch/wakeup { Planner }

fn main() {
  var planner = Planner<Int>.new(4)
  _ = planner.next_event(20)
}
```

**The right answer** is a release. SPEC.md asks for "a package that other programs import", and
`stet release` is how those programs ship.

**What it did.** The release fails, with 19 errors for the README's example and 12 for the program
above. All are inside the package, and the first for the README's example is:

```text
deps/watch.wakeup/wakeup.stet:191:11: error: unproved: This index may be out of range, and `must only
panic explicitly` covers it. This is in package `watch/wakeup`. Its author needs to fix it.
```

- It fails with a call of `next_event` (for chores of `Int`, `u8` or a variant), `cancel` or `clear`.
  A program with just `new`, `add` and one of `next_action`, `next_wake` or `undo_cancel` is released.
- `stet release --thorough` fails too, and so does `stet release --lib c` of a wrapper for C.
- Inside this project, `stet release demo/main.stet` fails with one such error, at wakeup.stet:275.
- Nothing warns of it earlier. In the firmware's project, `stet build`, `stet prove --thorough` and
  `stet prove deps` pass, and the example prints the right answer. This package's own `stet release`
  passes too.

### For the owner to decide

1. **The README's advice on slack doesn't prevent a miss, and can cause one.** It says to "end each
   window early enough for the chores that may run ahead of it". With a new planner's limits, add A
   for 100 to 1,000 and B for 100 to 1,007, and let A's chore take 5 ticks. Both fire. End B 5 ticks
   early, at 1,002, and it's reported `:missed` at 1,005. Of two one-tick chores with the same window,
   the second is missed whether both end at 1,000 or at 500. Adding the chores' time to the lag cured
   both cases. The README does say that chores are taken to be instant, but warns only of "a long
   one". When each chore takes 1 ms, the demo's slow watch misses 2 of its 2,585 reminders, and at
   300 ms it misses 534. Should the advice change, or the planner allow for a chore's length?
2. **Two chores that retry as the README says can keep the watch awake for good.** With a lag of 10
   and a shortest sleep of 1, add 0 to 1,000 and 5 to 1,005. Whenever one fires, add it again for
   `now + 11` to `now + 1011`. In 86,400 ticks the watch never slept, though with one such chore it
   slept 87 times. This is the last review's first question, but takes only two alarms.
3. **Moving an overdue alarm drops its misses.** Add 100 to 110, with a period of 100. At 550, before
   taking any event, move it to 600 to 610. Its five closed windows are never reported. NOTES.md says
   so of a cancel, but not of a move. Is that wanted?

### What held up

- In 15,000 runs of up to 400 shuffled windows, built around a known fewest number of wake-ups, as
  many fired as were added. Instant hardware took exactly that number, even at the clock's end, and
  slow hardware took no more.
- For an alarm on its own, the README's advice on periods and retries left time to sleep in all 8,064
  combinations of limits, widths and lateness.
- Ties, order, a distant `now` and an old cancel made no call much slower. With 65,536 slots, an event
  took at most 300 ns, a cancel and its undo about 500 ns, and `clear` about 6 ms.
- A wrapper that was made by `stet build --lib` gave the right answers in C and in JavaScript. In C,
  a million rounds of adding, cancelling, undoing, firing and clearing allocated nothing.
- The compiler refuses to forge or alter a handle, and refuses chores of `Text` or `Str`. An empty
  chore works, as does one that holds a handle.
