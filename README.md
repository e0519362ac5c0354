# wakeup

This package keeps the alarms of a watch that should sleep as much as it can. You give each alarm a
**window**, from the earliest time that would do to the latest, which is its **deadline**. The
planner has the watch sleep until the soonest deadline, and then fires every alarm whose window has
opened. That takes the fewest wake-ups possible. The alarms live in a fixed table, so nothing is
allocated after setup.

Real hardware can wake some time after its timer, and the most that it may be late is the **lag**.
The planner sets each timer that much earlier, and still takes no more wake-ups.

## Using it

Add the package to your project with `stet add PATH/TO/THIS/FOLDER watch/wakeup`. Your firmware then
adds its alarms, and does what `next_action` says, over and over. The planner never reads a clock or
sleeps itself. To try it, put this in src/main.stet and run `stet run src/main.stet`.

```stet
import watch/wakeup { Alarm, Limits, Planner, Window }

type Chore = refresh | count_steps | remind

fn main() {
  var planner = Planner<Chore>.new(256)  // This is the only call that allocates.
  planner.set_limits(Limits { lag: 4, shortest_sleep: 2, longest_sleep: 1000 })
  var now = 0

  minute = Window { earliest: 60, latest: 62 }
  refresh = planner.add(Alarm { chore: :refresh, window: minute, period: 60 }, now)
  _ = planner.add(Alarm { chore: :count_steps, window: Window { earliest: 30, latest: 90 } }, now)
  tea = planner.add(Alarm { chore: :remind, window: Window { earliest: 10, latest: 20 } }, now)
  planner.move(tea, Window { earliest: 100, latest: 130 }, now)

  // A real watch waits where this sets `now`, and reads its clock each time around.
  loop {
    match planner.next_action(now) {
      :sleep => break  // A real watch sleeps until a button is pressed.
      :sleep_with_timer(timer) => now = timer + 1  // This one wakes a tick late.
      :stay_awake_until(time) => now = time
      :take_event => match planner.next_event(now) else continue {
        :fired(_, alarm) => Console.print("{now}: {alarm.chore}")
        :missed(_, alarm, count) => Console.print("{now}: slept through {count} of {alarm.chore}")
      }
    }

    if planner.get(tea) is none { _ = planner.cancel(refresh) }
  }
}
```

That does four chores in two wake-ups. Each time, the watch wakes a tick before the refresh's window
opens, and stays awake for it:

```text
60: refresh
60: count_steps
120: refresh
120: remind
```

## The calls

| Call | What it does |
|-|-|
| `Planner<Chore>.new(capacity)` | Makes a table of 1 to 65,536 slots. A chore is any value that owns no memory. |
| `add(alarm, now)` | Returns the alarm's handle, or fails with a `Refusal` such as `:full`. |
| `move(handle, window, now)` | Gives an alarm a new window, or fails with a `Refusal` such as `:stale_handle`. |
| `cancel(handle)` | Removes an alarm. Returns false if it had already gone. |
| `undo_cancel(now)` | Brings back the last alarm that was cancelled, and returns its new handle, or fails with a `Refusal` such as `:nothing_to_undo`. |
| `clear()` | Removes every alarm, and forgets the last cancel, to start over. |
| `set_limits(limits)` | Says what the hardware can do, or fails with a `Refusal` such as `:zero_sleep`. |
| `next_action(now)` | Says what to do next, and changes nothing. Ask again after doing it, and after any change. |
| `next_wake()` | Returns the soonest deadline, whatever the limits are, or none if there are no alarms. |
| `next_event(now)` | Takes one alarm whose window has opened, or returns none. |
| `get(handle)`, `size`, `capacity()`, `limits` | Read the table and the limits. |

- **Time** is a count of ticks from 0 to 2^63 - 1, in whatever unit your clock has. Extend a 32-bit
  counter so that it doesn't wrap. A window includes both ends. One that's backward, or has already
  closed, is refused. A negative time or limit, or a capacity out of range, panics in the caller.
- **Use a clock that nobody sets,** such as the time since boot. If it's put a year ahead by mistake
  and then corrected, a repeating alarm stays silent for that year, unless you move it.
- **Waking later than the lag allows,** by even a tick, can make an alarm `:missed`.
- **The planner takes your chores, and your loop itself, to be instant,** so allow for their time as
  [Choosing the lag and the windows](#choosing-the-lag-and-the-windows) says.
- **Waking early,** as for a button, is fine. Ask `next_action` then too, since whatever is open can
  share that wake-up.
- **A repeating alarm** has a `period`, which has to be more than `latest - earliest`. It keeps one
  slot and one handle until you cancel it or clear the table, and doesn't drift. Windows that you
  slept through come as one `:missed`, with their count.
- **Moving or cancelling an overdue alarm** drops the misses that haven't been reported. Take its
  event first if you need them.
- **To start over,** as when the watch is unpaired or reset, call `clear` and keep the same planner.
  No waiting alarm is reported, the whole table is free, and every earlier handle is stale for good.
  You can call it at any time, even in the middle of a wake-up, and it can't be refused.
- **A planner** can be moved, or lent with `edit`. The compiler refuses to copy it.
- **A handle** belongs to the planner that gave it. Another planner can't tell it from its own, and
  may cancel or move an unrelated alarm. So don't start over with `Planner.new`, which also
  allocates.

`next_action` and `next_wake` take constant time. Adding, moving, cancelling, undoing and firing
each update two tournament trees, in time that's logarithmic in the capacity. `clear` looks at every
slot, and does the work of a `cancel` for each alarm.

## Undoing a cancel

The planner remembers the last alarm that was cancelled, however long ago, until it's brought back,
another is cancelled or you clear the table. It takes no slot, and doesn't wake the watch. A cancel
that returns false doesn't count, and nor does an alarm that ends by firing or being missed. **Every
other cancel counts,** so one that firmware makes for a chore of its own replaces the wearer's.

`undo_cancel(now)` brings the alarm back with its chore, its period and the window that it was
waiting for, which may already be open. Keep the handle that it returns, since the old one stays
stale. If that window has closed, a repeating alarm comes back at the first of its windows that
hasn't, on its old rhythm. Those that it skips are never reported, and skipping more takes no
longer.

An undo is refused for the first of these reasons that applies. That changes nothing, so you can try
again when there's room.

1. `:nothing_to_undo`, if no alarm is remembered.
2. `:window_passed`, if the alarm has no window left, because it doesn't repeat or the clock has no
   room for one.
3. `:full`, if the table is.

## Hardware that's slow to wake

| Limit | What it is, in ticks | At first |
|-|-|-|
| `lag` | The most that the watch may wake after its timer | 0 |
| `shortest_sleep` | How near the timer can be set | 1 |
| `longest_sleep` | How far ahead it can be set | 2^63 - 1 |

You can change them at any time, as in `planner.set_limits(Limits { ..planner.limits, lag: 50 })`
for a cold watch. That leaves the alarms alone, and `clear` keeps the limits. A shortest sleep of 0
is refused as `:zero_sleep`, and a longest that's less than the shortest as `:backward_sleeps`.

The **most urgent** alarm has the soonest deadline, and of several, opens first. Whenever it has
opened, the next event is about it.

When an alarm fires at most the lag before its deadline, or on it, that becomes the **kept
deadline**, in place of any other. It's the one that the watch may have woken for. A new planner has
none, `clear` forgets it, and nothing else changes it.

`next_action` gives the first of these that applies:

1. `:sleep`, with no timer, if the table is empty.
2. `:stay_awake_until` the most urgent alarm opens, if it hasn't yet, and its deadline is less than
   the lag plus the shortest sleep from now. Other open alarms wait.
3. `:take_event`, if any window has opened, even one that has since closed. Call `next_event` once,
   with the same `now`.
4. `:stay_awake_until` the next window opens, if that's no later than the kept deadline, and the
   kept deadline is at most the lag from now. With no kept deadline, this doesn't apply.
5. `:sleep_with_timer`, at the soonest deadline less the lag, or at now plus the longest sleep,
   whichever is sooner. The timer is a time on the clock, and not a length.

## Choosing the lag and the windows

First total the time of all the chores that can run in one wake-up, and of your loop itself. That
total is your **slack**, and it's 0 if they're instant. Count the time that it takes to set the
timer as part of the shortest sleep.

- **To miss nothing, add the slack to the lag,** and have each window close at least the slack after
  it opens. If a window is already open when you add, move or bring back its alarm, it has to close
  at least the slack after `now`. An undo can bring back one that doesn't.
- **To be sure of sleeping, make each window wider.** Have it close at least the lag, plus the
  shortest sleep, plus the slack again, after it opens. Your waits between one sleep and the next
  then add up to the lag at most, so long as you do as you're told, keep your limits and give no
  alarm a window that's already open.
- **To retry a chore,** give it a window that opens at least the lag plus the shortest sleep after
  `now`. A nearer one may fire in the same wake-up, so a chore that keeps failing would keep the
  watch awake.

For example, say that your hardware wakes up to 3 ticks late, its shortest sleep is 2, and you have
chores A and B that take 5 ticks and 1. The slack is 6, so set the lag to 3 + 6 = 9. A window has to
close 6 ticks after it opens to be safe from a miss, and 9 + 2 + 6 = 17 for the watch to be sure of
sleeping. A retry should open at least 9 + 2 = 11 ticks from now.

Now give A the window 100 to 120, and B 103 to 120. The timer is set for 111, and the watch wakes at
114 at the latest. A runs until 119, and B then fires in time. With the lag left at 3, the watch
could wake at 120, and would miss B while A ran.

**Narrower windows can keep the watch awake for good,** and so drain the battery, since no alarm is
refused because of the limits. With a lag of 10, one-tick windows that come every 10 ticks do that,
whether they belong to one alarm or to several. An alarm on its own leaves time to sleep if each
window opens at least the lag plus the shortest sleep after the last one closes.

## A simulated year

To see what the windows save, run this in the package's folder:

    stet build demo/main.stet -o tmp/demo && tmp/demo

The demo runs a year of chores in a table of 256 slots: with exact timers, with windows, and with
windows on slow hardware. The exact timers start at different times, and share a wake-up only when
they coincide. The slow watch wakes 0 to 3 ms late, and sleeps for 2 ms to 512 seconds. It has one
wake-up fewer because it does its first refresh at boot, before it sleeps. The three years together
take about 0.17 s on one x86-64 core, or 35 ns an alarm.

```text
In 365 days         exact timers  with windows  slow to wake
screen refreshes         525,600       525,600       525,600
step counts              525,600       525,600       525,600
pulse readings           210,240       210,240       210,240
phone check-ins          315,360       315,360       315,360
battery checks            52,560        52,560        52,560
calendar syncs               365           365           365
reminders                  2,585         2,585         2,585
misses                         0             0             0
wake-ups               1,629,360       630,721       630,720

The windows saved 998,639 wake-ups, or 61%.
The average sleep grew from 19 seconds to 49.
The slow watch was told to stay awake for 3,002 ms in all.
```

## What's proved and what's tested

Proved of each call, for every capacity and any time, even one that's earlier than the last
(wakeup.stet):

- `next_wake` is the soonest deadline, and is none only if the table is empty.
- `next_action` follows the five rules above, and the kept deadline changes just as it says there.
- Every timer is within the limits, and at least the lag before every deadline.
- When you're told to stay awake, the wait ends after now, passes no deadline, and is less than the
  lag plus the shortest sleep.
- `next_event` returns none only if no window has opened. If the most urgent alarm has opened, it
  comes first. Alarms that are at or past their deadlines come before those that could wait.
- An alarm that fires is inside its window. One that's reported missed has missed exactly as many
  windows as the report says.
- No window is reported twice, unless you move the alarm back to it. After an event, a one-off alarm
  is gone. A repeating one goes on to its next window, or ends if the clock has no room for that.
- Adding, moving, cancelling, bringing back or firing one alarm leaves all the others as they were.
- A refusal changes nothing, and gives the first reason that applies. NOTES.md has the order for
  `add` and `move`.
- A valid alarm is accepted exactly when the table has room, whatever the limits are.
- A cancel that finds its alarm remembers it as it was. An undo that succeeds forgets it, as does
  `clear`, and no other call changes what's remembered.
- An undo is refused only for its three reasons. Otherwise the alarm comes back with its chore and
  its period, at the first of its windows that hasn't closed, under a handle that's new.
- `set_limits` refuses only a shortest sleep of 0, or a longest that's less than the shortest. It
  changes nothing but the limits, and no other call changes them.
- `clear` leaves no alarm in the table, and keeps its capacity. So by the rules above, no earlier
  alarm is reported or wakes the watch, and every slot can be used again.
- Every call after setup finishes. No call panics on arguments that are in range, unless one slot is
  used 2^63 times. Then it panics rather than revive a handle.
- A window may be as wide and as far ahead, a period as long, and the hardware's limits as large, as
  the clock allows. No call or type has a narrower limit than this page gives. That's proved from a
  caller's side, in proved.stet.

Proved of a series of calls, of any length (proved.stet):

- **Each alarm fires exactly once.** Suppose that you do as `next_action` says and never wake more
  than the lag after your timer, or that your clock never passes `next_wake`, whether you're asleep
  or busy. Then no alarm is missed, and one that you don't cancel, move or clear fires once in each
  of its windows, however narrow. One that's moved or brought back does so from its new window. That
  holds even if you wake early, change the limits or other alarms, or set the clock back, and for
  alarms that you add after starting over.
- **The events run out.** Keep calling `next_event` with the same `now`, and change nothing else. It
  gives at most twice as many events as there are alarms. `next_wake` is then in the future, or
  none.
- **The wake-ups are the fewest possible.** Take the alarms in the table, repeating or not, and
  their windows that close by any given time. Waking at `next_wake` serves them all, and no other
  plan does so in fewer wake-ups.
- **Slow hardware takes no more.** Doing as `next_action` says serves those same windows, however
  late each wake-up is within the lag. It wakes no more often than any plan for instant hardware,
  apart from sleeps that the longest sleep cuts short.
- **Wide windows let the watch sleep.** Suppose that every window closes at least the lag plus the
  shortest sleep after it opens, and that you do as you're told and keep your limits. Then your
  waits between one sleep and the next add up to the lag at most, however early or late you woke.
  You may add, move, cancel, undo or clear meanwhile, but give no alarm a window that's already
  open. If chores take time, this holds for windows that are wider again by their total.
- **Slack prevents misses.** Follow the advice on slack, keep your limits, do as you're told, and
  wake no later than your hardware's own lag. Then no alarm is missed, however the chores' total is
  shared out in each wake-up, and whatever you add, move, cancel, undo or clear.
- **A stale handle is harmless.** The handle of an alarm that's over, cancelled or cleared can't
  cancel or move anything, and no event names it, whatever calls come between.
- **Starting over makes every earlier handle stale,** however often you fill and clear the table.
- **One cancel brings back one alarm at most,** and none once the table has been cleared.
- **No window that has fired, or been reported missed, comes back.** However often an alarm is
  cancelled and brought back, each of its events is about a later window than all that were
  reported before, even if the clock goes back. Moving the alarm starts that afresh.

Where the proofs stop:

- **With narrow windows, nothing limits the total time awake.** Each wait is short, but one can
  follow another for ever, so few wake-ups needn't mean much sleep.
- The two rules on the number of wake-ups assume that no alarm starts out past its deadline, that
  nothing wakes you before your timer, and that you don't change the alarms or the limits meanwhile.
- The proofs are for chores of `Int`, though the planner never looks inside a chore. Your release
  doesn't have to repeat them, so `stet add` counts the guards that they cover as unproved.
- Firmware that says `must not panic` can't call `next_event`, `cancel` or `clear`, because of the
  panic after 2^63 uses of a slot. `must only panic explicitly` is fine.
- They take "the alarms in the table" to be what `get` returns, and don't cover a handle from
  another planner.
- Apart from the two rules that allow for chores' time, they take calls and chores to be instant,
  and staying awake to end on the very tick. A chore that takes longer than the slack that you left,
  or a wait that overruns, can still make an alarm `:missed`.
- "Inside its window" is about the `now` that you pass. Your own loop, timer and clock aren't
  covered.

Checked by the compiler: no call but `new` allocates, as the calls are built in this project. To
check that in your firmware, put `claim never allocates` on the function that calls them. No program
can copy a planner (test/copy.sh).

Only tested: the text of each refusal (wakeup.tests), the demo and its figures (test/year.sh), that
firmware can be released, with each call, five kinds of chore or a wrapper for C (test/release.sh),
and that an undo is quick however long ago the cancel was (test/largest_undo.stet, which brings back
65,536 alarms 2^62 windows later). Other tests back up the proofs, in case a claim says the wrong
thing:

- tests/model.tests compares every call with a plain list, on a clock that can go back.
- tests/fewest.tests compares the wake-ups with a search of every plan, for all 65,780 choices of up
  to five windows on six ticks, and for generated cases with repeats, moves and cancellations. It
  does so for slow hardware too, with any three windows on eight ticks, and with generated limits,
  delays and early wake-ups.
- tests/awake.tests adds up the waits, for a day of repeats or retries and for generated alarms.
- tests/slack.tests follows the advice on slack, with generated chores and hardware.
- test/largest.stet fills 65,536 slots, and checks that each alarm fires once, in the fewest
  wake-ups, and in no more on slow hardware. test/largest_clear.stet clears that many, and tries
  every old handle on the new alarms.

Checked at run time: a negative time or limit, or a capacity out of range, panics in the caller.
