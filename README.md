# wakeup

This package keeps the alarms of a watch that should sleep as much as it can. You give each alarm a
**window**, from the earliest time that would do to the latest, which is its **deadline**. The
planner has the watch sleep until the soonest deadline, and then fires every alarm whose window has
opened. That takes the fewest wake-ups possible. The alarms live in a fixed table, so nothing is
allocated after setup.

Real hardware can wake some time after its timer, and the most that it may be late is the **lag**.
The planner sets each timer that much earlier, and still takes no more wake-ups.

## Using it

Add the package to your project with `stet add PATH/TO/THIS/FOLDER watch/wakeup`. Your firmware then
adds its alarms, and does what `next_action` says, over and over. The planner never reads a clock or
sleeps itself. To try it, put this in src/main.stet and run `stet run src/main.stet`.

```stet
import watch/wakeup { Alarm, Limits, Planner, Window }

type Chore = refresh | count_steps | remind

fn main() {
  var planner = Planner<Chore>.new(256)  // This is the only call that allocates.
  planner.set_limits(Limits { lag: 4, shortest_sleep: 2, longest_sleep: 1000 })
  var now = 0

  minute = Window { earliest: 60, latest: 62 }
  refresh = planner.add(Alarm { chore: :refresh, window: minute, period: 60 }, now)
  _ = planner.add(Alarm { chore: :count_steps, window: Window { earliest: 30, latest: 90 } }, now)
  tea = planner.add(Alarm { chore: :remind, window: Window { earliest: 10, latest: 20 } }, now)
  planner.move(tea, Window { earliest: 100, latest: 130 }, now)

  // A real watch waits where this sets `now`, and reads its clock each time around.
  loop {
    match planner.next_action(now) {
      :sleep => break  // A real watch sleeps until a button is pressed.
      :sleep_with_timer(timer) => now = timer + 1  // This one wakes a tick late.
      :stay_awake_until(time) => now = time
      :take_event => match planner.next_event(now) else continue {
        :fired(_, alarm) => Console.print("{now}: {alarm.chore}")
        :missed(_, alarm, count) => Console.print("{now}: slept through {count} of {alarm.chore}")
      }
    }

    if planner.get(tea) is none { _ = planner.cancel(refresh) }
  }
}
```

That does four chores in two wake-ups. Each time, the watch wakes a tick before the refresh's window
opens, and stays awake for it:

```text
60: refresh
60: count_steps
120: refresh
120: remind
```

## The calls

| Call | What it does |
|-|-|
| `Planner<Chore>.new(capacity)` | Makes a table of 1 to 65,536 slots. A chore is any value that owns no memory. |
| `add(alarm, now)` | Returns the alarm's handle, or fails with a `Refusal` such as `:full`. |
| `move(handle, window, now)` | Gives an alarm a new window, or fails with a `Refusal` such as `:stale_handle`. |
| `cancel(handle)` | Removes an alarm. Returns false if it had already gone. |
| `undo_cancel(now)` | Brings back the last alarm that was cancelled, and returns its new handle, or fails with a `Refusal` such as `:nothing_to_undo`. |
| `clear()` | Removes every alarm, and forgets the last cancel, to start over. |
| `set_limits(limits)` | Says what the hardware can do, or fails with a `Refusal` such as `:zero_sleep`. |
| `next_action(now)` | Says what to do next, and changes nothing. Ask again after doing it, and after any change. |
| `next_wake()` | Returns the soonest deadline, whatever the limits are, or none if there are no alarms. |
| `next_event(now)` | Takes one alarm whose window has opened, or returns none. |
| `get(handle)`, `size`, `capacity()`, `limits` | Read the table and the limits. |

- **Time** is a count of ticks from 0 to 2^63 - 1, in whatever unit your clock has. Extend a 32-bit
  counter so that it doesn't wrap. A window includes both ends. One that's backward, or has already
  closed, is refused. A negative time or limit, or a capacity out of range, panics in the caller.
- **Use a clock that nobody sets,** such as the time since boot. If it's put a year ahead by mistake
  and then corrected, a repeating alarm stays silent for that year, unless you move it.
- **Waking later than the lag allows,** by even a tick, can make an alarm `:missed`.
- **The planner takes your chores, and your loop itself, to be instant,** so allow for their time as
  [Choosing the lag and the windows](#choosing-the-lag-and-the-windows) says.
- **Waking early,** as for a button, is fine. Ask `next_action` then too, since whatever is open can
  share that wake-up.
- **A repeating alarm** has a `period`, which has to be more than `latest - earliest`. It keeps one
  slot and one handle until you cancel it or clear the table, and doesn't drift. Windows that you
  slept through come as one `:missed`, with their count. It ends if the clock has no room for its
  next window.
- **Moving or cancelling an overdue alarm** drops the misses that haven't been reported. Take its
  event first if you need them.
- **To start over,** as when the watch is unpaired or reset, call `clear` and keep the same planner.
  No waiting alarm is reported, the whole table is free, and every earlier handle is stale for good.
  You can call it at any time, even in the middle of a wake-up, and it can't be refused.
- **A planner** can be moved, or lent with `edit`. The compiler refuses to copy it.
- **A handle** belongs to the planner that gave it. Another planner can't tell it from its own, and
  may cancel or move an unrelated alarm. So don't start over with `Planner.new`, which also
  allocates.

`next_action` and `next_wake` take constant time. Adding, moving, cancelling, undoing and firing
each update two tournament trees, in time that's logarithmic in the capacity. `clear` looks at every
slot, and does the work of a `cancel` for each alarm.

## Undoing a cancel

The planner remembers the last alarm that was cancelled, however long ago, until it's brought back,
another is cancelled or you clear the table. It takes no slot, and doesn't wake the watch. A cancel
that returns false doesn't count, and nor does an alarm that ends by firing or being missed. **Every
other cancel counts,** so one that firmware makes for a chore of its own replaces the wearer's.

`undo_cancel(now)` brings the alarm back with its chore, its period and the window that it was
waiting for, which may already be open. Keep the handle that it returns, since the old one stays
stale. If that window has closed, a repeating alarm comes back at the first of its windows that
hasn't, on its old rhythm. Those that it skips are never reported, and skipping more takes no
longer.

An undo is refused for the first of these reasons that applies. That changes nothing, so you can try
again when there's room.

1. `:nothing_to_undo`, if no alarm is remembered.
2. `:window_passed`, if the alarm has no window left, because it doesn't repeat or the clock has no
   room for one.
3. `:full`, if the table is.

## Hardware that's slow to wake

| Limit | What it is, in ticks | At first |
|-|-|-|
| `lag` | The most that the watch may wake after its timer | 0 |
| `shortest_sleep` | How near the timer can be set | 1 |
| `longest_sleep` | How far ahead it can be set | 2^63 - 1 |

You can change them at any time, as in `planner.set_limits(Limits { ..planner.limits, lag: 50 })`
for a cold watch. That leaves the alarms alone, and `clear` keeps the limits. A shortest sleep of 0
is refused as `:zero_sleep`, and a longest that's less than the shortest as `:backward_sleeps`.

The **most urgent** alarm has the soonest deadline, and of several, opens first. Whenever it has
opened, the next event is about it.

When an alarm fires at most the lag before its deadline, or on it, that becomes the **kept
deadline**, in place of any other. It's the one that the watch may have woken for. A new planner has
none, `clear` forgets it, and nothing else changes it.

`next_action` gives the first of these that applies:

1. `:sleep`, with no timer, if the table is empty.
2. `:stay_awake_until` the most urgent alarm opens, if it hasn't yet, and its deadline is less than
   the lag plus the shortest sleep from now. Other open alarms wait.
3. `:take_event`, if any window has opened, even one that has since closed. Call `next_event` once,
   with the same `now`.
4. `:stay_awake_until` the next window opens, if that's no later than the kept deadline, and the
   kept deadline is at most the lag from now. With no kept deadline, this doesn't apply.
5. `:sleep_with_timer`, at the soonest deadline less the lag, or at now plus the longest sleep,
   whichever is sooner. The timer is a time on the clock, and not a length.

## Choosing the lag and the windows

First total the time of all the chores that can run in one wake-up, and of your loop itself. That
total is your **slack**, and it's 0 if they're instant. Count the time that it takes to set the
timer as part of the shortest sleep.

- **To miss nothing, add the slack to the lag,** and have each window close at least the slack after
  it opens. If a window is already open when you add, move or bring back its alarm, it has to close
  at least the slack after `now`. An undo can bring back one that doesn't.
- **To be sure of sleeping, make each window wider.** Have it close at least the lag, plus the
  shortest sleep, plus the slack again, after it opens. Your waits between one sleep and the next
  then add up to the lag at most, so long as you do as you're told, keep your limits and give no
  alarm a window that's already open.
- **To retry a chore,** give it a window that opens at least the lag plus the shortest sleep after
  `now`. A nearer one may fire in the same wake-up, so a chore that keeps failing would keep the
  watch awake.

For example, say that your hardware wakes up to 3 ticks late, its shortest sleep is 2, and you have
chores A and B that take 5 ticks and 1. The slack is 6, so set the lag to 3 + 6 = 9. A window has to
close 6 ticks after it opens to be safe from a miss, and 9 + 2 + 6 = 17 for the watch to be sure of
sleeping. A retry should open at least 9 + 2 = 11 ticks from now.

Now give A the window 100 to 120, and B 103 to 120. The timer is set for 111, and the watch wakes at
114 at the latest. A runs until 119, and B then fires in time. With the lag left at 3, the watch
could wake at 120, and would miss B while A ran.

**Narrower windows can keep the watch awake for good,** and so drain the battery, since no alarm is
refused because of the limits. With a lag of 10, one-tick windows that come every 10 ticks do that,
whether they belong to one alarm or to several. An alarm on its own leaves time to sleep if each
window opens at least the lag plus the shortest sleep after the last one closes.

## A simulated year

To see what the windows save, run this in the package's folder:

    stet build demo/main.stet -o tmp/demo && tmp/demo

The demo runs a year of chores in a table of 256 slots: with exact timers, with windows, and with
windows on slow hardware. The exact timers start at different times, and share a wake-up only when
they coincide. The slow watch wakes 0 to 3 ms late, and sleeps for 2 ms to 512 seconds. It has one
wake-up fewer because it does its first refresh at boot, before it sleeps. The three years together
take about 0.17 s on one x86-64 core, or 35 ns an alarm.

```text
In 365 days         exact timers  with windows  slow to wake
screen refreshes         525,600       525,600       525,600
step counts              525,600       525,600       525,600
pulse readings           210,240       210,240       210,240
phone check-ins          315,360       315,360       315,360
battery checks            52,560        52,560        52,560
calendar syncs               365           365           365
reminders                  2,585         2,585         2,585
misses                         0             0             0
wake-ups               1,629,360       630,721       630,720

The windows saved 998,639 wake-ups, or 61%.
The average sleep grew from 19 seconds to 49.
The slow watch was told to stay awake for 3,002 ms in all.
```

## What's proved and what's tested

These promises are proved for every capacity, and for any number of calls.

1. **Each alarm fires exactly once in each of its windows,** until you cancel, move or clear it, and
   afresh once it's moved or brought back. You have to do as `next_action` says and wake within the
   lag, or else never let your clock pass `next_wake`. You may wake early, change the limits or
   other alarms, and set the clock back.
2. **No alarm fires outside its window.** If you oversleep, the count of misses is exact. No window
   is reported twice, unless you move the alarm back to it.
3. **The wake-ups are the fewest possible.** No plan serves the same windows in fewer than waking at
   `next_wake` does. Slow hardware that does as it's told takes no more, apart from sleeps that the
   longest sleep cuts short.
4. **A stale handle is harmless for good.** It can't cancel or move anything, and no event names it.
   Clearing empties the table, and makes every earlier handle stale.
5. **A valid alarm is accepted exactly when there's room.** A call on one alarm leaves the others
   alone. A refusal changes nothing, and gives the first reason that applies (see NOTES.md).
6. **The advice on the lag and the windows works.** If you keep your limits, do as you're told and
   wake within your hardware's own lag, slack prevents misses, and wide windows limit your waits as
   it says. The advice on retries and on an alarm on its own isn't proved.
7. **One cancel brings back one alarm at most.** No window that has fired or been reported missed
   comes back, even if the clock does, unless you move the alarm to it.
8. **`next_action`, the kept deadline, `next_wake`, `undo_cancel` and `set_limits` follow the rules
   above,** and the most urgent alarm goes first once it's open. Every timer is within your limits,
   and each wait that you stay awake for is less than the lag plus the shortest sleep.
9. **Every call after setup finishes, and so does every wake-up.** If nothing else changes, one
   `now` gives at most twice as many events as there are alarms, and leaves none open. No call
   panics within this page's ranges, unless one slot is used 2^63 times, when it panics rather than
   revive a handle.

The proofs have these limits.

- **With narrow windows, nothing limits the total time awake.** Each wait is short, but one can
  follow another for ever, so few wake-ups needn't mean much sleep.
- Promise 3 assumes that no alarm starts out past its deadline, that nothing wakes you before your
  timer, and that you don't change the alarms or the limits meanwhile.
- Only promise 6 allows for the time that calls and chores take, and it assumes that the clock only
  goes forward. A chore that outlasts your slack, or a wait that overruns by a tick, can still make
  an alarm `:missed`.
- They take the time to be the `now` that you pass, and the alarms to be what `get` returns. Your
  own loop, timer and clock aren't covered, and nor is a handle from another planner.
- The proofs are for chores of `Int`, though the planner never looks inside a chore. Your release
  doesn't have to repeat them, so `stet add` counts the guards that they cover as unproved.
- Firmware that says `must not panic` can't call `next_event`, `cancel` or `clear`, because of the
  panic after 2^63 uses of a slot. `must only panic explicitly` is fine.

The compiler checks that no program copies a planner, and that no call but `new` allocates, as the
calls are built in this project. To check that in your firmware, put `claim never allocates` on the
function that calls them.

Four things are only tested: that firmware can be released (with each call, five kinds of chore or a
wrapper for C), that an undo is quick however old the cancel is, each refusal's text, and the demo's
figures. In case a claim says the wrong thing, other tests compare every call with a plain list, and
the wake-ups with a search of every plan on small cases.

## Working on the package

To check a change, run `stet prove --thorough` and then `stet test --thorough --scripts`. NOTES.md
has the rules that it must keep.

| Where | What's there |
|-|-|
| wakeup.stet | The planner, with the claims about each single call |
| tournament.stet | The tree that finds the soonest deadline or opening |
| laws/ | The claims about a series of calls, by subject. proved.stet imports them, and a new call has to be added to firmware.stet and ranges.stet |
| wakeup.tests, tests/ | The tests, by subject. They share helpers.tests, and the loop in firmware.tests |
| test/ | Scripts that release firmware, try to copy a planner, run the year and fill 65,536 slots |
| demo/ | The simulated year |
