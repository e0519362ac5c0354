// Laws about several calls. This file is only here for its proofs, and users can't import it.

// This covers wakeup.stet and tournament.stet too. In either of those, it would make each release
// of firmware prove their guards again, and fail if it couldn't.
must only panic explicitly

import ./laws/firmware { Step, make_call }
import ./laws/handles
import ./laws/ranges
import ./laws/undo
import ./wakeup { Alarm, Capacity, Event, Handle, Limits, Planner, Tick }

// A wake-up at any time, however early or late, ends after at most twice as many events as there
// are alarms. It leaves nothing open, so the watch can then sleep for at least a tick.
pub fn wake_up_ends(edit planner: Planner<Int>, now: Tick) -> Int {
  claim terminates
  claim result <= 2 * (old planner).size
  claim planner.has_nothing_open(now)
  claim if planner.next_wake() is some(time) { now < time }

  var events = 0
  while planner.next_event(now) is not none {
    invariant events + planner.most_events_left(now) <= 2 * (old planner).size
    decreases planner.most_events_left(now)

    events += 1
  }

  events
}

// A watch that does as `next_action` tells it, or else never sleeps past `next_wake`. It may do
// anything else, such as waking early, changing alarms or limits in the middle of a wake-up, or
// setting its clock back.
pub type PunctualWatch { planner: Planner<Int>, now: Tick }
  claim @planner.has_nothing_overdue(@now)

pub fn PunctualWatch.new(capacity: Capacity, now: Tick) -> PunctualWatch {
  PunctualWatch { planner: Planner<Int>.new(capacity), now }
}

// A punctual watch never misses an alarm.
pub fn PunctualWatch.apply(edit self, step: Step) -> Event<Int>? {
  claim result is not some(:missed(_, _, _))
  claim never panics except [wakeup.out_of_generations]

  match step {
    :call(call) => if make_call(edit @planner, call, @now) is some(:event(event)) { return event }
    :clock_goes_to(time) => @now = min(time, @planner.next_wake() else time)
    // This step never looks at `next_wake`, and may wake as much as the lag after its timer.
    :do_as_told(time) => match @planner.next_action(@now) {
      :sleep => @now = time
      :sleep_with_timer(timer) => @now = timer + min(time - timer, @planner.limits.lag)
      :stay_awake_until(end) => @now = min(time, end)
      :take_event => return @planner.next_event(@now)
    }
  }

  none
}

// Returns the times at which one alarm fired, during any steps that don't cancel, move or clear it.
// It fires exactly once in each window. After a move, this holds again from the new window.
pub fn PunctualWatch.firing_times(
  edit self,
  handle: Handle,
  alarm: Alarm<Int>,
  steps: [Step],
) -> List<Tick> {
  proved require @planner.get(handle) == alarm
  proved require every step in steps { not disturbs(step, handle) }

  // The nth firing is inside the nth window, so no window has two.
  claim every n, time in result {
    has_window(alarm, n) and opening(alarm, n) <= time <= deadline(alarm, n)
  }

  // No window has closed without its firing.
  claim if has_window(alarm, result.size) { @now <= deadline(alarm, result.size) }

  var times = List<Tick>()
  for step in steps {
    invariant waits_for_window(@planner, handle, alarm, times.size)

    if @apply(step) is some(:fired(named, _)) and named == handle { times.push(@now) }
  }

  times
}

// Wakes at each `next_wake` up to `until`, and returns how many times, or none if it missed an
// alarm. It serves every window that closes by then, and no rival plan does so in fewer wake-ups.
pub fn wakes_fewest_times(edit planner: Planner<Int>, until: Tick, rival: [Tick]) -> Int? {
  proved require serves_all(rival, planner, until)
  claim terminates
  claim result is some(count) and count <= rival.size
  claim if planner.next_wake() is some(time) { until < time }

  var wakes = 0
  spec var previous = -1
  while planner.next_wake() is some(now) and now <= until {
    invariant serves_all(rival, planner, until) and planner.has_nothing_open(previous)
    invariant previous <= until and wakes <= rival.count(time => time <= previous)
    decreases until - previous

    // This is the deadline of a window that opened after the previous wake-up. The rival has to
    // wake in that window too.
    prove any time in rival { previous < time <= now }

    while planner.next_event(now) is some(event) {
      invariant serves_all(rival, planner, until) and planner.has_nothing_overdue(now)
      decreases planner.most_events_left(now)

      :fired(handle, alarm) = event else return none
      proof serves_the_rest(rival, alarm, planner.get(handle), until)
    }

    wakes += 1
    spec previous = now
  }

  wakes
}

// Runs the README's loop from `start`, until it has served every window that closes by `until`.
// Each sleep overruns by the next of `delays`, up to the lag. Returns how many times it woke, apart
// from sleeps that the longest sleep cut short, or none if it missed an alarm or was told to do
// something useless. No rival plan for instant hardware takes fewer wake-ups.
pub fn slow_hardware_wakes_no_more(
  edit planner: Planner<Int>,
  start: Tick,
  until: Tick,
  delays: [Tick],
  rival: [Tick],
) -> Int? {
  proved require planner.has_nothing_overdue(start) and serves_all(rival, planner, until)
  claim terminates
  claim result is some(count) and count <= rival.size
  claim if planner.next_wake() is some(time) { until < time }

  limits = planner.limits
  var now = start, sleeps = 0, wakes = 0

  // The deadline that the latest full sleep was for.
  spec var previous = -1
  while planner.next_wake() is some(deadline) and deadline <= until {
    invariant planner.limits == limits and planner.has_nothing_overdue(now)
    invariant serves_all(rival, planner, until)
    invariant previous <= now + limits.lag and wakes <= rival.count(time => time <= previous)
    invariant planner.has_nothing_overdue(previous)

    // Until that deadline, its alarm has yet to fire, or the watch has kept one that's no sooner.
    invariant previous <= now
      or planner.has_deadline_at(previous)
      or (planner.kept_deadline is some(kept) and previous <= kept <= now + limits.lag)
    decreases (until - now, planner.most_events_left(now))

    match planner.next_action(now) {
      :sleep => return none
      :sleep_with_timer(timer) => {
        is_cut_short = limits.longest_sleep < deadline - limits.lag - now
        if not is_cut_short {
          // This deadline's window opens after the previous deadline, or the watch would have
          // stayed awake for it. The rival has to wake in that window too.
          prove any time in rival { previous < time <= deadline }

          wakes += 1
          spec previous = deadline
        }

        now = timer + min(delays.get(sleeps) else 0, limits.lag)
        sleeps += 1
      }
      :stay_awake_until(time) => now = time
      :take_event => {
        some(:fired(handle, alarm)) = planner.next_event(now) else return none
        proof serves_the_rest(rival, alarm, planner.get(handle), until)
      }
    }
  }

  wakes
}

// Both laws are for a watch that keeps its limits, and whose clock only goes forward.
fn is_steady(step: Step, now: Tick) -> Bool {
  match step {
    :call(call) => call is not :set_limits(_)
    :do_as_told(time) | :clock_goes_to(time) => now <= time
  }
}

// Follows a watch from any time until it's told to sleep, and returns how long it waited. Its
// chores take `slack` ticks at most, which is 0 if they're instant. Each window is as wide as that
// plus the lag and the shortest sleep, and hasn't already opened when it's given. This stops at a
// step that would break those rules.
pub fn waits_between_sleeps(
  edit planner: Planner<Int>,
  start: Tick,
  slack: Tick,
  steps: [Step],
) -> Int {
  proved require has_wide_windows(planner, slack + least_width(planner.limits))
  claim result <= (old planner).limits.lag

  limits = planner.limits
  var now = start, waited = 0, busy = 0
  for step in steps {
    invariant planner.limits == limits and waited <= limits.lag and 0 <= busy <= slack
    invariant has_wide_windows(planner, slack + least_width(limits))

    // After a wait, only chores keep an alarm from firing as it opens, so it fires too early for
    // its deadline to be kept. Every wait ends by the deadline that was kept before the first.
    invariant if waited > 0 {
      planner.has_nothing_open(now - busy - 1)
        and if planner.kept_deadline is some(kept) { waited + kept - now <= limits.lag }
    }

    if not is_steady(step, now) { break }
    match step {
      :call(call) => if make_call(edit planner, call, now) is some(:scheduled(_, window)) {
        spare = i128(window.latest) - window.earliest - slack - limits.lag - limits.shortest_sleep
        if window.earliest < now or spare < 0 { break }
      }
      :do_as_told(time) => match planner.next_action(now) {
        :sleep | :sleep_with_timer(_) => break
        :stay_awake_until(end) => {
          wait = min(time, end) - now
          waited += wait
          now += wait
        }
        :take_event => _ = planner.next_event(now)
      }
      :clock_goes_to(time) => {
        if time - now > slack - busy { break }
        busy += time - now
        now = time
      }
    }
  }

  waited
}

// Follows a watch whose chores take `slack` ticks at most in one wake-up. As the README advises,
// that's part of its lag, and each window closes at least that long after it opens, and after it's
// given. This stops at a step that would break those rules, or that sets the limits. Returns how
// many alarms fired, or none if a window closed without its firing.
pub fn slack_prevents_misses(
  edit planner: Planner<Int>,
  start: Tick,
  slack: Tick,
  steps: [Step],
) -> Int? {
  proved require slack <= planner.limits.lag and has_wide_windows(planner, slack)
  proved require planner.has_nothing_overdue(start + slack)
  claim result is not none

  hardware_lag = planner.limits.lag - slack
  var now = start, busy = 0, fired = 0
  for step in steps {
    invariant planner.limits.lag == hardware_lag + slack and has_wide_windows(planner, slack)

    // There's time for the rest of this wake-up's chores before any deadline.
    invariant 0 <= busy <= slack
    invariant every handle: Handle {
      if planner.get(handle) is some(alarm) { now + slack - busy <= alarm.window.latest }
    }

    if not is_steady(step, now) { break }
    match step {
      :call(call) => match make_call(edit planner, call, now) {
        some(:scheduled(_, window)) => if window.latest - max(window.earliest, now) < slack {
          break
        }
        some(:event(:fired(_, _))) => fired += 1
        some(:event(:missed(_, _, _))) => return none
        none => {}
      }
      :do_as_told(time) => match planner.next_action(now) {
        :sleep => {
          now = time
          busy = 0
        }
        :sleep_with_timer(timer) => {
          now = min(time, timer + hardware_lag)
          busy = 0
        }
        :stay_awake_until(end) => {
          // The wait ends by the time that the most urgent window opens.
          prove planner.has_nothing_overdue(end + slack)

          now = min(time, end)
        }
        :take_event => {
          some(:fired(_, _)) = planner.next_event(now) else return none
          fired += 1
        }
      }
      :clock_goes_to(time) => {
        if time - now > slack - busy { break }
        busy += time - now
        now = time
      }
    }

    if planner.next_wake() is some(deadline) and deadline < now { return none }
  }

  fired
}

// Once an alarm has fired, its window n is the one that was n + 1.
proof fn serves_the_rest(plan: [Tick], alarm: Alarm<Int>, rest: Alarm<Int>?, until: Int) {
  require serves(plan, alarm, until)
  require if rest is some(next) { (alarm.period else 0) > 0 and is_at_window(next, alarm, 1) }
  claim if rest is some(next) { serves(plan, next, until) }

  if rest is some(next) {
    prove every n: Int { serves_window(plan, next, n, until) } by {
      if has_window(next, n) { prove serves_window(plan, alarm, n + 1, until) }
    }
  }
}

// A plan is a list of times to wake at, in any order. It serves the alarms if it has a time in each
// of their windows that closes by `until`.
spec fn serves_all(plan: [Tick], planner: Planner<Int>, until: Int) -> Bool {
  every handle: Handle {
    if planner.get(handle) is some(alarm) { serves(plan, alarm, until) }
  }
}

spec fn serves(plan: [Tick], alarm: Alarm<Int>, until: Int) -> Bool {
  every n: Int { serves_window(plan, alarm, n, until) }
}

spec fn serves_window(plan: [Tick], alarm: Alarm<Int>, n: Int, until: Int) -> Bool {
  if has_window(alarm, n) and deadline(alarm, n) <= until {
    any time in plan { opening(alarm, n) <= time <= deadline(alarm, n) }
  }
}

spec fn least_width(limits: Limits) -> Int { limits.lag + limits.shortest_sleep }

// Every waiting alarm's window closes at least this long after it opens.
spec fn has_wide_windows(planner: Planner<Int>, width: Int) -> Bool {
  every handle: Handle {
    if planner.get(handle) is some(alarm) { alarm.window.earliest + width <= alarm.window.latest }
  }
}

// The step cancels, moves or clears this alarm.
spec fn disturbs(step: Step, handle: Handle) -> Bool {
  :call(call) = step else return false
  match call {
    :cancel(named) | :move(named, _) => named == handle
    :clear => true
    :add(_) | :undo_cancel | :set_limits(_) | :next_event => false
  }
}

// An alarm's windows are numbered from 0. A repeating one has as many as fit on the clock.
spec fn has_window(alarm: Alarm<Int>, n: Int) -> Bool {
  n == 0 or (n > 0 and alarm.period is not none and deadline(alarm, n) <= Int.max_value())
}

spec fn opening(alarm: Alarm<Int>, n: Int) -> Int {
  alarm.window.earliest + n * (alarm.period else 0)
}

spec fn deadline(alarm: Alarm<Int>, n: Int) -> Int {
  alarm.window.latest + n * (alarm.period else 0)
}

// The alarm has reached its nth window, or is over if it has no such window.
spec fn waits_for_window(planner: Planner<Int>, handle: Handle, alarm: Alarm<Int>, n: Int) -> Bool {
  if not has_window(alarm, n) { return planner.has_expired(handle) }

  planner.get(handle) is some(waiting) and is_at_window(waiting, alarm, n)
}

spec fn is_at_window(waiting: Alarm<Int>, alarm: Alarm<Int>, n: Int) -> Bool {
  waiting.period == alarm.period
    and waiting.window.earliest == opening(alarm, n)
    and waiting.window.latest == deadline(alarm, n)
}
