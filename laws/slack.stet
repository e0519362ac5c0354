// The README's advice on choosing a lag and a window's width works: the watch gets to sleep, and
// misses nothing though its chores take time.

import ../wakeup { Handle, Limits, Planner, Tick }
import ./firmware { Step, make_call }

// Both laws are for a watch that keeps its limits, and whose clock only goes forward.
fn is_steady(step: Step, now: Tick) -> Bool {
  match step {
    :call(call) => call is not :set_limits(_)
    :do_as_told(time) | :clock_goes_to(time) => now <= time
  }
}

// Every waiting alarm's window closes at least this long after it opens.
spec fn has_wide_windows(planner: Planner<Int>, width: Int) -> Bool {
  every handle: Handle {
    if planner.get(handle) is some(alarm) { alarm.window.earliest + width <= alarm.window.latest }
  }
}

spec fn least_width(limits: Limits) -> Int { limits.lag + limits.shortest_sleep }

// Follows a watch from any time until it's told to sleep, and returns how long it waited. Its
// chores take `slack` ticks at most, which is 0 if they're instant. Each window is as wide as that
// plus the lag and the shortest sleep, and hasn't already opened when it's given. This stops at a
// step that would break those rules.
pub fn waits_between_sleeps(
  edit planner: Planner<Int>,
  start: Tick,
  slack: Tick,
  steps: [Step],
) -> Int {
  proved require has_wide_windows(planner, slack + least_width(planner.limits))
  claim result <= (old planner).limits.lag

  limits = planner.limits
  var now = start, waited = 0, busy = 0
  for step in steps {
    invariant planner.limits == limits and waited <= limits.lag and 0 <= busy <= slack
    invariant has_wide_windows(planner, slack + least_width(limits))

    // After a wait, only chores keep an alarm from firing as it opens, so it fires too early for
    // its deadline to be kept. Every wait ends by the deadline that was kept before the first.
    invariant if waited > 0 {
      planner.has_nothing_open(now - busy - 1)
        and if planner.kept_deadline is some(kept) { waited + kept - now <= limits.lag }
    }

    if not is_steady(step, now) { break }
    match step {
      :call(call) => if make_call(edit planner, call, now) is some(:scheduled(_, window)) {
        spare = i128(window.latest) - window.earliest - slack - limits.lag - limits.shortest_sleep
        if window.earliest < now or spare < 0 { break }
      }
      :do_as_told(time) => match planner.next_action(now) {
        :sleep | :sleep_with_timer(_) => break
        :stay_awake_until(end) => {
          wait = min(time, end) - now
          waited += wait
          now += wait
        }
        :take_event => _ = planner.next_event(now)
      }
      :clock_goes_to(time) => {
        if time - now > slack - busy { break }
        busy += time - now
        now = time
      }
    }
  }

  waited
}

// Follows a watch whose chores take `slack` ticks at most in one wake-up. As the README advises,
// that's part of its lag, and each window closes at least that long after it opens, and after it's
// given. This stops at a step that would break those rules, or that sets the limits. Returns how
// many alarms fired, or none if a window closed without its firing.
pub fn slack_prevents_misses(
  edit planner: Planner<Int>,
  start: Tick,
  slack: Tick,
  steps: [Step],
) -> Int? {
  proved require slack <= planner.limits.lag and has_wide_windows(planner, slack)
  proved require planner.has_nothing_overdue(start + slack)
  claim result is not none

  hardware_lag = planner.limits.lag - slack
  var now = start, busy = 0, fired = 0
  for step in steps {
    invariant planner.limits.lag == hardware_lag + slack and has_wide_windows(planner, slack)

    // There's time for the rest of this wake-up's chores before any deadline.
    invariant 0 <= busy <= slack
    invariant every handle: Handle {
      if planner.get(handle) is some(alarm) { now + slack - busy <= alarm.window.latest }
    }

    if not is_steady(step, now) { break }
    match step {
      :call(call) => match make_call(edit planner, call, now) {
        some(:scheduled(_, window)) => if window.latest - max(window.earliest, now) < slack {
          break
        }
        some(:event(:fired(_, _))) => fired += 1
        some(:event(:missed(_, _, _))) => return none
        none => {}
      }
      :do_as_told(time) => match planner.next_action(now) {
        :sleep => {
          now = time
          busy = 0
        }
        :sleep_with_timer(timer) => {
          now = min(time, timer + hardware_lag)
          busy = 0
        }
        :stay_awake_until(end) => {
          // The wait ends by the time that the most urgent window opens.
          prove planner.has_nothing_overdue(end + slack)

          now = min(time, end)
        }
        :take_event => {
          some(:fired(_, _)) = planner.next_event(now) else return none
          fired += 1
        }
      }
      :clock_goes_to(time) => {
        if time - now > slack - busy { break }
        busy += time - now
        now = time
      }
    }

    if planner.next_wake() is some(deadline) and deadline < now { return none }
  }

  fired
}
