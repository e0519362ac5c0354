// No plan serves the same windows in fewer wake-ups, whether the hardware is instant or slow.

import ../wakeup { Alarm, Handle, Planner, Tick }
import ./windows { deadline, has_window, is_at_window, opening }

// A plan is a list of times to wake at, in any order. It serves the alarms if it has a time in each
// of their windows that closes by `until`.
spec fn serves_all(plan: [Tick], planner: Planner<Int>, until: Int) -> Bool {
  every handle: Handle {
    if planner.get(handle) is some(alarm) { serves(plan, alarm, until) }
  }
}

spec fn serves(plan: [Tick], alarm: Alarm<Int>, until: Int) -> Bool {
  every n: Int { serves_window(plan, alarm, n, until) }
}

spec fn serves_window(plan: [Tick], alarm: Alarm<Int>, n: Int, until: Int) -> Bool {
  if has_window(alarm, n) and deadline(alarm, n) <= until {
    any time in plan { opening(alarm, n) <= time <= deadline(alarm, n) }
  }
}

// Wakes at each `next_wake` up to `until`, and returns how many times, or none if it missed an
// alarm. It serves every window that closes by then, and no rival plan does so in fewer wake-ups.
//
// `slow_hardware_wakes_no_more` doesn't imply this. That law is about firmware that asks
// `next_action`, and leaves out the sleeps that are cut short. This one is about firmware that only
// asks `next_wake`, and counts every wake-up, whatever limits the planner has.
pub fn wakes_fewest_times(edit planner: Planner<Int>, until: Tick, rival: [Tick]) -> Int? {
  proved require serves_all(rival, planner, until)
  claim terminates
  claim result is some(count) and count <= rival.size
  claim if planner.next_wake() is some(time) { until < time }

  var wakes = 0
  spec var previous = -1
  while planner.next_wake() is some(now) and now <= until {
    invariant serves_all(rival, planner, until) and planner.has_nothing_open(previous)
    invariant previous <= until and wakes <= rival.count(time => time <= previous)
    decreases until - previous

    // This is the deadline of a window that opened after the previous wake-up. The rival has to
    // wake in that window too.
    prove any time in rival { previous < time <= now }

    while planner.next_event(now) is some(event) {
      invariant serves_all(rival, planner, until) and planner.has_nothing_overdue(now)
      decreases planner.most_events_left(now)

      :fired(handle, alarm) = event else return none
      proof serves_the_rest(rival, alarm, planner.get(handle), until)
    }

    wakes += 1
    spec previous = now
  }

  wakes
}

// Runs the README's loop from `start`, until it has served every window that closes by `until`.
// Each sleep overruns by the next of `delays`, up to the lag. Returns how many times it woke, apart
// from sleeps that the longest sleep cut short, or none if it missed an alarm or was told to do
// something useless. No rival plan for instant hardware takes fewer wake-ups.
pub fn slow_hardware_wakes_no_more(
  edit planner: Planner<Int>,
  start: Tick,
  until: Tick,
  delays: [Tick],
  rival: [Tick],
) -> Int? {
  proved require planner.has_nothing_overdue(start) and serves_all(rival, planner, until)
  claim terminates
  claim result is some(count) and count <= rival.size
  claim if planner.next_wake() is some(time) { until < time }

  limits = planner.limits
  var now = start, sleeps = 0, wakes = 0

  // The deadline that the latest full sleep was for.
  spec var previous = -1
  while planner.next_wake() is some(deadline) and deadline <= until {
    invariant planner.limits == limits and planner.has_nothing_overdue(now)
    invariant serves_all(rival, planner, until)
    invariant previous <= now + limits.lag and wakes <= rival.count(time => time <= previous)
    invariant planner.has_nothing_overdue(previous)

    // Until that deadline, its alarm has yet to fire, or the watch has kept one that's no sooner.
    invariant previous <= now
      or planner.has_deadline_at(previous)
      or (planner.kept_deadline is some(kept) and previous <= kept <= now + limits.lag)
    decreases (until - now, planner.most_events_left(now))

    match planner.next_action(now) {
      :sleep => return none
      :sleep_with_timer(timer) => {
        is_cut_short = limits.longest_sleep < deadline - limits.lag - now
        if not is_cut_short {
          // This deadline's window opens after the previous deadline, or the watch would have
          // stayed awake for it. The rival has to wake in that window too.
          prove any time in rival { previous < time <= deadline }

          wakes += 1
          spec previous = deadline
        }

        now = timer + min(delays.get(sleeps) else 0, limits.lag)
        sleeps += 1
      }
      :stay_awake_until(time) => now = time
      :take_event => {
        some(:fired(handle, alarm)) = planner.next_event(now) else return none
        proof serves_the_rest(rival, alarm, planner.get(handle), until)
      }
    }
  }

  wakes
}

// Once an alarm has fired, its window n is the one that was n + 1.
proof fn serves_the_rest(plan: [Tick], alarm: Alarm<Int>, rest: Alarm<Int>?, until: Int) {
  require serves(plan, alarm, until)
  require if rest is some(next) { (alarm.period else 0) > 0 and is_at_window(next, alarm, 1) }
  claim if rest is some(next) { serves(plan, next, until) }

  if rest is some(next) {
    prove every n: Int { serves_window(plan, next, n, until) } by {
      if has_window(next, n) { prove serves_window(plan, alarm, n + 1, until) }
    }
  }
}
