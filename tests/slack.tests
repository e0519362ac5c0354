// Checks the README's advice on slack, with firmware whose chores take time.

import wakeup { Action, Alarm, Limits, Planner }
import ./firmware { Firmware }
import ./helpers { letter, once, planner_with }

const instant = Limits { lag: 0, shortest_sleep: 1, longest_sleep: Int.max_value() }

// Firmware whose chores, from 'a' on, take this many ticks.
fn with_chore_times(times: [Int]) -> Firmware {
  var firmware = Firmware {}
  for at, ticks in times { firmware.chore_times[letter(at)] = ticks }
  firmware
}

// Sets up a planner for this firmware, as the README advises.
fn with_slack(firmware: Firmware, hardware: Limits, alarms: [Alarm<Char>]) -> Planner<Char> {
  total = firmware.chore_times.values().sum()
  for alarm in alarms { expect alarm.window.earliest + total <= alarm.window.latest }
  planner_with(8, Limits { ..hardware, lag: hardware.lag + total }, alarms)
}

test "leaving slack doesn't lose an alarm that fires without it" {
  firmware = with_chore_times([5, 0])
  alarms = [once('a', 100, 1000), once('b', 100, 1007)]
  expect firmware.run(with_slack(firmware, instant, alarms)).fired == alarms
}

test "with slack, the watch wakes early enough for two slow chores" {
  firmware = with_chore_times([5, 1])
  planner = with_slack(firmware, instant, [once('a', 100, 1000), once('b', 100, 1002)])
  expect planner.limits.lag == 6
  expect firmware.run(planner).log.join(" ") == "timer:994 994:a 999:b"
}

test "the README's worked example misses nothing with its slack, and misses B without it" {
  (lag, log) = each((3 + 6, "timer:111 114:a 119:b"), (3, "timer:117 120:a 125:missed:b"))
  limits = Limits { ..instant, lag, shortest_sleep: 2 }
  planner = planner_with(2, limits, [once('a', 100, 120), once('b', 103, 120)])
  firmware = Firmware { ..with_chore_times([5, 1]), delays: [3], may_miss: true }
  expect firmware.run(planner).log.join(" ") == log
}

// These windows are wide enough, but they're added too near their ends.
test "a window that's already open needs its slack from now" {
  (now, events) = each((994, "994:a 999:b"), (1000, "1000:a 1005:missed:b"))
  var planner = planner_with(2, Limits { ..instant, lag: 6 }, [])
  for alarm in [once('a', 100, 1000), once('b', 101, 1000)] { _ = planner.add(alarm, now) }
  firmware = Firmware { ..with_chore_times([5, 1]), start: now, may_miss: true }
  expect firmware.run(planner).log.join(" ") == events
}

type UpTo6 = Int where 0 <= it <= 6
type UpTo60 = Int where 0 <= it <= 60

// The window is `spare` ticks wider than all the chores take together.
data SlowRequest { start: UpTo60, spare: UpTo6, takes: UpTo6 }
type SlowRequests = List<SlowRequest> where it.size <= 8

test "firmware that leaves slack misses nothing" (
  requests: SlowRequests,
  lag: UpTo6,
  spare_sleep: UpTo6,
  delay: UpTo6,
) {
  total = requests.sum(request => request.takes)
  alarms = List.filled_by(requests.size, at => {
    SlowRequest { start, spare, .. } = requests[at]
    once(letter(at), start, start + total + spare)
  })

  var firmware = with_chore_times(requests.map(request => Int(request.takes)))
  firmware.delays = [min(delay, lag)]  // The planner's lag is more than the hardware's own.
  limits = Limits { lag, shortest_sleep: 1 + spare_sleep, longest_sleep: 40 }
  report = firmware.run(with_slack(firmware, limits, alarms))
  expect report.fired.sorted_by(alarm => alarm.chore) == alarms
}

// The watch has waited for 8 ticks by 10, when B's chore takes one more. Unless C's window allows
// for that, its deadline is kept, and the watch waits for another 9.
test "slow chores need their time added to each window's width, if the watch is to sleep" {
  (width, action) = each((11, Action.stay_awake_until(20)), (12, Action.sleep_with_timer(22)))
  var planner = planner_with(4, Limits { ..instant, lag: 10 }, [])
  for (name, earliest) in [('a', 0), ('b', 10), ('c', 10), ('d', 20)] {
    _ = planner.add(once(name, earliest, earliest + width), 0)
  }

  expect planner.next_event(2) is not none and planner.next_action(2) == :stay_awake_until(10)
  expect planner.next_event(10) is not none and planner.next_event(11) is not none
  expect planner.next_action(11) == action
}
