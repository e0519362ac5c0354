// Checks a clock that goes back, and then times that are far apart or at the clock's two ends.

import wakeup { Alarm, Planner, Window }
import ./helpers {
  every_order, expect_to_fire, limits, once, repeating, slow_planner, wake, wake_in_any_order,
}

test "an open alarm waits for its window again if the clock goes back" {
  var planner = Planner<Char>.new(2)
  _ = planner.add(once('a', 10, 20), 0)
  _ = planner.add(once('b', 15, 30), 0)
  expect planner.next_event(20) is some(:fired(_, alarm)) and alarm.chore == 'a'
  expect wake(edit planner, 14) == "" and planner.next_wake() == 30
  expect wake(edit planner, 15) == "b"
}

test "a window that fired or was missed isn't reported again if the clock goes back" {
  (first, events, next) = each((20, "r a", 120), (125, "missed:rr missed:a", 220))
  var planner = Planner<Char>.new(2)
  _ = planner.add(repeating('r', 10, 20, 100), 0)
  _ = planner.add(once('a', 10, 25), 0)
  expect wake(edit planner, first) == events
  for now in reverse 0..first { expect wake(edit planner, now) == "" }
  expect planner.next_wake() == next and wake(edit planner, next) == "r"
}

test "a window that had closed can be used again if the clock goes back" {
  var planner = Planner<Char>.new(2)
  handle = planner.add(once('a', 200, 210), 100)
  expect wake(edit planner, 100) == ""
  expect planner.add(once('b', 10, 20), 100) fails :window_passed
  _ = planner.add(once('b', 10, 20), 5)
  planner.move(handle, Window { earliest: 15, latest: 30 }, 5)
  expect planner.next_wake() == 20 and wake(edit planner, 20) == "b a"
}

test "a clock that's put ahead and corrected silences a repeating alarm until it's moved" {
  alarm = repeating('a', 100, 110, 100)
  var planner = Planner<Char>.new(4)
  handle = planner.add(alarm, 0)
  expect planner.next_event(1_000_000) == :missed(handle, alarm, 9999)
  expect wake(edit planner, 1_000_000) == "a"
  expect planner.next_event(105) is none and planner.next_wake() == 1_000_110

  planner.move(handle, alarm.window, 105)
  expect wake(edit planner, 105) == "a" and planner.next_wake() == 210
}

// On a 32,768 Hz clock, two days are more ticks than 32 bits can count.
test "an alarm can be moved two days ahead" {
  var planner = Planner<Char>.new(1)
  handle = planner.add(once('a', 10, 20), 0)
  planner.move(handle, Window { earliest: 5_662_310_400, latest: 5_662_343_168 }, 0)
  expect planner.next_wake() == 5_662_343_168 and wake(edit planner, 5_662_343_168) == "a"
}

test "a window can be two days wide, and repeat each week" {
  var planner = Planner<Char>.new(1)
  _ = planner.add(repeating('a', 0, 5_662_310_400, 19_818_086_400), 0)
  expect wake(edit planner, 0) == "a" and planner.next_wake() == 25_480_396_800
}

test "a window can be as wide and as far ahead, and a period as long, as the clock allows" {
  last = Int.max_value()
  alarm = each(once('a', 0, last), once('a', last, last), repeating('a', 0, last - 1, last))
  var planner = Planner<Char>.new(2)
  _ = planner.add(alarm, 0)
  moved = planner.add(
    Alarm { chore: 'b', window: Window { earliest: 0, latest: 0 }, period: alarm.period },
    0,
  )
  planner.move(moved, alarm.window, 0)
  expect planner.next_wake() == alarm.window.latest
  expect wake_in_any_order(edit planner, alarm.window.latest) == "a b" and planner.size == 0
}

test "urgency tells windows apart at both ends of the clock" {
  last = Int.max_value()
  alarms = [once('a', last - 1, last - 1), once('b', 0, last), once('c', 1, last)]
  var planner = Planner<Char>.new(4)
  for at in each(every_order) { _ = planner.add(alarms[at], 0) }
  expect wake(edit planner, last - 1) == "a b c"
}

test "a deadline can be less than the lag from the clock's start" {
  expect slow_planner([once('a', 2, 2)]).next_action(0) == :stay_awake_until(2)
}

test "a time plus the limits can be past the clock's end" {
  last = Int.max_value()
  var planner = slow_planner([once('a', last, last)])
  planner.set_limits(limits(3, 2, last))
  expect planner.next_action(last - 10) == :sleep_with_timer(last - 3)
  planner.set_limits(limits(last, last, last))
  expect planner.next_action(each(0, 1, last - 1)) == :stay_awake_until(last)
  expect_to_fire(edit planner, last, 'a')
}

test "an alarm at the clock's last tick isn't mistaken for an empty slot" {
  var planner = Planner<Char>.new(4)
  _ = planner.add(once('a', 0, 0), 0)
  _ = planner.add(once('z', Int.max_value(), Int.max_value()), 0)
  expect wake(edit planner, 0) == "a"
  expect planner.next_wake() == Int.max_value() and wake(edit planner, Int.max_value()) == "z"
}

test "a repeating alarm ends with the clock" {
  last = Int.max_value()
  var planner = Planner<Char>.new(1)
  handle = planner.add(repeating('r', 0, 0, 1), 0)
  expect planner.next_event(last) == :missed(handle, repeating('r', 0, 0, 1), last)
  expect wake(edit planner, last) == "r" and planner.size == 0

  _ = planner.add(repeating('s', 0, 0, last - 1), 0)
  expect wake(edit planner, last) == "missed:ss" and planner.size == 0
}
