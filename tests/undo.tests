// Checks what `undo_cancel` brings back, and then when it refuses.

import wakeup { Alarm, Planner, Window }
import ./helpers { expect_to_fire, limits, once, repeating, wake }

// Adds the alarm at time 0, in a table of four slots, and cancels it.
fn after_cancelling(alarm: Alarm<Char>) -> Planner<Char> {
  var planner = Planner<Char>.new(4)
  handle = planner.add(alarm, 0)
  expect planner.cancel(handle)
  planner
}

test "an undo brings a cancelled alarm back once, under a new handle" {
  var planner = Planner<Char>.new(4)
  expect planner.undo_cancel(0) fails :nothing_to_undo
  stale = planner.add(once('a', 10, 20), 0)
  expect planner.cancel(stale) and planner.size == 0 and planner.next_action(5) == :sleep

  handle = planner.undo_cancel(5)
  expect planner.get(handle) == once('a', 10, 20) and planner.next_wake() == 20
  expect planner.get(stale) is none and not planner.cancel(stale)
  expect planner.move(stale, Window { earliest: 50, latest: 60 }, 5) fails :stale_handle
  expect planner.next_event(20) == :fired(handle, once('a', 10, 20))
  expect planner.undo_cancel(20) fails :nothing_to_undo
}

test "only the last cancel that found its alarm is undone" {
  var planner = Planner<Char>.new(4)
  first = planner.add(once('a', 10, 20), 0)
  second = planner.add(once('b', 30, 40), 0)
  _ = planner.add(once('c', 1, 2), 0)
  expect planner.cancel(first) and planner.cancel(second) and not planner.cancel(first)
  (now, events) = each((2, "c"), (3, "missed:c"))
  expect wake(edit planner, now) == events

  handle = planner.undo_cancel(5)
  expect planner.get(handle) == once('b', 30, 40) and planner.size == 1
  expect planner.undo_cancel(5) fails :nothing_to_undo
}

test "a cancel can be undone on the window's last tick" {
  var planner = after_cancelling(once('a', 10, 20))
  _ = planner.undo_cancel(20)
  expect_to_fire(edit planner, 20, 'a')
}

test "an alarm comes back where it was moved to, and under the limits of the day" {
  var planner = Planner<Char>.new(4)
  stale = planner.add(once('a', 10, 20), 0)
  planner.move(stale, Window { earliest: 60, latest: 70 }, 0)
  expect planner.cancel(stale)
  planner.set_limits(limits(3, 2, 1000))

  handle = planner.undo_cancel(30)
  expect planner.get(handle) == once('a', 60, 70)
  expect planner.next_action(30) == :sleep_with_timer(67)
}

test "an undo brings back a window that an alarm was moved to, though it had fired at those times" {
  alarm = repeating('a', 100, 110, 100)
  var planner = Planner<Char>.new(4)
  stale = planner.add(alarm, 0)
  expect planner.next_event(105) == :fired(stale, alarm)
  planner.move(stale, alarm.window, 105)
  expect planner.cancel(stale)

  handle = planner.undo_cancel(105)
  expect handle != stale and planner.get(handle) == alarm
  expect planner.next_event(105) == :fired(handle, alarm)
  expect planner.next_event(105) is none and planner.next_wake() == 210
}

test "a repeating alarm comes back on its old rhythm, with no miss and no window twice" {
  var planner = Planner<Char>.new(4)
  first = planner.add(repeating('a', 100, 110, 100), 0)
  expect wake(edit planner, 105) == "a" and planner.cancel(first)
  second = planner.undo_cancel(105)
  expect planner.get(second) == repeating('a', 200, 210, 100) and wake(edit planner, 105) == ""

  (now, earliest, events) = each((410, 400, "a"), (411, 500, ""))
  expect planner.cancel(second)
  third = planner.undo_cancel(now)
  expect planner.get(third) == repeating('a', earliest, earliest + 10, 100)
  expect wake(edit planner, now) == events
}

test "a window that was reported missed doesn't come back, even if the clock does" {
  var planner = Planner<Char>.new(1)
  stale = planner.add(repeating('a', 100, 110, 100), 0)
  expect wake(edit planner, 250) == "missed:aa" and planner.cancel(stale)
  handle = planner.undo_cancel(105)
  expect planner.get(handle) == repeating('a', 300, 310, 100)
}

test "an undo skips any number of windows at once" {
  last = Int.max_value()
  (period, now) = each((1, last), (1 << 62, 1 << 62))
  var planner = after_cancelling(repeating('a', 0, 0, period))
  handle = planner.undo_cancel(now)
  expect planner.get(handle) == repeating('a', now, now, period)
  expect wake(edit planner, now) == "a" and planner.size == 0
}

test "an undo is refused a tick after the window closes, unless the clock goes back" {
  var planner = after_cancelling(once('a', 10, 20))
  for _ in 0..2 { expect planner.undo_cancel(21) fails :window_passed }
  expect planner.next_event(21) is none
  _ = planner.undo_cancel(20)
  expect_to_fire(edit planner, 20, 'a')
}

test "an undo is refused if the clock has no room for the whole of another window" {
  last = Int.max_value()
  (alarm, now) =
    each((repeating('b', 0, 0, 1 << 62), (1 << 62) + 1), (repeating('b', 0, 10, last - 9), 11))

  var planner = after_cancelling(alarm)
  expect planner.undo_cancel(now) fails :window_passed
}

test "an undo that finds the table full can be tried again when there's room" {
  var planner = Planner<Char>.new(1)
  stale = planner.add(once('a', 10, 50), 0)
  expect planner.cancel(stale)
  heir = planner.add(once('b', 5, 8), 0)
  expect planner.undo_cancel(6) fails :full
  expect wake(edit planner, 8) == "b"

  handle = planner.undo_cancel(9)
  expect not planner.cancel(heir) and not planner.cancel(stale)
  expect planner.get(handle) == once('a', 10, 50)
}

test "a full table is the last reason to refuse an undo" {
  var planner = Planner<Char>.new(1)
  handle = planner.add(once('a', 10, 50), 0)
  expect planner.undo_cancel(0) fails :nothing_to_undo
  expect planner.cancel(handle)
  _ = planner.add(once('b', 5, 8), 0)
  expect planner.undo_cancel(51) fails :window_passed
}

test "an undo that's refused skips no windows" {
  var planner = Planner<Char>.new(1)
  stale = planner.add(repeating('a', 100, 110, 100), 0)
  expect planner.cancel(stale)
  _ = planner.add(once('b', 5, 8), 0)
  expect planner.undo_cancel(950) fails :full
  expect wake(edit planner, 8) == "b"
  handle = planner.undo_cancel(8)
  expect planner.get(handle) == repeating('a', 100, 110, 100)
}
