import ./tests/helpers {
  every_order, expect_to_fire, limits, once, repeating, slow_planner, wake, wake_in_any_order,
}

test "an empty table has nothing to wake up for" {
  var planner = Planner<Char>.new(4)
  expect planner.next_wake() is none and planner.next_event(Int.max_value()) is none
}

test "alarms whose windows overlap share a wake-up" {
  var planner = Planner<Char>.new(4)
  _ = planner.add(once('a', 10, 30), 0)
  _ = planner.add(once('b', 15, 20), 0)
  _ = planner.add(once('c', 21, 40), 0)
  expect planner.next_wake() == 20 and wake(edit planner, 20) == "b a"
  expect planner.next_wake() == 40 and wake(edit planner, 40) == "c"
  expect planner.next_wake() is none and planner.size == 0
}

test "a window includes both of its ends, and nothing beyond them" {
  (now, events) = each((9, ""), (10, "a"), (20, "a"), (21, "missed:a"))
  var planner = Planner<Char>.new(1)
  _ = planner.add(once('a', 10, 20), 0)
  expect wake(edit planner, now) == events
  expect wake(edit planner, now) == ""
}

test "an alarm that's at its deadline goes first" {
  var planner = Planner<Char>.new(3)
  _ = planner.add(once('a', 0, 50), 0)
  _ = planner.add(once('b', 25, 25), 0)
  _ = planner.add(once('c', 20, 20), 0)
  expect wake(edit planner, 20) == "c a"
}

test "of alarms with the same deadline, the one that opens first is the most urgent" {
  alarms = [once('a', 99, 100), once('b', 90, 100), once('c', 10, 500)]
  (now, events) = each((97, "b c"), (99, "b a c"), (101, "missed:b missed:a c"))
  var planner = Planner<Char>.new(3)
  for at in each(every_order) { _ = planner.add(alarms[at], 0) }
  expect wake(edit planner, now) == events
}

test "urgency tells windows apart at both ends of the clock" {
  last = Int.max_value()
  alarms = [once('a', last - 1, last - 1), once('b', 0, last), once('c', 1, last)]
  var planner = Planner<Char>.new(4)
  for at in each(every_order) { _ = planner.add(alarms[at], 0) }
  expect wake(edit planner, last - 1) == "a b c"
}

test "a full table refuses a newcomer until an alarm has fired" {
  var planner = Planner<Char>.new(2)
  _ = planner.add(once('a', 1, 1), 0)
  _ = planner.add(once('b', 5, 5), 0)
  expect planner.add(once('c', 0, 0), 0) fails :full
  expect wake(edit planner, 1) == "a"
  _ = planner.add(once('d', 5, 6), 1)
  expect wake(edit planner, 5) == "b d"
}

test "a window that can't be met is refused" {
  var planner = Planner<Char>.new(1)
  expect planner.add(once('a', 9, 8), 0) fails :backward_window
  expect planner.add(once('a', 5, 8), 9) fails :window_passed
  _ = planner.add(once('a', 5, 9), 9)
  expect wake(edit planner, 9) == "a"
}

test "an alarm at the clock's last tick isn't mistaken for an empty slot" {
  var planner = Planner<Char>.new(4)
  _ = planner.add(once('a', 0, 0), 0)
  _ = planner.add(once('z', Int.max_value(), Int.max_value()), 0)
  expect wake(edit planner, 0) == "a"
  expect planner.next_wake() == Int.max_value() and wake(edit planner, Int.max_value()) == "z"
}

test "a cancelled alarm neither fires nor wakes the watch" {
  var planner = Planner<Char>.new(2)
  first = planner.add(once('a', 0, 10), 0)
  _ = planner.add(once('b', 0, 20), 0)
  expect planner.cancel(first) and not planner.cancel(first)
  expect planner.next_wake() == 20 and wake(edit planner, 20) == "b"
}

test "an alarm can be moved either way, even in a full table" {
  var planner = Planner<Char>.new(2)
  handle = planner.add(once('a', 0, 10), 0)
  _ = planner.add(once('b', 20, 20), 0)
  planner.move(handle, Window { earliest: 30, latest: 40 }, 0)
  expect planner.next_wake() == 20 and wake(edit planner, 20) == "b"
  planner.move(handle, Window { earliest: 22, latest: 25 }, 20)
  expect planner.next_wake() == 25 and planner.next_event(25) == :fired(handle, once('a', 22, 25))
}

test "a move that's refused leaves the alarm where it was" {
  var planner = Planner<Char>.new(1)
  handle = planner.add(once('a', 10, 20), 0)
  expect planner.move(handle, Window { earliest: 9, latest: 8 }, 5) fails :backward_window
  expect planner.move(handle, Window { earliest: 0, latest: 4 }, 5) fails :window_passed
  expect planner.get(handle) == once('a', 10, 20) and planner.next_wake() == 20
}

type Ending = fired | missed | cancelled | cleared

test "a stale handle can't disturb the alarm that inherited its slot" {
  var planner = Planner<Char>.new(1)
  stale = planner.add(once('a', 0, 10), 0)
  match each(Ending.all) {
    :fired => expect wake(edit planner, 10) == "a"
    :missed => expect wake(edit planner, 11) == "missed:a"
    :cancelled => expect planner.cancel(stale)
    :cleared => planner.clear()
  }

  _ = planner.add(once('b', 20, 30), 11)
  expect planner.get(stale) is none and not planner.cancel(stale)
  expect planner.move(stale, Window { earliest: 90, latest: 99 }, 11) fails :stale_handle
  expect planner.next_wake() == 30 and wake(edit planner, 30) == "b"
}

test "a chore can cancel and add alarms in the middle of a wake-up" {
  var planner = Planner<Char>.new(2)
  _ = planner.add(once('a', 0, 10), 0)
  second = planner.add(once('b', 0, 20), 0)
  expect planner.next_event(10) is some(:fired(_, alarm)) and alarm.chore == 'a'
  expect planner.cancel(second)
  _ = planner.add(once('c', 10, 30), 10)
  expect wake(edit planner, 10) == "c"
}

test "a repeating alarm doesn't drift when it fires early" {
  var planner = Planner<Char>.new(1)
  handle = planner.add(repeating('r', 10, 20, 100), 0)
  expect wake(edit planner, 12) == "r" and planner.next_wake() == 120
  expect wake(edit planner, 109) == "" and wake(edit planner, 120) == "r"
  expect planner.get(handle) == repeating('r', 210, 220, 100)
  expect planner.cancel(handle) and planner.next_wake() is none
}

test "moving a repeating alarm moves its later windows too" {
  var planner = Planner<Char>.new(1)
  handle = planner.add(repeating('r', 10, 20, 100), 0)
  planner.move(handle, Window { earliest: 50, latest: 55 }, 0)
  expect wake(edit planner, 55) == "r" and planner.get(handle) == repeating('r', 150, 155, 100)
}

test "a repeating alarm whose windows would share a tick is refused" {
  var planner = Planner<Char>.new(1)
  expect planner.add(repeating('r', 10, 20, 10), 0) fails :windows_overlap
  expect planner.add(repeating('r', 10, 10, 0), 0) fails :windows_overlap
  handle = planner.add(repeating('r', 10, 20, 11), 0)
  expect planner.move(handle, Window { earliest: 10, latest: 21 }, 0) fails :windows_overlap
}

test "the windows that were slept through are reported together" {
  (now, events, next) = each(
    (21, "missed:r", 120),
    (120, "missed:r r", 220),
    (121, "missed:rr", 220),
    (315, "missed:rrr r", 420),
  )

  var planner = Planner<Char>.new(1)
  _ = planner.add(repeating('r', 10, 20, 100), 0)
  expect wake(edit planner, now) == events and planner.next_wake() == next
}

test "moving an overdue alarm drops the misses that haven't been reported" {
  var planner = slow_planner([])
  handle = planner.add(repeating('a', 100, 110, 100), 0)
  planner.move(handle, Window { earliest: 600, latest: 610 }, 550)
  expect wake(edit planner, 550) == "" and planner.next_action(550) == :sleep_with_timer(607)
  expect wake(edit planner, 607) == "a" and planner.get(handle) == repeating('a', 700, 710, 100)
}

test "a move that's refused drops none of an overdue alarm's misses" {
  alarm = repeating('a', 100, 110, 100)
  var planner = Planner<Char>.new(4)
  handle = planner.add(alarm, 0)
  expect planner.move(handle, Window { earliest: 500, latest: 510 }, 550) fails :window_passed
  expect planner.next_event(550) == :missed(handle, alarm, 5)
  expect planner.next_event(550) is none and planner.next_wake() == 610
}

test "a repeating alarm ends with the clock" {
  last = Int.max_value()
  var planner = Planner<Char>.new(1)
  handle = planner.add(repeating('r', 0, 0, 1), 0)
  expect planner.next_event(last) == :missed(handle, repeating('r', 0, 0, 1), last)
  expect wake(edit planner, last) == "r" and planner.size == 0

  _ = planner.add(repeating('s', 0, 0, last - 1), 0)
  expect wake(edit planner, last) == "missed:ss" and planner.size == 0
}

// On a 32,768 Hz clock, two days are more ticks than 32 bits can count.
test "an alarm can be moved two days ahead" {
  var planner = Planner<Char>.new(1)
  handle = planner.add(once('a', 10, 20), 0)
  planner.move(handle, Window { earliest: 5_662_310_400, latest: 5_662_343_168 }, 0)
  expect planner.next_wake() == 5_662_343_168 and wake(edit planner, 5_662_343_168) == "a"
}

test "a window can be two days wide, and repeat each week" {
  var planner = Planner<Char>.new(1)
  _ = planner.add(repeating('a', 0, 5_662_310_400, 19_818_086_400), 0)
  expect wake(edit planner, 0) == "a" and planner.next_wake() == 25_480_396_800
}

test "a window can be as wide and as far ahead, and a period as long, as the clock allows" {
  last = Int.max_value()
  alarm = each(once('a', 0, last), once('a', last, last), repeating('a', 0, last - 1, last))
  var planner = Planner<Char>.new(2)
  _ = planner.add(alarm, 0)
  moved = planner.add(
    Alarm { chore: 'b', window: Window { earliest: 0, latest: 0 }, period: alarm.period },
    0,
  )
  planner.move(moved, alarm.window, 0)
  expect planner.next_wake() == alarm.window.latest
  expect wake_in_any_order(edit planner, alarm.window.latest) == "a b" and planner.size == 0
}

test "an open alarm waits for its window again if the clock goes back" {
  var planner = Planner<Char>.new(2)
  _ = planner.add(once('a', 10, 20), 0)
  _ = planner.add(once('b', 15, 30), 0)
  expect planner.next_event(20) is some(:fired(_, alarm)) and alarm.chore == 'a'
  expect wake(edit planner, 14) == "" and planner.next_wake() == 30
  expect wake(edit planner, 15) == "b"
}

test "a window that fired or was missed isn't reported again if the clock goes back" {
  (first, events, next) = each((20, "r a", 120), (125, "missed:rr missed:a", 220))
  var planner = Planner<Char>.new(2)
  _ = planner.add(repeating('r', 10, 20, 100), 0)
  _ = planner.add(once('a', 10, 25), 0)
  expect wake(edit planner, first) == events
  for now in reverse 0..first { expect wake(edit planner, now) == "" }
  expect planner.next_wake() == next and wake(edit planner, next) == "r"
}

test "a window that had closed can be used again if the clock goes back" {
  var planner = Planner<Char>.new(2)
  handle = planner.add(once('a', 200, 210), 100)
  expect wake(edit planner, 100) == ""
  expect planner.add(once('b', 10, 20), 100) fails :window_passed
  _ = planner.add(once('b', 10, 20), 5)
  planner.move(handle, Window { earliest: 15, latest: 30 }, 5)
  expect planner.next_wake() == 20 and wake(edit planner, 20) == "b a"
}

test "a clock that's put ahead and corrected silences a repeating alarm until it's moved" {
  alarm = repeating('a', 100, 110, 100)
  var planner = Planner<Char>.new(4)
  handle = planner.add(alarm, 0)
  expect planner.next_event(1_000_000) == :missed(handle, alarm, 9999)
  expect wake(edit planner, 1_000_000) == "a"
  expect planner.next_event(105) is none and planner.next_wake() == 1_000_110

  planner.move(handle, alarm.window, 105)
  expect wake(edit planner, 105) == "a" and planner.next_wake() == 210
}

test "limits that are refused leave the old ones in place" {
  var planner = Planner<Char>.new(1)
  planner.set_limits(limits(50, 2, 1000))
  expect planner.set_limits(limits(7, 0, each(0, 9))) fails :zero_sleep
  expect planner.set_limits(limits(7, 5, each(0, 4))) fails :backward_sleeps
  expect planner.limits == limits(50, 2, 1000)
}

test "an add or a move with several faults is refused for the first of them" {
  var planner = Planner<Char>.new(1)
  handle = planner.add(repeating('a', 10, 20, 100), 0)
  expect planner.add(once('b', 9, 8), 50) fails :backward_window
  expect planner.add(repeating('b', 10, 20, 5), 50) fails :window_passed
  expect planner.add(repeating('b', 60, 70, 5), 50) fails :windows_overlap
  expect planner.add(once('b', 60, 70), 50) fails :full
  expect planner.cancel(handle)
  expect planner.move(handle, Window { earliest: 9, latest: 8 }, 50) fails :stale_handle
}

// Makes just the one mistake that leads to this refusal.
fn provoke(refusal: Refusal) {
  var planner = Planner<Char>.new(1)
  match refusal {
    :full => for _ in 0..2 { _ = planner.add(once('a', 10, 20), 0) }
    :stale_handle => {
      handle = planner.add(once('a', 10, 20), 0)
      expect planner.cancel(handle)
      planner.move(handle, Window { earliest: 50, latest: 60 }, 0)
    }
    :backward_window => _ = planner.add(once('a', 9, 8), 0)
    :window_passed => _ = planner.add(once('a', 5, 8), 9)
    :windows_overlap => _ = planner.add(repeating('r', 10, 20, 10), 0)
    :zero_sleep => planner.set_limits(limits(7, 0, 9))
    :backward_sleeps => planner.set_limits(limits(7, 5, 4))
    :nothing_to_undo => _ = planner.undo_cancel(0)
  }
}

// A new refusal won't compile here until it has a mistake and a text.
test "each refusal's text gives its real reason" {
  expected = each(Refusal.all)
  text = match expected {
    :full => "the alarm table is full"
    :stale_handle => "the alarm is over or was cancelled"
    :backward_window => "the window closes before it opens"
    :window_passed => "the window has already closed"
    :windows_overlap => "the window is as long as the period, or longer"
    :zero_sleep => "the shortest sleep is less than a tick"
    :backward_sleeps => "the longest sleep is less than the shortest"
    :nothing_to_undo => "there is no cancel to undo"
  }

  provoke(expected) catch refusal {
    expect refusal == expected and "{refusal}" == text and refusal.reason == text
    return
  }

  panic("the mistake wasn't refused")
}

test "a deadline can be less than the lag from the clock's start" {
  expect slow_planner([once('a', 2, 2)]).next_action(0) == :stay_awake_until(2)
}

test "a time plus the limits can be past the clock's end" {
  last = Int.max_value()
  var planner = slow_planner([once('a', last, last)])
  planner.set_limits(limits(3, 2, last))
  expect planner.next_action(last - 10) == :sleep_with_timer(last - 3)
  planner.set_limits(limits(last, last, last))
  expect planner.next_action(each(0, 1, last - 1)) == :stay_awake_until(last)
  expect_to_fire(edit planner, last, 'a')
}
