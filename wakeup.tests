// Checks the planner's main job: firing alarms, cancelling and moving them, and repeating them.
// Each other subject has a file in tests/.

import ./tests/helpers { every_order, once, repeating, slow_planner, wake }

// The ways for an alarm to leave its slot.
type Ending = fired | missed | cancelled | cleared

test "an empty table has nothing to wake up for" {
  var planner = Planner<Char>.new(4)
  expect planner.next_wake() is none and planner.next_event(Int.max_value()) is none
}

test "alarms whose windows overlap share a wake-up" {
  var planner = Planner<Char>.new(4)
  _ = planner.add(once('a', 10, 30), 0)
  _ = planner.add(once('b', 15, 20), 0)
  _ = planner.add(once('c', 21, 40), 0)
  expect planner.next_wake() == 20 and wake(edit planner, 20) == "b a"
  expect planner.next_wake() == 40 and wake(edit planner, 40) == "c"
  expect planner.next_wake() is none and planner.size == 0
}

test "a window includes both of its ends, and nothing beyond them" {
  (now, events) = each((9, ""), (10, "a"), (20, "a"), (21, "missed:a"))
  var planner = Planner<Char>.new(1)
  _ = planner.add(once('a', 10, 20), 0)
  expect wake(edit planner, now) == events
  expect wake(edit planner, now) == ""
}

test "an alarm that's at its deadline goes first" {
  var planner = Planner<Char>.new(3)
  _ = planner.add(once('a', 0, 50), 0)
  _ = planner.add(once('b', 25, 25), 0)
  _ = planner.add(once('c', 20, 20), 0)
  expect wake(edit planner, 20) == "c a"
}

test "of alarms with the same deadline, the one that opens first is the most urgent" {
  alarms = [once('a', 99, 100), once('b', 90, 100), once('c', 10, 500)]
  (now, events) = each((97, "b c"), (99, "b a c"), (101, "missed:b missed:a c"))
  var planner = Planner<Char>.new(3)
  for at in each(every_order) { _ = planner.add(alarms[at], 0) }
  expect wake(edit planner, now) == events
}

test "a cancelled alarm neither fires nor wakes the watch" {
  var planner = Planner<Char>.new(2)
  first = planner.add(once('a', 0, 10), 0)
  _ = planner.add(once('b', 0, 20), 0)
  expect planner.cancel(first) and not planner.cancel(first)
  expect planner.next_wake() == 20 and wake(edit planner, 20) == "b"
}

test "an alarm can be moved either way, even in a full table" {
  var planner = Planner<Char>.new(2)
  handle = planner.add(once('a', 0, 10), 0)
  _ = planner.add(once('b', 20, 20), 0)
  planner.move(handle, Window { earliest: 30, latest: 40 }, 0)
  expect planner.next_wake() == 20 and wake(edit planner, 20) == "b"
  planner.move(handle, Window { earliest: 22, latest: 25 }, 20)
  expect planner.next_wake() == 25 and planner.next_event(25) == :fired(handle, once('a', 22, 25))
}

test "a stale handle can't disturb the alarm that inherited its slot" {
  var planner = Planner<Char>.new(1)
  stale = planner.add(once('a', 0, 10), 0)
  match each(Ending.all) {
    :fired => expect wake(edit planner, 10) == "a"
    :missed => expect wake(edit planner, 11) == "missed:a"
    :cancelled => expect planner.cancel(stale)
    :cleared => planner.clear()
  }

  _ = planner.add(once('b', 20, 30), 11)
  expect planner.get(stale) is none and not planner.cancel(stale)
  expect planner.move(stale, Window { earliest: 90, latest: 99 }, 11) fails :stale_handle
  expect planner.next_wake() == 30 and wake(edit planner, 30) == "b"
}

test "a chore can cancel and add alarms in the middle of a wake-up" {
  var planner = Planner<Char>.new(2)
  _ = planner.add(once('a', 0, 10), 0)
  second = planner.add(once('b', 0, 20), 0)
  expect planner.next_event(10) is some(:fired(_, alarm)) and alarm.chore == 'a'
  expect planner.cancel(second)
  _ = planner.add(once('c', 10, 30), 10)
  expect wake(edit planner, 10) == "c"
}

test "a repeating alarm doesn't drift when it fires early" {
  var planner = Planner<Char>.new(1)
  handle = planner.add(repeating('r', 10, 20, 100), 0)
  expect wake(edit planner, 12) == "r" and planner.next_wake() == 120
  expect wake(edit planner, 109) == "" and wake(edit planner, 120) == "r"
  expect planner.get(handle) == repeating('r', 210, 220, 100)
  expect planner.cancel(handle) and planner.next_wake() is none
}

test "moving a repeating alarm moves its later windows too" {
  var planner = Planner<Char>.new(1)
  handle = planner.add(repeating('r', 10, 20, 100), 0)
  planner.move(handle, Window { earliest: 50, latest: 55 }, 0)
  expect wake(edit planner, 55) == "r" and planner.get(handle) == repeating('r', 150, 155, 100)
}

test "the windows that were slept through are reported together" {
  (now, events, next) = each(
    (21, "missed:r", 120),
    (120, "missed:r r", 220),
    (121, "missed:rr", 220),
    (315, "missed:rrr r", 420),
  )

  var planner = Planner<Char>.new(1)
  _ = planner.add(repeating('r', 10, 20, 100), 0)
  expect wake(edit planner, now) == events and planner.next_wake() == next
}

test "moving an overdue alarm drops the misses that haven't been reported" {
  var planner = slow_planner([])
  handle = planner.add(repeating('a', 100, 110, 100), 0)
  planner.move(handle, Window { earliest: 600, latest: 610 }, 550)
  expect wake(edit planner, 550) == "" and planner.next_action(550) == :sleep_with_timer(607)
  expect wake(edit planner, 607) == "a" and planner.get(handle) == repeating('a', 700, 710, 100)
}
