// Checks starting over with `clear`.

import wakeup { Planner, Window }
import ./helpers { expect_to_fire, limits, once, repeating, slow_planner, wake, wake_in_any_order }

test "a cleared table is empty, and its old handles refer to nothing" {
  (capacity, now) = each((1, 5), (4, 0))
  var planner = Planner<Char>.new(capacity)
  stale = planner.add(once('a', 10, 20), 0)
  planner.clear()
  expect planner.size == 0 and planner.capacity() == capacity and planner.next_wake() is none

  _ = planner.add(once('b', 100, 110), now)
  expect planner.get(stale) is none and not planner.cancel(stale)
  expect planner.move(stale, Window { earliest: 50, latest: 60 }, now) fails :stale_handle
  expect planner.next_wake() == 110 and wake(edit planner, 110) == "b"
}

test "clearing twice revives no handle, even one that was already stale" {
  var planner = Planner<Char>.new(2)
  cancelled = planner.add(once('a', 10, 20), 0)
  expect planner.cancel(cancelled)
  cleared = planner.add(once('b', 10, 20), 0)
  planner.clear()
  planner.clear()
  _ = planner.add(once('c', 30, 40), 0)
  _ = planner.add(once('d', 30, 40), 0)
  expect not planner.cancel(cancelled) and not planner.cancel(cleared)
  expect wake_in_any_order(edit planner, 40) == "c d"
}

test "cleared alarms aren't reported as missed, and leave every slot free" {
  var planner = Planner<Char>.new(3)
  _ = planner.add(once('a', 10, 20), 0)
  _ = planner.add(repeating('b', 10, 20, 100), 0)
  _ = planner.add(once('c', 500, 600), 0)
  planner.clear()
  expect wake(edit planner, 1000) == ""

  for chore in "def".chars { _ = planner.add(once(chore, 2000, 2010), 1000) }
  expect planner.add(once('g', 2000, 2010), 1000) fails :full
  expect wake_in_any_order(edit planner, 2010) == "d e f" and planner.next_wake() is none
}

test "a chore can clear the table in the middle of a wake-up" {
  var planner = Planner<Char>.new(2)
  first = planner.add(once('a', 0, 10), 0)
  _ = planner.add(once('b', 0, 20), 0)
  expect planner.next_event(10) == :fired(first, once('a', 0, 10))
  planner.clear()
  _ = planner.add(once('c', 10, 30), 10)
  expect wake(edit planner, 10) == "c" and planner.next_wake() is none
}

test "clearing the table keeps the limits" {
  var planner = Planner<Char>.new(1)
  planner.set_limits(limits(50, 2, 1000))
  planner.clear()
  expect planner.limits == limits(50, 2, 1000)
}

test "clearing the table forgets the kept deadline" {
  var planner = slow_planner([once('a', 10, 20)])
  expect_to_fire(edit planner, 17, 'a')
  planner.clear()
  _ = planner.add(once('b', 20, 40), 17)
  expect planner.next_action(17) == :sleep_with_timer(37)
}

test "no alarm from before starting over can be brought back" {
  var planner = Planner<Char>.new(4)
  earlier = planner.add(once('a', 10, 20), 0)
  expect planner.cancel(earlier)
  if each(false, true) { _ = planner.add(once('b', 10, 20), 0) }
  planner.clear()
  expect planner.undo_cancel(5) fails :nothing_to_undo
  expect planner.next_action(5) == :sleep and wake(edit planner, 20) == ""

  later = planner.add(once('c', 30, 40), 20)
  expect planner.cancel(later)
  _ = planner.undo_cancel(20)
  expect wake(edit planner, 40) == "c"
}
