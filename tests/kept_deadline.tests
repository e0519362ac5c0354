// Checks rule 4 of `next_action`, which waits for a window that opens by the kept deadline, and
// then what changes that deadline.

import wakeup { Window }
import ./helpers { expect_to_fire, limits, once, repeating, slow_planner, wake }

test "slow hardware stays awake for a window that opens by the deadline that it woke for" {
  var planner = slow_planner([once('a', 10, 20), once('b', 20, 40)])
  expect planner.next_wake() == 20 and planner.next_action(0) == :sleep_with_timer(17)
  expect_to_fire(edit planner, 17, 'a')
  expect planner.next_action(17) == :stay_awake_until(20)
  expect_to_fire(edit planner, 20, 'b')
  expect planner.next_action(20) == :sleep
}

test "the watch goes back to sleep if the next window opens a tick after the kept deadline" {
  var planner = slow_planner([once('a', 10, 20), once('b', 21, 40)])
  expect_to_fire(edit planner, 17, 'a')
  expect planner.next_action(17) == :sleep_with_timer(37)
}

test "the watch stays awake only for a window that opens by the kept deadline" {
  var planner =
    slow_planner([once('a', 10, 20), once('b', 20, 40), once('c', 12, 45), once('d', 22, 50)])
  expect_to_fire(edit planner, 17, 'a')
  expect_to_fire(edit planner, 17, 'c')
  expect planner.next_action(17) == :stay_awake_until(20)
  expect_to_fire(edit planner, 20, 'b')
  expect planner.next_action(20) == :sleep_with_timer(47)
}

test "a window that opens within the lag, but after the kept deadline, isn't waited for" {
  var planner = slow_planner([once('a', 10, 20), once('b', 21, 40)])
  expect_to_fire(edit planner, 19, 'a')
  expect planner.next_action(19) == :sleep_with_timer(37)
}

test "a kept deadline that's more than the lag from now doesn't apply" {
  var planner = slow_planner([once('a', 990, 1000)])
  expect_to_fire(edit planner, 1000, 'a')
  _ = planner.add(once('b', 12, 40), 10)
  expect planner.next_action(10) == :sleep_with_timer(37)
}

test "a new planner has no kept deadline" {
  expect slow_planner([once('b', 20, 40)]).next_action(17) == :sleep_with_timer(37)
}

test "a deadline isn't kept if its alarm fires more than the lag before it" {
  var planner = slow_planner([once('a', 10, 20), once('b', 18, 40)])
  expect_to_fire(edit planner, 16, 'a')
  expect planner.next_action(each(16, 17)) == :sleep_with_timer(37)
}

test "a later firing replaces the kept deadline, even with an earlier one" {
  var planner = slow_planner([once('a', 10, 20), once('b', 20, 40)])
  expect_to_fire(edit planner, 17, 'a')
  _ = planner.add(once('c', 17, 18), 17)
  expect_to_fire(edit planner, 17, 'c')
  expect planner.next_action(17) == :sleep_with_timer(37)
}

test "a miss, a cancel, an undo, a move and new limits leave the kept deadline alone" {
  var planner = slow_planner([once('a', 10, 20)])
  expect_to_fire(edit planner, 17, 'a')
  _ = planner.add(once('b', 17, 17), 17)
  expect wake(edit planner, 18) == "missed:b"
  stale = planner.add(once('c', 30, 40), 18)
  expect planner.cancel(stale)
  handle = planner.undo_cancel(18)
  planner.move(handle, Window { earliest: 20, latest: 40 }, 18)
  planner.set_limits(limits(1, 2, 1000))
  expect planner.next_action(18) == :sleep_with_timer(39)
  expect planner.next_action(19) == :stay_awake_until(20)
}

test "a deadline stays kept when the alarm that it came from is cancelled" {
  var planner = slow_planner([])
  handle = planner.add(repeating('a', 10, 20, 100), 0)
  _ = planner.add(once('b', 20, 40), 0)
  expect_to_fire(edit planner, 17, 'a')
  expect planner.cancel(handle) and planner.next_action(17) == :stay_awake_until(20)
  expect_to_fire(edit planner, 20, 'b')
  expect planner.next_action(20) == :sleep

  brought_back = planner.undo_cancel(20)
  expect planner.get(brought_back) == repeating('a', 110, 120, 100)
  expect planner.next_action(20) == :sleep_with_timer(117)
}
