// Checks the hardware's limits, and what `next_action` says under them. Its rule 4 is checked in
// kept_deadline.tests.

import wakeup { Limits, Planner }
import ./helpers { every_order, expect_to_fire, limits, once, repeating, slow_planner, wake }

test "a new planner's limits are those of instant hardware" {
  expect Planner<Char>.new(1).limits == limits(0, 1, Int.max_value())
}

test "limits can be as small or as large as the clock allows, and leave the alarms alone" {
  last = Int.max_value()
  chosen = each(limits(0, 1, 1), limits(last, 1, 1), limits(last, last, last))
  var planner = Planner<Char>.new(2)
  handle = planner.add(once('a', 10, 20), 0)
  planner.set_limits(chosen)
  _ = planner.add(repeating('r', 30, 30, 1), 0)
  expect planner.limits == chosen and planner.get(handle) == once('a', 10, 20)
  expect planner.next_wake() == 20 and wake(edit planner, 20) == "a"
}

test "a new lag applies to the alarms that are waiting" {
  var planner = slow_planner([repeating('a', 100, 110, 100)])
  expect planner.next_action(0) == :sleep_with_timer(107)
  planner.set_limits(Limits { ..planner.limits, lag: 50 })
  expect planner.next_action(0) == :sleep_with_timer(60)
  expect planner.next_action(60) == :stay_awake_until(100)
  expect_to_fire(edit planner, 100, 'a')
  expect planner.next_action(100) == :sleep_with_timer(160)
}

test "instant hardware sleeps until the deadline" {
  var planner = Planner<Char>.new(1)
  expect planner.next_action(0) == :sleep
  _ = planner.add(once('a', 10, 20), 0)
  expect planner.next_action(0) == :sleep_with_timer(20)
  expect_to_fire(edit planner, 20, 'a')
}

test "the longest sleep cuts a long wait into parts" {
  var planner = slow_planner([once('a', 2400, 2500)])
  expect planner.next_action(0) == :sleep_with_timer(1000)
  expect planner.next_action(1002) == :sleep_with_timer(2002)
  expect planner.next_action(2002) == :sleep_with_timer(2497)
  expect_to_fire(edit planner, 2500, 'a')
}

test "a watch whose sleeps all have one length stays awake for what's left over" {
  var planner = Planner<Char>.new(4)
  planner.set_limits(limits(0, 5, 5))
  _ = planner.add(once('a', 12, 12), 0)
  expect planner.next_action(0) == :sleep_with_timer(5)
  expect planner.next_action(5) == :sleep_with_timer(10)
  expect planner.next_action(10) == :stay_awake_until(12)
  expect_to_fire(edit planner, 12, 'a')
}

test "waking later than the lag allows is oversleeping" {
  var planner = slow_planner([once('a', 2400, 2500)])
  expect planner.next_action(2501) == :take_event
  expect planner.next_event(2501) is some(:missed(_, alarm, 1)) and alarm.chore == 'a'
}

test "an open alarm waits for an urgent one that's too near to sleep for" {
  var planner = slow_planner([once('a', 100, 100), once('b', 50, 200)])
  expect planner.next_action(0) == :sleep_with_timer(97)
  expect planner.next_action(each(96, 97)) == :stay_awake_until(100)
  expect_to_fire(edit planner, 100, 'a')
  expect_to_fire(edit planner, 100, 'b')
}

test "an open alarm goes ahead of an urgent one if a button leaves time for the shortest sleep" {
  var planner = slow_planner([once('a', 100, 100), once('b', 50, 200)])
  expect_to_fire(edit planner, 95, 'b')
  expect planner.next_action(95) == :sleep_with_timer(97)
}

test "an open alarm doesn't wait for another with the same deadline" {
  alarms = [once('a', 99, 100), once('b', 90, 100), once('c', 10, 500)]
  var planner = slow_planner(each(every_order).map(at => alarms[at]))
  expect_to_fire(edit planner, 97, 'b')
  expect planner.next_action(97) == :stay_awake_until(99)
  expect_to_fire(edit planner, 99, 'a')
  expect_to_fire(edit planner, 99, 'c')
}

test "an alarm that repeats faster than the watch can sleep keeps it awake, and starves nothing" {
  var planner = slow_planner([repeating('r', 4, 4, 4), once('a', 0, 30)])
  for now in 0..100 by 4 {
    if now == 28 { expect_to_fire(edit planner, now, 'a') }
    expect planner.next_action(now) == :stay_awake_until(now + 4)
    expect_to_fire(edit planner, now + 4, 'r')
  }
}
