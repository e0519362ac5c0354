// A watch that did nothing would satisfy some of the laws, so check that theirs really run.

import ./laws/helpers { every_hundred }
import ./wakeup { Window }

test "the punctual watch wakes early, is stopped at a deadline, and sets its clock back" {
  var watch = PunctualWatch.new(1, 0), steps = List<Step>()
  handle = watch.planner.add(every_hundred, 0)
  for time in [5, 12, 999, 15, 215] { steps.append([:clock_goes_to(time), :call(:next_event)]) }
  expect watch.firing_times(handle, every_hundred, steps) == [12, 120, 215]
}

test "an overslept alarm can give both of its two events" {
  var planner = Planner<Int>.new(1)
  _ = planner.add(every_hundred, 0)
  expect wake_up_ends(edit planner, 115) == 2
}

test "the planner beats a rival that wakes for each window" {
  var planner = Planner<Int>.new(2)
  _ = planner.add(every_hundred, 0)
  _ = planner.add(Alarm { chore: 1, window: Window { earliest: 50, latest: 115 } }, 0)
  expect wakes_fewest_times(edit planner, 300, [10, 50, 110, 210]) == 3
}

test "the punctual watch starts over, and sleeps past the deadline that it cleared" {
  var watch = PunctualWatch.new(1, 0)
  steps: List<Step> = [:call(:add(every_hundred)), :call(:clear), :clock_goes_to(999)]
  for step in steps { _ = watch.apply(step) }
  expect watch.now == 999
}

test "a watch that does as it's told wakes early, then as late as it may, and stays awake" {
  var watch = PunctualWatch.new(1, 0), steps = List<Step>()
  handle = watch.planner.add(every_hundred, 0)
  steps.push(:call(:set_limits(Limits { lag: 15, shortest_sleep: 2, longest_sleep: 1000 })))
  for time in [4, 999, 999, 999, 999, 205, 999, 999] { steps.push(:do_as_told(time)) }
  expect watch.firing_times(handle, every_hundred, steps) == [10, 120, 210]
}

test "slow hardware beats that rival too, apart from the sleeps that are cut short" {
  (longest_sleep, wakes) = each((1000, 3), (50, 3), (2, 0))
  var planner = Planner<Int>.new(2)
  planner.set_limits(Limits { lag: 3, shortest_sleep: 2, longest_sleep })
  _ = planner.add(every_hundred, 0)
  _ = planner.add(Alarm { chore: 1, window: Window { earliest: 50, latest: 112 } }, 0)
  expect slow_hardware_wakes_no_more(edit planner, 0, 300, [3, 0, 99], [10, 50, 110, 210]) == wakes
}

test "the punctual watch is stopped at the deadline of an alarm that it brought back" {
  var watch = PunctualWatch.new(1, 0)
  handle = watch.planner.add(every_hundred, 0)
  steps: List<Step> = [
    :call(:cancel(handle)),
    :clock_goes_to(150),
    :call(:undo_cancel),
    :clock_goes_to(999),
  ]
  for step in steps { _ = watch.apply(step) }
  expect watch.now == 220
}

test "a watch waits for its whole lag, in parts, and for alarms that it adds and brings back" {
  var planner = Planner<Int>.new(3)
  planner.set_limits(Limits { lag: 3, shortest_sleep: 2, longest_sleep: 1000 })
  _ = planner.add(every_hundred, 0)
  handle = planner.add(Alarm { chore: 1, window: Window { earliest: 20, latest: 25 } }, 0)
  var steps: List<Step> = [
    :call(:cancel(handle)),
    :call(:add(Alarm { chore: 2, window: Window { earliest: 19, latest: 24 } })),
    :call(:undo_cancel),
  ]

  for time in [17, 18, 19, 19, 20, 20, 21] { steps.push(:do_as_told(time)) }
  expect waits_between_sleeps(edit planner, 17, 0, steps) == 3 and planner.size == 1
}

test "a watch spends all its slack in each wake-up, and wakes as late as its hardware may" {
  var planner = Planner<Int>.new(2), steps = List<Step>()
  planner.set_limits(Limits { lag: 3 + 6, shortest_sleep: 2, longest_sleep: 1000 })
  for _ in 0..2 { _ = planner.add(every_hundred, 0) }
  for deadline in [20, 120, 220] {
    steps.append([:do_as_told(999), :do_as_told(999), :clock_goes_to(deadline), :do_as_told(999)])
  }

  expect slack_prevents_misses(edit planner, 0, 6, steps) == 6
}
