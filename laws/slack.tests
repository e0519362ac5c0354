import ../wakeup { Alarm, Window }
import ./helpers { every_hundred }

test "a watch waits for its whole lag, in parts, and for alarms that it adds and brings back" {
  var planner = Planner<Int>.new(3)
  planner.set_limits(Limits { lag: 3, shortest_sleep: 2, longest_sleep: 1000 })
  _ = planner.add(every_hundred, 0)
  handle = planner.add(Alarm { chore: 1, window: Window { earliest: 20, latest: 25 } }, 0)
  var steps: List<Step> = [
    :call(:cancel(handle)),
    :call(:add(Alarm { chore: 2, window: Window { earliest: 19, latest: 24 } })),
    :call(:undo_cancel),
  ]

  for time in [17, 18, 19, 19, 20, 20, 21] { steps.push(:do_as_told(time)) }
  expect waits_between_sleeps(edit planner, 17, 0, steps) == 3 and planner.size == 1
}

test "a watch spends all its slack in each wake-up, and wakes as late as its hardware may" {
  var planner = Planner<Int>.new(2), steps = List<Step>()
  planner.set_limits(Limits { lag: 3 + 6, shortest_sleep: 2, longest_sleep: 1000 })
  for _ in 0..2 { _ = planner.add(every_hundred, 0) }
  for deadline in [20, 120, 220] {
    steps.append([:do_as_told(999), :do_as_told(999), :clock_goes_to(deadline), :do_as_told(999)])
  }

  expect slack_prevents_misses(edit planner, 0, 6, steps) == 6
}
