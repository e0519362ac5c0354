import ../wakeup { Limits, Window }
import ./helpers { every_hundred }

test "the planner beats a rival that wakes for each window" {
  var planner = Planner<Int>.new(2)
  _ = planner.add(every_hundred, 0)
  _ = planner.add(Alarm { chore: 1, window: Window { earliest: 50, latest: 115 } }, 0)
  expect wakes_fewest_times(edit planner, 300, [10, 50, 110, 210]) == 3
}

test "slow hardware beats a rival that wakes for each window, apart from sleeps cut short" {
  (longest_sleep, wakes) = each((1000, 3), (50, 3), (2, 0))
  var planner = Planner<Int>.new(2)
  planner.set_limits(Limits { lag: 3, shortest_sleep: 2, longest_sleep })
  _ = planner.add(every_hundred, 0)
  _ = planner.add(Alarm { chore: 1, window: Window { earliest: 50, latest: 112 } }, 0)
  expect slow_hardware_wakes_no_more(edit planner, 0, 300, [3, 0, 99], [10, 50, 110, 210]) == wakes
}
