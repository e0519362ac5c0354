// Checks how long a watch that does as it's told stays awake.

import wakeup { Alarm, Limits, Window }
import ./firmware { Firmware }
import ./helpers { letter, once, planner_with, repeating }

const lag_of_ten = Limits { lag: 10, shortest_sleep: 1, longest_sleep: 1_000_000 }

// Six alarms with a period of 60, which open 10 ticks apart.
fn staggered(width: Int) -> List<Alarm<Char>> {
  List.filled_by(6, at => repeating(letter(at), 10 * at, 10 * at + width, 60))
}

test "six alarms with wide windows let the watch sleep for nine tenths of a day" {
  planner = planner_with(8, Limits { ..lag_of_ten, longest_sleep: 1000 }, staggered(45))
  day = Firmware { end: 86_400 }.run(planner)
  expect day.sleeps == 1728 and day.awake == 8640
  expect day.log[..9].join(" ") == "0:a timer:45 45:b 45:c 45:d 45:e until:50 50:f timer:95"
}

test "two chores that keep retrying never keep it awake" {
  planner = planner_with(8, lag_of_ten, [once('a', 0, 1000), once('b', 5, 1005)])
  day = Firmware { end: 86_400, retry: Window { earliest: 11, latest: 1011 } }.run(planner)
  expect day.sleeps == 87 and day.awake == 0
  expect day.log[..5].join(" ") == "0:a timer:995 995:b 995:a timer:1996"
}

type UpTo12 = Int where 0 <= it <= 12

// The window is `spare` ticks wider than it has to be, and the next opens `gap + 1` after it
// closes.
data WideRequest { start: UpTo12, spare: UpTo12, gap: UpTo12 }
type WideRequests = List<WideRequest> where it.size <= 8

test "with wide windows, the waits between two sleeps add up to the lag at most" (
  requests: WideRequests,
  lag: UpTo12,
  spare_sleep: UpTo12,
) {
  limits = Limits { lag, shortest_sleep: 1 + spare_sleep, longest_sleep: 20 }
  alarms = requests.map(request => {
    width = lag + limits.shortest_sleep + request.spare
    repeating('a', request.start, request.start + width, width + 1 + request.gap)
  })

  expect Firmware { end: 300 }.run(planner_with(8, limits, alarms)).longest_awake <= lag
}

// Each is too near to sleep for once the one before has fired.
test "narrow windows can still keep the watch awake for good" {
  day = Firmware { end: 6000 }.run(planner_with(8, lag_of_ten, staggered(0)))
  expect day.sleeps == 0 and day.awake == 6000
}
