// Checks how long a watch that does as it's told stays awake.

import wakeup { Alarm, Limits, Planner, Window }

data Day {
  sleeps: Int = 0,
  // How many ticks the watch was told to stay awake for, in all and at most between two sleeps.
  awake: Int = 0,
  longest_awake: Int = 0,
  // What it did, as in "0:a timer:45 45:b until:50".
  log: List<Text> = [],
}

// Does as it's told before `end`, waking exactly on its timer, and expects to miss nothing. With
// `retry`, each alarm that fires is added again, with that window counted from then.
fn live(alarms: [Alarm<Char>], limits: Limits, end: Int, retry: Window? = none) -> Day {
  var planner = Planner<Char>.new(8), day = Day {}, now = 0, woke_at = 0
  planner.set_limits(limits)
  for alarm in alarms { _ = planner.add(alarm, 0) }
  while now < end {
    match planner.next_action(now) {
      :sleep => break
      :sleep_with_timer(timer) => {
        day.log.push("timer:{timer}")
        day.sleeps += 1
        now = timer
        woke_at = timer
      }
      :stay_awake_until(time) => {
        day.log.push("until:{time}")
        day.awake += time - now
        day.longest_awake = max(day.longest_awake, time - woke_at)
        now = time
      }
      :take_event => {
        some(:fired(_, alarm)) = planner.next_event(now) else panic("no alarm fired")
        day.log.push("{now}:{alarm.chore}")
        if retry is some(later) {
          window = Window { earliest: now + later.earliest, latest: now + later.latest }
          _ = planner.add(Alarm { ..alarm, window }, now)
        }
      }
    }
  }

  day
}

const lag_of_ten = Limits { lag: 10, shortest_sleep: 1, longest_sleep: 1_000_000 }

// Six alarms with a period of 60, which open 10 ticks apart.
fn staggered(width: Int) -> List<Alarm<Char>> {
  List.filled_by(6, at => Alarm {
    chore: "abcdef".char_list()[at],
    window: Window { earliest: 10 * at, latest: 10 * at + width },
    period: 60,
  })
}

test "six alarms with wide windows let the watch sleep for nine tenths of a day" {
  day = live(staggered(45), Limits { ..lag_of_ten, longest_sleep: 1000 }, 86_400)
  expect day.sleeps == 1728 and day.awake == 8640
  expect day.log[..9].join(" ") == "0:a timer:45 45:b 45:c 45:d 45:e until:50 50:f timer:95"
}

test "two chores that keep retrying never keep it awake" {
  alarms = [
    Alarm { chore: 'a', window: Window { earliest: 0, latest: 1000 } },
    Alarm { chore: 'b', window: Window { earliest: 5, latest: 1005 } },
  ]

  day = live(alarms, lag_of_ten, 86_400, retry: Window { earliest: 11, latest: 1011 })
  expect day.sleeps == 87 and day.awake == 0
  expect day.log[..5].join(" ") == "0:a timer:995 995:b 995:a timer:1996"
}

type Few = Int where 0 <= it <= 12

// The window is `spare` ticks wider than it has to be, and the next opens `gap + 1` after it
// closes.
data Request { start: Few, spare: Few, gap: Few }
type Requests = List<Request> where it.size <= 8

test "with wide windows, the waits between two sleeps add up to the lag at most" (
  requests: Requests,
  lag: Few,
  spare_sleep: Few,
) {
  limits = Limits { lag, shortest_sleep: 1 + spare_sleep, longest_sleep: 20 }
  alarms = requests.map(request => {
    width = lag + limits.shortest_sleep + request.spare
    window = Window { earliest: request.start, latest: request.start + width }
    Alarm { chore: 'a', window, period: width + 1 + request.gap }
  })

  expect live(alarms, limits, 300).longest_awake <= lag
}

// Each is too near to sleep for once the one before has fired.
test "narrow windows can still keep the watch awake for good" {
  day = live(staggered(0), lag_of_ten, 6000)
  expect day.sleeps == 0 and day.awake == 6000
}
