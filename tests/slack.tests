// Checks the README's advice on slack, with firmware whose chores take time.

import wakeup { Action, Alarm, Limits, Planner, Window }

data Chore { name: Char, takes: Int, window: Window }

// Sets up a planner as the README advises.
fn with_slack(chores: [Chore], hardware: Limits) -> Planner<Chore> {
  total = chores.sum(chore => chore.takes)
  var planner = Planner<Chore>.new(8)
  planner.set_limits(Limits { ..hardware, lag: hardware.lag + total })
  for chore in chores {
    expect chore.window.earliest + total <= chore.window.latest
    _ = planner.add(Alarm { chore, window: chore.window }, 0)
  }

  planner
}

// Does as it's told until the table is empty, waking this late each time. Lists its events, as in
// "10:a 15:missed:b".
fn run(edit planner: Planner<Chore>, start: Int = 0, delay: Int = 0) -> List<Text> {
  var now = start, events = List<Text>()
  loop {
    match planner.next_action(now) {
      :sleep => return events
      :sleep_with_timer(timer) => now = timer + delay
      :stay_awake_until(time) => now = time
      :take_event => match planner.next_event(now) else panic("no event was due") {
        :fired(_, alarm) => {
          events.push("{now}:{alarm.chore.name}")
          now += alarm.chore.takes
        }
        :missed(_, alarm, _) => events.push("{now}:missed:{alarm.chore.name}")
      }
    }
  }
}

fn chore(name: Char, takes: Int, earliest: Int, latest: Int) -> Chore {
  Chore { name, takes, window: Window { earliest, latest } }
}

const instant = Limits { lag: 0, shortest_sleep: 1, longest_sleep: Int.max_value() }

test "leaving slack doesn't lose an alarm that fires without it" {
  var planner = with_slack([chore('a', 5, 100, 1000), chore('b', 0, 100, 1007)], instant)
  expect run(edit planner).filter(event => event.contains("missed")) == []
}

test "the watch wakes early enough for both chores" {
  var planner = with_slack([chore('a', 5, 100, 1000), chore('b', 1, 100, 1002)], instant)
  expect planner.limits.lag == 6 and planner.next_action(0) == :sleep_with_timer(994)
  expect run(edit planner) == ["994:a", "999:b"]
}

// These windows are wide enough, but they're added too near their ends.
test "a window that's already open needs its slack from now" {
  (now, events) = each((994, "994:a 999:b"), (1000, "1000:a 1005:missed:b"))
  var planner = Planner<Chore>.new(2)
  planner.set_limits(Limits { ..instant, lag: 6 })
  for chore in [chore('a', 5, 100, 1000), chore('b', 1, 101, 1000)] {
    _ = planner.add(Alarm { chore, window: chore.window }, now)
  }

  expect run(edit planner, now).join(" ") == events
}

type Few = Int where 0 <= it <= 6
type Start = Int where 0 <= it <= 60

// The window is `spare` ticks wider than all the chores take together.
data Request { start: Start, spare: Few, takes: Few }
type Requests = List<Request> where it.size <= 8
data Hardware { lag: Few, spare_sleep: Few, delay: Few }

test "firmware that leaves slack misses nothing" (requests: Requests, hardware: Hardware) {
  total = requests.sum(request => request.takes)
  chores = requests.map(r => chore('a', r.takes, r.start, r.start + total + r.spare))
  limits = Limits { lag: hardware.lag, shortest_sleep: 1 + hardware.spare_sleep, longest_sleep: 40 }
  var planner = with_slack(chores, limits)
  events = run(edit planner, delay: min(hardware.delay, hardware.lag))
  expect events.size == chores.size and not events.any(event => event.contains("missed"))
}

// The watch has waited for 8 ticks by 10, when B's chore takes one more. Unless C's window allows
// for that, its deadline is kept, and the watch waits for another 9.
test "slow chores need their time added to each window's width, if the watch is to sleep" {
  (width, action) = each((11, Action.stay_awake_until(20)), (12, Action.sleep_with_timer(22)))
  var planner = Planner<Char>.new(4)
  planner.set_limits(Limits { ..instant, lag: 10 })
  for (name, earliest) in [('a', 0), ('b', 10), ('c', 10), ('d', 20)] {
    _ = planner.add(Alarm { chore: name, window: Window { earliest, latest: earliest + width } }, 0)
  }

  expect planner.next_event(2) is not none and planner.next_action(2) == :stay_awake_until(10)
  expect planner.next_event(10) is not none and planner.next_event(11) is not none
  expect planner.next_action(11) == action
}
