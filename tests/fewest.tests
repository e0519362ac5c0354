// Checks the number of wake-ups against a search of every possible plan. A set of ticks, whether
// it's a window or a plan, is a mask with a bit for each tick.

import wakeup { Alarm, Limits, Planner, Window }
import ./firmware { Firmware }
import ./helpers { letter, planner_with }

fn ticks_in(earliest: Int, latest: Int) -> Int { (1 << (latest + 1)) - (1 << earliest) }

// The size of the smallest set of ticks before `horizon` that has a tick in each window.
fn fewest_possible(windows: [Int], horizon: Int) -> Int {
  var fewest = horizon
  for plan in 0..1 << horizon {
    size = Int(u64(plan).count_ones())
    if size < fewest and windows.all(window => (window & plan) != 0) { fewest = size }
  }

  fewest
}

// Follows the plan up to `horizon`, and expects it to serve exactly these windows, in the fewest
// wake-ups. A window that closes later may be served too, but only if that costs nothing.
fn expect_best_plan(edit planner: Planner<Int>, windows: [Int], horizon: Int) {
  var wakes = 0, served = List<Int>()
  while planner.next_wake() is some(now) and now < horizon {
    wakes += 1
    while planner.next_event(now) is some(event) {
      :fired(_, alarm) = event else panic("an alarm was missed")
      Window { earliest, latest } = alarm.window
      expect earliest <= now <= latest
      if latest < horizon { served.push(ticks_in(earliest, latest)) }
    }
  }

  expect served.sorted() == windows.sorted()
  expect wakes == fewest_possible(windows, horizon)
}

// Checks these windows, and each way to add up to `more` others from `choices`. Returns how many
// cases that was.
fn check_all(edit chosen: List<Window>, choices: [Window], more: Int, horizon: Int) -> Int {
  var planner = Planner<Int>.new(max(chosen.size, 1))
  for chore, window in chosen { _ = planner.add(Alarm { chore, window }, 0) }
  expect_best_plan(edit planner, chosen.map(w => ticks_in(w.earliest, w.latest)), horizon)
  if more == 0 { return 1 }

  var cases = 1
  for at, window in choices {
    chosen.push(window)
    cases += check_all(edit chosen, choices[at..], more - 1, horizon)
    _ = chosen.pop()
  }

  cases
}

test "every choice of up to five windows on six ticks takes the fewest wake-ups" {
  set_time_limit(120s)
  var choices = List<Window>(), chosen = List<Window>()
  for earliest in 0..6 {
    for latest in earliest..6 { choices.push(Window { earliest, latest }) }
  }

  // There are 21 windows, and 26 choose 5 ways to pick up to five of them with repeats.
  expect check_all(edit chosen, choices, 5, 6) == 65_780
}

type UpTo11 = Int where 0 <= it <= 11
type UpTo5 = Int where 0 <= it <= 5
type Fate = kept | cancelled | moved(UpTo11)

// If the alarm repeats, `gap` ticks lie between one window and the next.
data ChangeableRequest { start: UpTo11, width: UpTo5, gap: UpTo5?, fate: Fate }
type ChangeableRequests = List<ChangeableRequest> where it.size <= 8

test "repeating, moved and cancelled alarms take the fewest wake-ups" (
  requests: ChangeableRequests,
) {
  horizon = 12
  var planner = Planner<Int>.new(8), windows = List<Int>()
  for chore, request in requests {
    ChangeableRequest { start, width, gap, fate } = request
    period = gap.map(ticks => width + 1 + ticks)
    window = Window { earliest: start, latest: start + width }
    handle = planner.add(Alarm { chore, window, period }, 0)
    var earliest: Int = start
    match fate {
      :kept => {}
      :cancelled => {
        expect planner.cancel(handle)
        continue
      }
      :moved(to) => {
        planner.move(handle, Window { earliest: to, latest: to + width }, 0)
        earliest = to
      }
    }

    while earliest + width < horizon {
      windows.push(ticks_in(earliest, earliest + width))
      earliest += period else break
    }
  }

  expect_best_plan(edit planner, windows, horizon)
}

// Runs firmware with these delays, and expects each window to be served once. Returns how many
// sleeps ran their full course.
fn count_slow_wakes(windows: [Window], limits: Limits, take delays: List<Int>) -> Int {
  alarms = List.filled_by(windows.size, at => Alarm { chore: letter(at), window: windows[at] })
  report = Firmware { delays }.run(planner_with(max(alarms.size, 1), limits, alarms))
  expect report.fired.sorted_by(alarm => alarm.chore) == alarms
  report.full_sleeps
}

test "slow hardware wakes no more than the best plan, for any three windows on eight ticks" {
  set_time_limit(120s)
  var choices = List<Window>()
  for earliest in 0..8 {
    for latest in earliest..8 { choices.push(Window { earliest, latest }) }
  }

  for i, first in choices {
    for j, second in choices[i..] {
      for third in choices[i + j..] {
        windows = [first, second, third]
        fewest = fewest_possible(windows.map(w => ticks_in(w.earliest, w.latest)), 8)
        for (lag, shortest_sleep) in [(0, 2), (1, 1), (2, 1), (2, 2)] {
          limits = Limits { lag, shortest_sleep, longest_sleep: 8 }
          for delay in 0..=lag { expect count_slow_wakes(windows, limits, [delay]) <= fewest }
        }
      }
    }
  }
}

type Delay = Int where -3 <= it <= 5
type Delays = List<Delay> where it.size >= 1
type Shortest = Int where 1 <= it <= 5

// The longest sleep is `spare` ticks more than the shortest.
data Hardware { lag: UpTo5, shortest: Shortest, spare: UpTo11, delays: Delays }

test "slow hardware wakes no more than the best plan, with varied limits, delays and buttons" (
  spans: List<(UpTo11, UpTo5)>,
  hardware: Hardware,
) {
  windows =
    spans.map(((start, width)) => Window { earliest: start, latest: min(start + width, 11) })
  shortest_sleep = hardware.shortest
  limits = Limits {
    lag: hardware.lag,
    shortest_sleep,
    longest_sleep: shortest_sleep + hardware.spare,
  }

  wakes = count_slow_wakes(windows, limits, hardware.delays.map(delay => Int(delay)))
  expect wakes <= fewest_possible(windows.map(w => ticks_in(w.earliest, w.latest)), 12)
}
