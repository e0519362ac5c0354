// Fills the largest table, and keeps it busy. Every alarm that wasn't cancelled has to fire exactly
// once, inside its window, and in the fewest wake-ups. Slow hardware may take no more than that.

import random
import wakeup { Alarm, Event, Handle, Limits, Planner, Window }

const capacity = 65_536
const instant_rounds = 4
const slow_rounds = 2

fn random_window(edit rng: random.Rng, now: Int) -> Window {
  earliest = now + rng.below(1_000_000)
  Window { earliest, latest: earliest + rng.below(1000) }
}

// Counts windows that share no tick with each other. Any plan needs a wake-up for each, so one that
// has no more than that is the best. Unlike the planner, this works back from the last to open.
fn count_disjoint(windows: [Window]) -> Int {
  var count = 0, free_before = Int.max_value()
  for window in reverse windows.sorted_by(window => window.earliest) {
    if window.latest < free_before {
      count += 1
      free_before = window.earliest
    }
  }

  count
}

// `owed` has the window that each alarm is still owed, if any.
fn serve(edit owed: List<Window?>, event: Event<Int>, now: Int) {
  :fired(_, alarm) = event else panic("an alarm was missed")
  window = owed[alarm.chore].take() else panic("an alarm fired that wasn't owed")
  if not window.earliest <= now <= window.latest { panic("an alarm left its window") }
}

// This and `run_slow` empty the table, and return how many times they woke.
fn run_instant(edit planner: Planner<Int>, edit owed: List<Window?>, edit now: Int) -> Int {
  var wakes = 0
  while planner.next_wake() is some(deadline) {
    now = deadline
    wakes += 1
    while planner.next_event(now) is some(event) { serve(edit owed, event, now) }
  }

  wakes
}

fn run_slow(edit planner: Planner<Int>, edit owed: List<Window?>, edit now: Int) -> Int {
  lag = 20
  planner.set_limits(Limits { lag, shortest_sleep: 5, longest_sleep: Int.max_value() })
  var wakes = 0, delays = random.new(2)
  loop {
    match planner.next_action(now) {
      :sleep => return wakes
      :sleep_with_timer(timer) => {
        now = timer + delays.between(0, lag)
        wakes += 1
      }
      :stay_awake_until(time) => now = time
      :take_event => serve(edit owed, planner.next_event(now) else panic("no event"), now)
    }
  }
}

fn main() {
  var planner = Planner<Int>.new(capacity), rng = random.new(1), now = 0
  var stale = List<Handle>()
  for round in 0..instant_rounds + slow_rounds {
    var owed = List<Window?>(), handles = List<Handle>()
    for chore in 0..capacity {
      window = random_window(edit rng, now)
      handles.push(planner.add(Alarm { chore, window }, now))
      owed.push(window)
    }

    newcomer = Alarm { chore: -1, window: random_window(edit rng, now) }
    refused = {
      _ = planner.add(newcomer, now)
      false
    } catch refusal {
      refusal == :full
    }

    if not refused { panic("a full table didn't refuse a newcomer") }
    for handle in stale {
      if planner.cancel(handle) { panic("a stale handle cancelled an alarm") }
    }

    for chore, handle in handles {
      match rng.below(4) {
        0 => {
          if not planner.cancel(handle) { panic("a live handle was refused") }
          owed[chore] = none
        }
        1 => {
          window = random_window(edit rng, now)
          planner.move(handle, window, now)
          owed[chore] = window
        }
        else => {}
      }
    }

    fewest = count_disjoint(owed.filter_map(window => window))
    if round < instant_rounds {
      wakes = run_instant(edit planner, edit owed, edit now)
      if wakes != fewest { panic("it woke {wakes} times, and the fewest is {fewest}") }
    } else {
      wakes = run_slow(edit planner, edit owed, edit now)
      if wakes > fewest {
        panic("slow hardware woke {wakes} times, and instant takes {fewest}")
      }
    }

    if owed.any(window => window is not none) { panic("an alarm was lost") }
    stale = handles
  }
}
