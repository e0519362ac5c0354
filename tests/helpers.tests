// Builds alarms and planners for the tests, and takes their events. Each chore is a letter.

import wakeup { Alarm, Capacity, Limits, Planner, Tick, Window }

// The chore of a list's alarm: 'a' for the first, 'b' for the second, and so on.
pub fn letter(at: Size) -> Char { Char.of(u32(Int('a') + at)) else panic("too many alarms") }

pub fn once(chore: Char, earliest: Tick, latest: Tick) -> Alarm<Char> {
  Alarm { chore, window: Window { earliest, latest } }
}

pub fn repeating(chore: Char, earliest: Tick, latest: Tick, period: Tick) -> Alarm<Char> {
  Alarm { chore, window: Window { earliest, latest }, period }
}

pub fn limits(lag: Tick, shortest_sleep: Tick, longest_sleep: Tick) -> Limits {
  Limits { lag, shortest_sleep, longest_sleep }
}

// Every order in which three alarms can be added.
pub const every_order = [[0, 1, 2], [0, 2, 1], [1, 0, 2], [1, 2, 0], [2, 0, 1], [2, 1, 0]]

// Adds the alarms at time 0.
pub fn planner_with(capacity: Capacity, hardware: Limits, alarms: [Alarm<Char>]) -> Planner<Char> {
  var planner = Planner<Char>.new(capacity)
  planner.set_limits(hardware)
  for alarm in alarms { _ = planner.add(alarm, 0) }
  planner
}

// A table of four slots, on a watch that wakes up to 3 ticks late.
pub fn slow_planner(alarms: [Alarm<Char>]) -> Planner<Char> {
  planner_with(4, limits(3, 2, 1000), alarms)
}

// Runs a wake-up, and lists its events in order, as in "a b missed:c missed:ddd".
pub fn wake(edit planner: Planner<Char>, now: Tick) -> Text {
  var events = List<Text>()
  while planner.next_event(now) is some(event) {
    events.push(match event {
      :fired(_, alarm) => "{alarm.chore}"
      :missed(_, alarm, count) => "missed:" + "{alarm.chore}".repeat(count)
    })
  }

  events.join(" ")
}

// Does the same as `wake`, but sorts the events, for alarms whose order isn't promised.
pub fn wake_in_any_order(edit planner: Planner<Char>, now: Tick) -> Text {
  wake(edit planner, now).words().list().sorted().join(" ")
}

// Expects to be told to take an event, and that it fires this chore.
pub fn expect_to_fire(edit planner: Planner<Char>, now: Tick, chore: Char) {
  expect planner.next_action(now) == :take_event
  expect planner.next_event(now) is some(:fired(_, alarm)) and alarm.chore == chore
}
