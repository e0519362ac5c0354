// What largest_clear.stet and largest_undo.stet both check at their end.

import wakeup { Handle, Planner, Tick }

// Takes every event at `now`. Each alarm has to fire exactly once, under `handles[chore]`.
pub fn expect_each_to_fire_once(edit planner: Planner<Int>, handles: [Handle], now: Tick) {
  var firings = List.filled(handles.size, 0)
  while planner.next_event(now) is some(event) {
    :fired(handle, alarm) = event else panic("an alarm was reported missed")
    if handle != handles[alarm.chore] { panic("an alarm fired under the wrong handle") }
    firings[alarm.chore] += 1
  }

  if firings.any(count => count != 1) { panic("an alarm didn't fire exactly once") }
}
