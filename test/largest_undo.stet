// Fills the largest table with alarms that repeat every other tick. Each is cancelled, and brought
// back at the clock's last tick, 2^62 windows later. Each has to fire there once, with no miss.

import wakeup { Alarm, Handle, Planner, Window }

const capacity = 65_536
const last = Int.max_value()

fn main() {
  var planner = Planner<Int>.new(capacity), stale = List<Handle>(), fresh = List<Handle>()
  for chore in 0..capacity {
    stale.push(
      planner.add(Alarm { chore, window: Window { earliest: 0, latest: 1 }, period: 2 }, 0)
    )
  }

  for handle in stale {
    if not planner.cancel(handle) { panic("a live handle was refused") }
    fresh.push(planner.undo_cancel(last))
    if planner.cancel(handle) { panic("an old handle cancelled the alarm that came back") }
  }

  var firings = List.filled(capacity, 0)
  while planner.next_event(last) is some(event) {
    :fired(handle, alarm) = event else panic("a skipped window was reported")
    if handle != fresh[alarm.chore] { panic("an alarm didn't fire under its new handle") }
    firings[alarm.chore] += 1
  }

  if firings.any(count => count != 1) { panic("an alarm didn't fire exactly once") }
}
