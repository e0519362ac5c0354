// Fills the largest table with alarms that repeat every other tick. Each is cancelled, and brought
// back at the clock's last tick, 2^62 windows later. Each has to fire there once, with no miss.

import wakeup { Alarm, Handle, Planner, Window }
import ./firings { expect_each_to_fire_once }

const capacity = 65_536
const last = Int.max_value()

fn main() {
  var planner = Planner<Int>.new(capacity), stale = List<Handle>(), fresh = List<Handle>()
  for chore in 0..capacity {
    stale.push(
      planner.add(Alarm { chore, window: Window { earliest: 0, latest: 1 }, period: 2 }, 0)
    )
  }

  for handle in stale {
    if not planner.cancel(handle) { panic("a live handle was refused") }
    fresh.push(planner.undo_cancel(last))
    if planner.cancel(handle) { panic("an old handle cancelled the alarm that came back") }
  }

  expect_each_to_fire_once(edit planner, fresh, last)
}
