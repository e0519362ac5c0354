// Fills the largest table, clears it and fills it again. The old handles have to be stale, and only
// the new alarms may fire, each once.

import wakeup { Alarm, Handle, Planner, Window }
import ./firings { expect_each_to_fire_once }

const capacity = 65_536

fn fill(edit planner: Planner<Int>, window: Window) -> List<Handle> {
  var handles = List<Handle>()
  for chore in 0..capacity { handles.push(planner.add(Alarm { chore, window }, 0)) }
  handles
}

fn main() {
  var planner = Planner<Int>.new(capacity)
  stale = fill(edit planner, Window { earliest: 10, latest: 20 })
  planner.clear()
  fresh = fill(edit planner, Window { earliest: 30, latest: 40 })
  for handle in stale {
    if planner.cancel(handle) { panic("a cleared handle cancelled an alarm") }
  }

  if planner.next_wake() != 40 { panic("the next wake isn't the new alarms' deadline") }

  expect_each_to_fire_once(edit planner, fresh, 40)
}
