// Every call accepts all the numbers that the README allows.

import ../wakeup { Alarm, Handle, Limits, Planner, Window }

pub type CallName =
  | new
  | add_once
  | add_repeating
  | cancel
  | undo_cancel
  | clear
  | move
  | get
  | capacity
  | next_wake
  | next_event
  | set_limits
  | next_action

// These limits are the README's, written out again so that nothing in wakeup.stet can narrow them.
pub data Numbers {
  capacity: Int,
  chore: Int,
  earliest: Int,
  latest: Int,
  period: Int,
  now: Int,
  lag: Int,
  shortest_sleep: Int,
  longest_sleep: Int,
}
  where 1 <= capacity <= 65_536
    and earliest >= 0
    and latest >= 0
    and period >= 0
    and now >= 0
    and lag >= 0
    and shortest_sleep >= 0
    and longest_sleep >= 0

// A function's own `claim never panics` takes its `require` lines and its types for granted. So
// this stands where firmware does, and makes every call from plain numbers.
pub fn no_call_has_a_hidden_limit(
  edit planner: Planner<Int>,
  call: CallName,
  handle: Handle,
  numbers: Numbers,
) {
  claim never panics except [wakeup.out_of_generations]

  Numbers { capacity, chore, earliest, latest, period, now, lag, shortest_sleep, longest_sleep } =
    numbers
  window = Window { earliest, latest }
  match call {
    :new => _ = Planner<Int>.new(capacity)
    :add_once => _ = planner.add(Alarm { chore, window }, now) catch _ { return }
    :add_repeating => _ = planner.add(Alarm { chore, window, period }, now) catch _ { return }
    :cancel => _ = planner.cancel(handle)
    :undo_cancel => _ = planner.undo_cancel(now) catch _ { return }
    :clear => planner.clear()
    :move => planner.move(handle, window, now) catch _ {}
    :get => _ = planner.get(handle)
    :capacity => _ = planner.capacity()
    :next_wake => _ = planner.next_wake()
    :next_event => _ = planner.next_event(now)
    :set_limits => planner.set_limits(Limits { lag, shortest_sleep, longest_sleep }) catch _ {}
    :next_action => _ = planner.next_action(now)
  }
}
