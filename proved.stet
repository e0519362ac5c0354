// Laws about several calls. This file is only here for its proofs, and users can't import it.

import ./wakeup { Alarm, Handle, Planner, Tick, Window }

pub type Call =
  | add(Alarm<Int>, Tick)
  | cancel(Handle)
  | move(Handle, Window, Tick)
  | next_event(Tick)

// Once an alarm is over or cancelled, its handle has expired. Whatever calls follow, no event names
// that handle, and using it changes nothing.
pub fn expired_handle_stays_harmless(
  edit planner: Planner<Int>,
  stale: Handle,
  calls: [Call],
  window: Window,
  now: Tick,
) -> ProofOnly<Bool> {
  proved require planner.has_expired(stale)
  claim result

  for call in calls {
    invariant planner.has_expired(stale)

    match call {
      :add(alarm, time) => _ = planner.add(alarm, time) catch _ { continue }
      :cancel(handle) => _ = planner.cancel(handle)
      :move(handle, to, time) => planner.move(handle, to, time) catch _ {}
      :next_event(time) => {
        event = planner.next_event(time) else continue
        named = match event {
          :fired(handle, _) | :missed(handle, _, _) => handle
        }

        if named == stale { return proof_only(false) }
      }
    }
  }

  spec before = planner

  was_cancelled = planner.cancel(stale)
  planner.move(stale, window, now) catch refusal {
    return proof_only(not was_cancelled and refusal == :stale_handle and identical(planner, before))
  }

  proof_only(false)
}

// A wake-up at any time, however early or late, ends after at most two events for each alarm. It
// leaves nothing open, so the watch can then sleep for at least a tick.
pub fn wake_up_ends(edit planner: Planner<Int>, now: Tick) -> Int {
  claim terminates
  claim result <= 2 * (old planner).size
  claim planner.has_nothing_open(now)
  claim if planner.next_wake() is some(time) { now < time }

  var events = 0
  while planner.next_event(now) is not none {
    invariant events + planner.most_events_left(now) <= 2 * (old planner).size
    decreases planner.most_events_left(now)

    events += 1
  }

  events
}
