// A handle that has expired is harmless for good, and clearing the table expires them all.

import ../wakeup { Handle, Planner, Tick, Window }
import ./firmware { TimedCall, make_call }

// Once an alarm is gone, its handle has expired. Whatever calls follow, no event names that handle,
// and using it changes nothing.
pub fn expired_handle_stays_harmless(
  edit planner: Planner<Int>,
  stale: Handle,
  calls: [TimedCall],
  window: Window,
  now: Tick,
) -> ProofOnly<Bool> {
  proved require planner.has_expired(stale)
  claim result

  for (call, time) in calls {
    invariant planner.has_expired(stale)

    outcome = make_call(edit planner, call, time)
    if outcome is some(:event(:fired(named, _) | :missed(named, _, _))) and named == stale {
      return proof_only(false)
    }
  }

  spec before = planner

  was_cancelled = planner.cancel(stale)
  planner.move(stale, window, now) catch refusal {
    return proof_only(not was_cancelled and refusal == :stale_handle and identical(planner, before))
  }

  proof_only(false)
}

// Makes any calls, clears the table, and returns every handle that those calls gave. They've all
// expired, and the table is empty and has the capacity that it had.
pub fn clearing_expires_every_handle(
  edit planner: Planner<Int>,
  calls: [TimedCall],
) -> List<Handle> {
  claim every handle in result { planner.has_expired(handle) }
  claim planner.size == 0 and planner.next_wake() is none
  claim planner.capacity() == (old planner).capacity()

  var given = List<Handle>()
  for (call, now) in calls {
    invariant every handle in given {
      planner.get(handle) is not none or planner.has_expired(handle)
    }

    if make_call(edit planner, call, now) is some(:scheduled(handle, _)) { given.push(handle) }
  }

  planner.clear()
  given
}
