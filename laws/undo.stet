// An undo brings back no more than was cancelled.

import ../wakeup { Capacity, Handle, Planner }
import ./firmware { TimedCall, make_call }

// Makes any calls on a new planner, and returns how many alarms were brought back. That's none if
// an undo brought one back when no cancel was left to undo, or said that none was left when one
// was. Clearing leaves none.
pub fn one_undo_for_each_cancel(capacity: Capacity, calls: [TimedCall]) -> Int? {
  claim result is some(undos) and undos <= calls.count(((call, _)) => call is :cancel(_))

  var planner = Planner<Int>.new(capacity), can_undo = false, undos = 0
  for at, (call, now) in calls {
    invariant can_undo == (planner.last_cancelled is not none)
    invariant undos + Int(can_undo) <= calls[..at].count(((made, _)) => made is :cancel(_))

    match call {
      :cancel(handle) => if planner.cancel(handle) { can_undo = true }
      :undo_cancel => {
        _ = planner.undo_cancel(now) catch refusal {
          if can_undo == (refusal == :nothing_to_undo) { return none }
          continue
        }

        if not can_undo { return none }
        can_undo = false
        undos += 1
      }
      else => {
        _ = make_call(edit planner, call, now)
        if call is :clear { can_undo = false }
      }
    }
  }

  undos
}

// Follows one alarm through any calls that don't move it, however often it's cancelled and brought
// back. Returns how many events it had, or none if one was about a window that didn't open after
// all that had fired or been reported missed.
pub fn no_reported_window_comes_back(
  edit planner: Planner<Int>,
  first: Handle,
  calls: [TimedCall],
) -> Int? {
  proved require planner.get(first) is not none
  claim result is not none

  var handle = first, is_last_cancelled = false, reported_until = -1, events = 0
  for (call, now) in calls {
    invariant planner.get(handle) is not none or planner.has_expired(handle)
    invariant if planner.get(handle) is some(alarm) { reported_until < alarm.window.earliest }
    invariant if is_last_cancelled {
      planner.has_expired(handle)
        and if planner.last_cancelled is some(alarm) { reported_until < alarm.window.earliest }
    }

    match call {
      :cancel(named) => if planner.cancel(named) { is_last_cancelled = named == handle }
      :undo_cancel => {
        brought_back = planner.undo_cancel(now) catch _ { continue }
        if is_last_cancelled { handle = brought_back }
        is_last_cancelled = false
      }
      :move(named, _) if named == handle => {}
      :next_event => {
        (named, alarm, count) = match planner.next_event(now) else continue {
          :fired(named, alarm) => (named, alarm, 1)
          :missed(named, alarm, count) => (named, alarm, count)
        }

        if named != handle { continue }
        if alarm.window.earliest <= reported_until { return none }
        reported_until = alarm.window.latest + (count - 1) * (alarm.period else 0)
        events += 1
      }
      else => _ = make_call(edit planner, call, now)
    }
  }

  events
}
