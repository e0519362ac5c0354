// What firmware can do to a planner. The laws are about lists of these calls and steps.

import ../wakeup { Alarm, Event, Handle, Limits, Planner, Tick, Window }

// Every call that can change a planner after setup. The laws all use this list, so a new call
// that's added here comes under each of them.
pub type Call =
  | add(Alarm<Int>)
  | move(Handle, Window)
  | cancel(Handle)
  | undo_cancel
  | clear
  | set_limits(Limits)
  | next_event

// A call, and what the clock reads when it's made. The times in a list needn't be in order.
pub type TimedCall = (Call, Tick)

pub type Outcome =
  // An alarm was added, moved or brought back, and waits for this window under this handle.
  | scheduled(Handle, Window)
  | event(Event<Int>)

// Returns none if the call neither gave an alarm a window nor took an event.
pub fn make_call(edit planner: Planner<Int>, call: Call, now: Tick) -> Outcome? {
  claim never allocates

  // Apart from an event, a call gives no alarm a window but the one that it returns.
  claim every handle: Handle {
    if call is not :next_event and planner.get(handle) is some(alarm) {
      (old planner).get(handle) == alarm or result == :scheduled(handle, alarm.window)
    }
  }

  match call {
    :add(alarm) => {
      handle = planner.add(alarm, now) catch _ { return none }
      return :scheduled(handle, alarm.window)
    }
    :move(handle, window) => {
      planner.move(handle, window, now) catch _ { return none }
      return :scheduled(handle, window)
    }
    :cancel(handle) => _ = planner.cancel(handle)
    :undo_cancel => {
      handle = planner.undo_cancel(now) catch _ { return none }
      alarm = planner.get(handle) else never
      return :scheduled(handle, alarm.window)
    }
    :clear => planner.clear()
    :set_limits(limits) => planner.set_limits(limits) catch _ {}
    :next_event => return :event(try planner.next_event(now))
  }

  none
}

// What a watch that has a clock may do next. Each time is a reading of that clock, and each law
// says how far it lets the clock go.
pub type Step =
  | call(Call)
  // It does what `next_action` says. If that's to wait, the clock goes to this time, as when a
  // button is pressed, unless the wait has to end sooner.
  | do_as_told(Tick)
  // The clock goes to this time without `next_action` being asked, as during a chore.
  | clock_goes_to(Tick)
