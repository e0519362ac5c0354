// Each alarm fires exactly once in each of its windows, and every wake-up comes to an end.

import ../wakeup { Alarm, Capacity, Event, Handle, Planner, Tick }
import ./firmware { Step, make_call }
import ./windows { deadline, has_window, is_at_window, opening }

// A watch that does as `next_action` tells it, or else never sleeps past `next_wake`. It may do
// anything else, such as waking early, changing alarms or limits in the middle of a wake-up, or
// setting its clock back.
pub type PunctualWatch { planner: Planner<Int>, now: Tick }
  claim @planner.has_nothing_overdue(@now)

pub fn PunctualWatch.new(capacity: Capacity, now: Tick) -> PunctualWatch {
  PunctualWatch { planner: Planner<Int>.new(capacity), now }
}

// A punctual watch never misses an alarm.
pub fn PunctualWatch.apply(edit self, step: Step) -> Event<Int>? {
  claim result is not some(:missed(_, _, _))
  claim never panics except [wakeup.out_of_generations]

  match step {
    :call(call) => if make_call(edit @planner, call, @now) is some(:event(event)) { return event }
    :clock_goes_to(time) => @now = min(time, @planner.next_wake() else time)
    // This step never looks at `next_wake`, and may wake as much as the lag after its timer.
    :do_as_told(time) => match @planner.next_action(@now) {
      :sleep => @now = time
      :sleep_with_timer(timer) => @now = timer + min(time - timer, @planner.limits.lag)
      :stay_awake_until(end) => @now = min(time, end)
      :take_event => return @planner.next_event(@now)
    }
  }

  none
}

// Returns the times at which one alarm fired, during any steps that don't cancel, move or clear it.
// It fires exactly once in each window. After a move, this holds again from the new window.
pub fn PunctualWatch.firing_times(
  edit self,
  handle: Handle,
  alarm: Alarm<Int>,
  steps: [Step],
) -> List<Tick> {
  proved require @planner.get(handle) == alarm
  proved require every step in steps { not disturbs(step, handle) }

  // The nth firing is inside the nth window, so no window has two.
  claim every n, time in result {
    has_window(alarm, n) and opening(alarm, n) <= time <= deadline(alarm, n)
  }

  // No window has closed without its firing.
  claim if has_window(alarm, result.size) { @now <= deadline(alarm, result.size) }

  var times = List<Tick>()
  for step in steps {
    invariant waits_for_window(@planner, handle, alarm, times.size)

    if @apply(step) is some(:fired(named, _)) and named == handle { times.push(@now) }
  }

  times
}

// The step cancels, moves or clears this alarm.
spec fn disturbs(step: Step, handle: Handle) -> Bool {
  :call(call) = step else return false
  match call {
    :cancel(named) | :move(named, _) => named == handle
    :clear => true
    :add(_) | :undo_cancel | :set_limits(_) | :next_event => false
  }
}

// The alarm has reached its nth window, or is over if it has no such window.
spec fn waits_for_window(planner: Planner<Int>, handle: Handle, alarm: Alarm<Int>, n: Int) -> Bool {
  if not has_window(alarm, n) { return planner.has_expired(handle) }

  planner.get(handle) is some(waiting) and is_at_window(waiting, alarm, n)
}

// A wake-up at any time, however early or late, ends after at most twice as many events as there
// are alarms. It leaves nothing open, so the watch can then sleep for at least a tick.
pub fn wake_up_ends(edit planner: Planner<Int>, now: Tick) -> Int {
  claim terminates
  claim result <= 2 * (old planner).size
  claim planner.has_nothing_open(now)
  claim if planner.next_wake() is some(time) { now < time }

  var events = 0
  while planner.next_event(now) is not none {
    invariant events + planner.most_events_left(now) <= 2 * (old planner).size
    decreases planner.most_events_left(now)

    events += 1
  }

  events
}
