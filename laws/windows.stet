// Numbers an alarm's windows from 0, for the laws on firing and on the fewest wake-ups.

import ../wakeup { Alarm }

// A repeating alarm has as many windows as fit on the clock.
pub spec fn has_window(alarm: Alarm<Int>, n: Int) -> Bool {
  n == 0 or (n > 0 and alarm.period is not none and deadline(alarm, n) <= Int.max_value())
}

pub spec fn opening(alarm: Alarm<Int>, n: Int) -> Int {
  alarm.window.earliest + n * (alarm.period else 0)
}

pub spec fn deadline(alarm: Alarm<Int>, n: Int) -> Int {
  alarm.window.latest + n * (alarm.period else 0)
}

pub spec fn is_at_window(waiting: Alarm<Int>, alarm: Alarm<Int>, n: Int) -> Bool {
  waiting.period == alarm.period
    and waiting.window.earliest == opening(alarm, n)
    and waiting.window.latest == deadline(alarm, n)
}
