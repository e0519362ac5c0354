// Firmware's loop, for the tests that follow a watch through many wake-ups. It makes the same
// checks for all of them.

import wakeup { Alarm, Planner, Tick, Window }

pub data Firmware {
  // It runs until the table is empty, or the clock reaches `end`.
  start: Tick = 0,
  end: Tick = Int.max_value(),
  // Each sleep overruns by the next of these, up to the lag, and they repeat. A negative one is a
  // button that wakes the watch early.
  delays: List<Int> = [0],
  // How many ticks each chore takes. One that isn't here is instant.
  chore_times: Map<Char, Int> = Map(),
  // Each alarm that fires is added again, with this window counted from then.
  retry: Window? = none,
  // Without this, a miss fails the test.
  may_miss: Bool = false,
}

pub data Report {
  sleeps: Int = 0,
  // The sleeps that neither a button nor the longest sleep cut short.
  full_sleeps: Int = 0,
  // How many ticks the watch was told to stay awake for, in all and at most between two sleeps.
  awake: Int = 0,
  longest_awake: Int = 0,
  fired: List<Alarm<Char>> = [],
  // What it did, as in "0:a timer:45 45:missed:b until:50".
  log: List<Text> = [],
}

// Does as it's told. Expects each sleep and each wait to be within the limits, and each alarm that
// fires to be inside its window.
pub fn Firmware.run(self, take planner: Planner<Char>) -> Report {
  limits = planner.limits
  var report = Report {}, now = @start, waited = 0
  while now < @end {
    match planner.next_action(now) {
      :sleep => break
      :sleep_with_timer(timer) => {
        expect limits.shortest_sleep <= timer - now <= limits.longest_sleep
        report.log.push("timer:{timer}")
        delay = min(@delays[report.sleeps % @delays.size], limits.lag)
        is_cut_short =
          timer - now == limits.longest_sleep and planner.next_wake() != timer + limits.lag
        report.sleeps += 1
        if delay >= 0 and not is_cut_short { report.full_sleeps += 1 }
        waited = 0
        now = max(timer + delay, now + 1)
      }
      :stay_awake_until(time) => {
        expect 0 < time - now < limits.lag + limits.shortest_sleep
        report.log.push("until:{time}")
        waited += time - now
        report.awake += time - now
        report.longest_awake = max(report.longest_awake, waited)
        now = time
      }
      :take_event => match planner.next_event(now) else panic("no event was due") {
        :fired(_, alarm) => {
          expect alarm.window.earliest <= now <= alarm.window.latest
          report.log.push("{now}:{alarm.chore}")
          report.fired.push(alarm)
          now += @chore_times.get(alarm.chore) else 0
          if @retry is some(later) {
            window = Window { earliest: now + later.earliest, latest: now + later.latest }
            _ = planner.add(Alarm { ..alarm, window }, now)
          }
        }
        :missed(_, alarm, _) => {
          expect @may_miss
          report.log.push("{now}:missed:{alarm.chore}")
        }
      }
    }
  }

  report
}
