// A watch that did nothing would satisfy some of the laws, so the tests in this folder check that
// theirs really run. They share this alarm.

import ../wakeup { Alarm, Window }

pub const every_hundred = Alarm {
  chore: 0,
  window: Window { earliest: 10, latest: 20 },
  period: 100,
}
