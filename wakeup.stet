// Groups alarms whose tolerance windows overlap into the fewest wake-ups.

pub module
