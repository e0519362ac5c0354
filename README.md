# wakeup

A fixed table of alarms for a watch that should sleep as much as it can. It groups alarms whose
tolerance windows overlap into the fewest wake-ups.
