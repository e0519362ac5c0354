#!/bin/sh
# Releases the demo, and checks that its whole year takes seconds at most and loses no chore.
set -e
stet release demo/main.stet -o tmp/year
timeout 10 tmp/year >tmp/year.txt

# The chores' counts follow from their periods, and from 8 reminders a day less the 335 called off.
# The slow watch may wake at most 630,721 times. It saves one, by doing its first refresh at boot.
diff - tmp/year.txt <<'END'
In 365 days         exact timers  with windows  slow to wake
screen refreshes         525,600       525,600       525,600
step counts              525,600       525,600       525,600
pulse readings           210,240       210,240       210,240
phone check-ins          315,360       315,360       315,360
battery checks            52,560        52,560        52,560
calendar syncs               365           365           365
reminders                  2,585         2,585         2,585
misses                         0             0             0
wake-ups               1,629,360       630,721       630,720

The windows saved 998,639 wake-ups, or 61%.
The average sleep grew from 19 seconds to 49.
The slow watch was told to stay awake for 3,002 ms in all.
END
