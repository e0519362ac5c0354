#!/bin/sh
# A copy of a planner would allocate, fire alarms that the original had cancelled, and bring stale
# handles back to life. So the compiler has to refuse every program that would make one.
set -e
mkdir -p tmp
folder=$(mktemp -d tmp/copy.XXXXXX)
trap 'rm -rf "$folder"' EXIT

# Checks a firmware that adds an alarm, and then runs the lines on standard input.
check_firmware() {
  cat >"$folder/main.stet" <<END
import wakeup { Alarm, Planner, Window }

type Watch { planner: Planner<Int> }

fn main() {
  var planner = Planner<Int>.new(4)
  handle = planner.add(Alarm { chore: 1, window: Window { earliest: 0, latest: 10 } }, 0)
$(cat)
}
END
  stet check "$folder/main.stet" >"$folder/report.txt" 2>&1
}

expect_refused() {
  if check_firmware; then
    echo "$1 was accepted, and printed:"
    stet run "$folder/main.stet"
    exit 1
  fi

  grep -q "error: $2:" "$folder/report.txt" || { cat "$folder/report.txt"; exit 1; }
}

expect_refused "Using a planner after storing it" use-after-move <<'END'
  var watch = Watch { planner }
  Console.print("cancelled: {planner.cancel(handle)}")
  Console.print("fired: {watch.planner.next_event(10) is not none}")
END

expect_refused "Going back to a saved planner" unmet-trait <<'END'
  saved = copy planner
  newer = planner.add(Alarm { chore: 2, window: Window { earliest: 0, latest: 10 } }, 0)
  _ = planner.cancel(newer) and planner.cancel(handle)
  planner = take saved
  _ = planner.add(Alarm { chore: 3, window: Window { earliest: 20, latest: 30 } }, 0)
  Console.print("a stale handle cancelled its heir: {planner.cancel(newer)}")
END

# Moving a planner is fine.
check_firmware <<'END' || { cat "$folder/report.txt"; exit 1; }
  var watch = Watch { planner }
  Console.print("cancelled: {watch.planner.cancel(handle)}")
END
