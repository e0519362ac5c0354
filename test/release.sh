#!/bin/sh
# Firmware ships by `stet release`, which asks more than a build does. So this adds the package to a
# new project, as the README says, and releases firmware there, whatever its calls and its chores.
set -e
package=$(pwd)
mkdir -p tmp
folder=$(mktemp -d)
inside=$(mktemp -d "$package/tmp/release.XXXXXX")
trap 'rm -rf "$folder" "$inside"' EXIT

quietly() {
  "$@" >"$folder/report.txt" 2>&1 || { cat "$folder/report.txt"; exit 1; }
}

# Prints the README's first block in this language.
readme_block() {
  sed -n "/^\`\`\`$1\$/,/^\`\`\`\$/{/^\`\`\`\$/q;/^\`\`\`/!p;}" "$package/README.md"
}

quietly stet new "$folder/firmware" tool empty
cd "$folder/firmware"
quietly stet add "$package" watch/wakeup

readme_block stet >src/main.stet
quietly stet release
out/main >"$folder/printed.txt"
readme_block text | diff - "$folder/printed.txt"

# A new call fails here until it has a line.
calls=$(sed -n 's/^pub fn Planner\.\([a-z_]*\).*/\1/p' "$package/wakeup.stet")
line_for() {
  case $1 in
    new) ;;
    capacity | next_wake) echo "_ = planner.$1()" ;;
    next_action | next_event) echo "_ = planner.$1(20)" ;;
    undo_cancel) echo "_ = planner.undo_cancel(0) catch _ {}" ;;
    get | cancel) echo "if handle is some(known) { _ = planner.$1(known) }" ;;
    add) echo "handle = planner.add(Alarm { chore, window }, 0)" ;;
    move) echo "if handle is some(known) { planner.move(known, window, 0) catch _ {} }" ;;
    set_limits) echo "planner.set_limits(Limits { ..planner.limits, lag: 3 })" ;;
    clear) echo "planner.clear()" ;;
    *) echo "there's no line for $1" >&2; exit 1 ;;
  esac
}

# Prints firmware that imports the package by this name, has this chore, and makes these calls.
firmware() {
  cat <<END
import $1 { Alarm, Handle, Limits, Planner, Window }

type Name = refresh | remind
data Snooze { reminder: Handle? }

fn main() {
  chore = $3
  window = Window { earliest: 10, latest: 20 }
  var planner = Planner<$2>.new(4), handle: Handle? = none
END
  for call in $4; do
    line=$(line_for "$call")
    echo "  $line"
  done
  echo "}"
}

while read -r type chore; do
  firmware watch/wakeup "$type" "$chore" "$calls" >src/main.stet
  quietly stet release
  out/main
done <<'END'
Int 7
u8 u8(7)
Name Name.refresh
Snooze Snooze { reminder: none }
F64 0.5
END

# A release of a program in the package's own project also looks at the calls that it doesn't make.
for call in $calls; do
  firmware watch/wakeup Int 7 "$call" >src/main.stet
  quietly stet release
  firmware wakeup Int 7 "$call" >"$inside/main.stet"
  (cd "$package" && quietly stet release "$inside/main.stet" -o "$inside/main")
done

# Firmware may ask for proofs of its own, which rest on the package's claims.
cat >src/main.stet <<'END'
must only panic explicitly

import watch/wakeup { Alarm, Planner, Window }

fn serve(edit planner: Planner<u8>) {
  claim never allocates

  while planner.next_action(20) is :take_event { _ = planner.next_event(20) else never }
}

fn main() {
  var planner = Planner<u8>.new(4)
  _ = planner.add(Alarm { chore: u8(7), window: Window { earliest: 10, latest: 20 } }, 0)
  serve(edit planner)
}
END
quietly stet release
out/main

cat >src/alarms.stet <<'END'
import watch/wakeup { Alarm, Planner, Tick, Window }

pub type Alarms { planner: Planner<Int> }

export fn Alarms.new() -> Alarms { Alarms { planner: Planner<Int>.new(4) } }

export fn Alarms.add(edit self, chore: Int, earliest: Tick, latest: Tick, now: Tick) -> Bool {
  _ = @planner.add(Alarm { chore, window: Window { earliest, latest } }, now) catch _ {
    return false
  }

  true
}

export fn Alarms.has_fired(edit self, now: Tick) -> Bool {
  @planner.next_event(now) is some(:fired(_, _))
}

export fn Alarms.clear(edit self) { @planner.clear() }
END
quietly stet release src/alarms.stet --lib c -o "$folder/c"
