// Simulates a year on an electronic-paper watch, whose clock ticks in milliseconds. It lives the
// year with exact timers, with tolerance windows, and with those windows on hardware that's slow to
// wake, and compares the wake-ups.

import random
import wakeup { Alarm, Event, Handle, Limits, Planner, Tick, Window }

const second = 1000
const minute = 60 * second
const hour = 60 * minute
const day = 24 * hour

const slots = 256
const days_booked_ahead = 30
const reminders_a_day = 8
const slow_limits = Limits { lag: 3, shortest_sleep: 2, longest_sleep: 512 * second }

type Kind = exact | tolerant | slow

// Each chore may be done this much before or after its ideal time.
table Chore | title: Str         | period: Tick? | early: Tick | late: Tick {
  refresh   | "screen refreshes" | minute        | 0           | 2 * second
  steps     | "step counts"      | minute        | 29 * second | 29 * second
  pulse     | "pulse readings"   | 150 * second  | 40 * second | 40 * second
  phone     | "phone check-ins"  | 100 * second  | 20 * second | 20 * second
  battery   | "battery checks"   | 10 * minute   | 4 * minute  | 4 * minute
  calendar  | "calendar syncs"   | day           | hour        | hour
  reminder  | "reminders"        | none          | 30 * second | 0
}

data Tally {
  wakes: Int = 0,
  fired: [Int; Chore.all.size] = [0; Chore.all.size],
  missed: Int = 0,
  // How many ticks the watch was told to stay awake for.
  awake: Int = 0,
}

type Watch {
  is_tolerant: Bool,
  days: Int,
  planner: Planner<Chore> = Planner<Chore>.new(slots),
  rng: random.Rng = random.new(2027),
  // The last two reminders that were booked, which the owner is about to think better of.
  to_cancel: Handle? = none,
  to_move: Handle? = none,
  tally: Tally = Tally {},
}

fn Watch.window(self, chore: Chore, ideal: Tick) -> Window {
  if not @is_tolerant { return Window { earliest: ideal, latest: ideal } }
  Window { earliest: ideal - chore.early, latest: ideal + chore.late }
}

fn Watch.ideal_time(self, alarm: Alarm<Chore>) -> Tick {
  alarm.window.earliest + if @is_tolerant { alarm.chore.early } else { 0 }
}

// The screen changes on the minute, and the other drivers start whenever they're ready.
fn Watch.boot(edit self) {
  for chore in Chore.all {
    period = chore.period else continue
    first = match chore {
      :refresh => 0
      :calendar => 3 * hour
      else => @rng.between(chore.early, period - 1)
    }

    _ = @planner.add(Alarm { chore, window: @window(chore, first), period }, 0)
  }

  for date in 0..min(days_booked_ahead, @days) { @book_reminders(date, 0) }
}

// A window at some whole minute between 08:00 and 22:00.
fn Watch.reminder_window(edit self, date: Int) -> Window {
  ideal = date * day + 8 * hour + @rng.below(14 * 60) * minute
  @window(:reminder, ideal)
}

fn Watch.book_reminders(edit self, date: Int, now: Tick) {
  for _ in 0..reminders_a_day {
    window = @reminder_window(date)
    @to_cancel = @to_move
    @to_move = @planner.add(Alarm { chore: Chore.reminder, window }, now)
  }
}

// Each night, one reminder is called off, one is put off by a day, and a new day is booked.
fn Watch.sync_calendar(edit self, now: Tick) {
  date = now / day + days_booked_ahead
  if date >= @days { return }

  if @to_cancel is some(handle) { _ = @planner.cancel(handle) }
  if @to_move is some(handle) {
    window = @reminder_window(date)
    @planner.move(handle, window, now)
  }

  @book_reminders(date, now)
}

fn Watch.handle_event(edit self, event: Event<Chore>, now: Tick) {
  match event {
    :missed(_, _, count) => @tally.missed += count
    :fired(handle, alarm) => {
      if not alarm.window.earliest <= now <= alarm.window.latest { panic("outside its window") }
      @tally.fired[Int(alarm.chore)] += 1
      if alarm.chore == :calendar { @sync_calendar(now) }

      // Stopping by the ideal time gives every kind of watch exactly the same chores.
      if alarm.period is some(period) and @ideal_time(alarm) + period >= @days * day {
        _ = @planner.cancel(handle)
      }
    }
  }
}

// Instant hardware can simply wake at each deadline.
fn Watch.run_instant(edit self) {
  while @planner.next_wake() is some(now) {
    @tally.wakes += 1
    while @planner.next_event(now) is some(event) { @handle_event(event, now) }
  }
}

// This is the firmware's main loop, except that its clock jumps where a watch would wait.
fn Watch.run_slow(edit self) {
  @planner.set_limits(slow_limits)

  // The delays have their own generator, so that the reminders are those of the other years.
  var now = 0, delays = random.new(3)
  loop {
    match @planner.next_action(now) {
      :sleep => return
      :sleep_with_timer(timer) => {
        now = timer + delays.between(0, slow_limits.lag)
        @tally.wakes += 1
      }
      :stay_awake_until(time) => {
        @tally.awake += time - now
        now = time
      }
      :take_event => @handle_event(@planner.next_event(now) else panic("no event was due"), now)
    }
  }
}

fn simulate_watch(days: Int, kind: Kind) -> Tally {
  var watch = Watch { is_tolerant: kind != :exact, days }
  watch.boot()
  if kind == :slow { watch.run_slow() } else { watch.run_instant() }
  watch.tally
}

fn print_row(title: Str, tallies: [Tally], figure: fn(Tally) -> Int) {
  cells = tallies.map(tally => figure(tally).with_commas().pad_start(14))
  Console.print(title.pad_end(18) + cells.join(""))
}

fn main() {
  days = 365
  exact = simulate_watch(days, :exact)
  planned = simulate_watch(days, :tolerant)
  slow = simulate_watch(days, :slow)
  tallies = [exact, planned, slow]

  Console.print("In {days} days".pad_end(18) + "  exact timers  with windows  slow to wake")
  for chore in Chore.all {
    print_row(chore.title, tallies, tally => tally.fired[Int(chore)])
  }

  print_row("misses", tallies, tally => tally.missed)
  print_row("wake-ups", tallies, tally => tally.wakes)
  saved = exact.wakes - planned.wakes
  Console.print(
    "\nThe windows saved {saved.with_commas()} wake-ups, or {100 * saved / exact.wakes}%."
  )
  Console.print(
    "The average sleep grew from {days * day / exact.wakes / second} seconds"
      + " to {days * day / planned.wakes / second}."
  )
  Console.print("The slow watch was told to stay awake for {slow.awake.with_commas()} ms in all.")
}
