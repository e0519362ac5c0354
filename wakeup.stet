// Groups alarms whose tolerance windows overlap into the fewest wake-ups.
//
// Add each alarm with the earliest and the latest time that would do. Do what `next_action` says,
// read the clock, and ask again. The package never reads a clock or sleeps itself.

pub module

import ./tournament { Tournament }

// A reading of the caller's clock, in any unit. The clock mustn't wrap around.
pub type Tick = Int where it >= 0

// How many alarms a table holds, from 1 to 65,536.
pub type Capacity = tournament.Capacity

// The times at which an alarm may fire, including both ends.
pub data Window { earliest: Tick, latest: Tick }

pub data Alarm<Chore: Plain> {
  // The caller's own value, which says what to do when the alarm fires.
  chore: Chore,
  window: Window,
  // With a period, the alarm repeats. Each window comes exactly that long after the one before,
  // whenever that one fired, so the alarm doesn't drift.
  period: Tick? = none,
}

// Refers to an alarm until it's over, cancelled or cleared, and to nothing ever after. Nothing ties
// it to one planner, so use it only with the one that it came from.
pub type Handle { index: u16, generation: Int }

Handle is Equal

pub type Event<Chore: Plain> =
  // The time is inside the alarm's window.
  | fired(Handle, Alarm<Chore>)
  // The caller overslept, and this many of the alarm's windows have closed, starting with the one
  // that's given. That's 1 unless the alarm repeats.
  | missed(Handle, Alarm<Chore>, Int)

// What the hardware can do, in ticks.
pub data Limits {
  // The most that the watch may wake after its timer.
  lag: Tick,
  // How near, and how far ahead, the timer can be set.
  shortest_sleep: Tick,
  longest_sleep: Tick,
}

// What firmware should do next. Each time is a reading of the clock, and not a length.
pub type Action =
  // The table is empty, so sleep with no timer.
  | sleep
  | sleep_with_timer(Tick)
  | stay_awake_until(Tick)
  // Call `next_event` once, with the same time.
  | take_event

pub table Refusal | reason: Str {
  full            | "the alarm table is full"
  stale_handle    | "the alarm is over or was cancelled"
  backward_window | "the window closes before it opens"
  window_passed   | "the window has already closed"
  windows_overlap | "the window is as long as the period, or longer"
  zero_sleep      | "the shortest sleep is less than a tick"
  backward_sleeps | "the longest sleep is less than the shortest"
  nothing_to_undo | "there is no cancel to undo"
}

Refusal is Shown {
  fn text(self) -> Text { @reason }
}

// The generation counts the alarms that have left this slot. It has 63 bits so that it never has to
// wrap around, which would revive old handles.
type Slot<Chore: Plain> { generation: Int, alarm: Alarm<Chore>? }

// A window's deadline and then its opening, so the most urgent alarm has the lowest. Packing the
// two into an i128 made the demo a third slower.
type Urgency = (u64, u64)

// The keys of an empty slot, which lose to those of any alarm.
const no_opening: u64 = 0xffff_ffff_ffff_ffff
const no_urgency: Urgency = (no_opening, no_opening)

// This is unique because a copy would allocate, fire the same alarms again and give out the same
// handles.
pub unique type Planner<Chore: Plain> {
  slots: List<Slot<Chore>>,
  // vacant[size..] is a stack of the empty slots, whose top comes first.
  vacant: List<u16>,
  // These order the slots by the two ends of their alarms' windows.
  openings: Tournament<u64>,
  deadlines: Tournament<Urgency>,
  // What `undo_cancel` would bring back, as it was when it was cancelled.
  internal readonly last_cancelled: Alarm<Chore>?,
  // The deadline of the last alarm that fired at most the lag before it. The watch may have woken
  // early for that deadline, so a window that opens by then shares the wake-up.
  internal readonly kept_deadline: Tick?,
  // How many alarms are waiting.
  pub readonly size: Size,
  pub readonly limits: Limits,
}
  claim 1 <= @limits.shortest_sleep <= @limits.longest_sleep
  claim @size == @slots.count(slot => slot.alarm is not none)
  claim @size <= @slots.size == @vacant.size
  claim @openings.capacity() == @slots.size and @deadlines.capacity() == @slots.size
  claim every index in @vacant[@size..] { index < @slots.size and @slots[index].alarm is none }
  claim every j in @size..@vacant.size {
    every i in @size..j { @vacant[i] != @vacant[j] }
  }
  claim every slot in @slots {
    if slot.alarm is some(alarm) { alarm.is_well_formed() }
  }
  claim if @last_cancelled is some(alarm) { alarm.is_well_formed() }
  // The trees' keys are the ends of the slots' windows.
  claim every index, slot in @slots {
    match slot.alarm {
      some(alarm) => @openings.keys[index] == alarm.window.earliest
        and @deadlines.keys[index] == alarm.window.urgency()
      none => @openings.keys[index] == no_opening and @deadlines.keys[index] == no_urgency
    }
  }

// Makes an empty table, for hardware that wakes instantly. No other call allocates, so use `clear`
// to start over.
pub fn Planner.new(capacity: Capacity) -> Planner<Chore> {
  claim never panics
  claim result.size == 0 and result.capacity() == capacity and result.last_cancelled is none
  claim result.kept_deadline is none
  claim result.limits == Limits { lag: 0, shortest_sleep: 1, longest_sleep: Int.max_value() }
  claim every slot in result.slots { slot.generation == 0 }
  claim every handle: Handle { result.get(handle) is none }

  Planner {
    slots: List.filled(capacity, Slot<Chore> { generation: 0, alarm: none }),
    vacant: List.filled_by(capacity, index => u16(index)),
    openings: Tournament<u64>.new(capacity, no_opening),
    deadlines: Tournament<Urgency>.new(capacity, no_urgency),
    last_cancelled: none,
    kept_deadline: none,
    size: 0,
    limits: Limits { lag: 0, shortest_sleep: 1, longest_sleep: Int.max_value() },
  }
}

pub fn Planner.capacity(self) -> Size { @slots.size }

// Changes the hardware's limits, at any time, and nothing else. A refusal changes nothing.
pub fn Planner.set_limits(edit self, limits: Limits) fails Refusal {
  claim never allocates
  claim never panics
  claim terminates
  claim succeeds == (1 <= limits.shortest_sleep <= limits.longest_sleep)
  claim (fails :zero_sleep) == (limits.shortest_sleep == 0)
  claim (fails :backward_sleeps) == (limits.longest_sleep < limits.shortest_sleep)
  claim identical(self, if succeeds { Planner { ..old self, limits } } else { old self })

  if limits.shortest_sleep == 0 { fail :zero_sleep }
  if limits.longest_sleep < limits.shortest_sleep { fail :backward_sleeps }
  @limits = limits
}

// Returns the alarm that's waiting under this handle, or none if the handle is stale.
pub fn Planner.get(self, handle: Handle) -> Alarm<Chore>? {
  claim never allocates
  claim never panics
  claim terminates

  slot = try @slots.get(handle.index)
  if slot.generation == handle.generation { slot.alarm } else { none }
}

// Adds an alarm, whose window may already be open. A refusal changes nothing.
pub fn Planner.add(edit self, alarm: Alarm<Chore>, now: Tick) -> Handle fails Refusal {
  claim never allocates
  claim never panics
  claim terminates
  spec is_possible = alarm.is_well_formed() and now <= alarm.window.latest

  claim succeeds == (is_possible and old @size < @capacity())
  claim (fails :full) == (is_possible and old @size == @capacity())
  claim if fails refusal { is_possible or alarm.is_first_fault(refusal, now) }
  claim identical(@last_cancelled, old @last_cancelled) and @kept_deadline == old @kept_deadline
  claim if succeeds {
    identical(@get(result), some(alarm)) and @has_gained(result, old self)
  } else {
    identical(self, old self)
  }

  if alarm.refusal(now) is some(refusal) { fail refusal }
  if @size == @capacity() { fail :full }

  index = @vacant[@size]
  @slots[index].alarm = alarm
  @size += 1
  update_trees(edit @openings, edit @deadlines, index, alarm.window)
  @handle_at(index)
}

// Removes an alarm, and remembers it for `undo_cancel`. Returns false, and changes nothing, if it
// was already gone.
pub fn Planner.cancel(edit self, handle: Handle) -> Bool {
  claim never allocates
  claim never panics except [out_of_generations]
  claim terminates
  claim result == ((old self).get(handle) is not none)
  claim @kept_deadline == old @kept_deadline
  claim if result {
    @has_expired(handle)
      and @size == old @size - 1
      and @differs_only_at(handle, old self)
      and identical(@last_cancelled, (old self).get(handle))
  } else {
    identical(self, old self)
  }

  alarm = @get(handle) else return false
  @vacate(handle.index)
  @last_cancelled = alarm
  true
}

// Brings back the last alarm that was cancelled, under a new handle. If it repeats, it skips the
// windows that have closed, and they're never reported. A refusal changes nothing.
pub fn Planner.undo_cancel(edit self, now: Tick) -> Handle fails Refusal {
  claim never allocates
  claim never panics
  claim terminates
  claim @kept_deadline == old @kept_deadline
  claim (fails :nothing_to_undo) == (old @last_cancelled is none)
  claim if old @last_cancelled is some(before) {
    has_window = before.has_window_left(now)
    (fails :window_passed) == (not has_window)
      and (fails :full) == (has_window and old @size == @capacity())
      and succeeds == (has_window and old @size < @capacity())
      and if succeeds { @get(result) is some(after) and after.resumes(before, now) }
  }

  claim if succeeds {
    @last_cancelled is none and @has_gained(result, old self)
  } else {
    identical(self, old self)
  }

  cancelled = @last_cancelled else fail :nothing_to_undo
  alarm = cancelled.caught_up(now) else fail :window_passed
  handle = @add(alarm, now)
  @last_cancelled = none
  handle
}

// Removes every alarm, without reporting any, so that firmware can start over. Every handle that
// was given before is stale for good, and no earlier cancel can be undone. It may be called at any
// time, even during a wake-up.
pub fn Planner.clear(edit self) {
  claim never allocates
  claim never panics except [out_of_generations]
  claim terminates
  claim @size == 0 and @capacity() == (old self).capacity() and @limits == old @limits
  claim every handle: Handle { @get(handle) is none }
  claim @last_cancelled is none and @kept_deadline is none

  // Each alarm leaves its slot just as if it were cancelled, and an empty slot stays as it was.
  claim every i, slot in old @slots {
    @slots[i].generation == slot.generation + Int(slot.alarm is not none)
  }

  for index in 0..@slots.size {
    invariant @slots.size == (old @slots).size
    invariant every i in 0..index { @slots[i].alarm is none }
    invariant every i, slot in old @slots {
      if i < index {
        @slots[i].generation == slot.generation + Int(slot.alarm is not none)
      } else {
        identical(@slots[i], slot)
      }
    }

    if @slots[index].alarm is not none { @vacate(u16(index)) }
  }

  @last_cancelled = none
  @kept_deadline = none
}

// Gives an alarm a new window. It keeps its handle and its slot, so this works in a full table too.
// If it repeats, its later windows follow from the new one. A refusal changes nothing.
pub fn Planner.move(edit self, handle: Handle, window: Window, now: Tick) fails Refusal {
  claim never allocates
  claim never panics
  claim terminates
  claim (fails :stale_handle) == ((old self).get(handle) is none)
  claim if (old self).get(handle) is some(before) {
    after = Alarm { ..before, window }
    succeeds == (after.is_well_formed() and now <= window.latest)
      and (if succeeds { identical(@get(handle), some(after)) })
      and if fails refusal { after.is_first_fault(refusal, now) }
  }

  claim if succeeds { @differs_only_at(handle, old self) } else { identical(self, old self) }
  claim identical(@last_cancelled, old @last_cancelled) and @kept_deadline == old @kept_deadline

  alarm = @get(handle) else fail :stale_handle
  moved = Alarm { ..alarm, window }
  if moved.refusal(now) is some(refusal) { fail refusal }
  @schedule(handle.index, moved)
}

// Says what to do, by the first of the README's five rules that applies. Do that, read the clock,
// and ask again. It reads only the winners of the two trees, so it takes constant time.
pub fn Planner.next_action(self, now: Tick) -> Action {
  claim never allocates
  claim never panics
  claim terminates
  claim (result is :sleep) == (@size == 0)
  claim @size == 0
    or any urgent: Window { @is_most_urgent(urgent) and @calls_for(result, urgent, now) }

  // The hardware can do what it's told, and is awake by the next deadline even if it's slow.
  claim match result {
    :sleep => every handle: Handle { @get(handle) is none }
    :sleep_with_timer(timer) => @limits.shortest_sleep <= timer - now <= @limits.longest_sleep
      and @has_nothing_overdue(timer + @limits.lag)
    :stay_awake_until(time) =>
      0 < time - now < @limits.lag + @limits.shortest_sleep and @has_nothing_overdue(time)
    :take_event => not @has_nothing_open(now)
  }

  // Rule 1: the table is empty.
  alarm = @slots[@most_urgent_slot()].alarm else return :sleep
  urgent = alarm.window
  Limits { lag, shortest_sleep, longest_sleep } = @limits

  // Rule 2: the most urgent alarm has yet to open, and its deadline is too near to sleep for. Times
  // are compared by their distance from now, since a time plus a limit may overflow.
  if now < urgent.earliest and urgent.latest - now - lag < shortest_sleep {
    return :stay_awake_until(urgent.earliest)
  }

  // Rule 3: a window has opened. If it's the most urgent, there's no need to read the other tree.
  if urgent.earliest <= now { return :take_event }
  opening = @first_opening()
  if opening <= now { return :take_event }

  // Rule 4: instant hardware would have woken at the kept deadline, and found the next window open.
  if @kept_deadline is some(deadline) and opening <= deadline and deadline - now <= lag {
    return :stay_awake_until(opening)
  }

  // Rule 5: sleep for as long as the soonest deadline and the hardware allow.
  :sleep_with_timer(now + min(urgent.latest - now - lag, longest_sleep))
}

// Returns the soonest deadline, whatever the limits are, or none if the table is empty. That's when
// instant hardware should wake. Ask again after any change.
pub fn Planner.next_wake(self) -> Tick? {
  claim never allocates
  claim never panics
  claim terminates
  claim (result is none) == (@size == 0)
  claim match result {
    none => every handle: Handle { @get(handle) is none }
    some(time) => @has_deadline_at(time) and @has_nothing_overdue(time)
  }

  alarm = try @slots[@most_urgent_slot()].alarm
  alarm.window.latest
}

// Takes one alarm whose window has opened, or returns none if there isn't one. The table may be
// changed in any way between calls.
pub fn Planner.next_event(edit self, now: Tick) -> Event<Chore>? {
  claim never allocates
  claim never panics except [out_of_generations]
  claim terminates
  claim match result {
    none => @has_nothing_open(now) and identical(self, old self)
    some(:fired(handle, alarm)) => alarm.window.earliest <= now <= alarm.window.latest
      and @has_used_up(handle, alarm, 1, old self)
    some(:missed(handle, alarm, count)) =>
      alarm.has_missed(count, now) and @has_used_up(handle, alarm, count, old self)
  }

  // An alarm that ends here wasn't cancelled, so it can't be brought back.
  claim identical(@last_cancelled, old @last_cancelled)

  // Only an alarm that fires at most the lag before its deadline changes the kept deadline.
  claim if result is some(:fired(_, alarm)) and alarm.window.latest <= now + @limits.lag {
    @kept_deadline == alarm.window.latest
  } else {
    @kept_deadline == old @kept_deadline
  }

  // An alarm that has just fired isn't due again in the same wake-up.
  claim if result is some(:fired(handle, _)) and @get(handle) is some(next) {
    now < next.window.earliest
  }

  // An alarm that could wait never goes ahead of one that's at or past its deadline.
  claim if result is some(:fired(_, alarm)) and now < alarm.window.latest {
    (old self).has_nothing_overdue(now + 1)
  }

  // If the most urgent alarm has opened, the event is about it, or about one with the same window.
  claim if result is some(:fired(_, alarm) | :missed(_, alarm, _)) {
    every urgent: Window {
      if (old self).is_most_urgent(urgent) and urgent.earliest <= now { alarm.window == urgent }
    }
  }

  // A wake-up comes to an end, since each event leaves fewer to come.
  claim if result is not none { @most_events_left(now) < (old self).most_events_left(now) }

  // Chores take time, so the most urgent alarm goes ahead of those that could wait.
  urgent = @most_urgent_slot()
  is_urgent_open = @slots[urgent].alarm is some(soonest) and soonest.window.earliest <= now
  index = if is_urgent_open { urgent } else { @openings.winner() }

  alarm = try @slots[index].alarm
  if now < alarm.window.earliest { return none }
  handle = @handle_at(index)
  if now <= alarm.window.latest {
    if alarm.window.latest - now <= @limits.lag { @kept_deadline = alarm.window.latest }
    @advance(index, alarm, 1)
    return :fired(handle, alarm)
  }

  count = alarm.windows_closed(now)
  @advance(index, alarm, count)
  :missed(handle, alarm, count)
}

fn Window.urgency(self) -> Urgency { (u64(@latest), u64(@earliest)) }

// Says why an alarm couldn't be honored, even if there were room for it.
fn Alarm.refusal(self, now: Tick) -> Refusal? {
  if @window.latest < @window.earliest { return :backward_window }
  if @window.latest < now { return :window_passed }

  // Two windows that shared a tick would fire together, and do the same chore twice in a row.
  if @period is some(period) and @window.latest - @window.earliest >= period {
    return :windows_overlap
  }

  none
}

fn Alarm.windows_closed(self, now: Tick) -> Int {
  proved require @is_well_formed() and @window.latest < now

  period = @period else return 1
  (now - @window.latest).ceil_div(period)
}

// Returns the alarm as it is `count` windows later. That's none if it doesn't repeat, or if that
// window would close after the clock's last tick.
fn Alarm.repeated(self, count: Int) -> Alarm<Chore>? {
  proved require @is_well_formed() and count >= 1

  period = try @period
  shift = try period.checked_mul(count)
  latest = try @window.latest.checked_add(shift)
  Alarm { ..self, window: Window { earliest: @window.earliest + shift, latest } }
}

// Returns the alarm at the first of its windows that hasn't closed, or none if it has no such
// window.
fn Alarm.caught_up(self, now: Tick) -> Alarm<Chore>? {
  proved require @is_well_formed()

  if now <= @window.latest { self } else { @repeated(@windows_closed(now)) }
}

// The slot is empty only if the table is.
fn Planner.most_urgent_slot(self) -> u16 {
  claim result < @slots.size and (@slots[result].alarm is none) == (@size == 0)
  claim every window: Window {
    @is_most_urgent(window) == (@slots[result].alarm is some(alarm) and alarm.window == window)
  }

  index = @deadlines.winner()
  prove identical(@get(@handle_at(index)), @slots[index].alarm)
  index
}

fn Planner.first_opening(self) -> Tick {
  proved require @size > 0
  claim @has_nothing_open(result - 1) and not @has_nothing_open(result)

  index = @openings.winner()
  prove identical(@get(@handle_at(index)), @slots[index].alarm)
  Int(@openings.keys[index])
}

fn Planner.handle_at(self, index: u16) -> Handle {
  require index < @slots.size

  Handle { index, generation: @slots[index].generation }
}

// Takes an alarm past `count` of its windows, and frees its slot if it has no more.
fn Planner.advance(edit self, index: u16, alarm: Alarm<Chore>, count: Int) {
  proved require count >= 1
  proved require index < @slots.size and @slots[index].alarm is not none and alarm.is_well_formed()

  if alarm.repeated(count) is some(next) { @schedule(index, next) } else { @vacate(index) }
}

fn Planner.schedule(edit self, index: u16, alarm: Alarm<Chore>) {
  proved require index < @slots.size and @slots[index].alarm is not none and alarm.is_well_formed()

  @slots[index].alarm = alarm
  update_trees(edit @openings, edit @deadlines, index, alarm.window)
}

fn Planner.vacate(edit self, index: u16) {
  proved require index < @slots.size and @slots[index].alarm is not none

  @slots[index].alarm = none
  generation = @slots[index].generation
  @slots[index].generation = generation.checked_add(1) else out_of_generations(generation)
  @size -= 1
  @vacant[@size] = index
  update_trees(edit @openings, edit @deadlines, index, none)
}

// A slot that's used 2^63 times has to panic, since wrapping around would revive old handles. This
// is a function so that the claims can allow that panic, no sooner, and no other.
fn out_of_generations(generation: Int) -> never {
  // `claim never panics` proves this. If it were a `proved require`, firmware's release would only
  // assume it, and couldn't prove a guard from the planner's claims.
  require generation == Int.max_value()

  panic("a slot has run out of generations")
}

// Brings both orderings up to date with a slot that has changed. It can't take the whole planner,
// whose claims don't hold until it's done.
fn update_trees(
  edit openings: Tournament<u64>,
  edit deadlines: Tournament<Urgency>,
  index: u16,
  window: Window?,
) {
  require index < openings.capacity() and index < deadlines.capacity()

  (opening, urgency) = match window {
    some(waiting) => (u64(waiting.earliest), waiting.urgency())
    none => (no_opening, no_urgency)
  }

  openings.set(index, opening)
  deadlines.set(index, urgency)
}

// The claims above are written in these terms, which are never compiled.

// The window has at least one tick, and closes before the next one opens.
spec fn Alarm.is_well_formed(self) -> Bool {
  @window.earliest <= @window.latest
    and if @period is some(period) { @window.latest < @window.earliest + period }
}

// The refusal names a fault that the alarm has, and the faults are tried in this order.
spec fn Alarm.is_first_fault(self, refusal: Refusal, now: Int) -> Bool {
  match refusal {
    :backward_window => @window.latest < @window.earliest
    :window_passed => @window.earliest <= @window.latest < now
    :windows_overlap => max(@window.earliest, now) <= @window.latest and not @is_well_formed()
    :full | :stale_handle | :zero_sleep | :backward_sleeps | :nothing_to_undo => false
  }
}

// Exactly `count` of the alarm's windows closed before `now`, and that's at least one.
spec fn Alarm.has_missed(self, count: Int, now: Int) -> Bool {
  period = @period else return count == 1 and @window.latest < now
  count >= 1 and @window.latest + (count - 1) * period < now <= @window.latest + count * period
}

// The last of the alarm's windows that fits on the clock hasn't closed.
spec fn Alarm.has_window_left(self, now: Int) -> Bool {
  period = @period else return now <= @window.latest
  period > 0 and now <= @window.latest + (Int.max_value() - @window.latest) / period * period
}

// This is the alarm `before`, at the first of its windows that hasn't closed.
spec fn Alarm.resumes(self, before: Alarm<Chore>, now: Int) -> Bool {
  if now <= before.window.latest { return identical(self, before) }

  period = before.period else return false
  shift = @window.latest - before.window.latest
  identical(@chore, before.chore)
    and @period == period
    and @window.latest - period < now <= @window.latest
    and @window.earliest == before.window.earliest + shift
    and shift % period == 0
}

// The handle's slot has moved on to a later generation, so the handle refers to nothing.
pub spec fn Planner.has_expired(self, handle: Handle) -> Bool {
  handle.index < @slots.size and handle.generation < @slots[handle.index].generation
}

pub spec fn Planner.has_deadline_at(self, time: Int) -> Bool {
  any handle: Handle { @get(handle) is some(alarm) and alarm.window.latest == time }
}

// No waiting alarm's window closed before `now`.
pub spec fn Planner.has_nothing_overdue(self, now: Int) -> Bool {
  every handle: Handle {
    if @get(handle) is some(alarm) { now <= alarm.window.latest }
  }
}

// Every waiting alarm's window opens after `now`.
pub spec fn Planner.has_nothing_open(self, now: Int) -> Bool {
  every handle: Handle {
    if @get(handle) is some(alarm) { now < alarm.window.earliest }
  }
}

// A waiting alarm has this window. No other closes sooner, or closes with it and opens sooner.
pub spec fn Planner.is_most_urgent(self, window: Window) -> Bool {
  (any handle: Handle { @get(handle) is some(alarm) and alarm.window == window })
    and every handle: Handle {
      if @get(handle) is some(other) {
        window.latest < other.window.latest
          or (window.latest == other.window.latest and window.earliest <= other.window.earliest)
      }
    }
}

// The README's rules 2 to 5 give this action, when the table isn't empty.
spec fn Planner.calls_for(self, action: Action, urgent: Window, now: Int) -> Bool {
  Limits { lag, shortest_sleep, longest_sleep } = @limits
  if now < urgent.earliest and urgent.latest < now + lag + shortest_sleep {
    action == :stay_awake_until(urgent.earliest)
  } else if not @has_nothing_open(now) {
    action is :take_event
  } else if @kept_deadline is some(kept) and kept <= now + lag and not @has_nothing_open(kept) {
    action is :stay_awake_until(time)
      and @has_nothing_open(time - 1)
      and not @has_nothing_open(time)
  } else {
    action is :sleep_with_timer(timer) and timer == min(urgent.latest - lag, now + longest_sleep)
  }
}

// A limit on the events that a wake-up at `now` has yet to give.
pub spec fn Planner.most_events_left(self, now: Int) -> Int {
  claim 0 <= result <= 2 * @size

  @slots.sum(slot => slot.most_events_left(now))
}

// An overdue alarm may give two, since its next window can be open by the time that it's missed.
spec fn Slot.most_events_left(self, now: Int) -> Int {
  alarm = @alarm else return 0
  Int(alarm.window.earliest <= now) + Int(alarm.window.latest < now)
}

// The limits and every other alarm are as they were. A generation goes up by one if this alarm has
// left its slot, and otherwise stays, so no handle that had expired has come back.
spec fn Planner.differs_only_at(self, handle: Handle, before: Planner<Chore>) -> Bool {
  @slots.size == before.slots.size
    and @limits == before.limits
    and (every other: Handle { other == handle or identical(@get(other), before.get(other)) })
    and every i, slot in before.slots {
      @slots[i].generation == slot.generation + Int(i == handle.index and @has_expired(handle))
    }
}

// The table has one more alarm, under a handle that was neither waiting nor expired.
spec fn Planner.has_gained(self, handle: Handle, before: Planner<Chore>) -> Bool {
  @size == before.size + 1
    and before.get(handle) is none
    and not before.has_expired(handle)
    and @differs_only_at(handle, before)
}

// The alarm was waiting, and `count` of its windows are now behind it. It's over, unless it repeats
// and its next window fits on the clock.
spec fn Planner.has_used_up(
  self,
  handle: Handle,
  alarm: Alarm<Chore>,
  count: Int,
  before: Planner<Chore>,
) -> Bool {
  if not identical(before.get(handle), some(alarm)) { return false }
  if not @differs_only_at(handle, before) { return false }

  period = alarm.period else return @has_expired(handle)
  shift = count * period
  if alarm.window.latest + shift > Int.max_value() { return @has_expired(handle) }

  next = @get(handle) else return false
  identical(next.chore, alarm.chore)
    and next.period == period
    and next.window.earliest == alarm.window.earliest + shift
    and next.window.latest == alarm.window.latest + shift
}
