// Compares the planner with a plain list that's searched from the start, and whose ids are never
// reused. The list shares no logic with the package.

import random
import wakeup { Action, Alarm, Handle, Limits, Planner, Refusal, Window }

data Entry { id: Int, chore: Int, earliest: Int, latest: Int, period: Int? }

// An alarm's id is where its handle is in `handles`. Its chore is its first id, since an undo gives
// it a new one.
type Pair {
  planner: Planner<Int>,
  capacity: Int,
  entries: List<Entry> = [],
  handles: List<Handle> = [],
  last_cancelled: Entry? = none,
  kept_deadline: Int? = none,
  now: Int = 100,
  limits: Limits = Limits { lag: 0, shortest_sleep: 1, longest_sleep: Int.max_value() },
}

// Small numbers make windows touch and tie. A negative one makes a window late or backward.
type Span = Int where -2 <= it <= 12
type Period = Int where 0 <= it <= 16

// A u16 picks one of the handles given out so far, stale or not, counting back from the newest.
type Step =
  | add(Span, Span, Period?)
  | cancel(u16)
  | undo_cancel
  | move(u16, Span, Span)
  | clear
  | set_limits(Period, Period, Period)
  | take_one_event
  | wake_when_told
  | do_as_told(Period)
  | wait(Period)
  | set_clock_back(Period)

fn Entry.alarm(self) -> Alarm<Int> {
  Alarm { chore: @chore, window: Window { earliest: @earliest, latest: @latest }, period: @period }
}

fn Entry.refusal(self, now: Int) -> Refusal? {
  if @earliest > @latest { return :backward_window }
  if now > @latest { return :window_passed }
  if @period is some(period) and @earliest + period <= @latest { return :windows_overlap }
  none
}

fn Pair.add(edit self, entry: Entry) {
  no_room: Refusal? = if @entries.size == @capacity { :full } else { none }
  expected = entry.refusal(@now) else no_room
  handle = @planner.add(entry.alarm(), @now) catch refusal {
    expect expected == refusal
    return
  }

  expect expected is none and not @handles.has(handle)
  @handles.push(handle)
  @entries.push(entry)
}

fn Pair.cancel(edit self, id: Int) {
  expect @planner.cancel(@handles[id]) == @entries.any(entry => entry.id == id)
  if @entries.find_where(entry => entry.id == id) is some(at) {
    @last_cancelled = @entries.remove(at)
  }
}

fn Pair.undo_cancel(edit self) {
  var entry = copy @last_cancelled else {
    expect @planner.undo_cancel(@now) fails :nothing_to_undo
    return
  }

  while entry.latest < @now and entry.period is some(period) {
    entry.earliest += period
    entry.latest += period
  }

  if entry.latest < @now {
    expect @planner.undo_cancel(@now) fails :window_passed
  } else if @entries.size == @capacity {
    expect @planner.undo_cancel(@now) fails :full
  } else {
    handle = @planner.undo_cancel(@now)
    expect not @handles.has(handle)
    @entries.push(Entry { ..entry, id: @handles.size })
    @handles.push(handle)
    @last_cancelled = none
  }
}

fn Pair.move(edit self, id: Int, earliest: Int, latest: Int) {
  window = Window { earliest, latest }
  at = @entries.find_where(entry => entry.id == id) else {
    expect @planner.move(@handles[id], window, @now) fails :stale_handle
    return
  }

  moved = Entry { ..@entries[at], earliest, latest }
  @planner.move(@handles[id], window, @now) catch refusal {
    expect moved.refusal(@now) == refusal
    return
  }

  expect moved.refusal(@now) is none
  @entries[at] = moved
}

fn Pair.set_limits(edit self, limits: Limits) {
  if limits.shortest_sleep < 1 {
    expect @planner.set_limits(limits) fails :zero_sleep
  } else if limits.shortest_sleep > limits.longest_sleep {
    expect @planner.set_limits(limits) fails :backward_sleeps
  } else {
    @planner.set_limits(limits)
    @limits = limits
  }
}

fn Pair.most_urgent(self) -> Entry? { @entries.min_by(entry => (entry.latest, entry.earliest)) }

fn Pair.next_action(self) -> Action {
  Limits { lag, shortest_sleep, longest_sleep } = @limits
  urgent = @most_urgent() else return :sleep
  if urgent.earliest > @now and urgent.latest < @now + lag + shortest_sleep {
    return :stay_awake_until(urgent.earliest)
  }

  if @entries.any(entry => entry.earliest <= @now) { return :take_event }
  if @entries.map(entry => entry.earliest).min() is some(opening) and @kept_deadline is some(kept) {
    if opening <= kept <= @now + lag { return :stay_awake_until(opening) }
  }

  :sleep_with_timer(Int(min(i128(urgent.latest - lag), i128(@now) + longest_sleep)))
}

// Returns how many windows the event says were missed, or none if there was no event.
fn Pair.take_event(edit self) -> Int? {
  event = @planner.next_event(@now) else {
    expect @entries.all(entry => entry.earliest > @now)
    return none
  }

  (handle, alarm, missed) = match event {
    :fired(handle, alarm) => (handle, alarm, 0)
    :missed(handle, alarm, count) => (handle, alarm, count)
  }

  at = @entries.find_where(entry => entry.chore == alarm.chore) else panic("that alarm was over")
  if @most_urgent() is some(urgent) and urgent.earliest <= @now {
    expect alarm.window == urgent.alarm().window
  }

  var entry = @entries.remove(at)
  expect handle == @handles[entry.id] and alarm == entry.alarm() and entry.earliest <= @now
  expect (event is :fired(_, _)) == (@now <= entry.latest)
  expect entry.latest <= @now or @entries.all(other => other.latest > @now)
  if @now <= entry.latest <= @now + @limits.lag { @kept_deadline = entry.latest }

  // A repeating alarm steps on one window at a time, until it has one that's still to close.
  var closed = Int(entry.latest < @now)
  if entry.period is some(period) {
    loop {
      entry.earliest += period
      entry.latest += period
      if entry.latest >= @now { break }
      closed += 1
    }

    @entries.push(entry)
  }

  expect missed == closed
  missed
}

fn Pair.picked(self, pick: u16) -> Int? {
  if @handles.is_empty() { none } else { @handles.size - 1 - Int(pick) % @handles.size }
}

fn Pair.apply(edit self, step: Step) {
  match step {
    :add(delay, width, period) => {
      @add(Entry {
        id: @handles.size,
        chore: @handles.size,
        earliest: @now + delay,
        latest: @now + delay + width,
        period,
      })
    }
    :cancel(pick) => if @picked(pick) is some(id) { @cancel(id) }
    :undo_cancel => @undo_cancel()
    :move(pick, delay, width) => if @picked(pick) is some(id) {
      @move(id, @now + delay, @now + delay + width)
    }
    :clear => {
      @planner.clear()
      @entries.clear()
      @kept_deadline = none
      @last_cancelled = none
    }
    :set_limits(lag, shortest_sleep, longest_sleep) => {
      @set_limits(Limits { lag, shortest_sleep, longest_sleep })
    }
    :take_one_event => _ = @take_event()
    :wake_when_told => if @planner.next_wake() is some(deadline) {
      has_overslept = deadline < @now
      @now = max(@now, deadline)
      while @take_event() is some(missed) { expect missed == 0 or has_overslept }
    }
    // The watch may wake later than its lag allows.
    :do_as_told(lateness) => match @planner.next_action(@now) {
      :sleep => {}
      :sleep_with_timer(timer) => @now = timer + lateness
      :stay_awake_until(time) => @now = time
      :take_event => expect @take_event() is not none
    }
    :wait(ticks) => @now += ticks
    // A window can close 4 ticks before now, and that mustn't be negative.
    :set_clock_back(ticks) => @now = max(@now - ticks, 4)
  }

  expect @planner.size == @entries.size and @planner.limits == @limits
  expect @planner.next_wake() == @entries.map(entry => entry.latest).min()
  expect @planner.next_action(@now) == @next_action()
}

fn Pair.expect_same_alarms(self) {
  for id, handle in @handles {
    expect @planner.get(handle) == @entries.first_where(entry => entry.id == id).map(e => e.alarm())
  }
}

type SmallCapacity = Int where 1 <= it <= 6

test "the planner agrees with a plain list" (capacity: SmallCapacity, steps: List<Step>) {
  var pair = Pair { planner: Planner<Int>.new(capacity), capacity }
  for step in steps {
    pair.apply(step)
    pair.expect_same_alarms()
  }
}

test "the planner agrees with the list when the table is filled and cleared over and over" {
  capacity = each(1, 3, 8)
  var pair = Pair { planner: Planner<Int>.new(capacity), capacity }
  for _ in 0..20 {
    for delay in 0..=capacity { pair.apply(:add(delay, 2, none)) }
    pair.expect_same_alarms()
    pair.apply(:clear)
  }
}

// Generated lists of steps seldom let windows close, or fill the table, between a cancel and its
// undo.
test "the planner agrees with the list over a long run of cancels and undos in a small table" {
  capacity = each(1, 2, 4)
  var pair = Pair { planner: Planner<Int>.new(capacity), capacity }, rng = random.new(capacity)
  for _ in 0..1000 {
    pick = u16(rng.below(4))
    pair.apply(match rng.below(20) {
      0..=3 => :cancel(pick)
      4..=8 => :undo_cancel
      9..=11 => :wait(rng.below(17))
      12 => :set_clock_back(rng.below(17))
      13 => :wake_when_told
      14 => :move(pick, rng.below(13), rng.below(6))
      15 => :clear
      16..=17 => :add(rng.below(13), rng.below(6), rng.below(17))
      else => :add(rng.below(13), rng.below(13), none)
    })

    pair.expect_same_alarms()
  }
}

// Nor do they often ask what to do while a kept deadline is still ahead.
test "the planner agrees with the list over a long run on slow hardware" {
  capacity = each(2, 4, 6)
  var pair = Pair { planner: Planner<Int>.new(capacity), capacity }, rng = random.new(capacity)
  for _ in 0..2000 {
    pick = u16(rng.below(4))
    pair.apply(match rng.below(40) {
      0..=1 => :set_limits(rng.below(7), 1 + rng.below(2), 16)
      2..=3 => :cancel(pick)
      4..=5 => :undo_cancel
      6..=7 => :move(pick, rng.below(13), rng.below(13))
      8 => :set_clock_back(rng.below(5))
      9 => :wait(rng.below(17))
      10 => :clear
      11..=12 => :add(rng.below(13), rng.below(13), 13)
      13..=21 => :add(rng.below(7), rng.below(13), none)
      else => :do_as_told(rng.below(2))
    })
  }
}

// Generated lists of steps are too short to fill a large table.
test "the planner agrees with the list over a long run that fills a few hundred slots" {
  set_time_limit(120s)
  var pair = Pair { planner: Planner<Int>.new(200), capacity: 200 }, rng = random.new(1)
  var has_filled = false
  for _ in 0..1500 {
    pick = u16(rng.below(300))
    pair.apply(match rng.below(100) {
      0 => :wake_when_told
      1 => :wait(rng.below(17))
      2..=11 => :take_one_event
      12..=21 => :cancel(pick)
      22..=39 => :move(pick, rng.below(13), rng.below(13))
      40..=59 => :add(rng.below(13), rng.below(6), rng.below(17))
      60 => :set_clock_back(rng.below(17))
      61 => :set_limits(rng.below(5), rng.below(5), rng.below(17))
      else => :add(rng.below(13), rng.below(13), none)
    })

    has_filled = has_filled or pair.planner.size == 200
  }

  expect has_filled
  pair.expect_same_alarms()
}
