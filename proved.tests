// A watch that did nothing would satisfy some of the laws, so check that theirs really run.

const every_hundred = Alarm { chore: 0, window: Window { earliest: 10, latest: 20 }, period: 100 }

test "the punctual watch wakes early, is stopped at a deadline, and sets its clock back" {
  var watch = PunctualWatch.new(1, 0), steps = List<Step>()
  handle = watch.planner.add(every_hundred, 0)
  for time in [5, 12, 999, 15, 215] { steps.append([:clock_goes_to(time), :call(:next_event)]) }
  expect watch.firing_times(handle, every_hundred, steps) == [12, 120, 215]
}

test "an overslept alarm can give both of its two events" {
  var planner = Planner<Int>.new(1)
  _ = planner.add(every_hundred, 0)
  expect wake_up_ends(edit planner, 115) == 2
}

test "the planner beats a rival that wakes for each window" {
  var planner = Planner<Int>.new(2)
  _ = planner.add(every_hundred, 0)
  _ = planner.add(Alarm { chore: 1, window: Window { earliest: 50, latest: 115 } }, 0)
  expect wakes_fewest_times(edit planner, 300, [10, 50, 110, 210]) == 3
}

test "the punctual watch starts over, and sleeps past the deadline that it cleared" {
  var watch = PunctualWatch.new(1, 0)
  steps: List<Step> = [:call(:add(every_hundred)), :call(:clear), :clock_goes_to(999)]
  for step in steps { _ = watch.apply(step) }
  expect watch.now == 999
}

test "a handle that's been cleared stays harmless once its slot is used again" {
  var planner = Planner<Int>.new(1)
  calls: List<TimedCall> = [(:add(every_hundred), 0), (:next_event, 20)]
  [stale] = clearing_expires_every_handle(edit planner, calls) else panic("expected one handle")
  _ = make_call(edit planner, :add(every_hundred), 0)
  _ = make_call(edit planner, :cancel(stale), 0)
  outcome = make_call(edit planner, :next_event, 20)
  expect outcome is some(:event(:fired(named, _))) and named != stale
}

test "a watch that does as it's told wakes early, then as late as it may, and stays awake" {
  var watch = PunctualWatch.new(1, 0), steps = List<Step>()
  handle = watch.planner.add(every_hundred, 0)
  steps.push(:call(:set_limits(Limits { lag: 15, shortest_sleep: 2, longest_sleep: 1000 })))
  for time in [4, 999, 999, 999, 999, 205, 999, 999] { steps.push(:do_as_told(time)) }
  expect watch.firing_times(handle, every_hundred, steps) == [10, 120, 210]
}

test "slow hardware beats that rival too, apart from the sleeps that are cut short" {
  (longest_sleep, wakes) = each((1000, 3), (50, 3), (2, 0))
  var planner = Planner<Int>.new(2)
  planner.set_limits(Limits { lag: 3, shortest_sleep: 2, longest_sleep })
  _ = planner.add(every_hundred, 0)
  _ = planner.add(Alarm { chore: 1, window: Window { earliest: 50, latest: 112 } }, 0)
  expect slow_hardware_wakes_no_more(edit planner, 0, 300, [3, 0, 99], [10, 50, 110, 210]) == wakes
}

test "clearing makes the handle that an undo gave stale too" {
  var planner = Planner<Int>.new(1)
  handle = planner.add(every_hundred, 0)
  expect planner.cancel(handle)
  given = clearing_expires_every_handle(edit planner, [(:undo_cancel, 0)])
  expect given is [stale] and stale != handle and planner.get(stale) is none
}

test "the punctual watch is stopped at the deadline of an alarm that it brought back" {
  var watch = PunctualWatch.new(1, 0)
  handle = watch.planner.add(every_hundred, 0)
  steps: List<Step> = [
    :call(:cancel(handle)),
    :clock_goes_to(150),
    :call(:undo_cancel),
    :clock_goes_to(999),
  ]
  for step in steps { _ = watch.apply(step) }
  expect watch.now == 220
}

// A new planner of one slot gives these same handles, one after the other.
fn first_handles(count: Size) -> List<Handle> {
  var planner = Planner<Int>.new(1), handles = List<Handle>()
  for _ in 0..count {
    handles.push(planner.add(every_hundred, 0))
    planner.clear()
  }

  handles
}

test "two of three cancels are undone, since the last is followed by a clearing" {
  handles = first_handles(3)
  var calls: List<TimedCall> = [(:add(every_hundred), 0)]
  for handle in handles[..2] {
    calls.append([(:cancel(handle), 0), (:undo_cancel, 0), (:undo_cancel, 0)])
  }

  calls.append([(:cancel(handles[2]), 0), (:clear, 0), (:undo_cancel, 0)])
  expect one_undo_for_each_cancel(1, calls) == 2
}

test "an alarm is followed through two undos, on a clock that goes back" {
  var planner = Planner<Int>.new(1), calls: List<TimedCall> = [(:next_event, 15)]
  first = planner.add(every_hundred, 0)
  for handle in first_handles(2) {
    calls.append([(:cancel(handle), 15), (:undo_cancel, 15), (:next_event, 15), (:next_event, 315)])
  }

  // It fires at 15, misses two windows, and fires at 315.
  expect no_reported_window_comes_back(edit planner, first, calls) == 3
}

test "a watch waits for its whole lag, in parts, and for alarms that it adds and brings back" {
  var planner = Planner<Int>.new(3)
  planner.set_limits(Limits { lag: 3, shortest_sleep: 2, longest_sleep: 1000 })
  _ = planner.add(every_hundred, 0)
  handle = planner.add(Alarm { chore: 1, window: Window { earliest: 20, latest: 25 } }, 0)
  var steps: List<Step> = [
    :call(:cancel(handle)),
    :call(:add(Alarm { chore: 2, window: Window { earliest: 19, latest: 24 } })),
    :call(:undo_cancel),
  ]

  for time in [17, 18, 19, 19, 20, 20, 21] { steps.push(:do_as_told(time)) }
  expect waits_between_sleeps(edit planner, 17, 0, steps) == 3 and planner.size == 1
}

test "a watch spends all its slack in each wake-up, and wakes as late as its hardware may" {
  var planner = Planner<Int>.new(2), steps = List<Step>()
  planner.set_limits(Limits { lag: 3 + 6, shortest_sleep: 2, longest_sleep: 1000 })
  for _ in 0..2 { _ = planner.add(every_hundred, 0) }
  for deadline in [20, 120, 220] {
    steps.append([:do_as_told(999), :do_as_told(999), :clock_goes_to(deadline), :do_as_told(999)])
  }

  expect slack_prevents_misses(edit planner, 0, 6, steps) == 6
}
