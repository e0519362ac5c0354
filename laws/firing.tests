import ../wakeup { Limits }
import ./helpers { every_hundred }

test "the punctual watch wakes early, is stopped at a deadline, and sets its clock back" {
  var watch = PunctualWatch.new(1, 0), steps = List<Step>()
  handle = watch.planner.add(every_hundred, 0)
  for time in [5, 12, 999, 15, 215] { steps.append([:clock_goes_to(time), :call(:next_event)]) }
  expect watch.firing_times(handle, every_hundred, steps) == [12, 120, 215]
}

test "the punctual watch starts over, and sleeps past the deadline that it cleared" {
  var watch = PunctualWatch.new(1, 0)
  steps: List<Step> = [:call(:add(every_hundred)), :call(:clear), :clock_goes_to(999)]
  for step in steps { _ = watch.apply(step) }
  expect watch.now == 999
}

test "the punctual watch is stopped at the deadline of an alarm that it brought back" {
  var watch = PunctualWatch.new(1, 0)
  handle = watch.planner.add(every_hundred, 0)
  steps: List<Step> = [
    :call(:cancel(handle)),
    :clock_goes_to(150),
    :call(:undo_cancel),
    :clock_goes_to(999),
  ]
  for step in steps { _ = watch.apply(step) }
  expect watch.now == 220
}

test "a watch that does as it's told wakes early, then as late as it may, and stays awake" {
  var watch = PunctualWatch.new(1, 0), steps = List<Step>()
  handle = watch.planner.add(every_hundred, 0)
  steps.push(:call(:set_limits(Limits { lag: 15, shortest_sleep: 2, longest_sleep: 1000 })))
  for time in [4, 999, 999, 999, 999, 205, 999, 999] { steps.push(:do_as_told(time)) }
  expect watch.firing_times(handle, every_hundred, steps) == [10, 120, 210]
}

test "an overslept alarm can give both of its two events" {
  var planner = Planner<Int>.new(1)
  _ = planner.add(every_hundred, 0)
  expect wake_up_ends(edit planner, 115) == 2
}
