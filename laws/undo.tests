import ./helpers { every_hundred }

// A new planner of one slot gives these same handles, one after the other.
fn first_handles(count: Size) -> List<Handle> {
  var planner = Planner<Int>.new(1), handles = List<Handle>()
  for _ in 0..count {
    handles.push(planner.add(every_hundred, 0))
    planner.clear()
  }

  handles
}

test "two of three cancels are undone, since the last is followed by a clearing" {
  handles = first_handles(3)
  var calls: List<TimedCall> = [(:add(every_hundred), 0)]
  for handle in handles[..2] {
    calls.append([(:cancel(handle), 0), (:undo_cancel, 0), (:undo_cancel, 0)])
  }

  calls.append([(:cancel(handles[2]), 0), (:clear, 0), (:undo_cancel, 0)])
  expect one_undo_for_each_cancel(1, calls) == 2
}

test "an alarm is followed through two undos, on a clock that goes back" {
  var planner = Planner<Int>.new(1), calls: List<TimedCall> = [(:next_event, 15)]
  first = planner.add(every_hundred, 0)
  for handle in first_handles(2) {
    calls.append([(:cancel(handle), 15), (:undo_cancel, 15), (:next_event, 15), (:next_event, 315)])
  }

  // It fires at 15, misses two windows, and fires at 315.
  expect no_reported_window_comes_back(edit planner, first, calls) == 3
}
