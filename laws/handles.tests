import ./helpers { every_hundred }

test "a handle that's been cleared stays harmless once its slot is used again" {
  var planner = Planner<Int>.new(1)
  calls: List<TimedCall> = [(:add(every_hundred), 0), (:next_event, 20)]
  [stale] = clearing_expires_every_handle(edit planner, calls) else panic("expected one handle")
  _ = make_call(edit planner, :add(every_hundred), 0)
  _ = make_call(edit planner, :cancel(stale), 0)
  outcome = make_call(edit planner, :next_event, 20)
  expect outcome is some(:event(:fired(named, _))) and named != stale
}

test "clearing makes the handle that an undo gave stale" {
  var planner = Planner<Int>.new(1)
  handle = planner.add(every_hundred, 0)
  expect planner.cancel(handle)
  given = clearing_expires_every_handle(edit planner, [(:undo_cancel, 0)])
  expect given is [stale] and stale != handle and planner.get(stale) is none
}
