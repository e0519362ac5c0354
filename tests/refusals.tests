// Checks when `add`, `move` and `set_limits` refuse, and what each refusal says.

import wakeup { Planner, Refusal, Window }
import ./helpers { limits, once, repeating, wake }

// Makes just the one mistake that leads to this refusal.
fn provoke(refusal: Refusal) {
  var planner = Planner<Char>.new(1)
  match refusal {
    :full => for _ in 0..2 { _ = planner.add(once('a', 10, 20), 0) }
    :stale_handle => {
      handle = planner.add(once('a', 10, 20), 0)
      expect planner.cancel(handle)
      planner.move(handle, Window { earliest: 50, latest: 60 }, 0)
    }
    :backward_window => _ = planner.add(once('a', 9, 8), 0)
    :window_passed => _ = planner.add(once('a', 5, 8), 9)
    :windows_overlap => _ = planner.add(repeating('r', 10, 20, 10), 0)
    :zero_sleep => planner.set_limits(limits(7, 0, 9))
    :backward_sleeps => planner.set_limits(limits(7, 5, 4))
    :nothing_to_undo => _ = planner.undo_cancel(0)
  }
}

// A new refusal won't compile here until it has a mistake and a text.
test "each refusal's text gives its real reason" {
  expected = each(Refusal.all)
  text = match expected {
    :full => "the alarm table is full"
    :stale_handle => "the alarm is over or was cancelled"
    :backward_window => "the window closes before it opens"
    :window_passed => "the window has already closed"
    :windows_overlap => "the window is as long as the period, or longer"
    :zero_sleep => "the shortest sleep is less than a tick"
    :backward_sleeps => "the longest sleep is less than the shortest"
    :nothing_to_undo => "there is no cancel to undo"
  }

  provoke(expected) catch refusal {
    expect refusal == expected and "{refusal}" == text and refusal.reason == text
    return
  }

  panic("the mistake wasn't refused")
}

test "a full table refuses a newcomer until an alarm has fired" {
  var planner = Planner<Char>.new(2)
  _ = planner.add(once('a', 1, 1), 0)
  _ = planner.add(once('b', 5, 5), 0)
  expect planner.add(once('c', 0, 0), 0) fails :full
  expect wake(edit planner, 1) == "a"
  _ = planner.add(once('d', 5, 6), 1)
  expect wake(edit planner, 5) == "b d"
}

test "a window that can't be met is refused" {
  var planner = Planner<Char>.new(1)
  expect planner.add(once('a', 9, 8), 0) fails :backward_window
  expect planner.add(once('a', 5, 8), 9) fails :window_passed
  _ = planner.add(once('a', 5, 9), 9)
  expect wake(edit planner, 9) == "a"
}

test "a repeating alarm whose windows would share a tick is refused" {
  var planner = Planner<Char>.new(1)
  expect planner.add(repeating('r', 10, 20, 10), 0) fails :windows_overlap
  expect planner.add(repeating('r', 10, 10, 0), 0) fails :windows_overlap
  handle = planner.add(repeating('r', 10, 20, 11), 0)
  expect planner.move(handle, Window { earliest: 10, latest: 21 }, 0) fails :windows_overlap
}

test "an add or a move with several faults is refused for the first of them" {
  var planner = Planner<Char>.new(1)
  handle = planner.add(repeating('a', 10, 20, 100), 0)
  expect planner.add(once('b', 9, 8), 50) fails :backward_window
  expect planner.add(repeating('b', 10, 20, 5), 50) fails :window_passed
  expect planner.add(repeating('b', 60, 70, 5), 50) fails :windows_overlap
  expect planner.add(once('b', 60, 70), 50) fails :full
  expect planner.cancel(handle)
  expect planner.move(handle, Window { earliest: 9, latest: 8 }, 50) fails :stale_handle
}

test "a move that's refused leaves the alarm where it was" {
  var planner = Planner<Char>.new(1)
  handle = planner.add(once('a', 10, 20), 0)
  expect planner.move(handle, Window { earliest: 9, latest: 8 }, 5) fails :backward_window
  expect planner.move(handle, Window { earliest: 0, latest: 4 }, 5) fails :window_passed
  expect planner.get(handle) == once('a', 10, 20) and planner.next_wake() == 20
}

test "a move that's refused drops none of an overdue alarm's misses" {
  alarm = repeating('a', 100, 110, 100)
  var planner = Planner<Char>.new(4)
  handle = planner.add(alarm, 0)
  expect planner.move(handle, Window { earliest: 500, latest: 510 }, 550) fails :window_passed
  expect planner.next_event(550) == :missed(handle, alarm, 5)
  expect planner.next_event(550) is none and planner.next_wake() == 610
}

test "limits that are refused leave the old ones in place" {
  var planner = Planner<Char>.new(1)
  planner.set_limits(limits(50, 2, 1000))
  expect planner.set_limits(limits(7, 0, each(0, 9))) fails :zero_sleep
  expect planner.set_limits(limits(7, 5, each(0, 4))) fails :backward_sleeps
  expect planner.limits == limits(50, 2, 1000)
}
