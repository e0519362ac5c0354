import ./helpers { every_hundred }

test "no call panics on the smallest or the largest numbers that the README allows" {
  (capacity, number) = each((1, 0), (65_536, Int.max_value()))
  numbers = Numbers {
    capacity,
    chore: number,
    earliest: number,
    latest: number,
    period: number,
    now: number,
    lag: number,
    shortest_sleep: number,
    longest_sleep: number,
  }

  var planner = Planner<Int>.new(2)
  handle = planner.add(every_hundred, 0)
  no_call_has_a_hidden_limit(edit planner, each(CallName.all), handle, numbers)
  expect planner.capacity() == 2
}
