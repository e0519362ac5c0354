test "the tolerant watch does the exact one's chores, and wakes less" {
  exact = simulate_watch(2, :exact)
  planned = simulate_watch(2, :tolerant)
  expect planned.fired == exact.fired and planned.missed == 0 and exact.missed == 0
  expect planned.fired[Int(Chore.refresh)] == 2 * 24 * 60
  expect planned.fired[Int(Chore.reminder)] == 2 * reminders_a_day
  expect 2 * 24 * 60 <= planned.wakes < exact.wakes
}

test "the slow watch does the tolerant one's chores, misses none, and wakes no more often" {
  planned = simulate_watch(2, :tolerant)
  slow = simulate_watch(2, :slow)
  expect slow.fired == planned.fired and slow.missed == 0
  expect 2 * 24 * 60 - 1 <= slow.wakes <= planned.wakes
}
