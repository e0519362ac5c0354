test "both kinds of watch do the same chores, and the tolerant one wakes less" {
  exact = simulate_watch(2, false)
  planned = simulate_watch(2, true)
  expect planned.fired == exact.fired
  expect planned.fired[Int(Chore.refresh)] == 2 * 24 * 60
  expect planned.fired[Int(Chore.reminder)] == 2 * reminders_a_day
  expect 2 * 24 * 60 <= planned.wakes < exact.wakes
}
