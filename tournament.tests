const no_key: u64 = 0xffff_ffff_ffff_ffff

test "a slot that gives up its key loses to the next lowest" {
  var tournament = Tournament<u64>.new(3, no_key)
  tournament.set(0, 30)
  tournament.set(1, 10)
  tournament.set(2, 20)
  expect tournament.winner() == 1
  tournament.set(1, no_key)
  expect tournament.winner() == 2
}

// Most of these sizes aren't powers of two, so their leaves are at two depths.
type SmallCapacity = Int where 1 <= it <= 20

test "the winner has the lowest key" (capacity: SmallCapacity, changes: List<(u8, u64)>) {
  var tournament = Tournament<u64>.new(capacity, no_key), keys = List.filled(capacity, no_key)
  for (pick, key) in changes {
    slot = Int(pick) % capacity
    tournament.set(u16(slot), key)
    keys[slot] = key
    expect keys[tournament.winner()] == keys.min()
  }
}

test "every slot can win" {
  capacity = each(1, 2, 3, 7, 64, 65)
  var tournament = Tournament<u64>.new(capacity, no_key)
  for slot in 0..capacity {
    tournament.set(u16(slot), u64(capacity - slot))
    expect tournament.winner() == slot
  }
}
