// Keeps track of which of a fixed number of slots has the lowest key.
//
// The slots are the leaves of a knockout tournament, and each node above them names the winner of
// its two children. Changing a key replays the matches on one path to the root. Unlike a heap's,
// that path is known beforehand, so its loads don't wait for its comparisons, and no slot moves.

// The upper limit lets a slot's number fit in a u16.
pub type Capacity = Int where 1 <= it <= 1 << 16

// Node 1 is the root, node i has the children 2i and 2i + 1, and slot s is the leaf keys.size + s.
// Node 0 isn't used.
pub type Tournament<Rank: Ordered + Plain> { pub readonly keys: List<Rank>, winners: List<u16> }
  where 1 <= keys.size <= 1 << 16 and winners.size == 2 * keys.size
  claim every slot in @winners { slot < @keys.size }
  // Each leaf names its own slot, and no match is waiting to be replayed.
  claim every slot in 0..@keys.size { @winners[@keys.size + slot] == slot }
  claim every node in 1..@keys.size { is_settled(@keys, @winners, node) }

// Every slot starts with the same key.
pub fn Tournament.new(capacity: Capacity, first_key: Rank) -> Tournament<Rank> {
  claim result.capacity() == capacity and every key in result.keys { key == first_key }

  var winners = List.filled(2 * capacity, u16(0))
  for slot in 0..capacity { winners[capacity + slot] = u16(slot) }
  for node in reverse 1..capacity { winners[node] = winners[2 * node] }
  Tournament { keys: List.filled(capacity, first_key), winners }
}

pub fn Tournament.capacity(self) -> Size { @keys.size }

// Returns a slot whose key is the lowest.
pub fn Tournament.winner(self) -> u16 {
  claim every key in @keys { @keys[result] <= key }

  prove every slot, key in @keys { @keys[@winners[1]] <= key } by {
    root_is_lowest(self, @keys.size + slot)
  }

  @winners[1]
}

pub fn Tournament.set(edit self, slot: u16, key: Rank) {
  require slot < @keys.size
  claim @keys == (old @keys).with_item_at(slot, key)

  // The new key can only upset the matches above its own leaf.
  prove every node in 2..@winners.size {
    if @winners[node] == slot { is_under((@keys.size + slot) / 2, node / 2) }
  } by {
    winner_came_from_below(self, node)
    under_the_parent_too(@keys.size + slot, node)
  }

  @keys[slot] = key
  var node = @keys.size + slot, best = slot, best_key = key
  while node > 1 {
    invariant best == @winners[node] and best_key == @keys[best]

    // Only the matches above this node are still to be replayed.
    invariant every other in 1..@keys.size {
      is_under(node / 2, other) or is_settled(@keys, @winners, other)
    }

    // The rival comes from the parent's other child.
    prove (node ^ 1) == if node % 2 == 0 { node + 1 } else { node - 1 }
    rival = @winners[node ^ 1]
    rival_key = @keys[rival]
    if rival_key < best_key {
      best = rival
      best_key = rival_key
    }

    node >>= 1
    @winners[node] = best
  }
}

// The match at this node was won by a child with the lower key.
spec fn is_settled<Rank: Ordered + Exact>(keys: [Rank], winners: [u16], node: Int) -> Bool {
  require 1 <= node and 2 * node + 1 < winners.size

  (left, right) = (winners[2 * node], winners[2 * node + 1])
  left < keys.size
    and right < keys.size
    and ((winners[node] == left and keys[left] <= keys[right])
      or (winners[node] == right and keys[right] <= keys[left]))
}

// The path from `node` to the root starts at `top`, or passes through it.
spec fn is_under(node: Int, top: Int) -> Bool {
  node == top or (node > 1 and is_under(node / 2, top))
}

proof fn under_the_parent_too(node: Int, top: Int) {
  require top > 1 and is_under(node, top)
  claim is_under(node / 2, top / 2)
}

proof fn winner_came_from_below<Rank: Ordered + Plain>(tree: Tournament<Rank>, node: Int) {
  require 1 <= node < tree.winners.size
  decreases tree.winners.size - node
  claim is_under(tree.keys.size + tree.winners[node], node)

  if node < tree.keys.size {
    child = if tree.winners[node] == tree.winners[2 * node] { 2 * node } else { 2 * node + 1 }
    winner_came_from_below(tree, child)
    under_the_parent_too(tree.keys.size + tree.winners[node], child)
  }
}

proof fn root_is_lowest<Rank: Ordered + Plain>(tree: Tournament<Rank>, node: Int) {
  require 1 <= node < tree.winners.size
  claim tree.keys[tree.winners[1]] <= tree.keys[tree.winners[node]]

  if node > 1 { root_is_lowest(tree, node / 2) }
}
