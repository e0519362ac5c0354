// Keeps track of which of a fixed number of slots has the lowest key.
//
// The slots are the leaves of a knockout tournament, and each node above them names the winner of
// its two children. Changing a key replays the matches on one path to the root. Unlike a heap's,
// that path is known beforehand, so its loads don't wait for its comparisons, and no slot moves.

// The upper limit lets a slot's number fit in a u16.
pub type Capacity = Int where 1 <= it <= 1 << 16

// The key of a slot that isn't in use. It loses to every other key.
pub const no_key: u64 = 0xffff_ffff_ffff_ffff

// Node 1 is the root, node i has the children 2i and 2i + 1, and slot s is the leaf keys.size + s.
// Node 0 isn't used.
pub type Tournament { keys: List<u64>, winners: List<u16> }
  where 1 <= keys.size <= 1 << 16 and winners.size == 2 * keys.size
  claim every slot in @winners { slot < @keys.size }

pub fn Tournament.new(capacity: Capacity) -> Tournament {
  tested claim result.is_settled()

  var winners = List.filled(2 * capacity, u16(0))
  for slot in 0..capacity { winners[capacity + slot] = u16(slot) }
  for node in reverse 1..capacity { winners[node] = winners[2 * node] }
  Tournament { keys: List.filled(capacity, no_key), winners }
}

pub fn Tournament.capacity(self) -> Size { @keys.size }

// Returns a slot whose key is the lowest.
pub fn Tournament.winner(self) -> u16 {
  tested claim if @is_settled() { @keys.all(key => @keys[result] <= key) }

  @winners[1]
}

pub fn Tournament.set(edit self, slot: u16, key: u64) {
  require slot < @keys.size
  tested claim if (old self).is_settled() { @is_settled() }

  @keys[slot] = key
  var node = @keys.size + slot, best = slot, best_key = key
  while node > 1 {
    rival = @winners[node ^ 1]
    rival_key = @keys[rival]
    best = if rival_key < best_key { rival } else { best }
    best_key = min(rival_key, best_key)
    node >>= 1
    @winners[node] = best
  }
}

// Each leaf names its own slot, and each match was won by a child with the lower key.
spec fn Tournament.is_settled(self) -> Bool {
  (every slot in 0..@keys.size { @winners[@keys.size + slot] == slot })
    and every node in 1..@keys.size {
      (@winners[node] == @winners[2 * node] or @winners[node] == @winners[2 * node + 1])
        and @keys[@winners[node]] <= min(@keys[@winners[2 * node]], @keys[@winners[2 * node + 1]])
    }
}
