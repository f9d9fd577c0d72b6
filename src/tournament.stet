// Finds the lowest of a fixed number of keys, where only the lowest is ever replaced.
//
// It's a tree of losers. A new key replays one slot's matches, which takes one comparison for each
// level, and no branch that's hard to predict.

pub data Entrant { key: Int, slot: Int }

// Node 0 holds the winner, and each other node n the loser of the match between nodes 2n and
// 2n + 1. The slots count as the nodes that come after the list's end.
pub type Tournament { nodes: List<Entrant> }

// Each key gets the slot of its position.
pub fn Tournament.of(keys: [Int]) -> Tournament {
  require keys.size > 0

  var nodes = List.filled(keys.size, Entrant { key: 0, slot: 0 })
  nodes[0] = play(edit nodes, keys, 1)
  Tournament { nodes }
}

// Plays every match under a node, and returns the winner.
// allow(deep-input): the tree has at most 57 levels.
fn play(edit nodes: [Entrant], keys: [Int], node: Size) -> Entrant {
  require 1 <= node < 2 * keys.size
  decreases 2 * keys.size - node

  slot = node - keys.size
  if slot >= 0 { return Entrant { key: keys[slot], slot } }
  left = play(edit nodes, keys, 2 * node)
  right = play(edit nodes, keys, 2 * node + 1)
  nodes[node] = if right.key < left.key { left } else { right }
  if right.key < left.key { right } else { left }
}

pub fn Tournament.lowest(self) -> Entrant { @nodes[0] }

pub inline fn Tournament.replace_lowest(edit self, new_key: Int) {
  edit nodes = @nodes[..]
  var key = new_key, slot = nodes[0].slot
  var node = (nodes.size + slot) >> 1
  while node > 0 {
    rival = nodes[node]

    // This is 0 unless the rival wins, and then it turns each of the two slots into the other.
    swapped = (slot ^ rival.slot) & -Int(rival.key < key)
    nodes[node] = Entrant { key: max(key, rival.key), slot: rival.slot ^ swapped }
    key = min(key, rival.key)
    slot ^= swapped
    node >>= 1
  }

  nodes[0] = Entrant { key, slot }
  nodes.prefetch((nodes.size + slot) >> 1)
}
