// Finds the lowest of a fixed number of keys, where only the lowest is ever replaced.
//
// It's a tree of losers. A new key replays one slot's matches, which takes one comparison for each
// level, and no branch that's hard to predict.
part proofs/tournament

pub data Entrant { key: Int, slot: Int }

// Node 0 holds the winner, and each other node n the loser of the match between nodes 2n and
// 2n + 1. The slots count as the nodes that come after the list's end.
pub type Tournament {
  nodes: List<Entrant>,

  // For proofs, it has each slot's key, and each node's winner.
  pub readonly keys: ProofOnly<List<Int>>,
  winners: ProofOnly<List<Entrant>>,
}
  claim @nodes.size > 0 and @keys.size == @nodes.size and has_leaves(@winners, @keys)
  claim @nodes[0] == @winners[1]
    and every node in 1..@nodes.size { is_played(@nodes, @winners, node) }

// Each key gets the slot of its position.
pub fn Tournament.of(keys: [Int]) -> Tournament {
  require keys.size > 0
  claim result.keys == keys

  // The winners are found from the bottom up, and then replaced by the losers from the top down.
  var nodes = List.filled(keys.size, Entrant { key: 0, slot: 0 })
  for node in reverse 1..keys.size {
    invariant every done in node..keys.size { nodes[done] == play(nodes, keys, done).winner }

    nodes[node] = play(nodes, keys, node).winner
  }

  spec winners = nodes + range_list(0, keys.size).map(slot => leaf(keys, slot))
  nodes[0] = entrant_at(nodes, keys, 1)
  for node in 1..keys.size {
    // The nodes below this one still hold their winners.
    invariant every later in node..keys.size { nodes[later] == winners[later] }

    nodes[node] = play(nodes, keys, node).loser
  }

  Tournament { nodes, keys: proof_only(keys), winners: proof_only(winners) }
}

data Match { winner: Entrant, loser: Entrant }

// Plays a node's match, while the nodes below it hold their winners.
inline fn play(nodes: [Entrant], keys: [Int], node: Size) -> Match {
  left = entrant_at(nodes, keys, 2 * node)
  right = entrant_at(nodes, keys, 2 * node + 1)
  if right.key < left.key {
    Match { winner: right, loser: left }
  } else {
    Match { winner: left, loser: right }
  }
}

inline fn entrant_at(nodes: [Entrant], keys: [Int], node: Int) -> Entrant {
  slot = node - keys.size
  if slot >= 0 { Entrant { key: keys[slot], slot } } else { nodes[node] }
}

pub fn Tournament.lowest(self) -> Entrant {
  claim 0 <= result.slot < @keys.size and result.key == @keys[result.slot]
  claim every key in @keys { result.key <= key }

  proof winner_is_a_leaf(self, 1)
  prove every slot, key in @keys { @winners[1].key <= key } by {
    root_is_lowest(self, @keys.size + slot)
  }

  @nodes[0]
}

pub inline fn Tournament.replace_lowest(edit self, new_key: Int) {
  claim @keys == (old @keys).with_item_at((old self).lowest().slot, new_key)

  spec before = self
  proof winner_is_a_leaf(self, 1)
  edit nodes = @nodes[..]
  var key = new_key, slot = nodes[0].slot
  spec keys = before.keys.with_item_at(slot, key)
  spec first = nodes.size + slot
  spec var from = first
  spec var winners = before.winners.with_item_at(from, Entrant { key, slot })
  var node = (nodes.size + slot) >> 1
  while node > 0 {
    invariant 1 <= from <= first and node == from / 2 and is_under(first, from)
    invariant 0 <= slot < nodes.size and has_leaves(winners, keys)
    invariant winners[from] == Entrant { key, slot }
    invariant every other in 1..nodes.size { other == node or is_played(nodes, winners, other) }
    invariant every above in 1..from { winners[above] == before.winners[above] }
    invariant from == 1 or winners[sibling(from)] == before.winners[sibling(from)]
    invariant every above in 1..node + 1 { nodes[above] == before.nodes[above] }
    decreases node

    proof rival_is_the_sibling(before, from)
    proof parent_is_above(first, from)
    rival = nodes[node]

    // This is 0 unless the rival wins, and then it turns each of the two slots into the other.
    swapped = (slot ^ rival.slot) & -Int(rival.key < key)
    prove slot ^ swapped == if rival.key < key { rival.slot } else { slot }
    prove rival.slot ^ swapped == if rival.key < key { slot } else { rival.slot }
    nodes[node] = Entrant { key: max(key, rival.key), slot: rival.slot ^ swapped }
    key = min(key, rival.key)
    slot ^= swapped
    spec from = node
    spec winners = winners.with_item_at(node, Entrant { key, slot })
    node >>= 1
  }

  nodes[0] = Entrant { key, slot }
  nodes.prefetch((nodes.size + slot) >> 1)
  @keys = proof_only(keys)
  @winners = proof_only(winners)
}
