// Why a Tournament's root is its lowest key, and why that key's path has just its rivals.
part of tournament

spec fn leaf(keys: [Int], slot: Int) -> Entrant {
  if 0 <= slot < keys.size {
    Entrant { key: keys[slot], slot }
  } else {
    Entrant { key: 0, slot: 0 }
  }
}

spec fn has_leaves(winners: [Entrant], keys: [Int]) -> Bool {
  winners.size == 2 * keys.size and every node in keys.size..winners.size {
    winners[node].slot == node - keys.size and winners[node].key == keys[node - keys.size]
  }
}

spec fn is_played(nodes: [Entrant], winners: [Entrant], node: Int) -> Bool {
  if not 0 <= node < nodes.size or winners.size != 2 * nodes.size { return false }
  (winner, loser) = (winners[node], nodes[node])
  (left, right) = (winners[2 * node], winners[2 * node + 1])
  winner.key <= loser.key
    and ((winner == left and loser == right) or (winner == right and loser == left))
}

spec fn sibling(node: Int) -> Int {
  if node % 2 == 0 { node + 1 } else { node - 1 }
}

spec fn is_under(node: Int, top: Int) -> Bool {
  decreases max(node, 0)

  node == top or (node > max(top, 0) and is_under(node / 2, top))
}

proof fn parent_is_above(node: Int, top: Int) {
  require is_under(node, top), top > 1
  claim is_under(node, top / 2) and not is_under(node, sibling(top))
  decreases node

  if node > top { parent_is_above(node / 2, top) }
}

proof fn winner_is_a_leaf(tournament: Tournament, node: Int) {
  spec size = tournament.nodes.size
  spec winner = tournament.winners[node]

  require 1 <= node < 2 * size

  claim 0 <= winner.slot < size and winner.key == tournament.keys[winner.slot]
  claim is_under(size + winner.slot, node)

  decreases 2 * size - node

  if node < size {
    child = if winner == tournament.winners[2 * node] { 2 * node } else { 2 * node + 1 }
    winner_is_a_leaf(tournament, child)
    parent_is_above(size + winner.slot, child)
  }
}

proof fn root_is_lowest(tournament: Tournament, node: Int) {
  require 1 <= node < tournament.winners.size
  claim tournament.winners[1].key <= tournament.winners[node].key
  decreases node

  if node > 1 { root_is_lowest(tournament, node / 2) }
}

// The overall winner won each match on its way up, so each loser there came from the other side.
proof fn rival_is_the_sibling(tournament: Tournament, node: Int) {
  spec winners = tournament.winners
  spec first = tournament.nodes.size + winners[1].slot

  require 1 <= node < winners.size, is_under(first, node)

  claim winners[node] == winners[1]
  claim if node > 1 {
    tournament.nodes[node / 2] == winners[sibling(node)]
      and 0 <= winners[sibling(node)].slot < tournament.nodes.size
  }

  decreases node

  if node > 1 {
    parent_is_above(first, node)
    rival_is_the_sibling(tournament, node / 2)
    winner_is_a_leaf(tournament, sibling(node))
  }
}
