// Why the root of a Ranking's tree is its leader, and why its subtrees add up.
part of ranking

spec fn is_played(nodes: [Int], node: Int) -> Bool {
  require 1 <= node < nodes.size / 2

  nodes[node] == max(nodes[2 * node], nodes[2 * node + 1])
}

spec fn is_tree(nodes: [Int]) -> Bool {
  nodes.size >= 2
    and nodes.size % 2 == 0
    and every node in 1..nodes.size / 2 { is_played(nodes, node) }
}

spec fn leaf_key(scores: [Int], member: Int) -> Int {
  if 0 <= member < scores.size { scores[member] * (1 << 32) + last_member - member } else { vacant }
}

spec fn has_leaves(nodes: [Int], scores: [Int]) -> Bool {
  every leaf in nodes.size / 2..nodes.size {
    nodes[leaf] == leaf_key(scores, leaf - nodes.size / 2)
  }
}

spec fn winning_leaf(nodes: [Int], node: Int) -> Int {
  require is_tree(nodes), 1 <= node < nodes.size
  claim nodes.size / 2 <= result < nodes.size and nodes[result] == nodes[node]
  decreases nodes.size - node

  if node >= nodes.size / 2 { return node }
  winning_leaf(nodes, if nodes[2 * node] == nodes[node] { 2 * node } else { 2 * node + 1 })
}

proof fn root_is_highest(nodes: [Int], node: Int) {
  require is_tree(nodes), 1 <= node < nodes.size
  claim nodes[node] <= nodes[1]
  decreases node

  if node > 1 { root_is_highest(nodes, node / 2) }
}

spec fn total_in_subtree(nodes: [Int], node: Int, level: Int) -> Int {
  claim result >= 0
  decreases max(nodes.size - node, 0)

  if not 1 <= node < nodes.size { return 0 }
  if node >= nodes.size / 2 { return max((nodes[node] >> 32) - level, 0) }
  total_in_subtree(nodes, 2 * node, level) + total_in_subtree(nodes, 2 * node + 1, level)
}

proof fn nothing_above_highest(nodes: [Int], node: Int, level: Int) {
  require is_tree(nodes), 1 <= node < nodes.size
  claim if nodes[node] >> 32 <= level { total_in_subtree(nodes, node, level) == 0 }
  decreases nodes.size - node

  if node < nodes.size / 2 {
    nothing_above_highest(nodes, 2 * node, level)
    nothing_above_highest(nodes, 2 * node + 1, level)
  }
}

// The total in the subtrees of the nodes from `first` up to `end`.
spec fn total_in_row(nodes: [Int], first: Int, end: Int, level: Int) -> Int {
  decreases max(end - first, 0)

  if end <= first { return 0 }
  total_in_row(nodes, first, end - 1, level) + total_in_subtree(nodes, end - 1, level)
}

// The subtrees from any node up to twice that node cover each leaf once.
proof fn row_has_total(nodes: [Int], first: Int, level: Int) {
  require 1 <= first <= nodes.size / 2
  claim total_in_row(nodes, first, 2 * first, level) == total_in_subtree(nodes, 1, level)
  decreases first

  if first > 1 { row_has_total(nodes, first - 1, level) }
}

proof fn leaves_have_total(ranking: Ranking, count: Int, level: Score) {
  spec first = ranking.nodes.size / 2

  require 0 <= count <= first

  claim total_in_row(ranking.nodes, first, first + count, level)
    == total_over(ranking.scores[..min(count, ranking.size)], level)

  decreases count

  if count > 0 { leaves_have_total(ranking, count - 1, level) }
}

proof fn root_has_total(ranking: Ranking, level: Score) {
  claim total_in_subtree(ranking.nodes, 1, level) == total_over(ranking.scores, level)

  row_has_total(ranking.nodes, ranking.nodes.size / 2, level)
  leaves_have_total(ranking, ranking.nodes.size / 2, level)
}
