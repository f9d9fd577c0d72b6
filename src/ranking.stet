// Finds the member with the highest score, while the scores keep changing.
//
// It's a tournament tree. Changing a score replays one member's matches, which takes a load and a
// `max` for each level, and no branch that's hard to predict. A heap would take several.
part proofs/ranking

// A score and a member are packed into one Int, and each has 32 bits of it.
pub type Score = Int where -(1 << 31) < it < 1 << 31
pub type Member = Int where 0 <= it < 1 << 32

const last_member = (1 << 32) - 1

// The key of a leaf that has no member yet, which loses every match.
const vacant = Int.min_value()

pub data Leader { member: Member, score: Score }

// Node 1 is the root, and node n holds the larger of nodes 2n and 2n + 1. The second half of the
// list is the leaves.
pub type Ranking {
  nodes: List<Int>,
  pub readonly size: Size,
  pub readonly scores: ProofOnly<List<Int>> = proof_only([]),
}
  claim @scores.size == @size and @size <= @nodes.size / 2 and is_tree(@nodes)
  claim every score in @scores { -(1 << 31) < score < 1 << 31 }
  claim @size <= 1 << 32 and has_leaves(@nodes, @scores)

pub spec fn total_over(scores: [Int], level: Int) -> Int {
  scores.sum(score => max(score - level, 0))
}

pub fn Ranking.new() -> Ranking {
  claim result.scores == []

  Ranking { nodes: [vacant, vacant], size: 0 }
}

// Members are numbered from 0, in the order that they're added.
pub fn Ranking.add(edit self, score: Score) -> Member {
  proved require @size < 1 << 32
  claim result == old @size and @scores == old @scores + [score]

  member: Member = @size
  if member == @leaf_count() { @double() }
  set_leaf(edit @nodes, member, key_of(member, score))
  @size += 1
  @scores = proof_only(@scores + [score])
  member
}

pub fn Ranking.set(edit self, member: Member, score: Score) {
  require member < @size
  claim @scores == (old @scores).with_item_at(member, score)

  set_leaf(edit @nodes, member, key_of(member, score))
  @scores = proof_only(@scores.with_item_at(member, score))
}

// The later members each move down by one, so they stay in order. The tree is built again at the
// size that's left, so a ranking that was once large doesn't stay slow.
pub fn Ranking.remove(edit self, member: Member) {
  require member < @size
  claim @scores == (old @scores).without(member)

  spec scores = @scores.without(member)
  size = @size - 1
  width = 1 << u32(size).bit_width()
  var nodes = List.filled(2 * width, vacant)
  for kept in 0..size {
    invariant nodes.size == 2 * width and has_leaves(nodes, scores[..kept])

    was = if kept < member { kept } else { kept + 1 }
    nodes[width + kept] = key_of(kept, score_of(@nodes[@leaf_count() + was]))
  }

  play_all(edit nodes)
  self = Ranking { nodes, size, scores: proof_only(scores) }
}

inline fn set_leaf(edit nodes: [Int], member: Member, key: Int) {
  proved require is_tree(nodes) and member < nodes.size / 2
  claim is_tree(nodes)
  claim every leaf in nodes.size / 2..nodes.size {
    nodes[leaf] == if leaf == nodes.size / 2 + member { key } else { (old nodes)[leaf] }
  }

  var node = nodes.size / 2 + member, winner = key
  nodes[node] = winner
  while node > 1 {
    invariant 1 <= node < nodes.size and winner == nodes[node]
    invariant every other in 1..nodes.size / 2 { other == node / 2 or is_played(nodes, other) }

    decreases node

    winner = max(winner, nodes[node ^ 1])
    node /= 2
    nodes[node] = winner
  }
}

// Of several members with the highest score, the leader is the one that was added first.
pub fn Ranking.leader(self) -> Leader {
  require @size > 0
  claim result.member < @size and result.score == @scores[result.member]
  claim every member, score in @scores {
    score < result.score or (score == result.score and result.member <= member)
  }

  spec winner = winning_leaf(@nodes, 1) - @nodes.size / 2
  prove every member in 0..@size { key_of(member, @scores[member]) <= @nodes[1] } by {
    root_is_highest(@nodes, @nodes.size / 2 + member)
  }

  prove winner < @size and @nodes[1] == key_of(winner, @scores[winner])
  leader_of(@nodes[1])
}

// Adds up how far the members are above a level, but only counts as far as the limit. It visits at
// most that many members, however many there are.
pub fn Ranking.total_above(self, level: Score, limit: Size) -> Size {
  claim result == min(total_over(@scores, level), limit)

  proof root_has_total(self, level)
  @total_under_node(1, level, limit)
}

// allow(deep-input): the tree has at most 33 levels.
fn Ranking.total_under_node(self, node: Size, level: Score, limit: Size) -> Size {
  require 1 <= node < @nodes.size
  claim result == min(total_in_subtree(@nodes, node, level), limit)
  decreases @nodes.size - node

  proof nothing_above_highest(@nodes, node, level)
  highest = score_of(@nodes[node])
  if limit == 0 or highest <= level { return 0 }
  if node >= @leaf_count() { return min(highest - level, limit) }
  left = @total_under_node(2 * node, level, limit)
  left + @total_under_node(2 * node + 1, level, limit - left)
}

fn Ranking.leaf_count(self) -> Size { @nodes.size / 2 }

fn Ranking.double(edit self) {
  proved require @size == @nodes.size / 2
  claim @nodes.size == 2 * old @nodes.size and @scores == old @scores

  width = @nodes.size
  var nodes = List.filled(2 * width, vacant)
  nodes[width..width + @size].copy_from(@nodes[@leaf_count()..])
  play_all(edit nodes)
  @nodes = nodes
}

// Fills in the tree above its leaves.
fn play_all(edit nodes: [Int]) {
  width = nodes.size / 2
  for node in reverse 1..width {
    invariant every played in node..width { is_played(nodes, played) }

    nodes[node] = max(nodes[2 * node], nodes[2 * node + 1])
  }
}

// Keys are ordered by score, and then by member in reverse.
fn key_of(member: Member, score: Score) -> Int { score * (1 << 32) + (last_member - member) }

fn score_of(key: Int) -> Int { key >> 32 }

fn leader_of(key: Int) -> Leader {
  proved require key >= -(1 << 63) + (1 << 32)

  Leader { member: last_member - key.floor_mod(1 << 32), score: score_of(key) }
}
