// Finds the member with the highest score, while the scores keep changing.
//
// It's a tournament tree. Changing a score replays one member's matches, which takes a load and a
// `max` for each level, and no branch that's hard to predict. A heap would take several.

// A score and a member are packed into one Int, and each has 32 bits of it.
pub type Score = Int where -(1 << 31) < it < 1 << 31
pub type Member = Int where 0 <= it < 1 << 32

const last_member = (1 << 32) - 1

// The key of a leaf that has no member yet, which loses every match.
const vacant = Int.min_value()

pub data Leader { member: Member, score: Score }

// Node 1 is the root, and node n holds the larger of nodes 2n and 2n + 1. The second half of the
// list is the leaves.
pub type Ranking { nodes: List<Int>, pub readonly size: Size }

pub fn Ranking.new() -> Ranking { Ranking { nodes: [vacant, vacant], size: 0 } }

// Members are numbered from 0, in the order that they're added.
pub fn Ranking.add(edit self, score: Score) -> Member {
  member: Member = @size
  if member == @leaf_count() { @double() }
  @size += 1
  @set(member, score)
  member
}

pub fn Ranking.set(edit self, member: Member, score: Score) {
  require member < @size

  var node = @leaf_count() + member, winner = key_of(member, score)
  @nodes[node] = winner
  while node > 1 {
    decreases node

    winner = max(winner, @nodes[node ^ 1])
    node /= 2
    @nodes[node] = winner
  }
}

// Of several members with the highest score, the leader is the one that was added first.
pub fn Ranking.leader(self) -> Leader {
  require @size > 0

  leader_of(@nodes[1])
}

// Adds up how far the members are above a level, but only counts as far as the limit. It visits at
// most that many members, however many there are.
pub fn Ranking.total_above(self, level: Score, limit: Size) -> Size {
  @total_under_node(1, level, limit)
}

// allow(deep-input): the tree has at most 33 levels.
fn Ranking.total_under_node(self, node: Size, level: Score, limit: Size) -> Size {
  require 1 <= node < @nodes.size
  decreases @nodes.size - node

  highest = score_of(@nodes[node])
  if limit == 0 or highest <= level { return 0 }
  if node >= @leaf_count() { return min(highest - level, limit) }
  left = @total_under_node(2 * node, level, limit)
  left + @total_under_node(2 * node + 1, level, limit - left)
}

fn Ranking.leaf_count(self) -> Size { @nodes.size / 2 }

fn Ranking.double(edit self) {
  width = @nodes.size
  var nodes = List.filled(2 * width, vacant)
  nodes[width..width + @size].copy_from(@nodes[@leaf_count()..])
  for node in reverse 1..width { nodes[node] = max(nodes[2 * node], nodes[2 * node + 1]) }
  @nodes = nodes
}

// Keys are ordered by score, and then by member in reverse.
fn key_of(member: Member, score: Score) -> Int { score * (1 << 32) + (last_member - member) }

fn score_of(key: Int) -> Int { key >> 32 }

fn leader_of(key: Int) -> Leader {
  Leader { member: last_member - key.floor_mod(1 << 32), score: score_of(key) }
}
