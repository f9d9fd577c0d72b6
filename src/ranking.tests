test "a tie goes to the member that was added first" {
  var ranking = Ranking.new()
  for score in [-3, 7, 7] { _ = ranking.add(score) }
  expect ranking.leader() == Leader { member: 1, score: 7 }
  ranking.set(1, 6)
  expect ranking.leader() == Leader { member: 2, score: 7 }
}

test "a ranking shrinks as its members go, and can start again from none" {
  var ranking = Ranking.new()
  for _ in 0..100 { _ = ranking.add(7) }
  for left in reverse 0..100 {
    expect ranking.leader() == Leader { member: 0, score: 7 }
    ranking.remove(left / 2)
    expect ranking.total_above(6, 100) == left and ranking.leaf_count() <= max(2 * left, 1)
  }

  expect ranking.add(-3) == 0 and ranking.leader() == Leader { member: 0, score: -3 }
}

test "a key holds any member and score" (member: Member, score: Score) {
  expect leader_of(key_of(member, score)) == Leader { member, score }
  expect key_of(member, score) > vacant
}

type Step = add(Score) | set(u8, Score) | remove(u8)

test "the leader is the one that a search of a list finds" (first: Score, steps: List<Step>) {
  var ranking = Ranking.new(), scores: List<Int> = [first]
  _ = ranking.add(first)
  for step in steps {
    match step {
      :add(score) => {
        expect ranking.add(score) == scores.size
        scores.push(score)
      }
      :set(pick, score) => {
        ranking.set(Int(pick) % scores.size, score)
        scores[Int(pick) % scores.size] = score
      }
      :remove(pick) => if scores.size > 1 {
        ranking.remove(Int(pick) % scores.size)
        _ = scores.remove(Int(pick) % scores.size)
      }
    }

    highest = try scores.max()
    expect ranking.leader() == Leader { member: try scores.find(highest), score: highest }
  }
}

test "the total above a level is a plain sum, up to the limit" (
  scores: List<Score>,
  level: Score,
  limit: Size,
) {
  var ranking = Ranking.new()
  for score in scores { _ = ranking.add(score) }
  expect ranking.total_above(level, limit) == min(scores.sum(score => max(score - level, 0)), limit)
}
