test "a tie goes to the member that was added first" {
  var ranking = Ranking.new()
  for score in [-3, 7, 7] { _ = ranking.add(score) }
  expect ranking.leader() == Leader { member: 1, score: 7 }
  ranking.set(1, 6)
  expect ranking.leader() == Leader { member: 2, score: 7 }
}

test "a key holds any member and score" (member: Member, score: Score) {
  expect leader_of(key_of(member, score)) == Leader { member, score }
  expect key_of(member, score) > vacant
}

type Step = add(Score) | set(u8, Score)

test "the leader is the one that a search of a list finds" (first: Score, steps: List<Step>) {
  var ranking = Ranking.new(), scores: List<Int> = [first]
  _ = ranking.add(first)
  for step in steps {
    match step {
      :add(score) => {
        expect ranking.add(score) == scores.size
        scores.push(score)
      }
      :set(pick, score) => {
        ranking.set(Int(pick) % scores.size, score)
        scores[Int(pick) % scores.size] = score
      }
    }

    highest = try scores.max()
    expect ranking.leader() == Leader { member: try scores.find(highest), score: highest }
  }
}

test "the total above a level is a plain sum, up to the limit" (
  scores: List<Score>,
  level: Score,
  limit: Size,
) {
  var ranking = Ranking.new()
  for score in scores { _ = ranking.add(score) }
  expect ranking.total_above(level, limit) == min(scores.sum(score => max(score - level, 0)), limit)
}
