type Small = Int where 0 <= it <= 3

fn rank(cost: Int, worst: Size, total: Size) -> Rank {
  Rank { cost: Euros(cost), score: Score { worst, total } }
}

// Returns the positions of the ranks that are kept.
fn kept(ranks: [Rank]) -> List<Int> {
  var list = Shortlist<Int>()
  for i, each in ranks { list.offer(each, i) }
  list.entries.map(entry => entry.design)
}

test "a better worst season beats more days in all" {
  expect kept([rank(10, 5, 100), rank(10, 6, 12)]) == [1]
  expect kept([rank(20, 6, 12), rank(10, 5, 100)]) == [1, 0]
}

test "keeps just those that no other beats, and the first of a tie" (
  offers: List<(Small, Small, Small)>,
) {
  merits = offers.map(((_, worst, total)) => worst * 10 + total)
  var expected = List<Int>()
  for cost in 0..=3 {
    for i, offer in offers {
      var is_beaten = false
      for j, other in offers {
        is_tie = other.0 == offer.0 and merits[j] == merits[i]
        if other.0 <= offer.0 and merits[j] >= merits[i] and (not is_tie or j < i) {
          is_beaten = true
        }
      }

      if offer.0 == cost and not is_beaten { expected.push(i) }
    }
  }

  expect kept(offers.map(((cost, worst, total)) => rank(cost, worst, total))) == expected
}

test "the score to beat is the best that the cost already buys" {
  var list = Shortlist<Int>()
  (low, high) = (Score { worst: 1, total: 5 }, Score { worst: 2, total: 4 })
  list.offer(Rank { cost: 100, score: low }, 1)
  list.offer(Rank { cost: 200, score: high }, 2)
  expect list.best_for(99.99) == no_days
  expect list.best_for(each(100, 199.99)) == low
  expect list.best_for(200) == high
}
