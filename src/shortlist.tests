type Small = Int where 0 <= it <= 3

fn rank(cost: Int, worst: Size, total: Size) -> Rank {
  Rank { cost: Euros(cost), score: Score { worst, total } }
}

// Returns the positions of the ranks that are kept.
fn kept(ranks: [Rank]) -> List<Int> {
  var list = Shortlist<Int>()
  for i, each in ranks { list.offer(each, i) }
  list.entries.map(entry => entry.design)
}

test "a better worst season beats more days in all" {
  expect kept([rank(10, 5, 100), rank(10, 6, 12)]) == [1]
  expect kept([rank(20, 6, 12), rank(10, 5, 100)]) == [1, 0]
}

test "keeps just those that no other beats, and the first of a tie" (
  offers: List<(Small, Small, Small)>,
) {
  merits = offers.map(((_, worst, total)) => worst * 10 + total)
  var expected = List<Int>()
  for cost in 0..=3 {
    for i, offer in offers {
      var is_beaten = false
      for j, other in offers {
        is_tie = other.0 == offer.0 and merits[j] == merits[i]
        if other.0 <= offer.0 and merits[j] >= merits[i] and (not is_tie or j < i) {
          is_beaten = true
        }
      }

      if offer.0 == cost and not is_beaten { expected.push(i) }
    }
  }

  expect kept(offers.map(((cost, worst, total)) => rank(cost, worst, total))) == expected
}
