import random

test "each rank has the total that a sort would put there, whenever it's asked for" (
  steps: List<(u16, u8?)>,
) {
  for most_possible in [3, 65_535, 40_000_000, 1_000_000_000] {
    var ranking = Ranking.new(most_possible), totals = List<Int>()
    for (number, asked) in steps {
      total = Int(number) % (most_possible + 1)
      ranking.add(total)
      totals.push(total)
      totals.sort()
      if asked is some(pick) {
        index = Int(pick) % totals.size
        expect ranking.at_rank(index + 1) == totals[index]
      }
    }

    expect List.filled_by(ranking.count(), index => ranking.at_rank(index + 1)) == totals
  }
}

test "the ranks are right after each batch, for totals that are spread out, close or tied" (
  seed: Int,
  most_possible: Length,
) {
  var rng = random.new(seed), ranking = Ranking.new(most_possible), totals = List<Int>()
  common = rng.below(most_possible + 1)
  for _ in 0..8 {
    for _ in 0..rng.below(120) {
      near = common - rng.below(min(common, 100) + 1)
      total = [0, common, near, Int(most_possible), rng.below(most_possible + 1)][rng.below(5)]
      ranking.add(total)
      totals.push(total)
    }

    totals.sort()
    for index in 0..totals.size by 50 { expect ranking.at_rank(index + 1) == totals[index] }
  }

  expect List.filled_by(ranking.count(), index => ranking.at_rank(index + 1)) == totals
}

test "a total may be nothing or everything, in the smallest genome and the largest" {
  most_possible = each(1, 1_000_000_000_000_000)
  var ranking = Ranking.new(most_possible)
  for total in [most_possible, 0] { ranking.add(total) }
  expect ranking.at_rank(1) == 0
  expect ranking.at_rank(2) == most_possible
}
