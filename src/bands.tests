test "the cuts make a band between each two, and one at each end" {
  expect made_by([]) == []
  expect made_by([4]) == [:below(4), :at_least(4)]
  expect made_by([4, 5, 9]) == [:below(4), :between(4, 5), :between(5, 9), :at_least(9)]
}

test "a total that's exactly on a cut is in the higher band" {
  cuts: Cuts = [4, 5, 7]
  var counts = BandCounts.new(cuts)
  for total in 0..10 { counts.add(total) }
  expect made_by(cuts).map(band => counts.trials_in(band)) == [4, 1, 2, 3]
}
