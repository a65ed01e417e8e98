test "the least segment is rounded, and may then be as long as the longest chromosome" {
  chromosomes = genome.read("1 0.5\n2 2.86\n3 1")
  expect min_segment_for(0.0000000004, chromosomes) == 0
  expect min_segment_for(0.0000000006, chromosomes) == 1
  expect min_segment_for(2.8600000004, chromosomes) == 2_860_000_000
  expect min_segment_for(
    each(2.860000001, 7.0, 7e6, 1e20, 1e308),
    chromosomes,
  ) fails Problem.segment_too_long
}

test "cuts are rounded, and may then reach the genome's length" {
  chromosomes = genome.read("1 1\n2 0.5")
  expect cuts_for(GivenCuts.read("6e-10,0.50,0.5000000006,1.5000000004"), chromosomes)
    == [1, 500_000_000, 500_000_001, 1_500_000_000]
  expect cuts_for(
    GivenCuts.read(each("1,1.500000001", "7e6", "1,1e20", "1e307,1e308")),
    chromosomes,
  ) fails Problem.cut_too_long
}

test "cuts have to be above 0 and rising, once they're rounded" {
  expect GivenCuts.read(each("0", "4e-10", "-1,1", "1,1", "1,1.0000000004", "1,3,2", "1e21,1e20"))
    is none
}

test "any cuts are refused or used, and never cause a panic" (lengths: List<F64>) {
  given = GivenCuts.read(lengths.map(morgans => "{morgans.abs()}").join(",")) else return
  cuts = cuts_for(given, genome.read("1 1000000")) catch :cut_too_long { return }
  expect cuts.size == lengths.size
}
