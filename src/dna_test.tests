test "the least segment is rounded, and may then be as long as the longest chromosome" {
  chromosomes = genome.read("1 0.5\n2 2.86\n3 1")
  expect min_segment_for(0.0000000004, chromosomes) == 0
  expect min_segment_for(0.0000000006, chromosomes) == 1
  expect min_segment_for(2.8600000004, chromosomes) == 2_860_000_000
  expect min_segment_for(
    each(2.860000001, 7.0, 7e6, 1e20, 1e308),
    chromosomes,
  ) fails Problem.segment_too_long
}
