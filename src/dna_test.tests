import ./lengths { given }

fn cuts_of(text: Str) -> GivenCuts { GivenCuts.read(text) else panic("they're numbers") }

test "the least segment is rounded, and may then be as long as the longest chromosome" {
  chromosomes = genome.read("1 0.5\n2 2.86\n3 1")
  expect min_segment_for(given("0.0000000004"), :morgans, chromosomes) == 0
  expect min_segment_for(given("0.0000000006"), :morgans, chromosomes) == 1
  expect min_segment_for(given("2.8600000004"), :morgans, chromosomes) == 2_860_000_000
  expect min_segment_for(given("286.00000004"), :centimorgans, chromosomes) == 2_860_000_000
  (text, unit) = each(
    ("2.860000001", LengthUnit.morgans),
    ("7", LengthUnit.morgans),
    ("286.0000001", LengthUnit.centimorgans),
  )
  expect min_segment_for(given(text), unit, chromosomes) fails Problem.segment_too_long
  expect min_segment_for(
    given(each("7e6", "1e20", "1e308")),
    unit,
    chromosomes,
  ) fails Problem.segment_too_long
}

test "cuts are rounded, and may then reach the genome's length" {
  chromosomes = genome.read("1 1\n2 0.5")
  expect cuts_for(GivenCuts.read("6e-10,0.50,0.5000000006,1.5000000004"), :morgans, chromosomes)
    == [1, 500_000_000, 500_000_001, 1_500_000_000]
  expect cuts_for(
    GivenCuts.read(each("1,1.500000001", "7e6", "1,1e20", "1e307,1e308")),
    :morgans,
    chromosomes,
  ) fails Problem.cut_too_long
}

test "cuts in centimorgans are rounded and refused at the same lengths" {
  chromosomes = genome.read("1 1\n2 0.5")
  expect cuts_for(cuts_of("6e-8,50,50.00000006,150.00000004"), :centimorgans, chromosomes)
    == [1, 500_000_000, 500_000_001, 1_500_000_000]
  too_long = cuts_of(each("100,150.0000001", "7e8", "1,1e20", "1e307,1e308"))
  expect too_long.rise_in(:centimorgans)
  expect cuts_for(too_long, :centimorgans, chromosomes) fails Problem.cut_too_long
}

test "cuts have to be above 0 and rising, once they're rounded" {
  cuts = cuts_of(each("0", "4e-10", "-1,1", "1,1", "1,1.0000000004", "1,3,2", "1e21,1e20"))
  expect not cuts.rise_in(each(LengthUnit.all))
}

test "cuts may rise in one unit, and round to 0 or to the same length in the other" {
  close = cuts_of(each("4e-8", "100,100.00000004"))
  expect close.rise_in(:morgans) and not close.rise_in(:centimorgans)
  astride = cuts_of("1.0000000499,1.0000000501")
  expect astride.rise_in(:centimorgans) and not astride.rise_in(:morgans)
}

test "any cuts are refused or used, and never cause a panic" (
  numbers: List<F64>,
  unit: LengthUnit,
) {
  asked = GivenCuts.read(numbers.map(number => "{number.abs()}").join(",")) else return
  if not asked.rise_in(unit) { return }
  cuts = cuts_for(asked, unit, genome.read("1 1000000")) catch :cut_too_long { return }
  expect cuts.size == numbers.size
}
