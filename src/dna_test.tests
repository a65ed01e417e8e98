import ./lengths { given }

fn options_in(
  unit: LengthUnit,
  min_segment: Str = "0",
  bands: GivenCuts? = none,
) -> DnaTestOptions {
  DnaTestOptions {
    min_segment: given(min_segment),
    percentiles: none,
    bands,
    centimorgans: unit == :centimorgans,
  }
}

fn cuts_of(text: Str) -> GivenCuts { GivenCuts.read(text) else panic("they're numbers") }

fn GivenCuts.rise_in(self, unit: LengthUnit) -> Bool { rising_cuts(self, unit) is not none }

// The longest chromosome here is 2.86 morgans.
fn rounded_segment(text: Str, unit: LengthUnit) -> Int {
  options_in(unit, min_segment: text).min_segment_for(genome.read("1 0.5\n2 2.86\n3 1"))
}

// The whole genome here is 1.5 morgans.
fn rounded_cuts(text: Str, unit: LengthUnit) -> Cuts {
  options_in(unit, bands: cuts_of(text)).cuts_for(genome.read("1 1\n2 0.5"))
}

test "the least segment is rounded, and may then be as long as the longest chromosome" {
  expect rounded_segment("0.0000000004", :morgans) == 0
  expect rounded_segment("0.0000000006", :morgans) == 1
  expect rounded_segment("2.8600000004", :morgans) == 2_860_000_000
  expect rounded_segment("286.00000004", :centimorgans) == 2_860_000_000
  (text, unit) = each(
    ("2.860000001", LengthUnit.morgans),
    ("7", LengthUnit.morgans),
    ("286.0000001", LengthUnit.centimorgans),
  )
  expect rounded_segment(text, unit) fails Problem.segment_too_long
  expect rounded_segment(each("7e6", "1e20", "1e308"), unit) fails Problem.segment_too_long
}

test "cuts are rounded, and may then reach the genome's length" {
  expect rounded_cuts("6e-10,0.50,0.5000000006,1.5000000004", :morgans)
    == [1, 500_000_000, 500_000_001, 1_500_000_000]
  too_long = each("1,1.500000001", "7e6", "1,1e20", "1e307,1e308")
  expect rounded_cuts(too_long, :morgans) fails Problem.cut_too_long
}

test "cuts in centimorgans are rounded and refused at the same lengths" {
  expect rounded_cuts("6e-8,50,50.00000006,150.00000004", :centimorgans)
    == [1, 500_000_000, 500_000_001, 1_500_000_000]
  too_long = each("100,150.0000001", "7e8", "1,1e20", "1e307,1e308")
  expect cuts_of(too_long).rise_in(:centimorgans)
  expect rounded_cuts(too_long, :centimorgans) fails Problem.cut_too_long
}

test "cuts have to be above 0 and rising, once they're rounded" {
  cuts = cuts_of(each("0", "4e-10", "-1,1", "1,1", "1,1.0000000004", "1,3,2", "1e21,1e20"))
  expect not cuts.rise_in(each(LengthUnit.all))
}

test "cuts may rise in one unit, and round to 0 or to the same length in the other" {
  close = cuts_of(each("4e-8", "100,100.00000004"))
  expect close.rise_in(:morgans) and not close.rise_in(:centimorgans)
  astride = cuts_of("1.0000000499,1.0000000501")
  expect astride.rise_in(:centimorgans) and not astride.rise_in(:morgans)
}

test "any cuts are refused or used, and never cause a panic" (
  numbers: List<F64>,
  unit: LengthUnit,
) {
  asked = GivenCuts.read(numbers.map(number => "{number.abs()}").join(",")) else return
  if not asked.rise_in(unit) { return }
  options = options_in(unit, bands: asked)
  cuts = options.cuts_for(genome.read("1 1000000")) catch :cut_too_long { return }
  expect cuts.size == numbers.size
}
