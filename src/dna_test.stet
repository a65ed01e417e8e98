// The values of the options for comparing with a DNA test, and whether they fit the genome.
import ./bands { Cuts }
import ./estimates { Percentage, Percentile }
import ./genome { Genome, Length }
import ./lengths { GivenLength, LengthUnit }

// The value of --min-segment.
pub type GivenMinSegment = GivenLength where not it.is_negative(), "can't be negative"

// The value of --percentiles.
pub type GivenPercentiles { pub readonly rising: List<Percentile> }

pub GivenPercentiles is Shown {
  fn text(self) -> Text { @rising.map(percent => percent.text()).join(",") }
}

pub GivenPercentiles is FromText {
  misfit = "needs numbers from 0.1 to 99.9, in whole tenths, that rise, such as 2.5,50,97.5"

  fn read(text: Str) -> GivenPercentiles? {
    var rising = List<Percentile>()
    for word in text.split(',') {
      percent = try Percentile.of(try Percentage.read(word))
      if rising.last() is some(previous) and previous >= percent { return none }
      rising.push(percent)
    }

    GivenPercentiles { rising }
  }
}

// The value of --bands.
pub type GivenCuts { lengths: List<GivenLength> }

pub const cuts_misfit: Literal =
  "needs lengths above 0 that rise, with commas between them, such as 0.4,0.5"

pub GivenCuts is Shown {
  fn text(self) -> Text { @lengths.map(length => length.text()).join(",") }
}

pub GivenCuts is FromText {
  misfit = cuts_misfit

  fn read(text: Str) -> GivenCuts? {
    var lengths = List<GivenLength>()
    for word in text.split(',') { lengths.push(try GivenLength.read(word)) }

    GivenCuts { lengths }
  }
}

// Whether the cuts rise from 0 once they're rounded, which depends on their unit.
pub fn GivenCuts.rise_in(self, unit: LengthUnit) -> Bool {
  var previous = 0.0
  for length in @lengths {
    morgans = length.to_morgans(unit)
    if not rises_once_rounded(previous, morgans) { return false }
    previous = morgans
  }

  true
}

fn rises_once_rounded(low: F64, high: F64) -> Bool {
  low < high
    and (genome.to_billionths(high) is none
      or genome.to_billionths(high) != genome.to_billionths(low))
}

pub type Problem = segment_too_long | cut_too_long

// What to tell someone whose lengths were read in this unit.
pub fn Problem.message(self, unit: LengthUnit) -> Text {
  mistake = match self {
    :segment_too_long => "--min-segment is longer than every chromosome"
    :cut_too_long => "--bands has a cut above the whole genome's length"
  }

  match unit {
    :morgans => "{mistake}. Lengths are in morgans, so centimorgans must be divided by 100, "
      + "unless you add --centimorgans"
    :centimorgans => mistake
  }
}

// Rounds the least segment, which has to fit on some chromosome.
pub fn min_segment_for(given: GivenMinSegment, unit: LengthUnit, chromosomes: Genome) -> Int {
  if given.rounded(unit) is some(length) and length <= chromosomes.longest() { return length }
  fail Problem.segment_too_long
}

// Rounds the cuts, which have to rise in this unit. None may be above the genome's length.
pub fn cuts_for(given: GivenCuts?, unit: LengthUnit, chromosomes: Genome) -> Cuts {
  cuts = given else return []
  cuts.lengths.map(length => cut_for(length, unit, chromosomes))
}

fn cut_for(given: GivenLength, unit: LengthUnit, chromosomes: Genome) -> Length {
  if given.rounded(unit) is some(cut) and cut <= chromosomes.total { return cut }
  fail Problem.cut_too_long
}
