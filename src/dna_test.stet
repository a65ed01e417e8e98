// The values of the options for comparing with a DNA test, and whether they fit the genome.
import ./bands { Cuts }
import ./estimates { Percentage, Percentile }
import ./genome { Genome, Length }

// A length as it was given. It may be too long for any genome.
pub type Morgans = F64 where it >= 0.0, "can't be negative"

// The value of --percentiles.
pub type GivenPercentiles { pub readonly rising: List<Percentile> }

pub GivenPercentiles is Shown {
  fn text(self) -> Text { @rising.map(percent => percent.text()).join(",") }
}

pub GivenPercentiles is FromText {
  misfit = "needs numbers from 0.1 to 99.9, in whole tenths, that rise, such as 2.5,50,97.5"

  fn read(text: Str) -> GivenPercentiles? {
    var rising = List<Percentile>()
    for word in text.split(',') {
      percent = try Percentile.of(try Percentage.read(word))
      if rising.last() is some(previous) and previous >= percent { return none }
      rising.push(percent)
    }

    GivenPercentiles { rising }
  }
}

// The value of --bands.
pub type GivenCuts { lengths: List<F64> }

pub GivenCuts is Shown {
  fn text(self) -> Text { @lengths.map(morgans => "{morgans}").join(",") }
}

pub GivenCuts is FromText {
  misfit = "needs lengths above 0 that rise, with commas between them, such as 0.4,0.5"

  fn read(text: Str) -> GivenCuts? {
    var lengths = List<F64>(), previous = 0.0
    for word in text.split(',') {
      morgans = try word.to_float()
      if not rises_once_rounded(previous, morgans) { return none }
      lengths.push(morgans)
      previous = morgans
    }

    GivenCuts { lengths }
  }
}

fn rises_once_rounded(low: F64, high: F64) -> Bool {
  low < high and (genome.to_units(high) is none or genome.to_units(high) != genome.to_units(low))
}

pub type Problem = segment_too_long | cut_too_long

pub Problem is Shown {
  fn text(self) -> Text {
    mistake = match self {
      :segment_too_long => "--min-segment is longer than every chromosome"
      :cut_too_long => "--bands has a cut above the whole genome's length"
    }

    "{mistake}. Lengths are in morgans, so centimorgans must be divided by 100"
  }
}

// Rounds the least segment, which has to fit on some chromosome.
pub fn min_segment_for(morgans: Morgans, chromosomes: Genome) -> Int {
  if genome.to_units(morgans) is some(length) and length <= chromosomes.longest() { return length }
  fail Problem.segment_too_long
}

// Rounds the cuts, none of which may be above the genome's length.
pub fn cuts_for(given: GivenCuts?, chromosomes: Genome) -> Cuts {
  cuts = given else return []
  cuts.lengths.map(morgans => cut_for(morgans, chromosomes))
}

fn cut_for(morgans: F64, chromosomes: Genome) -> Length {
  if genome.to_units(morgans) is some(cut) and cut <= chromosomes.total { return cut }
  fail Problem.cut_too_long
}
