// The options for comparing with a DNA test, and whether their values fit the genome.
import cli
import ./bands { Cuts }
import ./estimates { Percentage, Percentile }
import ./genome { Genome, Length }
import ./lengths { GivenLength, LengthUnit }

// Whether the cuts rise depends on their unit, so that's a rule of these options together.
pub data DnaTestOptions {
  min_segment: GivenMinSegment = lengths.zero,  // count only segments of at least this many morgans
  percentiles: GivenPercentiles?,  // give the total length at each of these, such as 5,50,95
  bands: GivenCuts?,  // give the chance of a total below, between and above these, such as 0.4,0.5
  centimorgans: Bool,  // use cM for --min-segment, --bands, and the lengths and their errors
}
  where rising_cuts(@bands, unit_for(@centimorgans)) is not none,
    "--bands needs lengths above 0 that rise, with commas between them, such as 0.4,0.5"

pub DnaTestOptions is cli.Cli {
  min_segment as "--min-segment LENGTH",
  percentiles as "--percentiles NUMBERS",
  bands as "--bands LENGTHS"
}

pub fn DnaTestOptions.unit(self) -> LengthUnit { unit_for(@centimorgans) }

fn unit_for(centimorgans: Bool) -> LengthUnit {
  if centimorgans { :centimorgans } else { :morgans }
}

// The value of --min-segment.
pub type GivenMinSegment = GivenLength where not it.is_negative(), "can't be negative"

// The value of --percentiles.
pub type GivenPercentiles { pub readonly rising: List<Percentile> }

pub GivenPercentiles is Shown {
  fn text(self) -> Text { @rising.map(percent => percent.text()).join(",") }
}

pub GivenPercentiles is FromText {
  misfit = "needs numbers from 0.1 to 99.9, in whole tenths, that rise, such as 2.5,50,97.5"

  fn read(text: Str) -> GivenPercentiles? {
    var rising = List<Percentile>()
    for word in text.split(',') {
      percent = try Percentile.of(try Percentage.read(word))
      if rising.last() is some(previous) and previous >= percent { return none }
      rising.push(percent)
    }

    GivenPercentiles { rising }
  }
}

// The value of --bands.
pub type GivenCuts { lengths: List<GivenLength> }

pub GivenCuts is Shown {
  fn text(self) -> Text { @lengths.map(length => length.text()).join(",") }
}

pub GivenCuts is FromText {
  // Cuts that don't rise get these words too, from `DnaTestOptions`.
  misfit = "needs lengths above 0 that rise, with commas between them, such as 0.4,0.5"

  fn read(text: Str) -> GivenCuts? {
    var lengths = List<GivenLength>()
    for word in text.split(',') { lengths.push(try GivenLength.read(word)) }

    GivenCuts { lengths }
  }
}

// Rounds the cuts, or returns none unless they then rise from 0. A cut that's far too long for any
// genome can't be rounded, so it's compared as it is, and is none in the list.
fn rising_cuts(bands: GivenCuts?, unit: LengthUnit) -> List<Int?>? {
  var cuts = List<Int?>(), previous = lengths.zero
  given = bands else return cuts
  for length in given.lengths {
    cut = length.rounded(unit)
    rises = match (previous.rounded(unit), cut) {
      (some(low), some(high)) => low < high
      else => previous.to_morgans(unit) < length.to_morgans(unit)
    }

    if not rises { return none }
    cuts.push(cut)
    previous = length
  }

  cuts
}

pub type Problem = segment_too_long | cut_too_long

// What to tell someone whose lengths were read in this unit.
pub fn Problem.message(self, unit: LengthUnit) -> Text {
  mistake = match self {
    :segment_too_long => "--min-segment is longer than every chromosome"
    :cut_too_long => "--bands has a cut above the whole genome's length"
  }

  match unit {
    :morgans => "{mistake}. Lengths are in morgans, so centimorgans must be divided by 100, "
      + "unless you add --centimorgans"
    :centimorgans => mistake
  }
}

// The least segment, rounded. It has to fit on some chromosome.
pub fn DnaTestOptions.min_segment_for(self, chromosomes: Genome) -> Int {
  if @min_segment.rounded(@unit()) is some(length) and length <= chromosomes.longest() {
    return length
  }

  fail Problem.segment_too_long
}

// The cuts, rounded. None may be above the genome's length.
pub fn DnaTestOptions.cuts_for(self, chromosomes: Genome) -> Cuts {
  cuts = rising_cuts(@bands, @unit()) else panic("the options' cuts rise")
  cuts.map(cut => fitted(cut, chromosomes))
}

fn fitted(cut: Int?, chromosomes: Genome) -> Length {
  if cut is some(length) and length <= chromosomes.total { return length }
  fail Problem.cut_too_long
}
