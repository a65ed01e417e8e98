// The values of the options for comparing with a DNA test, and whether they fit the genome.
import ./genome { Genome }

// A length as it was given. It may be too long for any genome.
pub type Morgans = F64 where it >= 0.0, "can't be negative"

pub type Problem = segment_too_long

pub Problem is Shown {
  fn text(self) -> Text {
    mistake = match self {
      :segment_too_long => "--min-segment is longer than every chromosome"
    }

    "{mistake}. Lengths are in morgans, so centimorgans must be divided by 100"
  }
}

// Rounds the least segment, which has to fit on some chromosome.
pub fn min_segment_for(morgans: Morgans, chromosomes: Genome) -> Int {
  if genome.to_units(morgans) is some(length) and length <= chromosomes.longest() { return length }
  fail Problem.segment_too_long
}
