// Cuts the trials' totals into bands, and counts the trials in each.
import ./genome { Length }

pub type Cuts = List<Length> where every i in 1..it.size { it[i - 1] < it[i] }

pub type Band = below(Length) | between(Length, Length) | at_least(Length)

// A total that's exactly on a cut is in the higher band.
pub spec fn Band.has(self, total: Int) -> Bool {
  match self {
    :below(high) => total < high
    :between(low, high) => low <= total < high
    :at_least(low) => low <= total
  }
}

// The bands that these cuts make, from the lowest up.
pub fn made_by(cuts: Cuts) -> List<Band> {
  claim result.size == if cuts.is_empty() { 0 } else { cuts.size + 1 }
  claim every index, band in result { band == band_at(cuts, index) }

  if cuts.is_empty() { return [] }
  List.filled_by(cuts.size + 1, index => band_at(cuts, index))
}

fn band_at(cuts: Cuts, index: Int) -> Band {
  require cuts.size > 0, 0 <= index <= cuts.size

  if index == 0 { return :below(cuts[0]) }
  if index == cuts.size {
    :at_least(cuts[index - 1])
  } else {
    :between(cuts[index - 1], cuts[index])
  }
}

// Which band a total falls in.
fn position(cuts: Cuts, total: Int) -> Int { cuts.partition_point(cut => cut <= total) }

pub type BandCounts { cuts: Cuts, counts: List<Int> }
  claim @counts.size == @cuts.size + 1

pub fn BandCounts.new(cuts: Cuts) -> BandCounts {
  BandCounts { cuts, counts: List.filled(cuts.size + 1, 0) }
}

pub fn BandCounts.add(edit self, total: Int) {
  // The trial is counted in each band that has its total, and that's exactly one band.
  claim @cuts == old @cuts
  claim if @cuts.size > 0 {
    every index, count in @counts {
      count == (old @counts)[index] + Int(band_at(@cuts, index).has(total))
    }
  }

  claim @counts.sum() == (old @counts).sum() + 1

  @counts[position(@cuts, total)] += 1
}

// The number of trials in one of the bands that the cuts make.
pub fn BandCounts.trials_in(self, band: Band) -> Int {
  claim if @cuts.size > 0 {
    every index, count in @counts {
      if band == band_at(@cuts, index) { result == count }
    }
  }

  match band {
    :below(_) => @counts[0]
    :between(low, _) | :at_least(low) => @counts[position(@cuts, low)]
  }
}
