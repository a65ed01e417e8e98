// The exact answers for a small tree, worked out with no random numbers and none of the program's
// code.
//
// At one place, each link from a child to a known parent picks one of that parent's copies, and all
// the combinations of picks are equally likely. Each link has a bit in a number called `picks`.
// Along the chromosome, each bit flips once in a morgan.
import ./ancestry { Parents }

// How many copies the two people share at a place, for each value of `picks`.
pub fn copies_by_picks(tree: [Parents], first: Int, second: Int) -> List<Int> {
  // A person's two copies are numbered 2 * person and 2 * person + 1.
  givers = tree.flat_map(parents => [parents.father, parents.mother])
  List.filled_by(1 << givers.count(giver => giver is not none), picks => {
    var unmatched = List.filled_by(2, side => source(givers, picks, 2 * second + side))
    for side in 0..2 {
      if unmatched.find(source(givers, picks, 2 * first + side)) is some(at) {
        _ = unmatched.remove(at)
      }
    }

    2 - unmatched.size
  })
}

// The numbers of copies that the two people can share just before one switch and just after it,
// where those differ.
pub fn changes_at_a_switch(tree: [Parents], first: Int, second: Int) -> Set<(Int, Int)> {
  copies = copies_by_picks(tree, first, second)
  var changes = Set<(Int, Int)>()
  for picks, before in copies {
    for bit in 0..bit_count(copies.size) {
      after = copies[picks ^ (1 << bit)]
      if after != before { changes.add((before, after)) }
    }
  }

  changes
}

// Follows a copy back to one that came from an unknown parent.
fn source(givers: [Int?], picks: Int, number: Int) -> Int {
  parent = givers[number] else return number
  bit = givers[..number].count(giver => giver is not none)
  source(givers, picks, 2 * parent + ((picks >> bit) & 1))
}

pub data Amount { mean: F64 = 0.0, variance: F64 = 0.0 }

// What two people share. `length` is in morgans, and so is `both_copies`, which counts a place
// twice if both copies are shared there.
pub data Sharing {
  segments: Amount = Amount {},
  length: Amount = Amount {},
  both_copies: Amount = Amount {},
  chance_of_none: F64 = 1.0,
}

// Chromosomes are independent, so their means and their variances add up.
pub fn sharing(tree: [Parents], first: Int, second: Int, lengths: [F64]) -> Sharing {
  copies = copies_by_picks(tree, first, second)
  is_shared = copies.map(n => F64(min(n, 1)))
  var total = Sharing {}
  for morgans in lengths {
    chances = chances_of_flips(F64(bit_count(copies.size)) * morgans)
    total.segments.add(segment_count(is_shared, chances))
    total.length.add(weighted_length(is_shared, chances, morgans))
    total.both_copies.add(weighted_length(copies.map(n => F64(n)), chances, morgans))
    total.chance_of_none *= chance_of_none(is_shared, chances)
  }

  total
}

fn Amount.add(edit self, other: Amount) {
  @mean += other.mean
  @variance += other.variance
}

fn bit_count(combinations: Int) -> Int { F64(combinations).log2().round().to_int_clamped() }

// The chances of no flips on a chromosome, of one, and so on until they're too small to matter.
fn chances_of_flips(average: F64) -> List<F64> {
  var chances = List<F64>(), chance = (-average).exp()
  while F64(chances.size) <= average or chance > 1e-13 {
    chances.push(chance)
    chance *= average / F64(chances.size)
  }

  chances
}

// For each value of `picks`, the average of `value(before, picks)` over those one flip away.
fn after_flip(combinations: Int, value: fn(Int, Int) -> F64) -> List<F64> {
  bits = bit_count(combinations)
  List.filled_by(combinations, picks => {
    var total = 0.0
    for bit in 0..bits { total += value(picks ^ (1 << bit), picks) }
    total / F64(max(bits, 1))
  })
}

fn average(values: [F64]) -> F64 { values.sum() / F64(values.size) }

fn chance_of_none(is_shared: [F64], chances: [F64]) -> F64 {
  // The chance that nothing has been shared so far, given the picks after the latest flip.
  var none_yet = is_shared.map(shared => 1.0 - shared), total = 0.0
  for chance in chances {
    total += chance * average(none_yet)
    none_yet = after_flip(is_shared.size, (from, to) => none_yet[from] * (1.0 - is_shared[to]))
  }

  total
}

fn segment_count(is_shared: [F64], chances: [F64]) -> Amount {
  // The mean count so far, given the picks after the latest flip, and the mean of its square.
  var counts = copy is_shared, square = average(is_shared)
  var mean = 0.0, mean_square = 0.0
  starts = after_flip(counts.size, (from, to) => (1.0 - is_shared[from]) * is_shared[to])
  for chance in chances {
    mean += chance * average(counts)
    mean_square += chance * square

    square += average(after_flip(counts.size, (from, to) => {
      (1.0 - is_shared[from]) * is_shared[to] * (2.0 * counts[from] + 1.0)
    }))

    counts = after_flip(counts.size, (from, to) => counts[from] + starts[to])
  }

  Amount { mean, variance: mean_square - mean * mean }
}

// The chromosome's length, with each place counted `weights[picks]` times. The flips cut it into n
// stretches. The product of two of their lengths averages morgans² / (n * (n + 1)), and the square
// of one averages twice that.
fn weighted_length(weights: [F64], chances: [F64], morgans: F64) -> Amount {
  // The mean sum of the weights so far, given the picks after the latest flip.
  var sums = copy weights, products = 0.0, mean_square = 0.0
  for flips, chance in chances {
    n = F64(flips + 1)
    products += 2.0 * average(List.filled_by(sums.size, picks => sums[picks] * weights[picks]))
    mean_square += chance * products * morgans * morgans / (n * (n + 1.0))
    sums = after_flip(sums.size, (from, to) => sums[from] + weights[to])
  }

  mean = average(weights) * morgans
  Amount { mean, variance: mean_square - mean * mean }
}
