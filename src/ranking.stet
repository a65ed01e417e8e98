// Finds the trials' totals by their rank, while more keep coming.
//
// Sorting them all after each batch would take far longer than the trials do. So they're dealt into
// buckets by their leading bits, and only the bucket with the rank that's asked for is dealt again.
import ./genome { Length }

const bits_per_deal = 5
const most_to_sort = 64

pub type Ranking { pub readonly most_possible: Length, all: Bucket }

pub fn Ranking.new(most_possible: Length) -> Ranking {
  var bits = 0
  while (most_possible >> bits) > 0 { bits += 1 }
  Ranking { most_possible, all: Bucket { low: 0, bits } }
}

pub fn Ranking.count(self) -> Size { @all.count }

pub fn Ranking.add(edit self, total: Int) {
  require 0 <= total <= @most_possible

  @all.add(total)
}

// The smallest total has rank 1.
pub fn Ranking.at_rank(edit self, rank: Int) -> Int {
  require 1 <= rank <= @count()

  @all.at_rank(rank)
}

// The totals that differ from `low` only in their last `bits` bits.
type Bucket {
  low: Int,
  bits: Int,
  count: Size = 0,
  waiting: List<Int> = [],  // Those that haven't been dealt into the parts.
  parts: List<Bucket> = [],
}

fn Bucket.add(edit self, total: Int) {
  @count += 1
  if @bits > 0 { @waiting.push(total) }
}

fn Bucket.at_rank(edit self, rank: Int) -> Int {
  if @bits == 0 { return @low }
  if @count <= most_to_sort {
    @waiting.sort()
    return @waiting[rank - 1]
  }

  @deal()
  var passed = 0
  for edit bucket in @parts {
    if rank <= passed + bucket.count { return bucket.at_rank(rank - passed) }
    passed += bucket.count
  }

  panic("the parts have all of a bucket's totals")
}

fn Bucket.deal(edit self) {
  bits = max(@bits - bits_per_deal, 0)
  if @parts.is_empty() {
    @parts = List.filled_by(1 << (@bits - bits), n => Bucket { low: @low + (n << bits), bits })
  }

  for total in replace(edit @waiting, []) { @parts[(total - @low) >> bits].add(total) }
}
