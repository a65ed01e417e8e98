// Finds the trials' totals by their rank, while more keep coming.
//
// Sorting them all after each batch would take far longer than the trials do. So they're dealt into
// buckets by size, and a bucket is only put in order when a rank in it is asked for.
import ./genome { Length }

const bucket_count = 4096

type Bucket { in_order: List<Int> = [], waiting: List<Int> = [] }

pub type Ranking {
  pub readonly size: Size = 0,
  pub readonly most_possible: Length,
  buckets: List<Bucket>,
  starts: List<Int> = [],  // How many totals come before each bucket. It's empty if out of date.
}

pub fn Ranking.new(most_possible: Length) -> Ranking {
  Ranking { most_possible, buckets: List.filled(bucket_count, Bucket {}) }
}

pub fn Ranking.add(edit self, total: Int) {
  require 0 <= total <= @most_possible

  @buckets[total * bucket_count / (@most_possible + 1)].waiting.push(total)
  @size += 1
  @starts.clear()
}

// The smallest total has rank 1.
pub fn Ranking.at_rank(edit self, rank: Int) -> Int {
  require 1 <= rank <= @size

  if @starts.is_empty() { @find_starts() }
  index = @starts.partition_point(start => start < rank) - 1
  edit bucket = @buckets[index]
  bucket.put_in_order()
  bucket.in_order[rank - 1 - @starts[index]]
}

fn Ranking.find_starts(edit self) {
  var start = 0
  for bucket in @buckets {
    @starts.push(start)
    start += bucket.in_order.size + bucket.waiting.size
  }
}

// A total goes after any that equal it, so that those needn't move. Most trials may have the same.
fn Bucket.put_in_order(edit self) {
  @waiting.sort()
  for total in @waiting {
    @in_order.insert(@in_order.partition_point(other => other <= total), total)
  }

  @waiting.clear()
}
