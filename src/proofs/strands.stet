part of strands

pub proof fn piece_covers(strand: Strand, index: Int) {
  require 0 <= index < strand.pieces.size
  claim every place in reach(strand.pieces[..index])..strand.pieces[index].end {
    source_at(strand.pieces, place) == strand.pieces[index].source
  }
}

proof fn switches_passed(switches: [Int], count: Int, place: Int) {
  require 0 <= count <= switches.size
  require every i in 0..switches.size { (switches[i] <= place) == (i < count) }
  claim switches.count(at => at <= place) == count
}
