part of strands

pub proof fn piece_covers(strand: Strand, index: Int) {
  require 0 <= index < strand.pieces.size
  claim every place in reach(strand.pieces[..index])..strand.pieces[index].end {
    source_at(strand.pieces, place) == strand.pieces[index].source
  }

  prove every place in reach(strand.pieces[..index])..strand.pieces[index].end {
    source_at(strand.pieces, place) == strand.pieces[index].source
  } by {
    piece_covers_place(strand.pieces, index, place)
  }
}

proof fn piece_covers_place(pieces: [Piece], index: Int, place: Int) {
  require every i in 1..pieces.size { pieces[i - 1].end < pieces[i].end }
  require 0 <= index < pieces.size, reach(pieces[..index]) <= place < pieces[index].end
  claim source_at(pieces, place) == pieces[index].source and place < reach(pieces)

  if index < pieces.size - 1 { piece_covers_place(pieces[..pieces.size - 1], index, place) }
}

proof fn switches_passed(switches: [Int], count: Int, place: Int) {
  require 0 <= count <= switches.size
  require every i in 0..switches.size { (switches[i] <= place) == (i < count) }
  claim switches.count(at => at <= place) == count
}
