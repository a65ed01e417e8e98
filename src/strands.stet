// One copy of a chromosome, as a patchwork of the founders' copies, and how a parent passes one on.
part proofs/strands

import random { Rng }
import ./genome { Length }

// A piece starts where the one before it ends, or at 0. `source` is the label of a founder's copy.
pub data Piece { end: Length, source: Int }

pub data Strand { pieces: List<Piece> }
  where pieces.size > 0, every i in 1..pieces.size { pieces[i - 1].end < pieces[i].end }

// The two copies of a chromosome that one person has.
pub data Pair { paternal: Strand, maternal: Strand } where paternal.length() == maternal.length()

// A copy that comes from one source from end to end.
pub fn Strand.whole(length: Length, source: Int) -> Strand {
  Strand { pieces: [Piece { end: length, source }] }
}

pub fn Strand.length(self) -> Length { @pieces[@pieces.size - 1].end }

// The source of the piece that covers this place.
pub spec fn source_at(pieces: [Piece], place: Int) -> Int {
  last = pieces.last() else return -1
  earlier = pieces[..pieces.size - 1]
  if place < reach(earlier) { source_at(earlier, place) } else { last.source }
}

// Where the last of these pieces ends.
pub spec fn reach(pieces: [Piece]) -> Int {
  if pieces.size == 0 { 0 } else { pieces[pieces.size - 1].end }
}

// Whether this is a whole chromosome, with nothing on it that the parent doesn't have there.
pub spec fn comes_from(child: Strand, parent: Pair) -> Bool {
  child.length() == parent.paternal.length() and every place in 0..child.length() {
    source_at(child.pieces, place) == source_at(parent.paternal.pieces, place)
      or source_at(child.pieces, place) == source_at(parent.maternal.pieces, place)
  }
}

// Whether no piece is empty and the source changes at every cut, so that no fewer would do.
spec fn has_fewest_pieces(pieces: [Piece]) -> Bool {
  every i in 1..pieces.size {
    pieces[i - 1].end < pieces[i].end and pieces[i - 1].source != pieces[i].source
  }
}

// Draws the copy that a child gets from this parent. It starts on either of the parent's copies.
pub fn Pair.pass_on(self, edit rng: Rng) -> Strand {
  claim comes_from(result, self)

  // Each piece costs time in every later generation.
  claim has_fewest_pieces(result.pieces)

  // It changes copy at exactly the switches that were drawn for a chromosome of this length.
  claim any draw_switches(length, _) returned drawn {
    length == @paternal.length()
      and (alternates(result, @paternal, @maternal, drawn)
        or alternates(result, @maternal, @paternal, drawn))
  }

  switches = draw_switches(@paternal.length(), edit rng)
  if rng.below(2) == 0 {
    recombine(@paternal, @maternal, switches)
  } else {
    recombine(@maternal, @paternal, switches)
  }
}

// Draws the places of the switches, in order. They're independent of each other, and average one in
// each morgan (Haldane's model), so the gaps between them are exponential.
fn draw_switches(length: Length, edit rng: Rng) -> List<Int> {
  claim are_in_order(result, length)

  var switches = List<Int>(), place = 0
  loop {
    invariant 0 <= place < length and are_in_order(switches, place + 1)

    morgans = -(1.0 - rng.float()).ln()
    gap = (morgans * F64(genome.billionths_per_morgan)).to_int(0)
      else panic("a gap is from 0 to 37 morgans")
    place += gap
    if place >= length { return switches }
    switches.push(place)
  }
}

// Copies `first` up to the first switch, `second` up to the next, and so on in turn.
fn recombine(first: Strand, second: Strand, switches: [Int]) -> Strand {
  proved require first.length() == second.length(), are_in_order(switches, first.length())
  claim result.length() == first.length() and has_fewest_pieces(result.pieces)
  claim alternates(result, first, second, switches)

  var pieces = List<Piece>(), start = 0
  pieces.reserve(max(first.pieces.size, second.pieces.size) + switches.size)
  for turn in 0..switches.size + 1 {
    invariant start == reach(pieces)
    invariant start == if turn == 0 { 0 } else { switches.get(turn - 1) else first.length() }
    invariant every place in 0..start {
      source_at(pieces, place) == source_after_switches(first, second, switches, place)
    }

    end = switches.get(turn) else first.length()
    prove every place in start..end { switches.count(at => at <= place) == turn } by {
      switches_passed(switches, turn, place)
    }

    if start < end {
      copy_stretch(if turn % 2 == 0 { first } else { second }, start, end, edit pieces)
    }

    start = end
  }

  Strand { pieces }
}

spec fn are_in_order(switches: [Int], length: Int) -> Bool {
  switches.is_sorted() and every at in switches { 0 <= at < length }
}

spec fn alternates(child: Strand, first: Strand, second: Strand, switches: [Int]) -> Bool {
  every place in 0..first.length() {
    source_at(child.pieces, place) == source_after_switches(first, second, switches, place)
  }
}

spec fn source_after_switches(first: Strand, second: Strand, switches: [Int], place: Int) -> Int {
  is_on_first = switches.count(at => at <= place) % 2 == 0
  source_at(if is_on_first { first.pieces } else { second.pieces }, place)
}

// Adds what `from` has between `start` and `end` to `pieces`, which reach as far as `start`.
fn copy_stretch(from: Strand, start: Int, end: Length, edit pieces: List<Piece>) {
  proved require reach(pieces) == start, start < end <= from.length(), has_fewest_pieces(pieces)
  claim reach(pieces) == end and has_fewest_pieces(pieces)
  claim every place in 0..end {
    source_at(pieces, place)
      == source_at(if place < start { old pieces } else { from.pieces }, place)
  }

  var index = from.pieces.partition_point(piece => piece.end <= start)
  while from.pieces[index].end < end {
    invariant 0 <= index < from.pieces.size and start <= reach(pieces) < end
    invariant reach(from.pieces[..index]) <= reach(pieces) < from.pieces[index].end
    invariant every place in 0..reach(pieces) {
      source_at(pieces, place)
        == source_at(if place < start { old pieces } else { from.pieces }, place)
    }

    proof piece_covers(from, index)
    add_piece(from.pieces[index], edit pieces)
    index += 1
  }

  add_piece(Piece { end, source: from.pieces[index].source }, edit pieces)
}

// If the last piece has the same source, it's made longer instead.
fn add_piece(piece: Piece, edit pieces: List<Piece>) {
  proved require reach(pieces) < piece.end, has_fewest_pieces(pieces)
  claim reach(pieces) == piece.end and has_fewest_pieces(pieces)
  claim every place in 0..piece.end {
    source_at(pieces, place)
      == if place < reach(old pieces) { source_at(old pieces, place) } else { piece.source }
  }

  if edit pieces.last() is some(last) and last.source == piece.source {
    last.end = piece.end
  } else {
    pieces.push(piece)
  }
}
