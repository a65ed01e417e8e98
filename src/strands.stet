// One copy of a chromosome, as a patchwork of the founders' copies, and how a parent passes one on.
import random { Rng }
import ./genome { Length }

// A piece starts where the one before it ends, or at 0. `source` is the label of a founder's copy.
pub data Piece { end: Length, source: Int }

pub data Strand { pieces: List<Piece> }
  where pieces.size > 0, every i in 1..pieces.size { pieces[i - 1].end < pieces[i].end }

// The two copies of a chromosome that one person has.
pub data Pair { paternal: Strand, maternal: Strand } where paternal.length() == maternal.length()

// A copy that comes from one source from end to end.
pub fn Strand.whole(length: Length, source: Int) -> Strand {
  Strand { pieces: [Piece { end: length, source }] }
}

pub fn Strand.length(self) -> Length { @pieces[@pieces.size - 1].end }

// Draws the copy that a child gets from this parent. It starts on either of the parent's copies.
pub fn Pair.pass_on(self, edit rng: Rng) -> Strand {
  switches = draw_switches(@paternal.length(), edit rng)
  if rng.below(2) == 0 {
    recombine(@paternal, @maternal, switches)
  } else {
    recombine(@maternal, @paternal, switches)
  }
}

// Draws the places of the switches, in order. They're independent of each other, and average one in
// each morgan (Haldane's model), so the gaps between them are exponential.
fn draw_switches(length: Length, edit rng: Rng) -> List<Int> {
  var switches = List<Int>(), place = 0
  loop {
    morgans = -(1.0 - rng.float()).ln()
    gap = (morgans * F64(genome.units_per_morgan)).to_int() else panic("a gap is under 37 morgans")
    place += gap
    if place >= length { return switches }
    switches.push(place)
  }
}

// Copies `first` up to the first switch, `second` up to the next, and so on in turn.
fn recombine(first: Strand, second: Strand, switches: [Int]) -> Strand {
  var pieces = List<Piece>(), start = 0
  pieces.reserve(max(first.pieces.size, second.pieces.size) + switches.size)
  for turn in 0..=switches.size {
    end = switches.get(turn) else first.length()
    if start < end {
      copy_stretch(if turn % 2 == 0 { first } else { second }, start, end, edit pieces)
    }

    start = end
  }

  Strand { pieces }
}

// Adds what `from` has between `start` and `end` to `pieces`, which reach as far as `start`.
fn copy_stretch(from: Strand, start: Int, end: Length, edit pieces: List<Piece>) {
  var index = from.pieces.partition_point(piece => piece.end <= start)
  while from.pieces[index].end < end {
    pieces.push(from.pieces[index])
    index += 1
  }

  pieces.push(Piece { end, source: from.pieces[index].source })
}
