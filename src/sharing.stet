// Finds the DNA that two people have from the same source.
import ./strands { Pair }

// A segment is an unbroken stretch of a chromosome on which the two have a source in common.
pub data Shared {
  segments: Int = 0,
  length: Int = 0,         // The segments' total length.
  double_length: Int = 0,  // The part of that length on which both copies are shared.
}

pub fn Shared.add(edit self, other: Shared) {
  @segments += other.segments
  @length += other.length
  @double_length += other.double_length
}

// Compares two people's copies of one chromosome.
pub fn compare(a: Pair, b: Pair) -> Shared {
  require a.paternal.length() == b.paternal.length()

  var found = Shared {}, start = 0, is_in_segment = false

  // Each strand's current piece.
  var a_paternal = 0, a_maternal = 0, b_paternal = 0, b_maternal = 0
  while start < a.paternal.length() {
    a1 = a.paternal.pieces[a_paternal]
    a2 = a.maternal.pieces[a_maternal]
    b1 = b.paternal.pieces[b_paternal]
    b2 = b.maternal.pieces[b_maternal]
    end = min(min(a1.end, a2.end), min(b1.end, b2.end))

    copies = shared_copies(a1.source, a2.source, b1.source, b2.source)
    if copies > 0 and not is_in_segment { found.segments += 1 }
    if copies > 0 { found.length += end - start }
    if copies == 2 { found.double_length += end - start }
    is_in_segment = copies > 0

    if a1.end == end { a_paternal += 1 }
    if a2.end == end { a_maternal += 1 }
    if b1.end == end { b_paternal += 1 }
    if b2.end == end { b_maternal += 1 }
    start = end
  }

  found
}

// How many of one person's two sources can be paired off with the other's.
fn shared_copies(a1: Int, a2: Int, b1: Int, b2: Int) -> Int {
  if (a1 == b1 and a2 == b2) or (a1 == b2 and a2 == b1) { return 2 }
  if a1 == b1 or a1 == b2 or a2 == b1 or a2 == b2 { 1 } else { 0 }
}
