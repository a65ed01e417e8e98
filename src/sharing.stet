// Finds the DNA that two people have from the same source.
part proofs/sharing

import ./strands { Pair, reach, source_at }

// A segment is an unbroken stretch of a chromosome on which the two have a source in common.
pub data Shared {
  segments: Int = 0,
  length: Int = 0,         // The segments' total length.
  double_length: Int = 0,  // The part of that length on which both copies are shared.
}

pub fn Shared.add(edit self, other: Shared) {
  @segments += other.segments
  @length += other.length
  @double_length += other.double_length
}

// How many copies the two people share at one place.
spec fn copies_at(a: Pair, b: Pair, place: Int) -> Int {
  ours = (source_at(a.paternal.pieces, place), source_at(a.maternal.pieces, place))
  theirs = (source_at(b.paternal.pieces, place), source_at(b.maternal.pieces, place))
  straight = Int(ours.0 == theirs.0) + Int(ours.1 == theirs.1)
  crossed = Int(ours.0 == theirs.1) + Int(ours.1 == theirs.0)
  max(straight, crossed)
}

// Whether `found` is what a look at every single place before `end` would find.
spec fn is_found_before(found: Shared, a: Pair, b: Pair, end: Int) -> Bool {
  found.segments == range_list(0, end).count(place => starts_segment(a, b, place))
    and found.length == range_list(0, end).count(place => copies_at(a, b, place) > 0)
    and found.double_length == range_list(0, end).count(place => copies_at(a, b, place) == 2)
}

spec fn starts_segment(a: Pair, b: Pair, place: Int) -> Bool {
  copies_at(a, b, place) > 0 and (place == 0 or copies_at(a, b, place - 1) == 0)
}

spec fn has_copy_from(child: Pair, parent: Pair) -> Bool {
  strands.comes_from(child.paternal, parent) or strands.comes_from(child.maternal, parent)
}

// Compares two people's copies of one chromosome.
pub fn compare(a: Pair, b: Pair) -> Shared {
  require a.paternal.length() == b.paternal.length()

  claim is_found_before(result, a, b, a.paternal.length())

  // Nobody shares more DNA than they have, or has a segment with no length.
  claim 0 <= result.double_length <= result.length <= a.paternal.length()
  claim result.segments <= result.length and (result.segments == 0) == (result.length == 0)

  // If one has a copy from the other, the whole chromosome is one segment.
  claim if has_copy_from(a, b) or has_copy_from(b, a) {
    result.segments == 1 and result.length == a.paternal.length()
  }

  var found = Shared {}, start = 0, is_in_segment = false

  // Each strand's current piece.
  var a_paternal = 0, a_maternal = 0, b_paternal = 0, b_maternal = 0
  while start < a.paternal.length() {
    // Each step takes a stretch on which no source changes, and counts it as if place by place.
    invariant is_found_before(found, a, b, start)
    invariant 0 <= found.double_length <= found.length <= start <= a.paternal.length()
    invariant 0 <= found.segments <= found.length and (found.segments == 0) == (found.length == 0)
    invariant if is_in_segment { found.segments > 0 }
    invariant if has_copy_from(a, b) or has_copy_from(b, a) {
      found.length == start and found.segments == min(start, 1) and is_in_segment == (start > 0)
    }

    invariant is_in_segment == (start > 0 and copies_at(a, b, start - 1) > 0)
    invariant is_current(a.paternal, a_paternal, start), is_current(a.maternal, a_maternal, start)
    invariant is_current(b.paternal, b_paternal, start), is_current(b.maternal, b_maternal, start)

    a1 = a.paternal.pieces[a_paternal]
    a2 = a.maternal.pieces[a_maternal]
    b1 = b.paternal.pieces[b_paternal]
    b2 = b.maternal.pieces[b_maternal]
    end = min(min(a1.end, a2.end), min(b1.end, b2.end))

    copies = shared_copies(a1.source, a2.source, b1.source, b2.source)
    prove every place in start..end { copies_at(a, b, place) == copies } by {
      strands.piece_covers(a.paternal, a_paternal)
      strands.piece_covers(a.maternal, a_maternal)
      strands.piece_covers(b.paternal, b_paternal)
      strands.piece_covers(b.maternal, b_maternal)
    }

    proof count_stretch(a, b, start, end, copies)

    if copies > 0 and not is_in_segment { found.segments += 1 }
    if copies > 0 { found.length += end - start }
    if copies == 2 { found.double_length += end - start }
    is_in_segment = copies > 0

    if a1.end == end { a_paternal += 1 }
    if a2.end == end { a_maternal += 1 }
    if b1.end == end { b_paternal += 1 }
    if b2.end == end { b_maternal += 1 }
    start = end
  }

  found
}

// How many of one person's two sources can be paired off with the other's.
fn shared_copies(a1: Int, a2: Int, b1: Int, b2: Int) -> Int {
  if (a1 == b1 and a2 == b2) or (a1 == b2 and a2 == b1) { return 2 }
  if a1 == b1 or a1 == b2 or a2 == b1 or a2 == b2 { 1 } else { 0 }
}
