// Finds the DNA that two people have from the same source.
part proofs/sharing

import ./strands { Pair, reach, source_at }

// A segment is an unbroken stretch of a chromosome on which the two have a source in common.
pub data Shared {
  segments: Int = 0,
  length: Int = 0,         // The segments' total length.
  double_length: Int = 0,  // The part of that length on which both copies are shared.
}

pub fn Shared.add(edit self, other: Shared) {
  @segments += other.segments
  @length += other.length
  @double_length += other.double_length
}

// How many copies the two people share at one place.
spec fn copies_at(a: Pair, b: Pair, place: Int) -> Int {
  ours = (source_at(a.paternal.pieces, place), source_at(a.maternal.pieces, place))
  theirs = (source_at(b.paternal.pieces, place), source_at(b.maternal.pieces, place))
  straight = Int(ours.0 == theirs.0) + Int(ours.1 == theirs.1)
  crossed = Int(ours.0 == theirs.1) + Int(ours.1 == theirs.0)
  max(straight, crossed)
}

// Where the segment that covers this place starts.
spec fn segment_start(a: Pair, b: Pair, place: Int) -> Int {
  if place > 0 and copies_at(a, b, place - 1) > 0 { segment_start(a, b, place - 1) } else { place }
}

// The first place after that segment.
spec fn segment_end(a: Pair, b: Pair, place: Int) -> Int {
  decreases a.paternal.length() - place

  if place >= a.paternal.length() or copies_at(a, b, place) == 0 { return place }
  segment_end(a, b, place + 1)
}

// Whether this place is in a segment that's long enough to count.
spec fn counts(a: Pair, b: Pair, min_segment: Int, place: Int) -> Bool {
  copies_at(a, b, place) > 0
    and segment_end(a, b, place) - segment_start(a, b, place) >= min_segment
}

// Whether `found` is what a look at every single place before `end` would find.
spec fn is_found_before(found: Shared, a: Pair, b: Pair, min_segment: Int, end: Int) -> Bool {
  found.segments == segments_before(a, b, min_segment, end)
    and found.length == length_before(a, b, min_segment, end)
    and found.double_length == double_length_before(a, b, min_segment, end)
}

spec fn segments_before(a: Pair, b: Pair, min_segment: Int, end: Int) -> Int {
  range_list(0, end).count(at => counts(a, b, min_segment, at) and starts_segment(a, b, at))
}

spec fn length_before(a: Pair, b: Pair, min_segment: Int, end: Int) -> Int {
  range_list(0, end).count(at => counts(a, b, min_segment, at))
}

spec fn double_length_before(a: Pair, b: Pair, min_segment: Int, end: Int) -> Int {
  range_list(0, end).count(at => counts(a, b, min_segment, at) and copies_at(a, b, at) == 2)
}

spec fn starts_segment(a: Pair, b: Pair, place: Int) -> Bool {
  copies_at(a, b, place) > 0 and (place == 0 or copies_at(a, b, place - 1) == 0)
}

spec fn has_copy_from(child: Pair, parent: Pair) -> Bool {
  strands.comes_from(child.paternal, parent) or strands.comes_from(child.maternal, parent)
}

// Compares two people's copies of one chromosome, leaving out segments shorter than `min_segment`.
pub fn compare(a: Pair, b: Pair, min_segment: Int) -> Shared {
  require a.paternal.length() == b.paternal.length()

  claim is_found_before(result, a, b, min_segment, a.paternal.length())

  // Nobody shares more DNA than they have, or has a segment with no length.
  claim 0 <= result.double_length <= result.length <= a.paternal.length()
  claim result.segments <= result.length and (result.segments == 0) == (result.length == 0)

  // No total is too small for its segments to be as long as was asked.
  claim result.length >= result.segments * min_segment

  // If one has a copy from the other, the whole chromosome is one segment.
  claim if has_copy_from(a, b) or has_copy_from(b, a) {
    if a.paternal.length() >= min_segment {
      result.segments == 1 and result.length == a.paternal.length()
    } else {
      result.segments == 0 and result.length == 0
    }
  }

  // `segment` is the one that reaches `start`, if any. It isn't judged until it ends.
  var found = Shared {}, segment = Shared {}, start = 0

  // Each strand's current piece.
  var a_paternal = 0, a_maternal = 0, b_paternal = 0, b_maternal = 0
  while start < a.paternal.length() {
    // Each step takes a stretch on which no source changes, and counts it as if place by place.
    invariant is_found_before(found, a, b, min_segment, start - segment.length)
    invariant 0 <= found.double_length <= found.length <= start - segment.length
    invariant 0 <= found.segments <= found.length and (found.segments == 0) == (found.length == 0)
    invariant found.length >= found.segments * min_segment
    invariant 0 <= segment.double_length <= segment.length <= start <= a.paternal.length()
    invariant segment.segments == min(segment.length, 1)
    invariant segment.double_length
      == doubles_before(a, b, start) - doubles_before(a, b, start - segment.length)
    invariant is_unbroken(a, b, start - segment.length, start)
    invariant is_current(a.paternal, a_paternal, start), is_current(a.maternal, a_maternal, start)
    invariant is_current(b.paternal, b_paternal, start), is_current(b.maternal, b_maternal, start)

    // Between a parent and child, the first segment never ends.
    invariant if has_copy_from(a, b) or has_copy_from(b, a) { segment.length == start }

    a1 = a.paternal.pieces[a_paternal]
    a2 = a.maternal.pieces[a_maternal]
    b1 = b.paternal.pieces[b_paternal]
    b2 = b.maternal.pieces[b_maternal]
    end = min(min(a1.end, a2.end), min(b1.end, b2.end))

    copies = shared_copies(a1.source, a2.source, b1.source, b2.source)
    prove every place in start..end { copies_at(a, b, place) == copies } by {
      strands.piece_covers(a.paternal, a_paternal)
      strands.piece_covers(a.maternal, a_maternal)
      strands.piece_covers(b.paternal, b_paternal)
      strands.piece_covers(b.maternal, b_maternal)
    }

    proof count_doubles(a, b, start, end, copies)

    if copies > 0 {
      segment.segments = 1
      segment.length += end - start
      if copies == 2 { segment.double_length += end - start }
    } else {
      proof count_segment(a, b, min_segment, start - segment.length, start, start)
      proof count_gap(a, b, min_segment, start, end)
      if segment.length >= min_segment { found.add(segment) }
      segment = Shared {}
    }

    if a1.end == end { a_paternal += 1 }
    if a2.end == end { a_maternal += 1 }
    if b1.end == end { b_paternal += 1 }
    if b2.end == end { b_maternal += 1 }
    start = end
  }

  proof count_segment(a, b, min_segment, start - segment.length, start, start)
  if segment.length >= min_segment { found.add(segment) }
  found
}

// How many of one person's two sources can be paired off with the other's.
fn shared_copies(a1: Int, a2: Int, b1: Int, b2: Int) -> Int {
  if (a1 == b1 and a2 == b2) or (a1 == b2 and a2 == b1) { return 2 }
  if a1 == b1 or a1 == b2 or a2 == b1 or a2 == b2 { 1 } else { 0 }
}
