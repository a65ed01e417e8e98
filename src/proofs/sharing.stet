part of sharing

// Whether this piece covers the place, or else both are just past the strand's end.
spec fn is_current(strand: strands.Strand, index: Int, place: Int) -> Bool {
  if index == strand.pieces.size { return place == strand.length() }
  0 <= index < strand.pieces.size
    and reach(strand.pieces[..index]) <= place < strand.pieces[index].end
}

// Whether every place from `start` to `end` is shared, and the one before them isn't.
spec fn is_unbroken(a: Pair, b: Pair, start: Int, end: Int) -> Bool {
  (start == 0 or copies_at(a, b, start - 1) == 0)
    and every place in start..end { copies_at(a, b, place) > 0 }
}

// The number of places before `end` at which both copies are shared.
spec fn doubles_before(a: Pair, b: Pair, end: Int) -> Int {
  range_list(0, end).count(place => copies_at(a, b, place) == 2)
}

// What a stretch adds to that, if the same number of copies is shared all along it.
proof fn count_doubles(a: Pair, b: Pair, start: Int, end: Int, copies: Int) {
  require 0 <= start <= end, every place in start..end { copies_at(a, b, place) == copies }
  claim doubles_before(a, b, end)
    == doubles_before(a, b, start) + if copies == 2 { end - start } else { 0 }

  if end > start { count_doubles(a, b, start, end - 1, copies) }
}

proof fn finds_start(a: Pair, b: Pair, start: Int, place: Int) {
  require 0 <= start <= place, is_unbroken(a, b, start, place)
  claim segment_start(a, b, place) == start

  if place > start { finds_start(a, b, start, place - 1) }
}

proof fn finds_end(a: Pair, b: Pair, place: Int, end: Int) {
  require place <= end <= a.paternal.length(), every at in place..end { copies_at(a, b, at) > 0 }
  require end == a.paternal.length() or copies_at(a, b, end) == 0
  claim segment_end(a, b, place) == end
  decreases end - place

  if place < end { finds_end(a, b, place + 1, end) }
}

// What the segment from `start` to `end` adds to each count, as far as `place`.
proof fn count_segment(a: Pair, b: Pair, min_segment: Int, start: Int, place: Int, end: Int) {
  require 0 <= start <= place <= end <= a.paternal.length(), is_unbroken(a, b, start, end)
  require end == a.paternal.length() or copies_at(a, b, end) == 0

  spec is_long = end - start >= min_segment
  claim segments_before(a, b, min_segment, place)
    == segments_before(a, b, min_segment, start) + Int(is_long and place > start)
  claim length_before(a, b, min_segment, place)
    == length_before(a, b, min_segment, start) + if is_long { place - start } else { 0 }
  claim double_length_before(a, b, min_segment, place)
    == double_length_before(a, b, min_segment, start)
      + if is_long { doubles_before(a, b, place) - doubles_before(a, b, start) } else { 0 }

  if place > start {
    finds_start(a, b, start, place - 1)
    finds_end(a, b, place - 1, end)
    count_segment(a, b, min_segment, start, place - 1, end)
  }
}

// A stretch on which nothing is shared adds nothing.
proof fn count_gap(a: Pair, b: Pair, min_segment: Int, start: Int, end: Int) {
  require 0 <= start <= end, every place in start..end { copies_at(a, b, place) == 0 }
  claim segments_before(a, b, min_segment, end) == segments_before(a, b, min_segment, start)
  claim length_before(a, b, min_segment, end) == length_before(a, b, min_segment, start)
  claim double_length_before(a, b, min_segment, end)
    == double_length_before(a, b, min_segment, start)

  if end > start { count_gap(a, b, min_segment, start, end - 1) }
}
