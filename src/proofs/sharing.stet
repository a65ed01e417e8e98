part of sharing

// Whether this piece covers the place, or else both are just past the strand's end.
spec fn is_current(strand: strands.Strand, index: Int, place: Int) -> Bool {
  if index == strand.pieces.size { return place == strand.length() }
  0 <= index < strand.pieces.size
    and reach(strand.pieces[..index]) <= place < strand.pieces[index].end
}

// What a stretch adds to each count, if the same number of copies is shared all along it.
proof fn count_stretch(a: Pair, b: Pair, start: Int, end: Int, copies: Int) {
  require 0 <= start < end, every place in start..end { copies_at(a, b, place) == copies }
  claim range_list(0, end).count(place => starts_segment(a, b, place))
    == range_list(0, start).count(place => starts_segment(a, b, place))
      + Int(starts_segment(a, b, start))
  claim range_list(0, end).count(place => copies_at(a, b, place) > 0)
    == range_list(0, start).count(place => copies_at(a, b, place) > 0)
      + if copies > 0 { end - start } else { 0 }
  claim range_list(0, end).count(place => copies_at(a, b, place) == 2)
    == range_list(0, start).count(place => copies_at(a, b, place) == 2)
      + if copies == 2 { end - start } else { 0 }

  if end > start + 1 { count_stretch(a, b, start, end - 1, copies) }
}
