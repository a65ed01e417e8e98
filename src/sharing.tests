import ./strands { Piece, Strand }

// Builds a very short strand from a letter for each place, which is that place's source.
fn strand(sources: Str) -> Strand {
  var pieces = List<Piece>()
  for place, source in sources.bytes {
    if sources.get(place + 1) != source { pieces.push(Piece { end: place + 1, source }) }
  }

  Strand { pieces }
}

fn pair(paternal: Str, maternal: Str) -> Pair {
  Pair { paternal: strand(paternal), maternal: strand(maternal) }
}

test "separate stretches are separate segments" {
  expect compare(pair("aabba", "ccccc"), pair("ddddd", "aaaaa"), 0)
    == Shared { segments: 2, length: 3 }
  expect compare(pair("ab", "cc"), pair("ba", "dd"), 0) == Shared {}
}

test "a segment goes on where its source changes" {
  expect compare(pair("aaaa", "bbbb"), pair("aabb", "cccc"), 0) == Shared { segments: 1, length: 4 }
}

test "an inbred person's two copies don't both match one copy" {
  expect compare(pair("aa", "aa"), pair("aa", "ba"), 0)
    == Shared { segments: 1, length: 2, double_length: 1 }
}

test "a segment counts if it's at least as long as the least, wherever it is" {
  (ours, theirs) = (pair("aabaaaba", "cccccccc"), pair("aaaaaaaa", "dddddddd"))
  expect compare(ours, theirs, 1) == Shared { segments: 3, length: 6 }
  expect compare(ours, theirs, 2) == Shared { segments: 2, length: 5 }
  expect compare(ours, theirs, 3) == Shared { segments: 1, length: 3 }
  expect compare(ours, theirs, 4) == Shared {}
}

test "a segment is judged by its whole length, however its source and its copies change" {
  (ours, theirs) = (pair("aabb", "cccc"), pair("aabd", "eccc"))
  expect compare(ours, theirs, 4) == Shared { segments: 1, length: 4, double_length: 2 }
  expect compare(ours, theirs, 5) == Shared {}
}

type Source = a | b | c | d

test "agrees with comparing one place at a time" (first: [Source; 4], rest: List<[Source; 4]>) {
  var places: List<[Source; 4]> = [first]
  places.extend(rest)
  copies = List.filled_by(4, which => places.map(place => place[which].name).join(""))
  in_common = places.map(
    place => Source.all.sum(
      source => min(
        place[..2].count(other => other == source),
        place[2..].count(other => other == source),
      )
    )
  )

  (ours, theirs) = (pair(copies[0], copies[1]), pair(copies[2], copies[3]))
  for min_segment in 0..=places.size + 1 {
    runs = in_common.split_where(n => n == 0).filter(run => run.size >= max(min_segment, 1))
    expect compare(ours, theirs, min_segment) == Shared {
      segments: runs.size,
      length: runs.sum(run => run.size),
      double_length: runs.sum(run => run.count(n => n == 2)),
    }
  }
}
