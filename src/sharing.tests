import ./strands { Piece, Strand }

// Builds a very short strand from a letter for each place, which is that place's source.
fn strand(sources: Str) -> Strand {
  var pieces = List<Piece>()
  for place, source in sources.bytes {
    if sources.get(place + 1) != source { pieces.push(Piece { end: place + 1, source }) }
  }

  Strand { pieces }
}

fn pair(paternal: Str, maternal: Str) -> Pair {
  Pair { paternal: strand(paternal), maternal: strand(maternal) }
}

test "separate stretches are separate segments" {
  expect compare(pair("aabba", "ccccc"), pair("ddddd", "aaaaa"))
    == Shared { segments: 2, length: 3 }
  expect compare(pair("ab", "cc"), pair("ba", "dd")) == Shared {}
}

test "a segment goes on where its source changes" {
  expect compare(pair("aaaa", "bbbb"), pair("aabb", "cccc")) == Shared { segments: 1, length: 4 }
}

test "an inbred person's two copies don't both match one copy" {
  expect compare(pair("aa", "aa"), pair("aa", "ba"))
    == Shared { segments: 1, length: 2, double_length: 1 }
}

type Source = a | b | c | d

test "agrees with comparing one place at a time" (first: [Source; 4], rest: List<[Source; 4]>) {
  var places: List<[Source; 4]> = [first]
  places.extend(rest)
  copies = List.filled_by(4, which => places.map(place => place[which].name).join(""))
  in_common = places.map(
    place => Source.all.sum(
      source => min(
        place[..2].count(other => other == source),
        place[2..].count(other => other == source),
      )
    )
  )

  expect compare(pair(copies[0], copies[1]), pair(copies[2], copies[3])) == Shared {
    segments: in_common.split_where(n => n == 0).count(run => not run.is_empty()),
    length: in_common.count(n => n > 0),
    double_length: in_common.count(n => n == 2),
  }
}
