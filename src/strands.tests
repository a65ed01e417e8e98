import random

// Lists the source at each place of a very short strand.
fn Strand.spelled_out(self) -> List<Int> {
  var sources = List<Int>()
  for piece in @pieces { sources.grow_to(piece.end, piece.source) }
  sources
}

type Place = Int where 0 <= it < 8

test "a child's copy changes sides at each switch" (
  first_cuts: List<Place>,
  second_cuts: List<Place>,
  switches: List<Place>,
) {
  first = recombine(Strand.whole(8, 1), Strand.whole(8, 2), first_cuts.map(at => Int(at)).sorted())
  second =
    recombine(Strand.whole(8, 3), Strand.whole(8, 4), second_cuts.map(at => Int(at)).sorted())
  child = recombine(first, second, switches.map(at => Int(at)).sorted())
  expect child.spelled_out() == List.filled_by(8, place => {
    side = if switches.count(at => at <= place) % 2 == 0 { first } else { second }
    side.spelled_out()[place]
  })
}

test "switches at the start, or two at one place, leave no needless cut" {
  child = recombine(Strand.whole(8, 1), Strand.whole(8, 2), [0, 3, 5, 5])
  expect child.spelled_out() == [2, 2, 2, 1, 1, 1, 1, 1]
  expect child.pieces.map(piece => Int(piece.end)) == [3, 8]
}

test "switches are as frequent and as independent all along a long chromosome" {
  var rng = random.new(1), counts = List.filled(400 * 100, 0), long_gaps = 0
  for draw in 0..400 {
    var previous = 0
    for at in draw_switches(100_000_000_000, edit rng) {
      counts[100 * draw + at / 1_000_000_000] += 1
      if at - previous > 4_000_000_000 { long_gaps += 1 }
      previous = at
    }
  }

  // The number in each morgan follows Poisson's law. Each tolerance is four standard errors.
  for (switches, chance) in [(0, 0.3679), (1, 0.3679), (2, 0.1839), (3, 0.0613), (4, 0.0153)] {
    tolerance = 4.0 * (chance * (1.0 - chance) / 40_000.0).sqrt()
    expect (F64(counts.count(n => n == switches)) / 40_000.0).is_near(chance, tolerance)
  }

  for morgan in 0..100 {
    expect counts.chunks(100).map(one_draw => one_draw[morgan]).sum() is 320..=480
  }

  // A gap can start in the first 96 morgans, and is over 4 morgans with a chance of exp(-4).
  expect F64(long_gaps).is_near(400.0 * 96.0 * (-4.0).exp(), 106.0)
}

test "a chromosome of 2.5 morgans switches 2.5 times, and starts on either copy" {
  length = 2_500_000_000
  parent = Pair { paternal: Strand.whole(length, 1), maternal: Strand.whole(length, 2) }
  var rng = random.new(1)
  children = List.filled_by(40_000, _ => parent.pass_on(edit rng).pieces)

  // Each tolerance is four standard errors.
  expect (F64(children.sum(pieces => pieces.size - 1)) / 40_000.0).is_near(2.5, 0.032)
  expect (F64(children.count(pieces => pieces.size == 1)) / 40_000.0).is_near((-2.5).exp(), 0.0055)
  expect (F64(children.count(pieces => pieces[0].source == 1)) / 40_000.0).is_near(0.5, 0.01)
}
