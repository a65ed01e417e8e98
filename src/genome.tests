test "lengths are read in morgans" {
  genome = read("# name, length\n1 0.63\n2 2.86\nsmall 1e-9\n")
  expect genome.lengths == [630_000_000, 2_860_000_000, 1]
  expect to_morgans(genome.total) == 3.490000001
  expect to_morgans(genome.longest()) == 2.86
}

test "a length is rounded to the nearest billionth" {
  expect read("a 0.0000000006\nb 0.0000000014\nc 1.0000000016").lengths == [1, 1, 1_000_000_002]
}

test "a length that's out of range, or not a number, is refused" {
  length = each("0", "-1", "1e-12", "1000000.1", "248956422", "1e300", "nan", "inf", "2,5", "50cM")
  expect read("1 1\n2 {length}") fails Problem.bad_length(2)
}

test "other mistakes in the file are refused, with their line" {
  expect read("") fails Problem.no_chromosomes
  expect read("2.86") fails Problem.malformed(1)
  expect read("1 2.86 M") fails Problem.malformed(1)
  expect read("1 2\n1 2") fails Problem.listed_twice(2, "1")
  expect read("1 1000000").total == max_length
  expect read("1 1000000\n2 0.000000001") fails Problem.too_long(2)
}

test "a comment doesn't swallow the later chromosomes, if lines end with a carriage return" {
  expect read("1 2.86 # the longest\r2 2.69\r").lengths == [2_860_000_000, 2_690_000_000]
}

test "a chromosome is still listed twice if two files with byte order marks were joined" {
  expect read("\u{feff}1 2\r\n\u{feff}1 2\r\n") fails Problem.listed_twice(2, "1")
}

test "only a chromosome of more than 20 morgans gets a warning, however much they add up to" {
  expect read("1 20\n2 20.0\n3 2e1\n4 20.0000000004").warnings == []
  expect read("1 20\n2 20.000000001").warnings == [:very_long(2)]
}

test "the name of a sex chromosome gets a warning, in any case" {
  name = each("X", "x", "Y", "y", "chrX", "chrY", "CHRX", "chry", "cHrx")
  expect read("1 1\n{name} 1").warnings == [:sex_chromosome(2, name)]
}

test "a name that's only like a sex chromosome's gets none" {
  name = each("XY", "X1", "chr", "chrXY", "chrchrX", "chX", "2X", "Z", "23", "#X", "1 1 # X")
  expect read("0 1\n{name} 1").warnings == []
}

type Line = plain | very_long | comment

test "each warning comes once, in order, with the first line that calls for it" {
  lines = List.filled_by(4, _ => each(Line.all))
  names = each(["a", "b", "c", "d"], ["X", "b", "Y", "d"], ["a", "b", "Y", "X"])
  var text = "first 1\n", long = List<Warning>(), sex = List<Warning>()
  for index, line in lines {
    text.add(match line {
      :plain => "{names[index]} 1\n"
      :very_long => "{names[index]} 63\n"
      :comment => "# {names[index]} 63\n"
    })

    if line == :very_long { long.push(:very_long(index + 2)) }
    if line != :comment and names[index] is "X" | "Y" {
      sex.push(:sex_chromosome(index + 2, names[index]))
    }
  }

  expect read(text).warnings == long.first_items(1) + sex.first_items(1)
}
