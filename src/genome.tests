test "lengths are read in morgans" {
  genome = read("# name, length\n1 0.63\n2 2.86\nsmall 1e-9\n")
  expect genome.lengths == [630_000_000, 2_860_000_000, 1]
  expect to_morgans(genome.total) == 3.490000001
  expect to_morgans(genome.longest()) == 2.86
}

test "a length is rounded to the nearest billionth" {
  expect read("a 0.0000000006\nb 0.0000000014\nc 1.0000000016").lengths == [1, 1, 1_000_000_002]
}

test "a length that's out of range, or not a number, is refused" {
  length = each("0", "-1", "1e-12", "1000000.1", "248956422", "1e300", "nan", "inf", "2,5", "50cM")
  expect read("1 1\n2 {length}") fails Problem.bad_length(2)
}

test "other mistakes in the file are refused, with their line" {
  expect read("") fails Problem.no_chromosomes
  expect read("2.86") fails Problem.malformed(1)
  expect read("1 2.86 M") fails Problem.malformed(1)
  expect read("1 2\n1 2") fails Problem.listed_twice(2, "1")
  expect read("1 1000000").total == max_length
  expect read("1 1000000\n2 0.000000001") fails Problem.too_long(2)
}

test "a comment doesn't swallow the later chromosomes, if lines end with a carriage return" {
  expect read("1 2.86 # the longest\r2 2.69\r").lengths == [2_860_000_000, 2_690_000_000]
}

test "a chromosome is still listed twice if two files with byte order marks were joined" {
  expect read("\u{feff}1 2\r\n\u{feff}1 2\r\n") fails Problem.listed_twice(2, "1")
}
