import random
import ./exact_model

const three_generations = """
  grandpa
  grandma
  dad grandpa grandma
  aunt grandpa grandma
  half_uncle grandpa ?
  mom ? ?
  me dad mom
  cousin ? aunt
  """

fn family_of(text: Str, first: Str, second: Str) -> Family {
  tree = pedigree.read(text)
  Family.of(tree, tree.find(first) else panic("listed"), tree.find(second) else panic("listed"))
}

fn trials(family: Family, chromosomes: Genome, count: Size) -> List<Shared> {
  var rng = random.new(7)
  List.filled_by(count, _ => family.drop_genes(chromosomes, 0, edit rng))
}

// Whether the mean of these values is within five standard errors of `expected`.
fn averages(values: [F64], expected: F64) -> Bool {
  count = F64(values.size)
  mean = values.sum() / count
  variance = values.sum(value => (value - mean) * (value - mean)) / (count - 1.0)
  mean.is_near(expected, 5.0 * (variance / count).sqrt() + 1e-9)
}

test "a child always shares one whole copy with a parent" {
  chromosomes = genome.read("1 2\n2 0.5")
  for shared in trials(family_of(three_generations, "me", each("dad", "mom")), chromosomes, 200) {
    expect shared == Shared { segments: 2, length: 2_500_000_000 }
  }
}

test "the least segment changes nothing that's drawn, and only takes short segments away" (
  seed: Int,
  millimorgans: u8,
) {
  family = family_of(three_generations, "dad", "aunt")
  chromosomes = genome.read("1 0.01\n2 2\n3 0.1")
  min_segment = (Int(millimorgans) + 1) * 1_000_000
  var rng = random.new(seed), other_rng = random.new(seed)
  all = family.drop_genes(chromosomes, 0, edit rng)
  long = family.drop_genes(chromosomes, min_segment, edit other_rng)
  expect rng.float() == other_rng.float()
  expect long.length >= long.segments * min_segment
  expect 0 <= all.length - long.length <= (all.segments - long.segments) * (min_segment - 1)
}

test "unknown parents don't make people related" {
  family = family_of(three_generations, "mom", each("grandpa", "cousin", "half_uncle"))
  expect trials(family, genome.read("1 2"), 200).all(shared => shared == Shared {})
}

test "every chromosome is counted, however many there are" {
  chromosomes = genome.read(List.filled_by(500, number => "{number} 0.25").join("\n"))
  expect trials(family_of(three_generations, "me", "dad"), chromosomes, 1)
    == [Shared { segments: 500, length: 125_000_000_000 }]
}

test "the order of the tree's lines, and people who aren't ancestors, change nothing" {
  shuffled = "me dad ?\naunt grandpa grandma\ngrandma\ndad grandpa grandma\ngrandpa"
  longer = "grandpa\ngrandma\nx\ndad grandpa grandma\naunt grandpa grandma\nme dad ?\nkid me x"
  expect trials(family_of(shuffled, "me", "aunt"), genome.read("1 2"), 50)
    == trials(family_of(longer, "me", "aunt"), genome.read("1 2"), 50)
}

// The textbook's expectations for c = 2 chromosomes of r = 3 morgans in all.
table Relation  | first: Str | second: Str  | segments: F64 | fraction: F64 {
  siblings      | "dad"      | "aunt"       | 4.5           | 0.5    // 3c/4 + r
  half_siblings | "dad"      | "half_uncle" | 4.0           | 0.25   // c/2 + r
  grandparent   | "me"       | "grandma"    | 2.5           | 0.25   // (c + r)/2
  aunt          | "me"       | "aunt"       | 4.75          | 0.25   // c/2 + 5r/4
  cousins       | "me"       | "cousin"     | 3.5           | 0.125  // c/4 + r
}

test "well-known relatives share what the textbook says" {
  relation = each(Relation.all)
  family = family_of(three_generations, relation.first, relation.second)
  all = trials(family, genome.read("1 2\n2 1"), 10_000)
  expect averages(all.map(shared => F64(shared.segments)), relation.segments)
  expect averages(
    all.map(shared => F64(shared.length + shared.double_length) / 6e9),
    relation.fraction,
  )
}

type Person = Int where 0 <= it < 5

// Five people, whose parents come before them. Any other parent is taken to be unknown.
fn small_tree(links: [(Person, Person); 5]) -> Pedigree {
  var text = ""
  for child, (father, mother) in links {
    text.add("p{child} ")
    text.add(if father < child { "p{father} " } else { "? " })
    text.add(if mother < child and mother != father { "p{mother}\n" } else { "?\n" })
  }

  pedigree.read(text)
}

test "any small tree, however inbred, agrees with the exact model" (
  links: [(Person, Person); 5],
  first: Person,
  second: Person,
) {
  tree = small_tree(links)
  exact = exact_model.sharing(tree.parents, first, second, [1.0])
  all = trials(Family.of(tree, first, second), genome.read("1 1"), 1000)
  expect averages(all.map(shared => F64(shared.segments)), exact.segments.mean)
  expect averages(all.map(shared => F64(shared.length) / 1e9), exact.length.mean)
  expect averages(
    all.map(shared => F64(shared.double_length) / 1e9),
    exact.both_copies.mean - exact.length.mean,
  )
}

test "the tree fixes the outcome just when the exact model does" (
  links: [(Person, Person); 5],
  first: Person,
  second: Person,
) {
  tree = small_tree(links)
  copies = exact_model.copies_by_picks(tree.parents, first, second)
  expect Family.of(tree, first, second).prospect() == match (copies.min(), copies.max()) {
    (some(0), some(0)) => Prospect.nothing_shared
    (some(1), some(1)) => Prospect.one_copy_shared
    (some(1), some(2)) => Prospect.one_or_both_shared
    else => Prospect.varies
  }
}

test "a parent who's related to the other parent may share more than one copy" {
  tree = "{three_generations}\nkid me cousin"
  expect family_of(tree, "kid", "me").prospect() == :one_or_both_shared
  expect family_of(tree, "dad", "me").prospect() == :one_copy_shared
  expect family_of(tree, "dad", "mom").prospect() == :nothing_shared
}

test "two people are both inbred only if each one's parents are related" {
  tree = "{three_generations}\nkid me cousin\nother_kid dad cousin"
  expect family_of(tree, "kid", "other_kid").are_both_inbred()
  outbred = each("me", "cousin", "grandpa")
  expect not family_of(tree, "kid", outbred).are_both_inbred()
  expect not family_of(tree, outbred, "kid").are_both_inbred()
}

// A trial takes time and memory for each piece.
test "a copy's pieces don't keep growing in number down a long inbred line" {
  var tree = "m0\nf0\n"
  for n in 0..200 { tree.add("m{n + 1} m{n} f{n}\nf{n + 1} m{n} f{n}\n") }

  family = family_of(tree, "m200", "f200")
  var rng = random.new(1), pairs = List<Pair>()
  family.drop_chromosome(1_000_000_000, edit pairs, edit rng)

  // A line with nothing left to shuffle has about five pieces on a morgan.
  expect pairs[family.first].paternal.pieces.size <= 20
}
