import random
import ./drawn_trees { pedigree_of, tree_of }
import ./exact_model

const three_generations = """
  grandpa
  grandma
  dad grandpa grandma
  aunt grandpa grandma
  half_uncle grandpa ?
  mom ? ?
  me dad mom
  cousin ? aunt
  """

fn family_of(text: Str, first: Str, second: Str) -> Family {
  tree = pedigree.read(text)
  Family.of(tree, tree.find(first) else panic("listed"), tree.find(second) else panic("listed"))
}

fn trials(family: Family, chromosomes: Genome, count: Size) -> List<Shared> {
  var rng = random.new(7)
  List.filled_by(count, _ => family.drop_genes(chromosomes, 0, edit rng))
}

// Whether the mean of these values is within five standard errors of `expected`.
fn averages(values: [F64], expected: F64) -> Bool {
  count = F64(values.size)
  mean = values.sum() / count
  variance = values.sum(value => (value - mean) * (value - mean)) / (count - 1.0)
  mean.is_near(expected, 5.0 * (variance / count).sqrt() + 1e-9)
}

test "a child always shares one whole copy with a parent" {
  chromosomes = genome.read("1 2\n2 0.5")
  for shared in trials(family_of(three_generations, "me", each("dad", "mom")), chromosomes, 200) {
    expect shared == Shared { segments: 2, length: 2_500_000_000 }
  }
}

test "the least segment changes nothing that's drawn, and only takes short segments away" (
  seed: Int,
  millimorgans: u8,
) {
  family = family_of(three_generations, "dad", "aunt")
  chromosomes = genome.read("1 0.01\n2 2\n3 0.1")
  min_segment = (Int(millimorgans) + 1) * 1_000_000
  var rng = random.new(seed), other_rng = random.new(seed)
  all = family.drop_genes(chromosomes, 0, edit rng)
  long = family.drop_genes(chromosomes, min_segment, edit other_rng)
  expect rng.float() == other_rng.float()
  expect long.length >= long.segments * min_segment
  expect 0 <= all.length - long.length <= (all.segments - long.segments) * (min_segment - 1)
}

test "unknown parents don't make people related" {
  family = family_of(three_generations, "mom", each("grandpa", "cousin", "half_uncle"))
  expect trials(family, genome.read("1 2"), 200).all(shared => shared == Shared {})
}

test "every chromosome is counted, however many there are" {
  chromosomes = genome.read(List.filled_by(500, number => "{number} 0.25").join("\n"))
  expect trials(family_of(three_generations, "me", "dad"), chromosomes, 1)
    == [Shared { segments: 500, length: 125_000_000_000 }]
}

test "the order of the tree's lines, and people who aren't ancestors, change nothing" {
  shuffled = "me dad ?\naunt grandpa grandma\ngrandma\ndad grandpa grandma\ngrandpa"
  longer = "grandpa\ngrandma\nx\ndad grandpa grandma\naunt grandpa grandma\nme dad ?\nkid me x"
  expect trials(family_of(shuffled, "me", "aunt"), genome.read("1 2"), 50)
    == trials(family_of(longer, "me", "aunt"), genome.read("1 2"), 50)
}

// The textbook's expectations for c = 2 chromosomes of r = 3 morgans in all.
table Relation  | first: Str | second: Str  | segments: F64 | fraction: F64 {
  siblings      | "dad"      | "aunt"       | 4.5           | 0.5    // 3c/4 + r
  half_siblings | "dad"      | "half_uncle" | 4.0           | 0.25   // c/2 + r
  grandparent   | "me"       | "grandma"    | 2.5           | 0.25   // (c + r)/2
  aunt          | "me"       | "aunt"       | 4.75          | 0.25   // c/2 + 5r/4
  cousins       | "me"       | "cousin"     | 3.5           | 0.125  // c/4 + r
}

test "well-known relatives share what the textbook says" {
  relation = each(Relation.all)
  family = family_of(three_generations, relation.first, relation.second)
  all = trials(family, genome.read("1 2\n2 1"), 10_000)
  expect averages(all.map(shared => F64(shared.segments)), relation.segments)
  expect averages(
    all.map(shared => F64(shared.length + shared.double_length) / 6e9),
    relation.fraction,
  )
}

type Person = Int where 0 <= it < 5

// Five people, whose parents come before them. Any other parent is taken to be unknown.
fn small_tree(links: [(Person, Person); 5]) -> Pedigree {
  pedigree_of(tree_of(5, child => (Int(links[child].0), Int(links[child].1))))
}

test "any small tree, however inbred, agrees with the exact model" (
  links: [(Person, Person); 5],
  first: Person,
  second: Person,
) {
  tree = small_tree(links)
  exact = exact_model.sharing(tree.parents, first, second, [1.0])
  all = trials(Family.of(tree, first, second), genome.read("1 1"), 1000)
  expect averages(all.map(shared => F64(shared.segments)), exact.segments.mean)
  expect averages(all.map(shared => F64(shared.length) / 1e9), exact.length.mean)
  expect averages(
    all.map(shared => F64(shared.double_length) / 1e9),
    exact.both_copies.mean - exact.length.mean,
  )
}

test "the tree fixes the outcome just when the exact model does" (
  links: [(Person, Person); 5],
  first: Person,
  second: Person,
) {
  tree = small_tree(links)
  copies = exact_model.copies_by_picks(tree.parents, first, second)
  expect Family.of(tree, first, second).prospect() == match (copies.min(), copies.max()) {
    (some(0), some(0)) => Prospect.nothing_shared
    (some(1), some(1)) => Prospect.one_copy_shared
    (some(1), some(2)) => Prospect.one_or_both_shared
    else => Prospect.varies
  }
}

test "a parent who's related to the other parent may share more than one copy" {
  tree = "{three_generations}\nkid me cousin"
  expect family_of(tree, "kid", "me").prospect() == :one_or_both_shared
  expect family_of(tree, "dad", "me").prospect() == :one_copy_shared
  expect family_of(tree, "dad", "mom").prospect() == :nothing_shared
}

test "two people are both inbred only if each one's parents are related" {
  tree = "{three_generations}\nkid me cousin\nother_kid dad cousin"
  expect family_of(tree, "kid", "other_kid").are_both_inbred()
  outbred = each("me", "cousin", "grandpa")
  expect not family_of(tree, "kid", outbred).are_both_inbred()
  expect not family_of(tree, outbred, "kid").are_both_inbred()
}

// A parent who's unknown, has no child so far (which is drawn twice as often), or is anyone further
// back.
type Link = unknown | new | also_new | anyone(u8)

// People 0 and 1 are the pair, and parents come after their children. Most of the parents are new,
// so there are remote ancestors, and the others join lines together at any depth.
fn spreading_tree(links: [(Link, Link)]) -> List<Parents> {
  var tree = List<Parents>(), unused = 2
  for child, (first_link, second_link) in links {
    unused = max(unused, child + 1)
    father = first_link.parent(child, links.size, edit unused)
    mother = second_link.parent(child, links.size, edit unused)
    tree.push(Parents { father, mother: if mother == father { none } else { mother } })
  }

  tree
}

fn Link.parent(self, child: Int, size: Int, edit unused: Int) -> Int? {
  match self {
    :new | :also_new if unused < size => replace(edit unused, unused + 1)
    :anyone(pick) if child + 1 < size => child + 1 + Int(pick) % (size - child - 1)
    else => none
  }
}

// Adds this person's ancestors and then the person, father's side first, unless they're listed.
fn add_lineage(edit people: List<Int>, tree: [Parents], known: Int?) {
  person = known else return
  if people.has(person) { return }
  add_lineage(edit people, tree, tree[person].father)
  add_lineage(edit people, tree, tree[person].mother)
  people.push(person)
}

fn with_ancestors(tree: [Parents], people: [Int]) -> List<Int> {
  var all = List<Int>()
  for person in people { add_lineage(edit all, tree, person) }
  all
}

// README.md's definition, word for word.
fn is_remote(tree: [Parents], pair: [Int], ancestor: Int) -> Bool {
  everyone = with_ancestors(tree, pair)
  with_ancestors(tree, [ancestor])
    .all(person => everyone.count(child => tree[child].has(person)) == 1 and not pair.has(person))
}

// A seed's digits depend on the members' order too, so this pins that.
test "trials go through just those who are left once every remote ancestor's parents are unknown" (
  links: [(Link, Link); 16],
) {
  tree = spreading_tree(links)
  for (first, second) in [(0, 1), (1, 0), (0, 3), (2, 3)] {
    cut = List.filled_by(tree.size, person => {
      is_cut = is_remote(tree, [first, second], person)
      if is_cut { Parents { father: none, mother: none } } else { tree[person] }
    })

    people = with_ancestors(cut, [first, second])
    family = Family.of(pedigree_of(tree), first, second)
    expect family.first == people.find(first) and family.second == people.find(second)
    expect family.members == people.map(person => Parents {
      father: place_in(people, cut[person].father),
      mother: place_in(people, cut[person].mother),
    })
  }
}

fn place_in(people: [Int], person: Int?) -> Int? { people.find(try person) }

// This doesn't look at who's remote, so it would catch a mistake in that rule itself.
test "nobody who's left out of the trials could have changed a true value" (
  links: [(Link, Link); 7],
) {
  tree = spreading_tree(links)
  family = Family.of(pedigree_of(tree), 0, 1)
  whole = exact_model.sharing(tree, 0, 1, [0.2])
  kept = exact_model.sharing(family.members, family.first, family.second, [0.2])
  expect kept.chance_of_none.is_near(whole.chance_of_none, 1e-9)
  for (found, right) in [
    (kept.segments, whole.segments),
    (kept.length, whole.length),
    (kept.both_copies, whole.both_copies),
  ] {
    expect found.mean.is_near(right.mean, 1e-9) and found.variance.is_near(right.variance, 1e-9)
  }
}

// A trial takes time and memory for each piece.
test "a copy's pieces don't keep growing in number down a long inbred line" {
  var tree = "m0\nf0\n"
  for n in 0..200 { tree.add("m{n + 1} m{n} f{n}\nf{n + 1} m{n} f{n}\n") }

  family = family_of(tree, "m200", "f200")
  var rng = random.new(1), pairs = List<Pair>()
  family.drop_chromosome(1_000_000_000, edit pairs, edit rng)

  // A line with nothing left to shuffle has about five pieces on a morgan.
  expect pairs[family.first].paternal.pieces.size <= 20
}
