// One trial: chromosomes are dropped from the founders down to two relatives, who are then
// compared.
import random { Rng }
import ./ancestry { Parents }
import ./genome { Genome, Length }
import ./pedigree { Pedigree }
import ./sharing { Shared }
import ./strands { Pair, Strand }

// Two relatives and those of their ancestors whom a trial needs. The numbers here index
// `members`, in which parents come before their children.
pub type Family { members: List<Parents>, first: Int, second: Int }

// Leaves out remote ancestors' parents, who would cost every trial time and change no true value.
pub fn Family.of(tree: Pedigree, first: Int, second: Int) -> Family {
  // Nothing else is left out of these two people's family.
  claim before ancestry.without_remote_parents(family, one, other) {
    last Family.with_every_ancestor(tree.parents, first, second) returned built
      and identical(built, Family { members: family, first: one, second: other })
  }

  claim any ancestry.without_remote_parents(_, one, other) returned kept {
    last Family.with_every_ancestor(kept, one, other) returned built and identical(result, built)
  }

  whole = Family.with_every_ancestor(tree.parents, first, second)
  trimmed = ancestry.without_remote_parents(whole.members, whole.first, whole.second)

  // Those who were cut off are still in `trimmed`, though they're no longer ancestors. Listing the
  // family again drops them, so that they take no time and no random numbers. A seed then gives the
  // same digits as for a tree that never had them.
  Family.with_every_ancestor(trimmed, whole.first, whole.second)
}

fn Family.with_every_ancestor(tree: [Parents], first: Int, second: Int) -> Family {
  // Only the numbers change: each member has the parents that they have in the tree.
  claim any ancestry.lineage(_, _) returned lineage {
    result.members.size == lineage.size
      and stands_for(result.first, first, lineage)
      and stands_for(result.second, second, lineage)
      and every member, parents in result.members {
        stands_for(parents.father, tree[lineage[member]].father, lineage)
          and stands_for(parents.mother, tree[lineage[member]].mother, lineage)
      }
  }

  people = ancestry.lineage(tree, [first, second])
  var numbers = Map<Int, Int>(), members = List<Parents>()
  for index, person in people {
    invariant members.size == index
    invariant every listed, number in numbers { stands_for(number, listed, people) }
    invariant every member, known in members {
      0 <= people[member] < tree.size
        and stands_for(known.father, tree[people[member]].father, people)
        and stands_for(known.mother, tree[people[member]].mother, people)
    }

    parents = tree[person]
    members.push(Parents {
      father: parents.father.map(father => renumbered(numbers, father)),
      mother: parents.mother.map(mother => renumbered(numbers, mother)),
    })

    numbers[person] = members.size - 1
  }

  Family { members, first: renumbered(numbers, first), second: renumbered(numbers, second) }
}

// Whether this member of the family is that person in the tree, or both are unknown.
spec fn stands_for(member: Int?, person: Int?, lineage: [Int]) -> Bool {
  number = member else return person is none
  0 <= number < lineage.size and person == lineage[number]
}

fn renumbered(numbers: Map<Int, Int>, person: Int) -> Int {
  numbers.get(person) else panic("a lineage has everyone, with parents before their children")
}

// What the tree alone says about the trials, before any are run.
pub type Prospect =
  | nothing_shared      // The two are unrelated.
  | one_copy_shared     // They're parent and child, and aren't related in any other way.
  | one_or_both_shared  // They're parent and child, and the child's parents are related.
  | varies

pub fn Family.prospect(self) -> Prospect {
  claim (result == :nothing_shared) == not ancestry.are_related(@members, @first, @second)
  claim if result is :one_copy_shared | :one_or_both_shared { @is_parent_and_child() }
  claim if result == :varies { not @is_parent_and_child() }

  if not ancestry.are_related(@members, @first, @second) { return :nothing_shared }
  for (parent, child) in [(@first, @second), (@second, @first)] {
    if @members[child].has(parent) {
      return if @is_inbred(child) { :one_or_both_shared } else { :one_copy_shared }
    }
  }

  :varies
}

spec fn Family.is_parent_and_child(self) -> Bool {
  @members.get(@first) is some(parents) and parents.has(@second)
    or @members.get(@second) is some(others) and others.has(@first)
}

// Whether each of the two has parents who are related. Only then can all four of their copies have
// one source, so that one switch starts or ends the sharing of both copies.
pub fn Family.are_both_inbred(self) -> Bool { @is_inbred(@first) and @is_inbred(@second) }

fn Family.is_inbred(self, member: Int) -> Bool {
  Parents { father: some(father), mother: some(mother) } = @members[member] else return false
  ancestry.are_related(@members, father, mother)
}

// Runs one trial, and returns what the two relatives share in segments of at least `min_segment`.
pub fn Family.drop_genes(self, chromosomes: Genome, min_segment: Int, edit rng: Rng) -> Shared {
  // A parent and child share every chromosome throughout, however else they're related.
  claim if @is_parent_and_child() { is_each_whole(result, chromosomes.lengths, min_segment) }

  var total = Shared {}, pairs = List<Pair>()
  for length in chromosomes.lengths {
    @drop_chromosome(length, edit pairs, edit rng)
    total.add(sharing.compare(pairs[@first], pairs[@second], min_segment))
  }

  total
}

// Whether the segments are just the whole chromosomes that are long enough to count.
spec fn is_each_whole(shared: Shared, lengths: [Length], min_segment: Int) -> Bool {
  shared.segments == lengths.count(length => length >= min_segment)
    and shared.length == lengths.sum(length => if length >= min_segment { Int(length) } else { 0 })
}

// Replaces `pairs` with each member's copies of one chromosome.
fn Family.drop_chromosome(self, length: Length, edit pairs: List<Pair>, edit rng: Rng) {
  claim pairs.size == @members.size
  claim every member in 0..pairs.size { has_inherited(pairs, member, @members[member], length) }

  pairs.clear()
  for member, parents in @members {
    paternal = inherit(pairs, parents.father, length, 2 * member, edit rng)
    maternal = inherit(pairs, parents.mother, length, 2 * member + 1, edit rng)
    pairs.push(Pair { paternal, maternal })
  }
}

// Whether this member has one copy from each parent. No two unknown parents have the same label.
spec fn has_inherited(pairs: [Pair], member: Int, parents: Parents, length: Int) -> Bool {
  pairs[member].paternal.length() == length
    and is_from(pairs[member].paternal, pairs, parents.father, 2 * member)
    and is_from(pairs[member].maternal, pairs, parents.mother, 2 * member + 1)
}

spec fn is_from(strand: Strand, pairs: [Pair], parent: Int?, label: Int) -> Bool {
  known = parent else return strand.pieces.size == 1 and strand.pieces[0].source == label
  0 <= known < pairs.size and strands.comes_from(strand, pairs[known])
}

// An unknown parent is related to nobody else and has no other child, so nothing can tell their two
// copies apart. What they pass on therefore gets a single label, which no other copy has.
fn inherit(pairs: [Pair], parent: Int?, length: Length, new_label: Int, edit rng: Rng) -> Strand {
  known = parent else return Strand.whole(length, new_label)
  pairs[known].pass_on(edit rng)
}
