// One trial: chromosomes are dropped from the founders down to two relatives, who are then
// compared.
import random { Rng }
import ./ancestry { Parents }
import ./genome { Genome, Length }
import ./pedigree { Pedigree }
import ./sharing { Shared }
import ./strands { Pair, Strand }

// Two relatives and their ancestors, who are all that a trial needs of the tree. The numbers here
// index `members`, in which parents come before their children.
pub type Family { members: List<Parents>, first: Int, second: Int }

pub fn Family.of(tree: Pedigree, first: Int, second: Int) -> Family {
  people = ancestry.lineage(tree.parents, [first, second])
  var numbers = Map<Int, Int>(), members = List<Parents>()
  for person in people {
    parents = tree.parents[person]
    members.push(Parents {
      father: parents.father.map(father => renumbered(numbers, father)),
      mother: parents.mother.map(mother => renumbered(numbers, mother)),
    })

    numbers[person] = members.size - 1
  }

  Family { members, first: renumbered(numbers, first), second: renumbered(numbers, second) }
}

fn renumbered(numbers: Map<Int, Int>, person: Int) -> Int {
  numbers.get(person) else panic("a lineage has everyone, with parents before their children")
}

// What the tree alone says about the trials, before any are run.
pub type Prospect =
  | nothing_shared   // The two are unrelated.
  | one_copy_shared  // They're parent and child, and aren't related in any other way.
  | varies

pub fn Family.prospect(self) -> Prospect {
  if not ancestry.are_related(@members, @first, @second) { return :nothing_shared }
  if @is_just_parent_of(@first, @second) or @is_just_parent_of(@second, @first) {
    return :one_copy_shared
  }

  :varies
}

// Whether `parent` is a parent of `child`, and is unrelated to the other parent.
fn Family.is_just_parent_of(self, parent: Int, child: Int) -> Bool {
  parents = @members[child]
  if not parents.has(parent) { return false }
  other = (if parents.father == parent { parents.mother } else { parents.father }) else return true
  not ancestry.are_related(@members, parent, other)
}

// Runs one trial, and returns what the two relatives share in it.
pub fn Family.drop_genes(self, chromosomes: Genome, edit rng: Rng) -> Shared {
  var total = Shared {}, pairs = List<Pair>()
  for length in chromosomes.lengths {
    pairs.clear()
    for member, parents in @members {
      paternal = inherit(pairs, parents.father, length, 2 * member, edit rng)
      maternal = inherit(pairs, parents.mother, length, 2 * member + 1, edit rng)
      pairs.push(Pair { paternal, maternal })
    }

    total.add(sharing.compare(pairs[@first], pairs[@second]))
  }

  total
}

// An unknown parent is related to nobody else and has no other child, so nothing can tell their two
// copies apart. What they pass on therefore gets a single label, which no other copy has.
fn inherit(pairs: [Pair], parent: Int?, length: Length, new_label: Int, edit rng: Rng) -> Strand {
  known = parent else return Strand.whole(length, new_label)
  pairs[known].pass_on(edit rng)
}
