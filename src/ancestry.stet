// Who descends from whom. People are numbers here, which index a list of everyone's parents.
part proofs/ancestry

import graph

// An unknown parent is none.
pub data Parents { father: Int?, mother: Int? }

pub const unknown_parents = Parents { father: none, mother: none }

// Each of these people is a child of the next, and the last of them is the first again.
pub data Loop { people: List<Int> }

pub fn Parents.has(self, person: Int) -> Bool { @father == person or @mother == person }

// Whether following these people from child to parent leads back to the first of them.
pub fn is_loop(tree: [Parents], people: [Int]) -> Bool {
  claim result
    == (people.size >= 2 and people[0] == people[people.size - 1] and is_line(tree, people))

  people.size >= 2
    and people[0] == people[people.size - 1]
    and people.all(person => 0 <= person < tree.size)
    and every i in 1..people.size { tree[people[i - 1]].has(people[i]) }
}

pub spec fn has_no_loop(tree: [Parents]) -> Bool {
  every people: List<Int> { not is_loop(tree, people) }
}

// Fails with a loop if anyone is their own ancestor.
pub fn refuse_loops(tree: [Parents]) {
  claim if fails Loop(found) { is_loop(tree, found.people) }
  claim if succeeds { has_no_loop(tree) }

  order = parent_graph(tree).reverse_toposort() catch cycle {
    var people = cycle.nodes.map(node => Int(node))
    people.push(people[0])
    if not is_loop(tree, people) { panic("a cycle in the graph is a loop in the tree") }
    fail Loop { people }
  }

  // The order has everyone after their parents, which nobody in a loop could be.
  prove has_parents_first(tree, order)
  prove every person in 0..tree.size { is_listed(person, order, order.size) }
  prove every people: List<Int> { not is_loop(tree, people) } by {
    if is_loop(tree, people) { no_loop_is_listed(tree, order, people, order.size) }
  }
}

// Whether each of these people is a child of the next.
spec fn is_line(tree: [Parents], line: [Int]) -> Bool {
  line.size >= 1
    and (every person in line { 0 <= person < tree.size })
    and every i in 1..line.size {
      tree[line[i - 1]].father == line[i] or tree[line[i - 1]].mother == line[i]
    }
}

// Whether `ancestor` is this person, or one of their ancestors.
spec fn descends_from(tree: [Parents], person: Int, ancestor: Int) -> Bool {
  any line: List<Int> {
    is_line(tree, line) and line[0] == person and line[line.size - 1] == ancestor
  }
}

// These people and all their ancestors, with parents before their children. The order depends on
// how they're related, and not on how they're numbered.
pub fn lineage(tree: [Parents], people: [Int]) -> List<Int> {
  claim every person in people {
    every ancestor in 0..tree.size {
      if descends_from(tree, person, ancestor) { result.has(ancestor) }
    }
  }

  // allow(slow-guard): checking `people` costs less than the search does.
  found = parent_graph(tree).postorder(people).map(node => Int(node))

  // No line of descent can lead out of a group that has all of its members' parents.
  prove has_all_parents(tree, found)

  found
}

// Whether one is the other's ancestor, or they have an ancestor in common.
pub fn are_related(tree: [Parents], first: Int, second: Int) -> Bool {
  // Relatives are never taken for strangers.
  claim every ancestor in 0..tree.size {
    if descends_from(tree, first, ancestor) and descends_from(tree, second, ancestor) { result }
  }

  first_lineage = Set.of(lineage(tree, [first]))
  lineage(tree, [second]).any(person => first_lineage.has(person))
}

// Whether this person and all of their ancestors each have just one child in the family, and none
// of them is one of the two relatives. All of their DNA then reaches the two through the one copy
// that this person passes on, so it doesn't matter where they got it.
spec fn is_remote(family: [Parents], first: Int, second: Int, person: Int) -> Bool {
  every ancestor in 0..family.size {
    if descends_from(family, person, ancestor) {
      children_of(family, ancestor) == 1 and ancestor != first and ancestor != second
    }
  }
}

spec fn children_of(tree: [Parents], person: Int) -> Int {
  tree.count(parents => parents.father == person) + tree.count(parents => parents.mother == person)
}

spec fn have_common_ancestor(tree: [Parents], first: Int, second: Int) -> Bool {
  any ancestor in 0..tree.size {
    descends_from(tree, first, ancestor) and descends_from(tree, second, ancestor)
  }
}

// Whether parents come before their children.
fn is_in_order(tree: [Parents]) -> Bool {
  every child, parents in tree {
    (parents.father is not some(father) or 0 <= father < child)
      and (parents.mother is not some(mother) or 0 <= mother < child)
  }
}

// `family` has just two relatives and their ancestors.
pub fn without_remote_parents(family: [Parents], first: Int, second: Int) -> List<Parents> {
  require is_in_order(family)

  // Every remote ancestor loses their parents, and nobody else does, however far back they are.
  claim result.size == family.size
  claim every person, parents in result {
    parents
      == if is_remote(family, first, second, person) { unknown_parents } else { family[person] }
  }

  // Relatives are never turned into strangers.
  claim if have_common_ancestor(family, first, second) {
    have_common_ancestor(result, first, second)
  }

  children = child_counts(family)
  var remote = List<Bool>(), kept = List<Parents>()
  for person, parents in family {
    invariant remote.size == person and kept.size == person
    invariant every done in 0..person { remote[done] == is_remote(family, first, second, done) }
    invariant every done in 0..person {
      kept[done] == if remote[done] { unknown_parents } else { family[done] }
    }

    proof remote_by_parents(family, first, second, person)
    remote.push(
      children[person] == 1
        and person != first
        and person != second
        and (parents.father is not some(father) or remote[father])
        and (parents.mother is not some(mother) or remote[mother])
    )

    kept.push(if remote[person] { unknown_parents } else { parents })
  }

  proof relatives_stay_related(family, kept, first, second)

  kept
}

fn child_counts(tree: [Parents]) -> List<Int> {
  claim result.size == tree.size
  claim every person, count in result { count == children_of(tree, person) }

  var counts = List.filled(tree.size, 0)
  for child, parents in tree {
    invariant every person, count in counts { count == children_of(tree[..child], person) }

    if parents.father is some(father) { counts[father] += 1 }
    if parents.mother is some(mother) { counts[mother] += 1 }
  }

  counts
}

// A graph with an edge from each child to each known parent.
fn parent_graph(tree: [Parents]) -> graph.Graph {
  claim result.node_count == tree.size
  claim every child, parents in tree {
    every parent: Int {
      if parents.has(parent) {
        0 <= parent < tree.size and result.has_edge(child, u32.wrap(parent))
      }
    }
  }

  var edges = List<(Int, Int)>()
  for child, parents in tree {
    invariant every done in 0..child {
      every parent: Int {
        if tree[done].has(parent) { edges.has((done, parent)) }
      }
    }

    if parents.father is some(father) { edges.push((child, father)) }
    if parents.mother is some(mother) { edges.push((child, mother)) }
  }

  graph.Graph.from_edges(tree.size, edges) else panic("every parent is in the tree")
}
