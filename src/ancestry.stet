// Who descends from whom. People are numbers here, which index a list of everyone's parents.
part proofs/ancestry

import graph

// An unknown parent is none.
pub data Parents { father: Int?, mother: Int? }

// Each of these people is a child of the next, and the last of them is the first again.
pub data Loop { people: List<Int> }

pub fn Parents.has(self, person: Int) -> Bool { @father == person or @mother == person }

// Whether following these people from child to parent leads back to the first of them.
pub fn is_loop(tree: [Parents], people: [Int]) -> Bool {
  claim result
    == (people.size >= 2 and people[0] == people[people.size - 1] and is_line(tree, people))

  people.size >= 2
    and people[0] == people[people.size - 1]
    and people.all(person => 0 <= person < tree.size)
    and every i in 1..people.size { tree[people[i - 1]].has(people[i]) }
}

pub spec fn has_no_loop(tree: [Parents]) -> Bool {
  every people: List<Int> { not is_loop(tree, people) }
}

// Fails with a loop if anyone is their own ancestor.
pub fn refuse_loops(tree: [Parents]) {
  claim if fails Loop(found) { is_loop(tree, found.people) }
  claim if succeeds { has_no_loop(tree) }

  order = parent_graph(tree).reverse_toposort() catch cycle {
    var people = cycle.nodes.map(node => Int(node))
    people.push(people[0])
    if not is_loop(tree, people) { panic("a cycle in the graph is a loop in the tree") }
    fail Loop { people }
  }

  // The order has everyone after their parents, which nobody in a loop could be.
  prove has_parents_first(tree, order)
  prove every person in 0..tree.size { is_listed(person, order, order.size) }
  prove every people: List<Int> { not is_loop(tree, people) } by {
    if is_loop(tree, people) { no_loop_is_listed(tree, order, people, order.size) }
  }
}

// Whether each of these people is a child of the next.
spec fn is_line(tree: [Parents], line: [Int]) -> Bool {
  line.size >= 1
    and (every person in line { 0 <= person < tree.size })
    and every i in 1..line.size {
      tree[line[i - 1]].father == line[i] or tree[line[i - 1]].mother == line[i]
    }
}

// Whether `ancestor` is this person, or one of their ancestors.
spec fn descends_from(tree: [Parents], person: Int, ancestor: Int) -> Bool {
  any line: List<Int> {
    is_line(tree, line) and line[0] == person and line[line.size - 1] == ancestor
  }
}

// These people and all their ancestors, with parents before their children. The order depends on
// how they're related, and not on how they're numbered.
pub fn lineage(tree: [Parents], people: [Int]) -> List<Int> {
  claim every person in people {
    every ancestor in 0..tree.size {
      if descends_from(tree, person, ancestor) { result.has(ancestor) }
    }
  }

  // allow(slow-guard): checking `people` costs less than the search does.
  found = parent_graph(tree).postorder(people).map(node => Int(node))

  // No line of descent can lead out of a group that has all of its members' parents.
  prove has_all_parents(tree, found)

  found
}

// Whether one is the other's ancestor, or they have an ancestor in common.
pub fn are_related(tree: [Parents], first: Int, second: Int) -> Bool {
  // Relatives are never taken for strangers.
  claim every ancestor in 0..tree.size {
    if descends_from(tree, first, ancestor) and descends_from(tree, second, ancestor) { result }
  }

  first_lineage = Set.of(lineage(tree, [first]))
  lineage(tree, [second]).any(person => first_lineage.has(person))
}

// A graph with an edge from each child to each known parent.
fn parent_graph(tree: [Parents]) -> graph.Graph {
  claim result.node_count == tree.size
  claim every child, parents in tree {
    every parent: Int {
      if parents.has(parent) {
        0 <= parent < tree.size and result.has_edge(child, u32.wrap(parent))
      }
    }
  }

  var edges = List<(Int, Int)>()
  for child, parents in tree {
    invariant every done in 0..child {
      every parent: Int {
        if tree[done].has(parent) { edges.has((done, parent)) }
      }
    }

    if parents.father is some(father) { edges.push((child, father)) }
    if parents.mother is some(mother) { edges.push((child, mother)) }
  }

  graph.Graph.from_edges(tree.size, edges) else panic("every parent is in the tree")
}
