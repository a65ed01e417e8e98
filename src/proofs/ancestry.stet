part of ancestry

spec fn is_listed(person: Int, order: [u32], count: Int) -> Bool {
  any i in 0..order.size { i < count and order[i] == person }
}

spec fn has_parents_first(tree: [Parents], order: [u32]) -> Bool {
  every i in 0..order.size {
    order[i] < tree.size
      and (if tree[order[i]].father is some(father) { is_listed(father, order, i) })
      and (if tree[order[i]].mother is some(mother) { is_listed(mother, order, i) })
  }
}

// Whoever in a loop was listed first would have to come after their parent in that loop.
proof fn no_loop_is_listed(tree: [Parents], order: [u32], people: List<Int>, count: Int) {
  require has_parents_first(tree, order), is_loop(tree, people), 0 <= count <= order.size
  claim every k in 0..people.size { not is_listed(people[k], order, count) }

  if count > 0 { no_loop_is_listed(tree, order, people, count - 1) }
}

spec fn has_all_parents(tree: [Parents], people: [Int]) -> Bool {
  every person in people {
    0 <= person < tree.size
      and (if tree[person].father is some(father) { people.has(father) })
      and (if tree[person].mother is some(mother) { people.has(mother) })
  }
}
