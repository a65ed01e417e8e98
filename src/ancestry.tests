type Person = Int where 0 <= it < 5

// Follows every line of descent, for as many generations as the tree has people.
fn is_ancestor(tree: [Parents], ancestor: Int, person: Int, generations: Int) -> Bool {
  generations > 0
    and [tree[person].father, tree[person].mother].any(
      known => known is some(parent)
        and (parent == ancestor or is_ancestor(tree, ancestor, parent, generations - 1))
    )
}

test "a tree is refused just when someone is their own ancestor" (links: [(Person?, Person?); 5]) {
  tree = links.map(((father, mother)) => Parents { father, mother })
  if any person in 0..5 { is_ancestor(tree, person, person, 5) } {
    expect refuse_loops(tree) fails Loop { .. }
  } else {
    refuse_loops(tree)
  }
}

test "is_loop rejects what only looks like a loop" {
  tree = [Parents { father: 1, mother: 2 }, Parents { father: 0, mother: none }, unknown_parents]
  expect is_loop(tree, [0, 1, 0])
  expect not is_loop(tree, each<List<Int>>([], [0], [0, 0], [0, 1], [0, 2, 0], [3, 3]))
}
