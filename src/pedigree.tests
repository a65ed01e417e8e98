test "a parent may be listed after their child, or be unknown" {
  tree = read("kid dad mom\ndad\nmom ? gran\ngran ? ?\n")
  expect tree.parents == [
    Parents { father: 1, mother: 2 },
    Parents { father: none, mother: none },
    Parents { father: none, mother: 3 },
    Parents { father: none, mother: none },
  ]

  expect tree.find("mom") == 2
  expect tree.find("Mom") is none
  expect tree.find("?") is none
}

test "a mistake in the file is refused, with its line" {
  expect read("# nobody yet\n") fails Problem.nobody
  expect read("a\nb a") fails Problem.malformed(2)
  expect read("a\nb\nc a b a") fails Problem.malformed(3)
  expect read("? ? ?") fails Problem.malformed(1)
  expect read("a\n\na ? ?") fails Problem.listed_twice(3, "a")
  expect read("ann\nbo ? anne") fails Problem.unlisted_parent(2, "anne")
  expect read("a 0 0") fails Problem.unlisted_parent(1, "0")
  expect read("a\nb a a") fails Problem.same_parent_twice(2, "b")
}

test "a loop is shown without the people who only descend from it" {
  expect read("a a a") fails Problem.own_ancestor(["a", "a"])
  expect read("kid a ?\na ? b\nb c d\nc\nd a ?") fails Problem.own_ancestor(["a", "b", "d", "a"])
  expect Problem.own_ancestor(["a", "b", "a"]).text()
    == "a is their own ancestor: a is a child of b, who is a child of a"
}

test "relatives who have a child together aren't a loop" {
  expect read("a\nb\nson a b\ndaughter a b\nkid son daughter").parents.size == 5
}
