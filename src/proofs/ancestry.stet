part of ancestry

spec fn is_listed(person: Int, order: [u32], count: Int) -> Bool {
  any i in 0..order.size { i < count and order[i] == person }
}

spec fn has_parents_first(tree: [Parents], order: [u32]) -> Bool {
  every i in 0..order.size {
    order[i] < tree.size
      and (if tree[order[i]].father is some(father) { is_listed(father, order, i) })
      and (if tree[order[i]].mother is some(mother) { is_listed(mother, order, i) })
  }
}

// Whoever in a loop was listed first would have to come after their parent in that loop.
proof fn no_loop_is_listed(tree: [Parents], order: [u32], people: List<Int>, count: Int) {
  require has_parents_first(tree, order), is_loop(tree, people), 0 <= count <= order.size
  claim every k in 0..people.size { not is_listed(people[k], order, count) }

  if count > 0 { no_loop_is_listed(tree, order, people, count - 1) }
}

spec fn has_all_parents(tree: [Parents], people: [Int]) -> Bool {
  every person in people {
    0 <= person < tree.size
      and (if tree[person].father is some(father) { people.has(father) })
      and (if tree[person].mother is some(mother) { people.has(mother) })
  }
}

// Someone's ancestors are their parents and their parents' ancestors.
proof fn descends_by_parents(tree: [Parents], person: Int, ancestor: Int) {
  require is_in_order(tree), 0 <= person < tree.size
  claim descends_from(tree, person, ancestor)
    == (person == ancestor
      or (tree[person].father is some(father) and descends_from(tree, father, ancestor))
      or (tree[person].mother is some(mother) and descends_from(tree, mother, ancestor)))

  line_shows_descent(tree, [person])
  prove every line: List<Int> {
    if is_line(tree, line) and line.size > 1 { descends_from(tree, line[1], line[line.size - 1]) }
  } by {
    if is_line(tree, line) and line.size > 1 { line_shows_descent(tree, line[1..]) }
  }

  prove every line: List<Int> {
    if is_line(tree, line) and tree[person].has(line[0]) {
      descends_from(tree, person, line[line.size - 1])
    }
  } by {
    if is_line(tree, line) and tree[person].has(line[0]) {
      line_is_short(tree, line)
      line_shows_descent(tree, [person] + line)
    }
  }
}

proof fn line_shows_descent(tree: [Parents], line: List<Int>) {
  require is_line(tree, line)
  claim descends_from(tree, line[0], line[line.size - 1])
}

// So a line that's one person longer still fits in a List.
proof fn line_is_short(tree: [Parents], line: [Int]) {
  require is_in_order(tree), is_line(tree, line)
  claim line.size <= line[0] + 1
  decreases line.size

  if line.size > 1 { line_is_short(tree, line[1..]) }
}

proof fn remote_by_parents(family: [Parents], first: Int, second: Int, person: Int) {
  require is_in_order(family), 0 <= person < family.size
  claim is_remote(family, first, second, person)
    == (children_of(family, person) == 1
      and person != first
      and person != second
      and (if family[person].father is some(father) { is_remote(family, first, second, father) })
      and (if family[person].mother is some(mother) { is_remote(family, first, second, mother) }))

  prove every ancestor in 0..family.size {
    descends_from(family, person, ancestor)
      == (person == ancestor
        or (family[person].father is some(father) and descends_from(family, father, ancestor))
        or (family[person].mother is some(mother) and descends_from(family, mother, ancestor)))
  } by {
    descends_by_parents(family, person, ancestor)
  }
}

// Whether nobody but a remote ancestor has other parents in `kept` than in `family`.
spec fn keeps_the_rest(family: [Parents], kept: [Parents], first: Int, second: Int) -> Bool {
  kept.size == family.size and every person in 0..family.size {
    is_remote(family, first, second, person) or kept[person] == family[person]
  }
}

// Whether this is a line of descent from `person` back to `ancestor`.
spec fn leads(tree: [Parents], line: [Int], person: Int, ancestor: Int) -> Bool {
  is_line(tree, line) and line[0] == person and line[line.size - 1] == ancestor
}

proof fn relatives_stay_related(family: [Parents], kept: [Parents], first: Int, second: Int) {
  require is_in_order(family), keeps_the_rest(family, kept, first, second)
  claim if have_common_ancestor(family, first, second) { have_common_ancestor(kept, first, second) }

  prove every ancestor: Int, one: List<Int>, other: List<Int> {
    if leads(family, one, first, ancestor) and leads(family, other, second, ancestor) {
      have_common_ancestor(kept, first, second)
    }
  } by {
    if leads(family, one, first, ancestor) and leads(family, other, second, ancestor) {
      lines_still_meet(family, kept, first, second, one, other, ancestor)
    }
  }
}

// If two lines meet at a remote ancestor, they already met at that ancestor's only child.
proof fn lines_still_meet(
  family: [Parents],
  kept: [Parents],
  first: Int,
  second: Int,
  one: [Int],
  other: [Int],
  ancestor: Int,
) {
  require is_in_order(family), keeps_the_rest(family, kept, first, second)
  require leads(family, one, first, ancestor), leads(family, other, second, ancestor)
  claim have_common_ancestor(kept, first, second)
  decreases one.size

  remote_by_parents(family, first, second, ancestor)
  if is_remote(family, first, second, ancestor) {
    (shorter, other_shorter) = (one[..one.size - 1], other[..other.size - 1])
    lines_still_meet(family, kept, first, second, shorter, other_shorter, one[one.size - 2])
  } else {
    none_below_is_remote(family, first, second, one, 0)
    none_below_is_remote(family, first, second, other, 0)
    line_shows_descent(kept, one)
    line_shows_descent(kept, other)
  }
}

proof fn none_below_is_remote(family: [Parents], first: Int, second: Int, line: [Int], from: Int) {
  require is_in_order(family), is_line(family, line), 0 <= from < line.size
  require not is_remote(family, first, second, line[line.size - 1])
  claim every i in from..line.size { not is_remote(family, first, second, line[i]) }
  decreases line.size - from

  if from + 1 < line.size {
    none_below_is_remote(family, first, second, line, from + 1)
    remote_by_parents(family, first, second, line[from])
  }
}
