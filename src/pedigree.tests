import random

test "a parent may be listed after their child, or be unknown" {
  tree = read("kid dad mom\ndad\nmom ? gran\ngran ? ?\n")
  expect tree.parents == [
    Parents { father: 1, mother: 2 },
    Parents { father: none, mother: none },
    Parents { father: none, mother: 3 },
    Parents { father: none, mother: none },
  ]

  expect tree.find("mom") == 2
  expect tree.find("Mom") is none
  expect tree.find("?") is none
}

test "a mistake in the file is refused, with its line" {
  expect read("# nobody yet\n") fails Problem.nobody
  expect read("a\nb a") fails Problem.malformed(2)
  expect read("a\nb\nc a b a") fails Problem.malformed(3)
  expect read("? ? ?") fails Problem.malformed(1)
  expect read("a\n\na ? ?") fails Problem.listed_twice(3, "a")
  expect read("ann\nbo ? anne") fails Problem.unlisted_parent(2, "anne")
  expect read("a 0 0") fails Problem.unlisted_parent(1, "0")
  expect read("a\nb a a") fails Problem.same_parent_twice(2, "b")
}

test "a parent's name has to match in case too" {
  expect read("ann\nbo ? Ann") fails Problem.unlisted_parent(2, "Ann")
  expect read("ann\nAnn\nbo Ann ann").parents[2] == Parents { father: 1, mother: 0 }
}

type Name = a | b | c | d | e | f

// The parents on each person's line, in the order of `Name.all`.
type Links = [(Name?, Name?); 6]

fn is_child_of(links: Links, child: Name, parent: Name) -> Bool {
  links[Int(child)].0 == parent or links[Int(child)].1 == parent
}

// Crosses out anyone whose parents are unknown or crossed out. Only a loop leaves someone behind.
fn has_loop(links: Links) -> Bool {
  var left = List.filled_by(6, index => Name.all[index])
  for _ in 0..6 {
    left = left.filter(child => left.any(parent => is_child_of(links, child, parent)))
  }

  not left.is_empty()
}

fn word_for(parent: Name?) -> Str { parent?.name else "?" }

test "a file's links are read as written, and a loop that's shown is in the file" (
  drawn: Links,
  are_parents_first: Bool,
  seed: u8,
) {
  // Most drawn links have a loop, so half the runs drop those that could make one.
  var links = drawn
  for child in 0..6 {
    if are_parents_first and links[child].0 is some(father) and Int(father) >= child {
      links[child].0 = none
    }

    if are_parents_first and links[child].1 is some(mother) and Int(mother) >= child {
      links[child].1 = none
    }
  }

  var lines = Name.all.map(
    child => "{child.name} {word_for(links[Int(child)].0)} {word_for(links[Int(child)].1)}"
  )
  var rng = random.new(seed)
  rng.shuffle(edit lines)

  tree = read(lines.join("\n")) catch problem {
    if has_loop(links) {
      :own_ancestor(words) = problem else panic("a loop is refused as one")
      shown = words.map(word => Name.from_name(word) else panic("it's a name from the file"))
      expect shown.size >= 2 and shown.first() == shown.last()
      expect every i in 1..shown.size { is_child_of(links, shown[i - 1], shown[i]) }
    } else {
      expect problem is :same_parent_twice(_, _)
      expect links.any(((father, mother)) => father is not none and father == mother)
    }

    return
  }

  expect not has_loop(links)
  for child in Name.all {
    (father, mother) = links[Int(child)]
    expect tree.parents[tree.find(child.name) else panic("listed")]
      == Parents { father: tree.find(word_for(father)), mother: tree.find(word_for(mother)) }
  }
}

// What may follow a name on its line. Every name here has a line of its own in `founders`.
const words_after_name = ["dad", "twin#2", "?", "#", "#1", "##"]
const founders = "dad\ntwin#2\n#1\n##\n"

test "a parent who's named is that person or is refused, and is never taken as unknown" {
  words = List.filled_by(each(0..=4), _ => copy each(words_after_name))

  // Only a # by itself can say that what's in a parent's place isn't a name.
  named = words[..min(words.find("#") else words.size, 2)].filter(word => word != "?")
  hashed = named.first_where(word => word.starts_with("#"))
  tree = read("{founders}kid {words.join(" ")}") catch problem {
    if hashed is some(word) {
      expect problem.text().starts_with("line 5: {word} is in a parent's place")
    } else {
      expect problem is :malformed(5) | :same_parent_twice(5, _)
    }

    return
  }

  parents = tree.parents[tree.find("kid") else panic("listed")]
  expect [parents.father, parents.mother].filter(parent => parent is not none)
    == named.map(name => tree.find(name))
}

test "a long loop is shown whole" {
  text = List.filled_by(50, n => "p{n} ? p{(n + 1) % 50}").join("\n")
  names = List.filled_by(51, n => "p{n % 50}")
  expect read(text) fails Problem.own_ancestor(shown) and shown == names
}

test "a loop is shown without the people who only descend from it" {
  expect read("a a a") fails Problem.own_ancestor(["a", "a"])
  expect read("kid a ?\na ? b\nb c d\nc\nd a ?") fails Problem.own_ancestor(["a", "b", "d", "a"])
  expect Problem.own_ancestor(["a", "b", "a"]).text()
    == "a is their own ancestor: a is a child of b, who is a child of a"
}

test "relatives who have a child together aren't a loop" {
  expect read("a\nb\nson a b\ndaughter a b\nkid son daughter").parents.size == 5
}
