// A family tree, and the file that describes it.
import ./ancestry { Parents }
import ./records { Record }

// What a tree file has in place of a parent's name, if that parent is unknown.
const unknown = "?"

// What other programs' files have there, in small letters. Here these are names like any other.
const stand_ins: List<Text> = ["0", "-", "na", "unknown"]

// People are numbered in the order of their lines.
pub type Pedigree {
  numbers: Map<Text, Int>,
  pub readonly parents: List<Parents>,
  pub readonly warnings: List<Warning>,
}
  // Nobody is their own ancestor.
  claim ancestry.has_no_loop(@parents)

pub type Problem =
  | nobody
  | malformed(line: Int)
  | name_or_comment(line: Int, word: Text)
  | listed_twice(line: Int, name: Text)
  | unlisted_parent(line: Int, name: Text)
  | same_parent_twice(line: Int, name: Text)
  | own_ancestor(names: List<Text>)  // Each is a child of the next, and the last is the first.

pub Problem is Shown {
  fn text(self) -> Text {
    match self {
      :nobody => "the tree has nobody in it"
      :malformed(line) => "line {line}: expected NAME, or NAME FATHER MOTHER"
      :name_or_comment(line, word) => "line {line}: {word} is in a parent's place, but a name "
        + "can't begin with #, and a comment there needs a space after its #"
      :listed_twice(line, name) => "line {line}: {name} is already listed"
      :unlisted_parent(line, name) =>
        "line {line}: the parent {name} has no line of their own (for an unknown parent, write ?)"
      :same_parent_twice(line, name) => "line {line}: {name} has the same person as both parents"
      :own_ancestor(names) => "{names[0]} is their own ancestor: {names[0]} is a child of "
        + names[1..].join(", who is a child of ")
    }
  }
}

// What's probably a mistake in the file. A stand-in is someone who's probably meant as several
// unknown parents, though the name may be a real one.
pub type Warning = stand_in(line: Int, name: Text)

pub Warning is Shown {
  fn text(self) -> Text {
    match self {
      :stand_in(line, name) => "line {line}: {name} is taken as one real person, so their "
        + "children are related. For an unknown parent, write ?"
    }
  }
}

// Reads a tree file, in which each line is NAME or NAME FATHER MOTHER, in any order.
pub fn read(text: Str) -> Pedigree {
  people = records.read(text)
  if people.is_empty() { fail Problem.nobody }
  for person in people { refuse_unclear_comment(person) }

  numbers = number_people(people)
  parents = people.map(person => read_parents(person, numbers))
  ancestry.refuse_loops(parents) catch found {
    fail Problem.own_ancestor(found.people.map(number => people[number].words[0]))
  }

  for number, person in people {
    if parents[number].father is not none and parents[number].father == parents[number].mother {
      fail Problem.same_parent_twice(person.line, person.words[0])
    }
  }

  Pedigree { numbers, parents, warnings: warnings_for(people, parents) }
}

pub fn Pedigree.find(self, name: Str) -> Int? { @numbers.get(name) }

// Only the first stand-in gets a warning. With only one child, they can't make strangers related.
fn warnings_for(people: [Record], parents: [Parents]) -> List<Warning> {
  for number, person in people {
    name = person.words[0]
    if stand_ins.has(name.lower_ascii()) and parents.count(both => both.has(number)) >= 2 {
      return [:stand_in(person.line, name)]
    }
  }

  []
}

// In a parent's place, a word such as #1 may be meant as a name. To take it for a comment would
// quietly make that parent unknown.
fn refuse_unclear_comment(person: Record) {
  if person.words.size < 3 and person.comment_start is some(word) and word != "#" {
    fail Problem.name_or_comment(person.line, word)
  }
}

fn number_people(people: [Record]) -> Map<Text, Int> {
  var numbers = Map<Text, Int>()
  for number, person in people {
    name = person.words[0]
    if name == unknown { fail Problem.malformed(person.line) }
    if numbers.has(name) { fail Problem.listed_twice(person.line, name) }
    numbers[name] = number
  }

  numbers
}

fn read_parents(person: Record, numbers: Map<Text, Int>) -> Parents {
  match person.words {
    [_] => ancestry.unknown_parents
    [_, father, mother] => Parents {
      father: find_parent(father, numbers, person.line),
      mother: find_parent(mother, numbers, person.line),
    }
    else => fail Problem.malformed(person.line)
  }
}

// A parent needs a line of their own, or a misspelled name would quietly become a stranger.
fn find_parent(name: Str, numbers: Map<Text, Int>, line: Int) -> Int? {
  if name == unknown { return none }
  number = numbers.get(name) else fail Problem.unlisted_parent(line, name)
  number
}
