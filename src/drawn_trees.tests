// Helps the generated tests to turn what they draw into a tree, and that into a tree file.
import ./ancestry { Parents }
import ./pedigree { Pedigree }

// `picks_for` picks each person's father and mother. A parent is unknown unless their pick is an
// earlier person, and not the other parent.
pub fn tree_of(size: Size, picks_for: fn(Int) -> (Int, Int)) -> List<Parents> {
  List.filled_by(size, child => {
    (father, mother) = picks_for(child)
    Parents {
      father: if father < child { father } else { none },
      mother: if mother < child and mother != father { mother } else { none },
    }
  })
}

pub fn plain_names(count: Size) -> List<Text> { List.filled_by(count, person => "p{person}") }

pub fn lines_for(tree: [Parents], names: [Text]) -> List<Text> {
  List.filled_by(tree.size, person => {
    father = tree[person].father.map(parent => names[parent]) else "?"
    mother = tree[person].mother.map(parent => names[parent]) else "?"
    "{names[person]} {father} {mother}"
  })
}

// Everyone keeps their number.
pub fn pedigree_of(tree: [Parents]) -> Pedigree {
  pedigree.read(lines_for(tree, plain_names(tree.size)).join("\n"))
}
