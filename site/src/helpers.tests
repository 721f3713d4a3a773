import ./appraisal { Appraisal }
import ./plan { Grove }
import ./tree { Tree }

// A tree with given figures, which costs 10 to fell.
pub fn valued(name: Str, net: Int, growth: Int, is_kept: Bool = false) -> Appraisal {
  tree = Tree { id: 0, name, girth: 100, height: 50, is_kept }
  Appraisal { tree, logs: [], price: net + 10, costs: 10, growth, upgrade: none }
}

// Gives each tree its position for an id.
pub fn grove_of(take trees: List<Appraisal>) -> Grove {
  for at, edit found in trees { found.tree.id = at }
  Grove.of(trees)
}
