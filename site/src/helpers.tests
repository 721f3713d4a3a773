import ./appraisal { Appraisal }
import ./tree { Tree }

// A tree with given figures, which costs 10 to fell.
pub fn valued(name: Str, net: Int, growth: Int, is_kept: Bool = false) -> Appraisal {
  tree = Tree { id: 0, name, girth: 100, height: 50, is_kept }
  Appraisal { tree, logs: [], price: net + 10, costs: 10, growth, upgrade: none }
}
