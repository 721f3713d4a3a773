// The family's list of trees.
import json { Json }
import ./tree { Tree }

// No tree is listed twice, so none can be sold twice.
pub type Trees { pub readonly all: List<Tree> }
  // allow(slow-guard): Each tree is measured by hand, so there are few.
  claim every later in 0..@all.size {
    every earlier in 0..later { @all[earlier].id != @all[later].id }
  }

pub Trees is Json

pub fn Trees.of(given: [Tree]) -> Trees {
  var trees = Trees { all: [] }
  for tree in given { trees.put(tree) }
  trees
}

// Replaces the tree that has this id, or else adds it at the end.
pub fn Trees.put(edit self, tree: Tree) {
  claim @all.has(tree)
  claim every other in old @all { other.id == tree.id or @all.has(other) }

  if @position_of(tree.id) is some(at) { @all[at] = tree } else { @all.push(tree) }
}

pub fn Trees.remove(edit self, id: Int) {
  if @position_of(id) is some(at) { _ = @all.remove(at) }
}

pub fn Trees.set_kept(edit self, id: Int, is_kept: Bool) {
  claim every tree in @all {
    if tree.id == id { tree.is_kept == is_kept }
  }

  if @position_of(id) is some(at) { @all[at].is_kept = is_kept }
}

fn Trees.position_of(self, id: Int) -> Size? { @all.find_where(tree => tree.id == id) }
