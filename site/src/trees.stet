// The family's list of trees.
import json { Json }
import ./merging { merge }
import ./names { Named }
import ./tree { Tree }

// No tree is listed twice, so none can be sold twice.
pub type Trees { pub readonly all: List<Tree> }
  // allow(slow-guard): Each tree is measured by hand, so there are few.
  claim every later in 0..@all.size {
    every earlier in 0..later { @all[earlier].id != @all[later].id }
  }

  // A keep mark outlasts every other change, even one that's added later. Each of these four says
  // which marks it may lift.
  claim every method except [save, set_kept, remove, remove_examples] {
    every tree in (old self).all {
      if tree.is_kept { is_marked(self, tree.id) }
    }
  }

  // Two trees with one name could get the wrong one felled, so no change gives them one.
  claim every method { names.has_no_new_namesakes(@all, (old self).all) }

pub Trees is Json

pub spec fn is_marked(trees: Trees, id: Int) -> Bool {
  any tree in trees.all { tree.id == id and tree.is_kept }
}

spec fn is_listed(trees: Trees, id: Int) -> Bool {
  any tree in trees.all { tree.id == id }
}

spec fn others(trees: Trees, id: Int) -> [Tree] { trees.all.filter(tree => tree.id != id) }

// The tree's own name if that's free, and otherwise one such as "Dukuh (2)".
fn free_name(tree: Tree, trees: [Tree]) -> Text {
  claim not names.is_taken(result, tree.id, trees)
  claim if not names.is_taken(tree.name, tree.id, trees) { result == tree.name }

  if not names.is_taken(tree.name, tree.id, trees) { return tree.name }
  numbered(tree.name, names.free_number(2, number => numbered(tree.name, number), tree.id, trees))
}

fn numbered(name: Str, number: Int) -> Text { "{name} ({number})" }

pub fn Trees.of(given: [Tree]) -> Trees {
  var trees = Trees { all: [] }
  for tree in given { trees.put(tree) }
  trees
}

// Replaces the tree that has this id, or else adds it at the end. It never lifts a keep mark.
pub fn Trees.put(edit self, tree: Tree) {
  claim @all.has(Tree {
    ..tree,
    name: free_name(tree, old @all),
    is_kept: tree.is_kept or is_marked(old self, tree.id),
  })

  claim others(self, tree.id) == others(old self, tree.id)

  name = free_name(tree, @all)
  prove every other in @all {
    other.id == tree.id or Tree.key(other.name) != Tree.key(name)
  }

  if @position_of(tree.id) is some(at) {
    @all[at] = Tree { ..tree, name, is_kept: tree.is_kept or @all[at].is_kept }
  } else {
    @all.push(Tree { ..tree, name })
  }
}

// Saves what was changed in a form that opened on `opened`. If the tree is new, or another tab has
// removed it, it's added.
pub fn Trees.save(edit self, opened: Tree, typed: Tree) {
  spec now = (old @all).first_where(tree => tree.id == opened.id) else opened
  spec saved = merge(now, opened, typed)
  claim @all.has(Tree { ..saved, name: free_name(saved, old @all) })
  claim others(self, opened.id) == others(old self, opened.id)

  tree = merge(@find(opened.id) else opened, opened, typed)
  @put(tree)
  @set_kept(tree.id, tree.is_kept)
}

// Returns the tree as it was, for Undo.
pub fn Trees.remove(edit self, id: Int) -> Tree? {
  claim @all == others(old self, id)
  claim result == (old @all).first_where(tree => tree.id == id)

  @all.remove(try @position_of(id))
}

// Undoes a removal. If another tab has saved the tree again, its measurements are the newer ones.
pub fn Trees.restore(edit self, removed: Tree) {
  claim if is_listed(old self, removed.id) {
    @all.size == old @all.size
  } else {
    @all == old @all + [Tree { ..removed, name: free_name(removed, old @all) }]
  }

  claim every tree in old @all {
    @all.has(Tree { ..tree, is_kept: tree.is_kept or (tree.id == removed.id and removed.is_kept) })
  }

  if @position_of(removed.id) is none {
    @put(removed)
  } else if removed.is_kept {
    @set_kept(removed.id, true)
  }
}

pub fn Trees.remove_examples(edit self) {
  claim @all == (old @all).filter(tree => not tree.is_example)

  @all.retain(tree => not tree.is_example)
}

pub fn Trees.set_kept(edit self, id: Int, is_kept: Bool) {
  claim @all == (old @all).map(tree => if tree.id == id { Tree { ..tree, is_kept } } else { tree })

  if @position_of(id) is some(at) { @all[at].is_kept = is_kept }
}

pub fn Trees.find(self, id: Int) -> Tree? { @all.first_where(tree => tree.id == id) }

fn Trees.position_of(self, id: Int) -> Size? { @all.find_where(tree => tree.id == id) }
