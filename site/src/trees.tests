import ./helpers { named }

test "a tree that's put again keeps its place" {
  trees = Trees.of([named(1, "a"), named(2, "b"), named(1, "c")])
  expect trees.all == [named(1, "c"), named(2, "b")]
}

test "removing or keeping a tree that has gone does nothing" {
  var trees = Trees.of([named(1, "a"), named(2, "b")])
  expect trees.remove(1) == named(1, "a")
  expect trees.remove(1) is none
  trees.set_kept(1, true)
  expect trees.all == [named(2, "b")]
}

test "a form only changes a keep mark if its own box was changed" {
  kept = Tree { ..named(1, "a"), is_kept: true }
  var trees = Trees.of([kept])
  trees.save(named(1, "a"), named(1, "a"))
  expect trees.all == [kept]
  trees.save(kept, named(1, "a"))
  expect trees.all == [named(1, "a")]
  trees.save(kept, kept)
  expect trees.all == [named(1, "a")]
  trees.save(named(1, "a"), kept)
  expect trees.all == [kept]
}

test "a kept tree that's brought back marks the one that was saved in its place" {
  var trees = Trees.of([named(1, "newer")])
  trees.restore(Tree { ..named(1, "older"), is_kept: true })
  expect trees.all == [Tree { ..named(1, "newer"), is_kept: true }]
}

test "a tree whose name is taken gets the first number that's free" {
  trees = Trees.of([named(1, "a"), named(2, "A (2)"), named(3, "A"), named(1, "A")])
  expect trees.all.map(tree => tree.name) == ["A", "A (2)", "A (3)"]
}
