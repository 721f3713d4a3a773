fn named(id: Int, name: Str) -> Tree { Tree { id, name, girth: 50, height: 50 } }

test "a tree that's put again keeps its place" {
  trees = Trees.of([named(1, "a"), named(2, "b"), named(1, "c")])
  expect trees.all == [named(1, "c"), named(2, "b")]
}

test "removing or keeping a tree that has gone does nothing" {
  var trees = Trees.of([named(1, "a"), named(2, "b")])
  trees.remove(1)
  trees.remove(1)
  trees.set_kept(1, true)
  expect trees.all == [named(2, "b")]
}
