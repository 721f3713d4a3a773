// The notice that keeps the made-up trees from being taken for the family's own.
import messages
import ./family

table Say                 | text: Literal? {
  example_trees           | `These are a made-up family's trees. Slide the sum, or tap a tree, to see how it works.`
  mixed_trees(count: Int) | `{count, plural, one {One made-up tree is} other {# made-up trees are}} still counted along with yours.`
  start                   | `Start with my own trees`
  clear                   | `Remove the made-up trees`
}

Say is translated

pub view ExampleTrees(on.clear) {
  live count = family.trees.count(tree => tree.is_example)
  live is_mixed = @count < family.trees.size

  fn clear() {
    on.clear()
    family.clear_example()
    Window.focus("need")
  }

  if @count > 0 {
    <div class="notice example-trees" class.caution={@is_mixed}>
      <p>
        if @is_mixed { {say(:mixed_trees(@count))} } else { {say(:example_trees)} }
      </p>
      <button class="primary screen-only" on.click={clear()}>
        if @is_mixed { {say(:clear)} } else { {say(:start)} }
      </button>
    </div>
  }
}
