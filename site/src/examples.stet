// Notices that keep the made-up trees and prices from being taken for the family's own.
import locale
import messages
import ./family
import ./plot { grades_with_example_prices }

table Say                      | text: Literal? {
  example_trees                | `These are a made-up family's trees. Slide the sum, or tap a tree, to see how it works.`
  mixed_trees(count: Int)      | `{count, plural, one {One made-up tree is} other {# made-up trees are}} still counted along with yours.`
  start                        | `Start with my own trees`
  clear                        | `Remove the made-up trees`
  example_prices(grades: Text) | `This advice uses the example's made-up prices for {grades}. Enter your own before you cut anything.`
  enter_prices                 | `Enter local prices`
}

Say is translated

pub view ExampleTrees(on.clear) {
  live count = family.trees.count(tree => tree.is_example)
  live is_mixed = @count < family.trees.size

  fn clear() {
    on.clear()
    family.clear_example()
    Window.focus("need")
  }

  if @count > 0 {
    <div class="notice example-trees" class.caution={@is_mixed}>
      <p>
        if @is_mixed { {say(:mixed_trees(@count))} } else { {say(:example_trees)} }
      </p>
      <button class="primary screen-only" on.click={clear()}>
        if @is_mixed { {say(:clear)} } else { {say(:start)} }
      </button>
    </div>
  }
}

// While every tree is made up, the notice above has said enough.
pub view ExamplePrices(on.enter) {
  live grades = grades_with_example_prices(family.market)

  if not @grades.is_empty() and family.trees.any(tree => not tree.is_example) {
    <div class="notice caution example-prices">
      <p>{say(:example_prices(locale.list(@grades.map(grade => grade.name))))}</p>
      <button class="screen-only" on.click={on.enter()}>{say(:enter_prices)}</button>
    </div>
  }
}
