// Notices that keep the made-up trees and figures from being taken for the family's own.
import locale
import messages
import ./buyer_name { name_of }
import ./family
import ./plot { Figure, Warning }

table Say                                 | text: Literal? {
  example_trees                           | `These are a made-up family's trees. Slide the sum, or tap a tree, to see how it works.`
  mixed_trees(count: Int)                 | `{count, plural, one {One made-up tree is} other {# made-up trees are}} still counted along with yours.`
  start                                   | `Start with my own trees`
  clear                                   | `Remove the made-up trees`
  example_figures(names: Text)            | `This advice uses the example's made-up figures for {names}. Enter your own before you cut anything. Figures that are right can be ticked off under Prices.`
  buyer_figures(buyer: Text, names: Text) | `For {buyer}, this advice uses the example's made-up figures for {names}.`
  what_to_do                              | `Enter your own before you cut anything. Figures that are right can be ticked off under Prices.`
  felling                                 | `felling`
  hauling                                 | `hauling`
  shortest_log                            | `the shortest log`
  full_log                                | `the length for full price`
  short_discount                          | `the discount for a shorter log`
  blemish_discount                        | `the discount for knots or holes`
  enter_prices                            | `Enter local prices`
}

Say is translated

pub view ExampleTrees(on.clear) {
  live count = family.trees.count(tree => tree.is_example)
  live is_mixed = @count < family.trees.size

  fn clear() {
    on.clear()
    family.clear_example()
    Window.focus("need")
  }

  if @count > 0 {
    <div class="notice example-trees" class.caution={@is_mixed}>
      <p>
        if @is_mixed { {say(:mixed_trees(@count))} } else { {say(:example_trees)} }
      </p>
      <button class="primary screen-only" on.click={clear()}>
        if @is_mixed { {say(:clear)} } else { {say(:start)} }
      </button>
    </div>
  }
}

table figure_name(figure: Figure) -> Text {
  :price(grade)     => grade.name
  :felling          => say(:felling)
  :hauling          => say(:hauling)
  :shortest_log     => say(:shortest_log)
  :full_log         => say(:full_log)
  :short_discount   => say(:short_discount)
  :blemish_discount => say(:blemish_discount)
}

fn list_figures(warning: Warning) -> Text {
  locale.list(warning.figures.map(figure => figure_name(figure)))
}

// `on.enter` is given the id of the first buyer that's warned of.
pub view ExamplePrices(has_button: Bool, on.enter: Int) {
  if family.warnings.first() is some(first) {
    <div class="notice caution example-prices">
      if family.has_several_buyers {
        <div class="each-buyer">
          for warning in family.warnings key warning.buyer.id {
            <p>{say(:buyer_figures(name_of(warning.buyer), list_figures(warning)))}</p>
          }
          <p>{say(:what_to_do)}</p>
        </div>
      } else {
        <p>{say(:example_figures(list_figures(first)))}</p>
      }
      if has_button {
        <button class="screen-only" on.click={on.enter(first.buyer.id)}>
          {say(:enter_prices)}
        </button>
      }
    </div>
  }
}
