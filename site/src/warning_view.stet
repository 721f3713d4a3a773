// The notice that names the made-up figures on which the advice still rests.
import locale
import messages
import ./buyer_name { name_of }
import ./family
import ./warning { Figure, Warning }

table Say                                 | text: Literal? {
  example_figures(names: Text)            | `This advice uses the example's made-up figures for {names}. Enter your own before you cut anything. Figures that are right can be ticked off under Prices.`
  buyer_figures(buyer: Text, names: Text) | `For {buyer}, this advice uses the example's made-up figures for {names}.`
  what_to_do                              | `Enter your own before you cut anything. Figures that are right can be ticked off under Prices.`
  felling                                 | `felling`
  hauling                                 | `hauling`
  shortest_log                            | `the shortest log`
  full_log                                | `the length for full price`
  short_discount                          | `the discount for a shorter log`
  blemish_discount                        | `the discount for knots or holes`
  enter_prices                            | `Enter local prices`
}

Say is translated

table figure_name(figure: Figure) -> Text {
  :price(grade)     => grade.name
  :felling          => say(:felling)
  :hauling          => say(:hauling)
  :shortest_log     => say(:shortest_log)
  :full_log         => say(:full_log)
  :short_discount   => say(:short_discount)
  :blemish_discount => say(:blemish_discount)
}

fn list_figures(warning: Warning) -> Text {
  locale.list(warning.figures.map(figure => figure_name(figure)))
}

// `on.enter` is given the id of the first buyer that's warned of.
pub view ExamplePrices(has_button: Bool, on.enter: Int) {
  if family.warnings.first() is some(first) {
    <div class="notice caution example-prices">
      if family.has_several_buyers {
        <div class="each-buyer">
          for warning in family.warnings key warning.buyer.id {
            <p>{say(:buyer_figures(name_of(warning.buyer), list_figures(warning)))}</p>
          }
          <p>{say(:what_to_do)}</p>
        </div>
      } else {
        <p>{say(:example_figures(list_figures(first)))}</p>
      }
      if has_button {
        <button class="screen-only" on.click={on.enter(first.buyer.id)}>
          {say(:enter_prices)}
        </button>
      }
    </div>
  }
}
