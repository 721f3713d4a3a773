// Which of the buyers' figures are still the example's, so that none passes for a local one.
import ./buyers { Buyer }
import ./market { Grade, Market }
import ./plot { Plot }

// One of the amounts under Prices.
pub type Figure =
  | price(Grade)
  | felling
  | hauling
  | shortest_log
  | full_log
  | short_discount
  | blemish_discount

pub data Warning { buyer: Buyer, figures: List<Figure> }

// Every buyer's figures count towards what a tree gives up, whichever the advice is for.
pub fn warnings_for(plot: Plot) -> List<Warning> {
  claim every warning in result {
    plot.buyers.all.has(warning.buyer)
      and warning.figures == figures_to_warn_of(warning.buyer, plot)
      and not warning.figures.is_empty()
  }

  claim every buyer in plot.buyers.all {
    figures_to_warn_of(buyer, plot).is_empty() or any warning in result { warning.buyer == buyer }
  }

  plot.buyers.all
    .map(buyer => Warning { buyer, figures: figures_to_warn_of(buyer, plot) })
    .filter(warning => not warning.figures.is_empty())
}

// The buyer's figures that are still the example's, in the order of the Prices step. While every
// tree is made up, nobody would cut by the advice, so there are none to warn of.
fn figures_to_warn_of(buyer: Buyer, plot: Plot) -> List<Figure> {
  spec is_due = not buyer.has_checked_figures and any tree in plot.trees.all { not tree.is_example }
  spec made_up = Market.example()
  claim if not is_due { result.is_empty() }
  claim if is_due {
    (every grade: Grade {
      result.has(:price(grade)) == grades_with_example_prices(buyer.market).has(grade)
    })
      and result.has(:felling) == (buyer.market.felling_per_tree == made_up.felling_per_tree)
      and result.has(:hauling)
        == (buyer.market.hauling_per_cubic_metre == made_up.hauling_per_cubic_metre)
      and result.has(:shortest_log)
        == (buyer.market.lengths is none and buyer.market.shortest_log == made_up.shortest_log)
      and result.has(:full_log) == (buyer.market.full_log == made_up.full_log)
      and result.has(:short_discount) == (buyer.market.short_discount == made_up.short_discount)
      and result.has(:blemish_discount)
        == (buyer.market.blemish_discount == made_up.blemish_discount)
  }

  if buyer.has_checked_figures or plot.trees.all.all(tree => tree.is_example) { return [] }
  example = Market.example()
  var found = grades_with_example_prices(buyer.market).map(grade => Figure.price(grade))
  if buyer.market.felling_per_tree == example.felling_per_tree { found.push(:felling) }
  if buyer.market.hauling_per_cubic_metre == example.hauling_per_cubic_metre {
    found.push(:hauling)
  }

  if buyer.market.lengths is none and buyer.market.shortest_log == example.shortest_log {
    found.push(:shortest_log)
  }

  if buyer.market.full_log == example.full_log { found.push(:full_log) }
  if buyer.market.short_discount == example.short_discount { found.push(:short_discount) }
  if buyer.market.blemish_discount == example.blemish_discount { found.push(:blemish_discount) }
  found
}

// Renaming a grade doesn't make its price the family's own. Nor does its place in the list, since a
// new grade copies its neighbour's price, and Undo can bring one back below where it was.
fn grades_with_example_prices(market: Market) -> List<Grade> {
  spec made_up = Market.example().grades.all.map(grade => grade.price)

  // No made-up price goes unmentioned, and one that the example never had isn't called made up.
  claim every grade in market.grades.all {
    if made_up.has(grade.price) { result.has(grade) }
  }

  claim every grade in result { market.grades.all.has(grade) and made_up.has(grade.price) }

  example = Market.example().grades.all
  market.grades.all.filter(grade => example.any(other => other.price == grade.price))
}
