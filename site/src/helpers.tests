import ./appraisal { Appraisal }
import ./example { example_plot }
import ./market { Lengths, Market, Rupiah }
import ./plan { Grove }
import ./plot { Plot }
import ./tree { Tree }

// A tree with given figures, which costs 10 to fell.
pub fn valued(name: Str, net: Int, growth: Int, is_kept: Bool = false) -> Appraisal {
  tree = Tree { id: 0, name, girth: 100, height: 50, is_kept }
  Appraisal { tree, logs: [], price: net + 10, costs: 10, growth, upgrade: none }
}

// Gives each tree its position for an id.
pub fn grove_of(take trees: List<Appraisal>) -> Grove {
  for at, edit found in trees { found.tree.id = at }
  Grove.of(trees)
}

pub fn priced(prices: [Rupiah], lengths: Lengths? = none) -> Market {
  var market = Market { ..Market.example(), lengths }
  for rank, price in prices {
    market.grades.change(rank, (edit grade) => grade.price = price)
  }

  market
}

// The example, with two more buyers. The sawmill pays more for large logs, but only takes 2 and 3
// m.
pub fn three_buyers(need: Rupiah) -> Plot {
  var plot = Plot { ..example_plot(), need }
  others = [
    (
      "Sawmill",
      priced([1_500_000, 3_000_000, 6_500_000, 9_500_000], lengths: Lengths.of([20, 30])),
    ),
    ("Trader", priced([1_600_000, 2_900_000, 5_000_000, 6_000_000])),
  ]
  for (name, market) in others {
    id = plot.buyers.add_copy(1) else panic("there's no room")
    plot.buyers.rename(id, name)
    plot.buyers.change_market(id, (edit copied) => copied = market)
  }

  plot
}
