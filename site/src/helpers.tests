// The trees, plots and figures that the tests share. Each name here is one tree in every test. A
// test that needs another calls it Elo, and gives its measurements on the spot.
import ./appraisal { Appraisal }
import ./buyers { Buyers }
import ./example { example_plot }
import ./market { Lengths, LogLength, Market, Rupiah, Spare }
import ./plan { Grove }
import ./plot { Plot }
import ./tree { Tree }
import ./trees { Trees }

// Buyers here take nothing under 2 m, so each of these trees is one log, and can be worked by hand.
//
//            log now          price   costs       net   net in 5 years   growth
//   Aren     28 cm, A2      393,000  137,000   256,000         732,000  476,000
//   Beji     35 cm, A3    1,056,000  158,000   898,000       1,017,000  119,000
//   Cagak    24 cm, A2      288,000  127,000   161,000         183,000   22,000
//   Duren    44 cm, A4    2,432,000  192,000 2,240,000       2,348,000  108,000   kept
pub fn small_plot(need: Rupiah) -> Plot {
  trees: List<Tree> = [
    Tree { id: 1, name: "Aren", girth: 98, height: 22 },
    Tree { id: 2, name: "Beji", girth: 122, height: 22, pace: :slow },
    Tree { id: 3, name: "Cagak", girth: 86, height: 22, pace: :slow },
    Tree { id: 4, name: "Duren", girth: 149, height: 22, pace: :slow, is_kept: true },
  ]
  plot_of(trees, need, market: Market { ..Market.example(), shortest_log: 20 })
}

// At the example's figures, Asem leaves Rp 1,843,000, Sawo Rp 2,545,000, and Cilik nothing.
pub const asem = Tree { id: 1, name: "Asem", girth: 115, height: 50 }
pub const sawo = Tree { id: 1, name: "Sawo", girth: 120, height: 70 }
pub const cilik = Tree { id: 2, name: "Cilik", girth: 40, height: 30 }

// The trees of the README's example.
pub const three_trees: List<Tree> = [
  asem,
  Tree { id: 2, name: "Dukuh", girth: 140, height: 70 },
  Tree { id: 3, name: "Waru", girth: 128, height: 80 },
]

pub fn plot_of(trees: [Tree], need: Rupiah, market: Market = Market.example()) -> Plot {
  Plot { need, trees: Trees.of(trees), buyers: Buyers.only(market), horizon: 5 }
}

// Buyer 2 pays double for each grade.
pub fn with_dear_buyer(trees: [Tree], need: Rupiah) -> Plot {
  var plot = plot_of(trees, need)
  _ = plot.buyers.add_copy(1)
  dear = priced([3_600_000, 6_400_000, 11_000_000, 16_000_000])
  plot.buyers.change_market(2, (edit market) => market = dear)
  plot
}

// One tree, for a buyer who takes just one length.
pub fn spare_plot(tree: Tree, length: LogLength, spare: Spare) -> Plot {
  market = Market { ..Market.example(), lengths: Lengths.of([length]), spare }
  plot_of([tree], 500_000, market: market)
}

// For tests in which the measurements don't matter.
pub fn named(id: Int, name: Str) -> Tree { Tree { id, name, girth: 50, height: 50 } }

// Figures and sums that are small enough for a model to try every set of trees.
pub type Small = Int where 0 <= it <= 12
pub type SmallSum = Int where 0 <= it <= 40

// A tree with given figures, which costs 10 to fell.
pub fn valued(name: Str, net: Int, growth: Int, is_kept: Bool = false) -> Appraisal {
  tree = Tree { id: 0, name, girth: 100, height: 50, is_kept }
  Appraisal { tree, logs: [], price: net + 10, costs: 10, growth, upgrade: none }
}

// Gives each tree its position for an id.
pub fn grove_of(take trees: List<Appraisal>) -> Grove {
  for at, edit found in trees { found.tree.id = at }
  Grove.of(trees)
}

pub fn priced(prices: [Rupiah], lengths: Lengths? = none) -> Market {
  var market = Market { ..Market.example(), lengths }
  for rank, price in prices {
    market.grades.change(rank, (edit grade) => grade.price = price)
  }

  market
}

// The example, with two more buyers. The sawmill pays more for large logs, but only takes 2 and 3
// m.
pub fn three_buyers(need: Rupiah) -> Plot {
  var plot = Plot { ..example_plot(), need }
  others = [
    (
      "Sawmill",
      priced([1_500_000, 3_000_000, 6_500_000, 9_500_000], lengths: Lengths.of([20, 30])),
    ),
    ("Trader", priced([1_600_000, 2_900_000, 5_000_000, 6_000_000])),
  ]
  for (name, market) in others {
    id = plot.buyers.add_copy(1) else panic("there's no room")
    plot.buyers.rename(id, name)
    plot.buyers.change_market(id, (edit copied) => copied = market)
  }

  plot
}
