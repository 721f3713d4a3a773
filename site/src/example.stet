// A made-up family's plot, which the first visit shows so that there's something to try.
import ./buyers { Buyers }
import ./market { Market, Rupiah }
import ./plot { Plot }
import ./tree { Tree }
import ./trees { Trees }
import ./trunk { Fault }

const example_need = 4_500_000

pub fn example_plot() -> Plot {
  hollow_foot = Fault { kind: :rot, from: 0, to: 12 }
  bend = Fault { kind: :bend, from: 35, to: 35 }
  knots = Fault { kind: :knots, from: 45, to: 65 }
  trees: List<Tree> = [
    Tree { id: 1, name: "Sumur", girth: 98, height: 70 },
    Tree { id: 2, name: "Kandang", girth: 122, height: 75, faults: [hollow_foot], pace: :slow },
    Tree { id: 3, name: "Pagar", girth: 66, height: 55, pace: :fast },
    Tree { id: 4, name: "Simbah", girth: 165, height: 90, pace: :slow, is_kept: true },
    Tree { id: 5, name: "Lereng", girth: 88, height: 65, faults: [bend], pace: :slow },
    Tree { id: 6, name: "Kali", girth: 128, height: 85, pace: :fast },
    Tree { id: 7, name: "Tegal", girth: 114, height: 80, faults: [knots] },
    Tree { id: 8, name: "Pojok", girth: 79, height: 60 },
  ]

  Plot {
    need: example_need,
    trees: Trees.of(trees.map(tree => Tree { ..tree, is_example: true })),
    buyers: Buyers.only(Market.example()),
    horizon: 5,
  }
}

// Whatever the family has entered itself stays.
pub fn clear_example(edit plot: Plot) {
  claim plot.trees.all == (old plot.trees.all).filter(tree => not tree.is_example)
  claim plot.need
    == if old plot.need == example_need and not old plot.has_given_need { 0 } else { old plot.need }
  claim plot.buyers == old plot.buyers and plot.horizon == old plot.horizon

  plot.trees.remove_examples()
  if plot.need == example_need and not plot.has_given_need { plot.need = 0 }
}

// The example's sum goes with it, and any that the family has given stays.
pub proof fn only_the_made_up_sum_is_cleared(plot: Plot, sum: Rupiah) {
  claim need_after_clearing(example_plot(), none) == 0
  claim need_after_clearing(plot, sum) == sum
}

spec fn need_after_clearing(plot: Plot, given: Rupiah?) -> Int {
  var changed = plot
  if given is some(sum) { changed.set_need(sum) }
  clear_example(edit changed)
  changed.need
}
