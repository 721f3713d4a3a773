// All that the family has entered, which is what the browser saves.
import json { Json }
import ./buyers { Buyers }
import ./market { Market, Rupiah }
import ./tree { Tree, Years }
import ./trees { Trees }
import ./trunk { Fault }

const example_need = 4_500_000

pub data Plot {
  // It's 0 until a sum has been given.
  need: Rupiah,
  // Earlier versions didn't save this, so a sum that isn't the example's is the family's as well.
  has_given_need: Bool = false,
  trees: Trees,
  buyers: Buyers,
  horizon: Years,
}

pub Plot is Json {
  is_saved = true
  version = 2

  fn upgrade(take old: PlotV1) -> Plot {
    Plot {
      need: old.need,
      has_given_need: old.has_given_need,
      trees: old.trees,
      buyers: Buyers.only(old.market, has_checked_figures: old.has_checked_figures),
      horizon: old.horizon,
    }
  }
}

// A plot as it was saved while there was room for only one buyer.
data PlotV1 {
  need: Rupiah,
  has_given_need: Bool = false,
  trees: Trees,
  market: Market,
  horizon: Years,
  has_checked_figures: Bool = false,
}

pub PlotV1 is Json

// The first visit shows a made-up family's trees, so that there's something to try.
pub fn Plot.example() -> Plot {
  hollow_foot = Fault { kind: :rot, from: 0, to: 12 }
  bend = Fault { kind: :bend, from: 35, to: 35 }
  knots = Fault { kind: :knots, from: 45, to: 65 }
  trees: List<Tree> = [
    Tree { id: 1, name: "Sumur", girth: 98, height: 70 },
    Tree { id: 2, name: "Kandang", girth: 122, height: 75, faults: [hollow_foot], pace: :slow },
    Tree { id: 3, name: "Pagar", girth: 66, height: 55, pace: :fast },
    Tree { id: 4, name: "Simbah", girth: 165, height: 90, pace: :slow, is_kept: true },
    Tree { id: 5, name: "Lereng", girth: 88, height: 65, faults: [bend], pace: :slow },
    Tree { id: 6, name: "Kali", girth: 128, height: 85, pace: :fast },
    Tree { id: 7, name: "Tegal", girth: 114, height: 80, faults: [knots] },
    Tree { id: 8, name: "Pojok", girth: 79, height: 60 },
  ]

  Plot {
    need: example_need,
    trees: Trees.of(trees.map(tree => Tree { ..tree, is_example: true })),
    buyers: Buyers.only(Market.example()),
    horizon: 5,
  }
}

pub fn Plot.set_need(edit self, sum: Rupiah) {
  claim self == Plot { ..old self, need: sum, has_given_need: true }

  @need = sum
  @has_given_need = true
}

// A sum that the hint has put in, with what it replaced.
pub data Trial { sum: Rupiah, earlier_need: Rupiah, had_given_need: Bool }

pub fn Plot.try_need(edit self, sum: Rupiah) -> Trial {
  claim self == Plot { ..old self, need: sum, has_given_need: true }
  claim result == Trial { sum, earlier_need: old @need, had_given_need: old @has_given_need }

  trial = Trial { sum, earlier_need: @need, had_given_need: @has_given_need }
  @set_need(sum)
  trial
}

// Returns false if the sum has been changed since, and leaves it alone.
pub fn Plot.undo_trial(edit self, trial: Trial) -> Bool {
  claim result == (old @need == trial.sum)
  claim self
    == if result {
      Plot { ..old self, need: trial.earlier_need, has_given_need: trial.had_given_need }
    } else {
      old self
    }

  if @need != trial.sum { return false }
  @need = trial.earlier_need
  @has_given_need = trial.had_given_need
  true
}

pub proof fn undoing_a_trial_at_once_changes_nothing(plot: Plot, sum: Rupiah) {
  claim tried_and_undone(plot, sum) == plot
}

spec fn tried_and_undone(plot: Plot, sum: Rupiah) -> Plot? {
  var changed = plot
  trial = changed.try_need(sum)
  if changed.undo_trial(trial) { changed } else { none }
}

// Whatever the family has entered itself stays.
pub fn Plot.clear_example(edit self) {
  claim @trees.all == (old @trees.all).filter(tree => not tree.is_example)
  claim @need == if old @need == example_need and not old @has_given_need { 0 } else { old @need }
  claim @buyers == old @buyers and @horizon == old @horizon

  @trees.remove_examples()
  if @need == example_need and not @has_given_need { @need = 0 }
}

// The example's sum goes with it, and any that the family has given stays.
pub proof fn only_the_made_up_sum_is_cleared(plot: Plot, sum: Rupiah) {
  claim need_after_clearing(Plot.example(), none) == 0
  claim need_after_clearing(plot, sum) == sum
}

spec fn need_after_clearing(plot: Plot, given: Rupiah?) -> Int {
  var changed = plot
  if given is some(sum) { changed.set_need(sum) }
  changed.clear_example()
  changed.need
}
