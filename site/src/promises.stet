// The brief's rules from end to end: what the advice is, in terms of what the family has saved.
import ./appraisal { Appraisal, worth_after }
import ./buyers { Buyer }
import ./comparison { Survey }
import ./cutting { is_sawn_fairly }
import ./market { Market, Rupiah }
import ./plan { Plan }
import ./plot { Plot }
import ./tree { Years }
import ./trees { Trees }
import ./warning { warnings_for }

// These make the same calls as the page does, in family.stet.
pub proof fn advice_keeps_the_brief(plot: Plot) {
  claim if Survey.of(plot.trees, plot.buyers.markets(), plot.horizon) returns survey
      and survey.compare(plot.need, plot.buyers.picked_position()) returns comparison {
    comparison.plans.size == plot.buyers.all.size and every at, plan in comparison.plans {
      plan.need == plot.need
        and is_safe_to_follow(plan, plot, plot.buyers.all[at].market)
        and marks_each_tree(plan, plot)
    }
  }

  if Survey.of(plot.trees, plot.buyers.markets(), plot.horizon) returns survey
      and survey.compare(plot.need, plot.buyers.picked_position()) returns comparison {
    prove every at in 0..comparison.plans.size {
      is_safe_to_follow(comparison.plans[at], plot, plot.buyers.all[at].market)
    } by {
      safe_if_appraised(comparison.plans[at], plot, plot.buyers.all[at].market)
    }
  }
}

pub proof fn the_hint_keeps_the_brief(plot: Plot) {
  claim if Survey.of(plot.trees, plot.buyers.markets(), plot.horizon) returns survey
      and survey.near_miss(plot.need, plot.buyers.picked_position()) returns some(hint) {
    hint.advised < plot.buyers.all.size
      and is_safe_to_follow(hint.plan(), plot, plot.buyers.all[hint.advised].market)
      and hint.plan().shortfall == 0
  }

  if Survey.of(plot.trees, plot.buyers.markets(), plot.horizon) returns survey
      and survey.near_miss(plot.need, plot.buyers.picked_position()) returns some(hint) {
    spec grove = survey.groves[hint.advised]
    prove every found in grove.trees {
      is_appraised_from(plot, plot.buyers.all[hint.advised].market, found)
    }

    prove every found in hint.plan().fell { grove.trees.has(found) }
    safe_if_appraised(hint.plan(), plot, plot.buyers.all[hint.advised].market)
  }
}

// With no other buyer, a tree gives up just what it would gain from this one.
pub proof fn one_buyer_is_advised_alone(
  trees: Trees,
  market: Market,
  horizon: Years,
  need: Rupiah,
) {
  claim if Survey.of(trees, [market], horizon) returns survey
      and survey.compare(need, none) returns comparison {
    comparison.plan() == survey.groves[0].plan(need) and every found in survey.groves[0].trees {
      found.growth
        == max(worth_after(horizon, found.tree, market) - worth_after(0, found.tree, market), 0)
    }
  }
}

// Unless it has ticked that buyer's box, a family never sells its own tree on a made-up price
// without being told which, whoever is picked, and whatever has become of the grades' names, widths
// and order.
pub proof fn no_made_up_price_passes_for_local(plot: Plot, buyer: Buyer) {
  claim if plot.buyers.all.has(buyer)
      and not buyer.has_checked_figures
      and plot.trees.all.any(tree => not tree.is_example) {
    every grade in buyer.market.grades.all {
      every made_up in Market.example().grades.all {
        if grade.price == made_up.price {
          any warning in warnings_for(plot) {
            warning.buyer == buyer and warning.figures.has(:price(grade))
          }
        }
      }
    }
  }
}

pub proof fn ticking_the_box_changes_no_advice(plot: Plot, id: Int, is_checked: Bool) {
  spec ticked = with_box(plot, id, is_checked)
  claim if Survey.of(plot.trees, plot.buyers.markets(), plot.horizon) returns survey
      and survey.compare(plot.need, plot.buyers.picked_position()) returns comparison {
    Survey.of(ticked.trees, ticked.buyers.markets(), ticked.horizon)
        .compare(ticked.need, ticked.buyers.picked_position())
      == comparison
  }
}

spec fn with_box(plot: Plot, id: Int, is_checked: Bool) -> Plot {
  var changed = plot
  changed.buyers.set_checked(id, is_checked)
  changed
}

spec fn marks_each_tree(plan: Plan, plot: Plot) -> Bool {
  every tree in plot.trees.all {
    (plan.fate_of(tree.id) is :keep) == tree.is_kept
      and (plan.fate_of(tree.id) is :fell) == plan.fell.any(found => found.tree == tree)
  }
}

// A family that does as the plan says fells only its own trees, and none that it meant to keep. It
// gets logs that this buyer takes, and they bring the sum, or just the shortfall less.
spec fn is_safe_to_follow(plan: Plan, plot: Plot, market: Market) -> Bool {
  plan.shortfall == max(plan.need - plan.fell.sum(found => takings(found, market)), 0)
    and every found in plan.fell {
      plot.trees.all.has(found.tree)
        and (every tree in plot.trees.all {
          if tree.is_kept { tree.id != found.tree.id }
        })
        and is_sawn_fairly(found.logs, found.tree.trunk_after(0), market)
    }
}

spec fn takings(found: Appraisal, market: Market) -> Int {
  found.logs.sum(log => log.price) - found.logs.sum(log => log.hauling) - market.felling_per_tree
}

spec fn is_appraised_from(plot: Plot, market: Market, found: Appraisal) -> Bool {
  plot.trees.all.has(found.tree)
    and takings(found, market) == found.price - found.costs
    and is_sawn_fairly(found.logs, found.tree.trunk_after(0), market)
}

proof fn safe_if_appraised(plan: Plan, plot: Plot, market: Market) {
  require every found in plan.fell { is_appraised_from(plot, market, found) }

  claim is_safe_to_follow(plan, plot, market)
}
