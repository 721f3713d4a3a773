// Chooses the trees for each buyer, and then the buyer to sell to.
import ./appraisal { is_appraisal_of, most_after }
import ./choices { growth_of, is_selection, raised_by }
import ./market { Market, Rupiah }
import ./plan { Grove, Plan, is_near }
import ./tree { Years }
import ./trees { Trees }

// A grove for each buyer. It doesn't depend on the sum, the pick or the buyers' names.
pub type Survey { pub readonly groves: List<Grove> }
  claim @groves.size >= 1

// `horizon` is how many years of growth count.
pub fn Survey.of(trees: Trees, markets: [Market], horizon: Years) -> Survey {
  require markets.size >= 1
  claim result.groves.size == markets.size
  claim every buyer, market in markets {
    result.groves[buyer].trees.size == trees.all.size and every at, tree in trees.all {
      is_appraisal_of(
        result.groves[buyer].trees[at],
        tree,
        market,
        most_after(horizon, tree, markets),
      )
    }
  }

  later = trees.all.map(tree => most_after(horizon, tree, markets))
  Survey { groves: markets.map(market => Grove.survey(trees, market, later)) }
}

pub fn Survey.most_raised(self) -> Int { @groves.map(grove => grove.most_raised()).max() else 0 }

// A plan for each buyer, in the list's order. `best` and `advised` are positions in that.
pub type Comparison {
  pub readonly plans: List<Plan>,
  pub readonly best: Size,
  pub readonly advised: Size,
}
  claim @best < @plans.size and @advised < @plans.size

pub fn Comparison.plan(self) -> read Plan { @plans[@advised] }

pub fn Survey.compare(self, need: Rupiah, picked: Size?) -> Comparison {
  require (picked else 0) < @groves.size
  claim result.plans.size == @groves.size
  claim every buyer, grove in @groves { result.plans[buyer] == grove.plan(need) }
  claim result.advised == (picked else result.best)
  claim every buyer, plan in result.plans {
    buyer == result.best or beats(result.plans[result.best], plan, result.best < buyer)
  }

  // Nobody is sent to a buyer while another would cover the sum for less, or told of a shortfall
  // that another would spare them. This follows from the claims above and the plan's own, and
  // stays since it would catch a slip in the order of `beats`.
  claim every grove in @groves {
    every rival: List<Size> {
      best = result.plans[result.best]
      if is_selection(rival, grove.trees, grove.trees.size) {
        if raised_by(rival, grove.trees) >= need {
          best.shortfall == 0 and best.growth <= growth_of(rival, grove.trees)
        } else {
          best.shortfall <= need - raised_by(rival, grove.trees)
        }
      }
    }
  }

  plans = @groves.map(grove => grove.plan(need))
  var best: Size = 0
  for buyer, plan in plans {
    if drawbacks(plan) < drawbacks(plans[best]) { best = buyer }
  }

  Comparison { plans, best, advised: picked else best }
}

// From the one that matters most.
fn drawbacks(plan: Plan) -> (Int, Int, Int, Int) {
  (plan.shortfall, plan.growth, plan.fell.size, -plan.raised)
}

spec fn beats(plan: Plan, other: Plan, is_earlier: Bool) -> Bool {
  if plan.shortfall != other.shortfall { return plan.shortfall < other.shortfall }
  if plan.growth != other.growth { return plan.growth < other.growth }
  if plan.fell.size != other.fell.size { return plan.fell.size < other.fell.size }
  if plan.raised != other.raised { return plan.raised > other.raised }
  is_earlier
}

// Looks for a sum within a tenth below the one that's needed, where the growth that's saved is more
// than the money that has to be found elsewhere. Returns the advice for the sum that gains most so.
pub fn Survey.near_miss(self, need: Rupiah, picked: Size?) -> Comparison? {
  require (picked else 0) < @groves.size
  spec full = @compare(need, picked).plan()

  // The hint is just the advice for a smaller sum, so all that's claimed of that holds of it too.
  claim if result is some(hint) {
    smaller = hint.plan()
    hint == @compare(smaller.need, picked)
      and smaller.raised >= smaller.need
      and full.shortfall == 0
      and is_near(smaller.need, need)
      and full.growth - smaller.growth > need - smaller.need
  }

  // No trees that come near the sum gain more than the hint's, or gain at all if there's no hint.
  // That goes for every buyer, unless one is picked.
  spec gain = if result is some(hint) {
    full.growth - hint.plan().growth - (need - hint.plan().need)
  } else {
    0
  }

  claim every buyer, grove in @groves {
    every rival: List<Size> {
      raised = raised_by(rival, grove.trees)
      if full.shortfall == 0
          and (picked else buyer) == buyer
          and is_selection(rival, grove.trees, grove.trees.size)
          and is_near(raised, need) {
        full.growth - growth_of(rival, grove.trees) - (need - raised) <= gain
      }
    }
  }

  now = @compare(need, picked)
  if now.plan().shortfall > 0 { return none }
  open = if picked is some(buyer) { @groves[buyer..buyer + 1] } else { @groves[..] }
  near = open.filter_map(grove => grove.best_just_below(need))
  best = try near.max_by(choice => choice.raised - choice.growth)
  if now.plan().growth - best.growth <= need - best.raised { return none }
  @compare(best.raised, picked)
}
