// Chooses the trees to fell for a sum, and sorts the rest into lists.
import ./appraisal { Appraisal, appraise, is_appraisal_of }
import ./choices {
  Choice, adds_up, gives_up_no_more, growth_of, has_the_best, is_selection, raised_by,
  sensible_choices,
}
import ./market { Market, Rupiah }
import ./tree { Years }
import ./trees { Trees }

// The family's trees, with the search already done.
pub type Grove { pub readonly trees: List<Appraisal>, choices: List<Choice> }
  claim are_different(@trees)
  claim has_the_best(@choices, @trees, @trees.size)

// No tree is there twice.
pub spec fn are_different(trees: [Appraisal]) -> Bool {
  every later in 0..trees.size {
    every earlier in 0..later { trees[earlier].tree.id != trees[later].tree.id }
  }
}

// `horizon` is how many years of growth count.
pub fn Grove.survey(trees: Trees, market: Market, horizon: Years) -> Grove {
  claim result.trees.size == trees.all.size
  claim every at, tree in trees.all { is_appraisal_of(result.trees[at], tree, market, horizon) }

  Grove.of(trees.all.map(tree => appraise(tree, market, horizon)))
}

pub fn Grove.of(take trees: List<Appraisal>) -> Grove {
  proved require are_different(trees)
  claim result.trees == old trees

  choices = sensible_choices(trees)
  Grove { trees, choices }
}

pub type Fate = fell | wait | stand | keep

pub data Plan {
  need: Rupiah,
  fell: List<Appraisal>,
  // These are close to a better grade. The soonest comes first.
  wait: List<Appraisal>,
  stand: List<Appraisal>,
  keep: List<Appraisal>,
  // What the felled trees bring after their costs.
  raised: Int,
  growth: Int,
  shortfall: Int,
}

pub fn Grove.plan(self, need: Rupiah) -> Plan {
  claim every found in result.fell {
    @trees.has(found) and not found.tree.is_kept and found.price > found.costs
  }

  claim result.raised == result.fell.sum(found => found.price - found.costs)
  claim result.growth == result.fell.sum(found => found.growth)
  claim result.need == need and result.shortfall == max(need - result.raised, 0)

  // The list is of different trees, so none is counted twice.
  claim are_different(result.fell)
  claim any positions: List<Size> {
    is_selection(positions, @trees, @trees.size) and result.fell == positions.map(at => @trees[at])
  }

  // If any trees would cover the sum, these do, and give up no more. Where that's a tie, these are
  // no more in number. If none would cover it, none raise more.
  claim every rival: List<Size> {
    if is_selection(rival, @trees, @trees.size) {
      if raised_by(rival, @trees) >= need {
        result.shortfall == 0
          and result.growth <= growth_of(rival, @trees)
          and if result.growth == growth_of(rival, @trees) { result.fell.size <= rival.size }
      } else if result.shortfall > 0 {
        raised_by(rival, @trees) <= result.raised
      }
    }
  }

  // No tree comes down that the family could have done without.
  claim every found in result.fell { result.raised - (found.price - found.costs) < need }

  choice = @choose(need)
  var left = List<Appraisal>()
  for at, found in @trees {
    if not found.tree.is_kept and not choice.positions.has(at) { left.push(found) }
  }

  Plan {
    need,
    fell: @trees_of(choice),
    wait: left
      .filter(found => found.upgrade is not none)
      .sorted_by(found => found.upgrade?.years else 0),
    stand: left.filter(found => found.upgrade is none),
    keep: @trees.filter(found => found.tree.is_kept),
    raised: choice.raised,
    growth: choice.growth,
    shortfall: max(need - choice.raised, 0),
  }
}

fn Grove.trees_of(self, choice: Choice) -> List<Appraisal> {
  choice.positions.map(at => @trees[at])
}

// Returns the choice that covers the sum and gives up least, or else the one that comes nearest.
fn Grove.choose(self, need: Int) -> Choice {
  claim adds_up(result, @trees, @trees.size)
  claim every rival: List<Size> {
    if is_selection(rival, @trees, @trees.size) {
      if raised_by(rival, @trees) >= need {
        result.raised >= need and gives_up_no_more(result, growth_of(rival, @trees), rival.size)
      } else if result.raised < need {
        raised_by(rival, @trees) <= result.raised
      }
    }
  }

  claim every at in result.positions {
    result.raised - (@trees[at].price - @trees[at].costs) < need
  }

  var best = Choice {}
  for at, choice in @choices {
    invariant every tried in 0..at { not is_better(@choices[tried], best, need) }

    if is_better(choice, best, need) { best = choice }
  }

  // Without any one of its trees, the choice would give up less, so it can't still cover the sum.
  prove every i in 0..best.positions.size {
    best.raised - (@trees[best.positions[i]].price - @trees[best.positions[i]].costs) < need
  } by {
    leaving_one_out(best, i, @trees)
  }

  best
}

proof fn leaving_one_out(choice: Choice, i: Size, trees: [Appraisal]) {
  require adds_up(choice, trees, trees.size) and i < choice.positions.size

  spec rest = choice.positions[..i] + choice.positions[i + 1..]
  spec left_out = trees[choice.positions[i]]
  claim is_selection(rest, trees, trees.size)
  claim raised_by(rest, trees) == choice.raised - (left_out.price - left_out.costs)
  claim growth_of(rest, trees) == choice.growth - left_out.growth
}

fn is_better(a: Choice, b: Choice, need: Int) -> Bool {
  if b.raised < need { return a.raised > b.raised }
  a.raised >= need and (a.growth, a.positions.size) < (b.growth, b.positions.size)
}

pub fn Plan.fate_of(self, id: Int) -> Fate {
  if @fell.any(found => found.tree.id == id) { return :fell }
  if @wait.any(found => found.tree.id == id) { return :wait }
  if @keep.any(found => found.tree.id == id) { :keep } else { :stand }
}

pub fn Grove.most_raised(self) -> Int { @choices.map(choice => choice.raised).max() else 0 }

// Looks for a sum within a tenth below the one that's needed, where the growth that's saved is more
// than the money that has to be found elsewhere. Returns the plan for the sum that gains most so.
pub fn Grove.near_miss(self, plan: Plan) -> Plan? {
  if plan.shortfall > 0 { return none }
  near =
    @choices.filter(choice => plan.need * 9 <= choice.raised * 10 and choice.raised < plan.need)
  best = try near.max_by(choice => choice.raised - choice.growth)
  if plan.growth - best.growth <= plan.need - best.raised { return none }
  @plan(best.raised)
}
