// Chooses the trees to fell for a sum, and sorts the rest into lists.
import ./appraisal { Appraisal, appraise, is_appraisal_of }
import ./choices {
  Choice, adds_up, gives_up_no_more, growth_of, has_the_best, is_selection, may_be_felled,
  raised_by, sensible_choices,
}
import ./market { Market, Rupiah }
import ./trees { Trees }

// The family's trees at one buyer's figures, with the search already done.
pub type Grove { pub readonly trees: List<Appraisal>, choices: List<Choice> }
  claim are_different(@trees)
  claim has_the_best(@choices, @trees, @trees.size)

// No tree is there twice.
pub spec fn are_different(trees: [Appraisal]) -> Bool {
  every later in 0..trees.size {
    every earlier in 0..later { trees[earlier].tree.id != trees[later].tree.id }
  }
}

// `later` has the most that each tree would bring if it stood.
pub fn Grove.survey(trees: Trees, market: Market, later: [Int]) -> Grove {
  proved require later.size == trees.all.size
  claim result.trees.size == trees.all.size
  claim every at, tree in trees.all { is_appraisal_of(result.trees[at], tree, market, later[at]) }

  Grove.of(List.filled_by(later.size, at => appraise(trees.all[at], market, later[at])))
}

pub fn Grove.of(take trees: List<Appraisal>) -> Grove {
  proved require are_different(trees)
  claim result.trees == old trees

  choices = sensible_choices(trees)
  Grove { trees, choices }
}

pub type Fate = fell | wait | stand | keep

// Only this file can make or change a plan, so these claims hold of any that the page shows.
pub type Plan {
  pub readonly need: Rupiah,
  pub readonly fell: List<Appraisal>,
  // These are close to a better grade. The soonest comes first.
  pub readonly wait: List<Appraisal>,
  pub readonly stand: List<Appraisal>,
  pub readonly keep: List<Appraisal>,
  // What the felled trees bring after their costs.
  pub readonly raised: Int,
  pub readonly growth: Int,
  pub readonly shortfall: Int,
}
  claim every found in @fell { not found.tree.is_kept and found.price > found.costs }
  claim are_different(@fell)
  claim @raised == @fell.sum(found => found.price - found.costs)
  claim @growth == @fell.sum(found => found.growth)
  claim @shortfall == max(@need - @raised, 0)

pub fn Grove.plan(self, need: Rupiah) -> Plan {
  claim result.need == need
  claim every found in result.fell { @trees.has(found) }
  claim any positions: List<Size> {
    is_selection(positions, @trees, @trees.size) and result.fell == positions.map(at => @trees[at])
  }

  // If any trees would cover the sum, these do, and give up no more. Where that's a tie, these are
  // no more in number. If none would cover it, none raise more.
  claim every rival: List<Size> {
    if is_selection(rival, @trees, @trees.size) {
      if raised_by(rival, @trees) >= need {
        result.shortfall == 0
          and result.growth <= growth_of(rival, @trees)
          and if result.growth == growth_of(rival, @trees) { result.fell.size <= rival.size }
      } else if result.shortfall > 0 {
        raised_by(rival, @trees) <= result.raised
      }
    }
  }

  // No tree comes down that the family could have done without.
  claim every found in result.fell { result.raised - (found.price - found.costs) < need }

  // Nobody is told of a shortfall while a tree that could be sold is left standing.
  claim if result.shortfall > 0 {
    every found in @trees { result.fell.has(found) == may_be_felled(found) }
  }

  // Each tree is in just one of the lists, once, and the page marks it with that list's fate.
  claim is_permutation(result.fell + result.wait + result.stand + result.keep, @trees)
  claim every found in @trees {
    fate = result.fate_of(found.tree.id)
    result.fell.has(found) == (fate is :fell)
      and result.wait.has(found) == (fate is :wait)
      and result.stand.has(found) == (fate is :stand)
      and result.keep.has(found) == (fate is :keep)
  }

  claim every found in @trees { result.keep.has(found) == found.tree.is_kept }
  claim every found in @trees {
    result.wait.has(found)
      == (found.upgrade is not none and not found.tree.is_kept and not result.fell.has(found))
  }

  claim every later in 1..result.wait.size {
    (result.wait[later - 1].upgrade?.years else 0) <= (result.wait[later].upgrade?.years else 0)
  }

  choice = @choose(need)
  fell = @trees_of(choice)
  left = @trees.filter(found => not found.tree.is_kept and not has_tree(fell, found.tree.id))
  wait =
    left.filter(found => found.upgrade is not none).sorted_by(found => found.upgrade?.years else 0)
  stand = left.filter(found => found.upgrade is none)
  keep = @trees.filter(found => found.tree.is_kept)
  prove every found in @trees { has_tree(fell, found.tree.id) == fell.has(found) }
  prove every found in @trees { has_tree(wait, found.tree.id) == wait.has(found) }
  prove every found in @trees { has_tree(keep, found.tree.id) == keep.has(found) }
  prove every found in @trees { @trees.count_of(found) == 1 }
  prove every found in fell { fell.count_of(found) == 1 }
  prove is_permutation(wait + stand, left)
  prove is_permutation(fell + left + keep, @trees)

  Plan {
    need,
    fell,
    wait,
    stand,
    keep,
    raised: choice.raised,
    growth: choice.growth,
    shortfall: max(need - choice.raised, 0),
  }
}

fn Grove.trees_of(self, choice: Choice) -> List<Appraisal> {
  choice.positions.map(at => @trees[at])
}

// Returns the choice that covers the sum and gives up least, or else the one that comes nearest.
fn Grove.choose(self, need: Int) -> Choice {
  claim adds_up(result, @trees, @trees.size)
  claim every rival: List<Size> {
    if is_selection(rival, @trees, @trees.size) {
      if raised_by(rival, @trees) >= need {
        result.raised >= need and gives_up_no_more(result, growth_of(rival, @trees), rival.size)
      } else if result.raised < need {
        raised_by(rival, @trees) <= result.raised
      }
    }
  }

  claim every at in result.positions {
    result.raised - (@trees[at].price - @trees[at].costs) < need
  }

  claim if result.raised < need {
    every at, found in @trees {
      if may_be_felled(found) { result.positions.has(at) }
    }
  }

  var best = Choice {}
  for at, choice in @choices {
    invariant every tried in 0..at { not is_better(@choices[tried], best, need) }

    if is_better(choice, best, need) { best = choice }
  }

  // Without any one of its trees, the choice would give up less, so it can't still cover the sum.
  prove every i in 0..best.positions.size {
    best.raised - (@trees[best.positions[i]].price - @trees[best.positions[i]].costs) < need
  } by {
    leaving_one_out(best, i, @trees)
  }

  // With one more tree, the choice would raise more, so it can't be the nearest to the sum.
  prove every at in 0..@trees.size {
    if best.raised < need and may_be_felled(@trees[at]) { best.positions.has(at) }
  } by {
    if not best.positions.has(at) { adding_one(best, at, self) }
  }

  best
}

proof fn adding_one(choice: Choice, added: Size, grove: Grove) {
  spec trees = grove.trees

  require adds_up(choice, trees, trees.size) and not choice.positions.has(added)
  require added < trees.size and may_be_felled(trees[added])

  claim any other in grove.choices { other.raised > choice.raised }

  spec more =
    choice.positions.filter(at => at < added) + [added] + choice.positions.filter(at => at > added)
  prove is_selection(more, trees, trees.size)
  prove raised_by(more, trees) > choice.raised

  // It's no longer than the list of trees, so it's one of the rivals that the choices match.
  prove every i in 0..more.size { more[i] >= i }
  prove more.size <= trees.size
}

proof fn leaving_one_out(choice: Choice, i: Size, trees: [Appraisal]) {
  require adds_up(choice, trees, trees.size) and i < choice.positions.size

  spec rest = choice.positions[..i] + choice.positions[i + 1..]
  spec left_out = trees[choice.positions[i]]
  claim is_selection(rest, trees, trees.size)
  claim raised_by(rest, trees) == choice.raised - (left_out.price - left_out.costs)
  claim growth_of(rest, trees) == choice.growth - left_out.growth
}

fn is_better(a: Choice, b: Choice, need: Int) -> Bool {
  if b.raised < need { return a.raised > b.raised }
  a.raised >= need and (a.growth, a.positions.size) < (b.growth, b.positions.size)
}

pub fn Plan.fate_of(self, id: Int) -> Fate {
  if has_tree(@fell, id) { return :fell }
  if has_tree(@wait, id) { return :wait }
  if has_tree(@keep, id) { :keep } else { :stand }
}

fn has_tree(trees: [Appraisal], id: Int) -> Bool { trees.any(found => found.tree.id == id) }

pub fn Grove.most_raised(self) -> Int { @choices.map(choice => choice.raised).max() else 0 }

// Of the choices that come within a tenth below the sum, returns the one that brings most over what
// it gives up.
pub fn Grove.best_just_below(self, need: Rupiah) -> Choice? {
  claim if result is some(near) {
    adds_up(near, @trees, @trees.size) and is_near(near.raised, need)
  }

  // Any trees that come near the sum do no better, or else others cover it and give up no more.
  claim every rival: List<Size> {
    raised = raised_by(rival, @trees)
    growth = growth_of(rival, @trees)
    if is_selection(rival, @trees, @trees.size) and is_near(raised, need) {
      (result is some(near) and raised - growth <= near.raised - near.growth)
        or (@plan(need).shortfall == 0 and @plan(need).growth <= growth)
    }
  }

  near = @choices.filter(choice => need * 9 <= choice.raised * 10 and choice.raised < need)
  near.max_by(choice => choice.raised - choice.growth)
}

pub spec fn is_near(sum: Int, need: Int) -> Bool { 0 < (need - sum) * 10 <= need }
