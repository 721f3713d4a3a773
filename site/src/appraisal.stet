// What one tree would bring from one buyer today, and what it would gain by standing.
import ./cutting { Cutting, cut, is_sawn_fairly }
import ./logs { Log }
import ./market { Market }
import ./tree { Tree, Years }
import ./trunk { Trunk, TrunkGirth, stump_height }

// A tree is close to a better grade if it gets there within this many years.
pub const close_years = 3

// The first year in which a tree gives a log of a better grade than it can today, and what it
// will have gained by then. `girth` is the least that gives that grade, which it may reach sooner.
pub data Upgrade { years: Years, rank: Size, girth: TrunkGirth, gain: Int }

pub data Appraisal {
  tree: Tree,
  logs: List<Log>,
  // What a buyer would pay for the logs.
  price: Int,
  // Felling and hauling.
  costs: Int,
  // What felling it today would give up, which includes a better price from another buyer.
  growth: Int,
  upgrade: Upgrade?,
} where growth >= 0

// What the family is left with. It's negative for a tree that doesn't pay for its felling.
pub fn Appraisal.net(self) -> Int { @price - @costs }

pub fn Appraisal.worth(self) -> Int { max(@net(), 0) }

// The most that the tree would bring from any one of the buyers, if it stood for so many years.
pub fn most_after(years: Years, tree: Tree, markets: [Market]) -> Int {
  claim result >= 0 and every market in markets { worth_after(years, tree, market) <= result }
  claim result == 0 or any market in markets { worth_after(years, tree, market) == result }

  markets.map(market => worth_of(cut(tree.trunk_after(years), market), market)).max() else 0
}

// `later` is the most that the tree would bring if it stood, from this buyer or another.
pub fn appraise(tree: Tree, market: Market, later: Int) -> Appraisal {
  claim is_appraisal_of(result, tree, market, later)

  // Nobody is told to wait for nothing, or for a grade that buyers don't have. This follows from
  // `is_first_upgrade`, and stays since it would catch a slip in that long definition.
  claim if result.upgrade is some(upgrade) {
    upgrade.gain > 0 and upgrade.girth > tree.girth and upgrade.rank < market.grades.all.size
  }

  now = cut(tree.trunk_after(0), market)
  Appraisal {
    tree,
    logs: now.logs,
    price: now.logs.sum(log => log.price),
    costs: market.felling_per_tree + now.logs.sum(log => log.hauling),
    // A tree can only lose value if a larger grade has been given a lower price.
    growth: max(later - worth_of(now, market), 0),
    upgrade: find_upgrade(tree, market, now),
  }
}

// The figures are those of the tree's best sawing for this buyer, today.
pub spec fn is_appraisal_of(found: Appraisal, tree: Tree, market: Market, later: Int) -> Bool {
  today = cut(tree.trunk_after(0), market)
  found.tree == tree
    and found.logs == today.logs
    and is_sawn_fairly(found.logs, tree.trunk_after(0), market)
    and found.price == today.logs.sum(log => log.price)
    and found.costs == market.felling_per_tree + today.logs.sum(log => log.hauling)
    and found.price - found.costs == today.net - market.felling_per_tree
    and found.growth == max(later - max(found.price - found.costs, 0), 0)
    and is_first_upgrade(found.upgrade, tree, market)
}

// A tree is said to be close to a better grade just if it is, with the first year that will do.
spec fn is_first_upgrade(found: Upgrade?, tree: Tree, market: Market) -> Bool {
  upgrade = found else return every years in 1..=3 { not is_better_after(years, tree, market) }
  trunk = tree.trunk_after(upgrade.years)
  1 <= upgrade.years <= 3
    and is_better_after(upgrade.years, tree, market)
    and (every sooner in 1..upgrade.years { not is_better_after(sooner, tree, market) })
    and upgrade.girth <= trunk.girth
    and is_least_girth(upgrade.girth, upgrade.rank, tree, market)
    and upgrade.gain == worth_after(upgrade.years, tree, market) - worth_after(0, tree, market)
    and is_best_rank(upgrade.rank, cut(trunk, market).logs)
}

// A family that goes by the tape neither fells too soon for the grade, nor waits longer than it
// must.
spec fn is_least_girth(girth: TrunkGirth, rank: Size, tree: Tree, market: Market) -> Bool {
  girth > tree.girth and will_do(girth, rank, tree, market) and every less: TrunkGirth {
    if tree.girth < less < girth { not will_do(less, rank, tree, market) }
  }
}

// At this girth, the best sawing has a log of the grade or a larger one, and the tree is worth
// more.
spec fn will_do(girth: TrunkGirth, rank: Size, tree: Tree, market: Market) -> Bool {
  then = cut(Trunk { girth, height: tree.height, faults: tree.faults }, market)
  then.net - market.felling_per_tree > worth_after(0, tree, market)
    and any log in then.logs { log.rank >= rank }
}

spec fn is_best_rank(rank: Size, logs: [Log]) -> Bool {
  (any log in logs { log.rank == rank }) and every log in logs { log.rank <= rank }
}

// By then the tree is worth more, and gives a log of a larger grade than any that it gives today.
spec fn is_better_after(years: Years, tree: Tree, market: Market) -> Bool {
  worth_after(years, tree, market) > worth_after(0, tree, market)
    and any log in cut(tree.trunk_after(years), market).logs {
      every today in cut(tree.trunk_after(0), market).logs { log.rank > today.rank }
    }
}

pub spec fn worth_after(years: Years, tree: Tree, market: Market) -> Int {
  max(cut(tree.trunk_after(years), market).net - market.felling_per_tree, 0)
}

// Nobody has to fell a tree at a loss, so it's never worth less than nothing.
fn worth_of(cutting: Cutting, market: Market) -> Int {
  max(cutting.net - market.felling_per_tree, 0)
}

fn best_rank(cutting: Cutting) -> Size? {
  claim (result is none) == cutting.logs.is_empty()
  claim if result is some(rank) { is_best_rank(rank, cutting.logs) }

  cutting.logs.map(log => log.rank).max()
}

fn find_upgrade(tree: Tree, market: Market, now: Cutting) -> Upgrade? {
  proved require now == cut(tree.trunk_after(0), market)
  claim is_first_upgrade(result, tree, market)

  for years in 1..=close_years {
    invariant every sooner in 1..years { not is_better_after(sooner, tree, market) }

    trunk = tree.trunk_after(years)
    then = cut(trunk, market)
    rank = best_rank(then) else continue
    gain = worth_of(then, market) - worth_of(now, market)
    if best_rank(now) is some(rank_now) and rank <= rank_now { continue }
    if gain > 0 {
      return Upgrade { years, rank, girth: least_girth(rank, trunk.girth, tree, market, now), gain }
    }
  }

  none
}

// Each girth below `enough` is tried in turn, since a grade that the best sawing has at one girth
// may be missing at the next.
fn least_girth(
  rank: Size,
  enough: TrunkGirth,
  tree: Tree,
  market: Market,
  now: Cutting,
) -> TrunkGirth {
  proved require now == cut(tree.trunk_after(0), market)
  proved require enough > tree.girth and will_do(enough, rank, tree, market)
  claim result <= enough and is_least_girth(result, rank, tree, market)

  var trunk = tree.trunk_after(0)
  for girth in tree.girth + 1..enough {
    trunk.girth = girth
    if is_too_thin_for(rank, trunk, market) { continue }
    then = cut(trunk, market)
    has_grade = then.logs.any(log => log.rank >= rank)
    if has_grade and worth_of(then, market) > worth_of(now, market) { return girth }
  }

  enough
}

// Even the shortest log from the stump would miss the grade. This saves most of the sawing.
fn is_too_thin_for(rank: Size, trunk: Trunk, market: Market) -> Bool {
  require rank < market.grades.all.size
  claim if result {
    every log in cut(trunk, market).logs { log.rank < rank }
  }

  shortest = market.lengths?.all.min() else market.shortest_log
  trunk.diameter_at(stump_height + shortest + market.spare) < market.grades.all[rank].from
}
