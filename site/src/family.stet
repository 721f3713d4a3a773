// The page's state: what's saved, and the advice that follows from it.
import json
import storage
import ./buyers { Comeback, Removed }
import ./comparison { Survey }
import ./example { example_plot }
import ./market { Grade, Market, Restored, Rupiah }
import ./plot { Plot }
import ./sum_change { SumChange }
import ./tree { Tree, Years }
import ./warning { warnings_for }

var first_plot = plot_in_old_area() else example_plot()

// Of the browser's areas, only this one keeps the latest saves if the browser is killed.
live store = storage.slot("plot", @first_plot, area: :unsent)

pub live need = @store.value.need
live listed = @store.value.trees
pub live trees = @listed.all
pub live buyers = @store.value.buyers
pub live has_several_buyers = @buyers.all.size > 1
pub live markets = @buyers.markets()
pub live picked = @buyers.picked_position()
pub live horizon = @store.value.horizon
pub live warnings = warnings_for(@store.value)

pub live survey = Survey.of(@listed, @markets, @horizon)
pub live comparison = @survey.compare(@need, @picked)

// These are for the buyer that the advice is for, whichever is on show under Prices.
pub live buyer = @buyers.all[@comparison.advised]
pub live grove = @survey.groves[@comparison.advised]
pub live plan = @comparison.plan()

// promises.stet proves the brief of these same two calls. No proof can follow a live value, so
// every page test checks that they're made on what's saved.
tested claim @comparison
  == Survey.of(@store.value.trees, @store.value.buyers.markets(), @store.value.horizon)
    .compare(@store.value.need, @store.value.buyers.picked_position())

tested claim @buyer.id == (@buyers.picked else @buyers.all[@comparison.best].id)
  and @plan == @comparison.plans[@comparison.advised]

// The plot used to be saved in `:local`. A copy there is out of date once `:unsent` has one.
fn plot_in_old_area() -> Plot? {
  if Storage.get(:unsent, "plot") is not none { return none }
  json.try_decode<Plot>(try Storage.get(:local, "plot"))
}

pub fn set_need(sum: Rupiah) { @store.change(plot => plot.set_need(sum)) }

pub fn change_sum(sum: Rupiah) -> SumChange {
  @store.change(plot => sum_change.change_sum(edit plot, sum))
}

pub fn undo_sum(change: SumChange) -> Bool { @store.change(plot => change.undo(edit plot)) }

pub fn grade_name(rank: Size) -> Text { @buyer.market.grades.all.get(rank)?.name else "" }

pub fn find_tree(id: Int) -> Tree? { @listed.find(id) }

pub fn save_tree(opened: Tree, typed: Tree) {
  @store.change(plot => plot.trees.save(opened, typed))
}

pub fn set_kept(id: Int, is_kept: Bool) { @store.change(plot => plot.trees.set_kept(id, is_kept)) }

pub fn remove_tree(id: Int) -> Tree? { @store.change(plot => plot.trees.remove(id)) }

pub fn restore_tree(removed: Tree) { @store.change(plot => plot.trees.restore(removed)) }

pub fn add_buyer(copied_id: Int) -> Int? { @store.change(plot => plot.buyers.add_copy(copied_id)) }

pub fn rename_buyer(id: Int, name: Str) { @store.change(plot => plot.buyers.rename(id, name)) }

pub fn remove_buyer(id: Int) -> Removed? { @store.change(plot => plot.buyers.remove(id)) }

pub fn restore_buyer(removed: Removed) -> Comeback {
  @store.change(plot => plot.buyers.restore(removed))
}

pub fn pick(buyer_id: Int?) { @store.change(plot => plot.buyers.pick(buyer_id)) }

pub fn change_market(buyer_id: Int, make_change: pure fn(edit Market)) {
  @store.change(plot => plot.buyers.change_market(buyer_id, make_change))
}

pub fn change_grade(buyer_id: Int, rank: Size, make_change: pure fn(edit Grade)) {
  change_market(buyer_id, it => it.grades.change(rank, make_change))
}

pub fn remove_largest_grade(buyer_id: Int) -> Grade? {
  @store.change(plot => plot.buyers.remove_largest_grade(buyer_id))
}

pub fn restore_grade(buyer_id: Int, removed: Grade) -> Restored? {
  @store.change(plot => plot.buyers.restore_grade(buyer_id, removed))
}

pub fn set_checked(buyer_id: Int, is_checked: Bool) {
  @store.change(plot => plot.buyers.set_checked(buyer_id, is_checked))
}

pub fn clear_example() { @store.change(plot => example.clear_example(edit plot)) }

pub fn set_horizon(years: Years) { @store.change(plot => plot.horizon = years) }
