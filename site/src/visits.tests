// The advice over whole visits, against a plain model and against what an earlier one saved.
import json
import random
import test_tabs { BrowserTab, css, open_blank_tab, open_tab }
import ./entry { read_metres, read_rupiah }
import ./helpers { small_plot }
import ./page { open_with, read, saved_plot, sum_field }
import ./plot { Plot }

with test_tabs

// What the family believes of a tree. The figures are those that page.tests works out by hand.
data Believed { name: Text, net: Int, growth: Int, is_kept: Bool = false }

// Tries every set of trees, and returns the names to fell with the shortfall.
fn best_of(trees: [Believed], need: Int) -> (List<Text>, Int) {
  var sets: List<List<Believed>> = [[]]
  for tree in trees {
    if not tree.is_kept { sets = sets + sets.map(set => set + [tree]) }
  }

  best = sets.min_by(set => (max(need - set.sum(it => it.net), 0), set.sum(it => it.growth)))
    else panic("there's always the empty set")
  (best.map(it => it.name), max(need - best.sum(it => it.net), 0))
}

fn expect_advice(tab: BrowserTab, trees: [Believed], need: Int) {
  (fell, shortfall) = best_of(trees, need)
  names = read(tab, ".grove .name")
  expect names == trees.map(tree => tree.name)
  expect read(tab, ".grove [data-fate=fell] .name") == fell
  expect read(tab, ".grove [data-fate=keep] .name")
    == trees.filter(tree => tree.is_kept).map(tree => tree.name)
  expect read(tab, ".verdict .danger")
    == if shortfall > 0 { ["You are Rp {shortfall.with_commas()} short"] } else { [] }
}

test "whatever is done in two tabs, both advise from the trees, the marks and the sum" {
  set_time_limit(120s)
  var rng = random.new(each(1, 2))
  var need = 1_000_000
  var trees: List<Believed> = [
    Believed { name: "Aren", net: 256_000, growth: 476_000 },
    Believed { name: "Beji", net: 898_000, growth: 119_000 },
    Believed { name: "Cagak", net: 161_000, growth: 22_000 },
    Believed { name: "Duren", net: 2_240_000, growth: 108_000, is_kept: true },
  ]
  tabs = [open_with(small_plot(need)), open_tab("/")]
  for tab in tabs { tab.click("Trees") }

  for step in 0..24 {
    tab = tabs[rng.below(2)]
    at = rng.below(trees.size)
    name = trees[at].name
    match step % 6 {
      0 => {
        need = 1 + rng.below(2_500_000)
        tab.type(sum_field, "{need}")
      }
      1 => {
        tab.click("Keep {name}")
        trees[at].is_kept = not trees[at].is_kept
      }
      2 => {
        tab.click("Remove {name}")
        removed = trees.remove(at)
        expect_advice(tab, trees, need)
        tab.click("Undo")
        trees.push(removed)
      }
      3 => {
        // One tab changes the mark while the other has the tree's dialog open.
        tabs[0].click("Change {name}")
        tabs[1].click("Keep {name}")
        trees[at].is_kept = not trees[at].is_kept
        tabs[0].click("Save")
      }
      4 => {
        tab.click("Change {name}")
        tab.click("Keep this tree, whatever it's worth")
        tab.click("Save")
        trees[at].is_kept = not trees[at].is_kept
      }
      else => {
        tab.reload()
        tab.click("Trees")
      }
    }

    for each_tab in tabs { expect_advice(each_tab, trees, need) }
  }
}

// Written out, so that a change to how a plot is saved can't change this with it.
const saved = `{"need":2000000,"trees":{"all":[{"id":1,"name":"Aren","girth":98,"height":22},{"id":4,"name":"Duren","girth":149,"height":22,"faults":[],"pace":"slow","is_kept":true,"is_example":false}]},"market":{"grades":{"all":[{"name":"A2","from":20,"price":3200000}]},"shortest_log":20,"full_log":20,"short_discount":25,"blemish_discount":30,"felling_per_tree":100000,"hauling_per_cubic_metre":300000},"horizon":5}`

test "a keep mark that was saved on an earlier visit still holds" {
  tab = open_tab("/")
  tab.store(each(:local, :unsent), "plot", saved)
  tab.reload()
  expect read(tab, ".grove .fate") == ["Fell", "Keep"]
  expect read(tab, ".verdict h2") == ["You are Rp 1,744,000 short"]
}

test "a plot that was saved with two names that now count as one opens with both, as they were" {
  tab = open_tab("/")
  tab.store(:unsent, "plot", saved.replace("Aren", "Jati  1").replace("Duren", "Jati 1"))
  tab.reload()
  expect read(tab, ".grove .fate") == ["Fell", "Keep"]
  tab.click(css(".to-fell header button"))
  expect saved_plot(tab).trees.all.map(tree => (tree.name, tree.is_kept))
    == [("Jati  1", true), ("Jati 1", true)]
}

test "a plot that was saved before there was a box starts unticked, and is warned of" {
  tab = open_tab("/")
  tab.store(each(:local, :unsent), "plot", saved)
  tab.reload()
  expect tab.has_text(css(".example-prices"), "figures for A2, felling, hauling, the length")
  tab.click("Prices")
  expect not tab.is_checked("We have checked all these figures locally")
}

test "a plot that was saved before there were buyers has one, with its figures and its tick" {
  is_ticked = each(false, true)
  earlier = saved.replace(
    `"horizon":5`,
    `"horizon":10,"has_given_need":true,"has_checked_figures":` + "{is_ticked}",
  )
  tab = open_tab("/")
  tab.store(:unsent, "plot", earlier)
  tab.reload()
  tab.click("Keep it instead: Aren")

  plot = saved_plot(tab)
  expect (plot.need, plot.has_given_need, plot.horizon, plot.trees.all.size)
    == (2_000_000, true, 10, 2)
  [buyer] = plot.buyers.all else panic("there isn't one buyer")
  expect buyer.name == "Buyer 1" and buyer.has_checked_figures == is_ticked
  expect buyer.market.grades.all.map(grade => grade.name) == ["A2"]
  expect buyer.market.shortest_log == 20 and buyer.market.lengths is none
}

test "what an earlier version saved is carried on, and never comes back over later changes" {
  first = open_blank_tab()
  first.store(:local, "plot", saved)
  first.visit("/")
  second = open_tab("/")
  first.click("Keep it instead: Aren")
  second.type(sum_field, "7")
  first.reload()
  expect read(first, ".grove .fate") == ["Keep", "Keep"]
  expect read(first, ".verdict h2") == ["You are Rp 7 short"]

  first.store(:unsent, "plot", "damaged")
  first.reload()
  expect first.is_visible("Start with my own trees")
}

// No test can kill the browser, so this looks in the one area that Stet brings back after that.
test "a keep mark is saved where it outlasts a killed browser" {
  tab = open_with(small_plot(150_000))
  tab.click("Keep it instead: Cagak")
  expect saved_plot(tab).trees.all.map(tree => tree.is_kept) == [false, false, true, true]
}

test "a saved list that has one tree twice isn't read" {
  expect json.try_decode<Plot>(saved) is not none
  expect json.try_decode<Plot>(saved.replace(`"id":4`, `"id":1`)) is none
}

test "in any language, each kind of number that the page writes reads back as itself" {
  set_time_limit(120s)
  tab = open_blank_tab()
  tab.set_language(each("en-US", "en-ID", "en-IN", "en-ZA", "en-CH", "id", "jv", "ar-EG"))
  tab.visit("/")
  expect read_rupiah(tab.value(css("#need"))) == 4_500_000
  expect read_rupiah(tab.attribute(css("[type=range]"), "aria-valuetext") else "") == 4_500_000
  tab.click(css(".steps [role=tab]:nth-child(2)"))
  expect read_rupiah(tab.value(css("[data-rank='3'] .field:last-of-type input"))) == 8_000_000
  tab.click(css(".grove li:nth-child(2) button"))
  expect read_metres(tab.value(css(".editor .pair [inputmode=decimal]"))) == 75
}
