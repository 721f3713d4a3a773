// Whole visits: in two tabs against a plain model, and in any of a browser's languages.
import random
import test_tabs { BrowserTab, css, open_blank_tab, open_tab }
import ./entry { read_metres, read_rupiah }
import ./helpers { small_plot }
import ./page { open_with, read, saved_plot, sum_field }

with test_tabs

// What the family believes of a tree. The figures are those that helpers.tests works out by hand.
data Believed { name: Text, net: Int, growth: Int, is_kept: Bool = false }

// Tries every set of trees, and returns the names to fell with the shortfall.
fn best_of(trees: [Believed], need: Int) -> (List<Text>, Int) {
  var sets: List<List<Believed>> = [[]]
  for tree in trees {
    if not tree.is_kept { sets = sets + sets.map(set => set + [tree]) }
  }

  best = sets.min_by(set => (max(need - set.sum(it => it.net), 0), set.sum(it => it.growth)))
    else panic("there's always the empty set")
  (best.map(it => it.name), max(need - best.sum(it => it.net), 0))
}

fn expect_advice(tab: BrowserTab, trees: [Believed], need: Int) {
  (fell, shortfall) = best_of(trees, need)
  names = read(tab, ".grove .name")
  expect names == trees.map(tree => tree.name)
  expect read(tab, ".grove [data-fate=fell] .name") == fell
  expect read(tab, ".grove [data-fate=keep] .name")
    == trees.filter(tree => tree.is_kept).map(tree => tree.name)
  expect read(tab, ".verdict .danger")
    == if shortfall > 0 { ["You are Rp {shortfall.with_commas()} short"] } else { [] }
}

test "whatever is done in two tabs, both advise from the trees, the marks and the sum" {
  // 24 steps in two tabs can outlast a run's usual 30 s on a slow machine.
  set_time_limit(120s)

  var rng = random.new(each(1, 2))
  var need = 1_000_000
  var trees: List<Believed> = [
    Believed { name: "Aren", net: 256_000, growth: 476_000 },
    Believed { name: "Beji", net: 898_000, growth: 119_000 },
    Believed { name: "Cagak", net: 161_000, growth: 22_000 },
    Believed { name: "Duren", net: 2_240_000, growth: 108_000, is_kept: true },
  ]
  tabs = [open_with(small_plot(need)), open_tab("/")]
  for tab in tabs { tab.click("Trees") }

  for step in 0..24 {
    tab = tabs[rng.below(2)]
    at = rng.below(trees.size)
    name = trees[at].name
    match step % 6 {
      0 => {
        need = 1 + rng.below(2_500_000)
        tab.type(sum_field, "{need}")
      }
      1 => {
        tab.click("Keep {name}")
        trees[at].is_kept = not trees[at].is_kept
      }
      2 => {
        tab.click("Remove {name}")
        removed = trees.remove(at)
        expect_advice(tab, trees, need)
        tab.click("Undo")
        trees.push(removed)
      }
      3 => {
        // One tab changes the mark while the other has the tree's dialog open.
        tabs[0].click("Change {name}")
        tabs[1].click("Keep {name}")
        trees[at].is_kept = not trees[at].is_kept
        tabs[0].click("Save")
      }
      4 => {
        tab.click("Change {name}")
        tab.click("Keep this tree, whatever it's worth")
        tab.click("Save")
        trees[at].is_kept = not trees[at].is_kept
      }
      else => {
        tab.reload()
        tab.click("Trees")
      }
    }

    for each_tab in tabs { expect_advice(each_tab, trees, need) }
  }
}

// No test can kill the browser, so this looks in the one area that Stet brings back after that.
test "a keep mark is saved where it outlasts a killed browser" {
  tab = open_with(small_plot(150_000))
  tab.click("Keep it instead: Cagak")
  expect saved_plot(tab).trees.all.map(tree => tree.is_kept) == [false, false, true, true]
}

test "in any language, each kind of number that the page writes reads back as itself" {
  tab = open_blank_tab()
  tab.set_language(each("en-US", "en-ID", "en-IN", "en-ZA", "en-CH", "id", "jv", "ar-EG"))
  tab.visit("/")
  expect read_rupiah(tab.value(css("#need"))) == 4_500_000
  expect read_rupiah(tab.attribute(css("[type=range]"), "aria-valuetext") else "") == 4_500_000
  tab.click(css(".steps [role=tab]:nth-child(2)"))
  expect read_rupiah(tab.value(css("[data-rank='3'] .field:last-of-type input"))) == 8_000_000
  tab.click(css(".grove li:nth-child(2) button"))
  expect read_metres(tab.value(css(".editor .pair [inputmode=decimal]"))) == 75
}
