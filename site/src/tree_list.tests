import test_tabs { BrowserTab, css, open_tab }
import ./helpers { small_plot }
import ./page { column, open_with, read }
import ./plot { Plot }
import ./tree { Tree }
import ./trees { Trees }

with test_tabs

const table = ".tree-list"

fn open_list(need: Int) -> BrowserTab {
  tab = open_with(small_plot(need))
  tab.click("Trees")
  tab
}

test "each tree is listed with its measurements, its worth and its growth" {
  tab = open_list(150_000)
  expect column(tab, table, 1) == ["Aren", "Beji", "Cagak", "Duren"]
  expect column(tab, table, 2) == ["Wait", "Leave", "Fell", "Keep"]
  expect column(tab, table, 3) == ["98 cm", "122 cm", "86 cm", "149 cm"]
  expect column(tab, table, 4) == ["2.2 m", "2.2 m", "2.2 m", "2.2 m"]
  expect column(tab, table, 5) == ["Rp 256,000", "Rp 898,000", "Rp 161,000", "Rp 2,240,000"]
  expect column(tab, table, 6) == ["Rp 476,000", "Rp 119,000", "Rp 22,000", "Rp 108,000"]
  expect read(tab, ".total") == ["4 trees, worth Rp 3,555,000 in all after cutting costs."]
}

test "the list sorts by an amount, and not by how that's written" {
  tab = open_list(0)
  tab.click("Worth now")
  expect column(tab, table, 1) == ["Cagak", "Aren", "Beji", "Duren"]
}

test "a tree is proposed only while it isn't marked to keep" {
  tab = open_list(2_000_000)
  expect tab.is_checked("Keep Duren") and column(tab, table, 2) == ["Fell", "Fell", "Fell", "Keep"]
  tab.click("Keep Duren")
  expect column(tab, table, 2) == ["Wait", "Leave", "Leave", "Fell"]
  tab.click("Keep Duren")
  tab.click("Keep Beji")
  expect read(tab, ".verdict h2") == ["You are Rp 1,583,000 short"]
}

test "a removed tree comes back as it was" {
  tab = open_list(0)
  tab.click("Remove Duren")
  expect column(tab, table, 1) == ["Aren", "Beji", "Cagak"]
  tab.click("Undo")
  expect tab.is_checked("Keep Duren")
  tab.click("Change Duren")
  expect tab.value("Girth") == "149"
}

test "Undo doesn't lift a keep mark, or lose a girth, that another tab has saved since" {
  first = open_list(150_000)
  second = open_tab("/")
  second.click("Cagak: Fell")
  first.click("Remove Cagak")

  second.type("Girth", "87")
  second.click("Keep this tree, whatever it's worth")
  second.click("Save")

  first.click("Undo")
  expect column(first, table, 1) == ["Aren", "Beji", "Duren", "Cagak"]
  expect column(first, table, 2) == ["Wait", "Fell", "Keep", "Keep"]
    and column(first, table, 3)[3] == "87 cm"
}

test "Undo doesn't leave a kept tree with the name of one that's to be felled" {
  tab = open_list(2_000_000)
  tab.click("Remove Duren")
  tab.click("Change Beji")
  tab.type("Name or painted number", "duren")
  tab.click("Save")
  tab.click("Undo")
  expect column(tab, table, 1) == ["Aren", "duren", "Cagak", "Duren (2)"]
  expect column(tab, table, 2) == ["Fell", "Fell", "Fell", "Keep"]
}

test "a double click removes only one tree" {
  tab = open_list(0)
  tab.double_click("Remove Aren")
  expect column(tab, table, 1) == ["Beji", "Cagak", "Duren"]
}

test "changes from two tabs are both saved" {
  first = open_list(0)
  second = open_tab("/")
  second.click("Trees")
  first.click("Remove Aren")
  second.click("Keep Beji")
  expect column(second, table, 1) == ["Beji", "Cagak", "Duren"] and first.is_checked("Keep Beji")
}

test "a family with no trees starts at the list, which says how to measure" {
  tab = open_with(Plot { ..small_plot(0), trees: Trees.of([]) })
  expect tab.has_text(css(".empty"), "Take a tape") and tab.is_visible("Add a tree")
}

test "every tree of a long list can be reached" {
  count = each(25, 26)
  trees = List.filled_by(count, i => Tree { id: i, name: "T{i + 1}", girth: 80, height: 22 })
  tab = open_with(Plot { ..small_plot(0), trees: Trees.of(trees) })
  tab.click("Trees")
  if count == 26 { tab.click("Next page") }
  expect column(tab, table, 1).last() == "T{count}"
}

test "a tablet shows each tree's controls without scrolling sideways" {
  tab = open_tab("/")
  tab.resize(each(768, 1024), 1000)
  tab.click("Trees")
  (button, sheet) = (tab.bounding_box("Remove Simbah"), tab.bounding_box(css(".tree-list .sheet")))
  expect button.x + button.width <= sheet.x + sheet.width
}

test "a tree that doesn't pay for its felling is worth nothing, and takes nothing off the total" {
  var plot = small_plot(0)
  plot.trees.put(Tree { id: 5, name: "Elo", girth: 30, height: 22 })
  tab = open_with(plot)
  tab.click("Trees")
  expect column(tab, table, 5).last() == "Rp 0"
  expect read(tab, ".total") == ["5 trees, worth Rp 3,555,000 in all after cutting costs."]
}
