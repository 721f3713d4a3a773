import json
import test_tabs { BrowserTab, css, open_tab, role }
import ./helpers { small_plot, three_buyers, three_trees, with_dear_buyer }
import ./page { look_at_buyer, of_grade, open_saved, open_with, read, saved_plot, undo_removal }

with test_tabs

const name_field = "Buyer's name"
const price = "Price per m³"

fn remove(tab: BrowserTab, name: Str) {
  look_at_buyer(tab, name)
  tab.click("Remove this buyer")
}

fn names(tab: BrowserTab) -> List<Text> { read(tab, ".buyers [role=tab]") }

// Each buyer with its marks, and then what each gives up.
fn compared(tab: BrowserTab) -> Text {
  tab.click(role(:tab, "Advice"))
  (read(tab, ".marked *") + read(tab, ".comparison td:nth-child(4)")).join(", ")
}

fn open_small(count: Int) -> BrowserTab {
  tab = open_with(small_plot(150_000))
  tab.click("Prices")
  for _ in 1..count { tab.click("Add a buyer") }
  tab
}

test "a buyer that's added to the example ties with the first, which is the best" {
  tab = open_tab("/")
  tab.click("Prices")
  expect names(tab) == ["Buyer 1"] and not tab.is_visible("Remove this buyer")
  tab.click("Add a buyer")
  expect tab.value(name_field) == "Buyer 2" and tab.is_focused(name_field)
  expect compared(tab) == "Buyer 1, Best, Buyer 2, Rp 1,729,000, Rp 1,729,000"
  expect read(tab, ".comparison td:is(:nth-child(2), :nth-child(3))")
    == ["Kandang, Lereng, and Tegal", "Rp 4,823,000", "Kandang, Lereng, and Tegal", "Rp 4,823,000"]
}

test "each field changes the buyer on show alone, and that's the one that's copied" {
  tab = open_small(3)
  first = saved_plot(tab).buyers.all[0]
  look_at_buyer(tab, "Buyer 2")
  for field in [
    "Felling, per tree",
    "Hauling, per m³",
    "Shortest log bought",
    "Full price from",
    "Off for a shorter log",
    "Off for knots or holes",
    of_grade("A1", price),
    of_grade("A1", "Narrow end from"),
    of_grade("A1", "Grade"),
  ] {
    tab.type(field, "3")
  }

  for button in [
    "Add a larger grade",
    "We have checked all these figures locally",
    "Only listed lengths",
  ] {
    tab.click(button)
  }

  tab.type("Add a length, in metres", "2")
  tab.press("enter")
  tab.click("Add a buyer")
  expect not tab.is_visible("Add a buyer")

  buyers = saved_plot(tab).buyers.all
  expect buyers[0] == first and buyers[2].market == first.market
  expect buyers[3].market == buyers[1].market and buyers[3].market.lengths?.all == [20]
  expect buyers.map(buyer => buyer.has_checked_figures) == [false, true, false, false]
}

test "looking at a buyer changes no advice, and shows none of another's refused text" {
  tab = open_with(three_buyers(4_500_000))
  advice = read(tab, ".hero")
  look_at_buyer(tab, "Buyer 1")
  tab.type("Felling, per tree", "?")
  tab.type(name_field, "")
  look_at_buyer(tab, "Trader")
  expect tab.value(of_grade("A4", price)) == "6,000,000"
    and tab.value("Felling, per tree") == "100,000"
  expect read(tab, ".prices .field-error") == [] and read(tab, ".hero") == advice
}

test "a blank name or another buyer's is refused, and the one from before is used" {
  tab = open_small(2)
  for text in ["Buyer", "B", " "] { tab.type(name_field, text) }
  expect read(tab, ".prices .field-error")
    == ["Give the buyer a name. Until then, Buyer 2 is used."]
  tab.type(name_field, "buyer 1")
  tab.press("tab")
  expect read(tab, ".prices .field-error")
    == ["Another buyer has this name. Until it's changed, Buyer 2 is used."]
  expect names(tab) == ["Buyer 1", "Buyer 2"] and tab.value(name_field) == "buyer 1"
}

test "a pick outlasts a new name and a reload, goes with its buyer, and comes back with Undo" {
  tab = open_with(three_buyers(4_500_000))
  tab.click("Pick Trader")
  look_at_buyer(tab, "Trader")
  tab.type(name_field, "Pak Darmo")
  tab.reload()
  picked = "Buyer 1, Sawmill, Best, Pak Darmo, Your pick, Rp 2,358,000, Rp 2,021,000, Rp 3,250,000"
  expect compared(tab) == picked and read(tab, ".opening strong") == ["Rp 5,050,000"]

  before = saved_plot(tab)
  remove(tab, "Pak Darmo")
  expect read(tab, ".sell-to") == ["Sell to Sawmill, the best buyer."]
  undo_removal(tab, "Pak Darmo")
  expect tab.value(name_field) == "Pak Darmo"
    and saved_plot(tab) == before
    and compared(tab) == picked
}

test "removing a buyer changes what the others give up, and a grade's Undo finds its own buyer" {
  tab = open_with(three_buyers(4_500_000))
  remove(tab, "Sawmill")
  expect compared(tab) == "Buyer 1, Best, Trader, Rp 1,729,000, Rp 2,621,000"
  undo_removal(tab, "Sawmill")
  expect compared(tab) == "Buyer 1, Sawmill, Best, Trader, Rp 2,358,000, Rp 2,021,000, Rp 3,250,000"

  look_at_buyer(tab, "Sawmill")
  tab.click("Remove A4")
  look_at_buyer(tab, "Trader")
  tab.type(of_grade("A4", price), "6 jut")
  undo_removal(tab, "A4")
  expect tab.value(of_grade("A4", price)) == "6 jut" and saved_plot(tab) == three_buyers(4_500_000)
  look_at_buyer(tab, "Sawmill")
  expect tab.value(of_grade("A4", price)) == "9,500,000"
}

test "an Undo that can't be done changes nothing, and says why" {
  tab = open_small(4)
  tab.click("Remove A4")
  tab.click("Remove this buyer")
  tab.click("Add a buyer")
  is_renamed = each(false, true)
  if is_renamed { tab.type(name_field, "Trader") }
  before = saved_plot(tab)
  undo_removal(tab, "Buyer 4")
  reason = if is_renamed { "there are already 4 buyers" } else { "another buyer has that name" }
  expect tab.is_visible("Buyer 4 can't come back, since {reason}.")
  undo_removal(tab, "A4")
  expect tab.is_visible("A4 can't come back, since its buyer has gone.")
    and saved_plot(tab) == before
}

test "two tabs each change the buyer that they show, even as the list changes" {
  first = open_small(3)
  second = open_tab("/")
  remove(second, "Buyer 1")
  first.type("Felling, per tree", "7")
  second.type("Felling, per tree", "8")
  undo_removal(second, "Buyer 1")
  expect saved_plot(first).buyers.markets().map(it => Int(it.felling_per_tree)) == [100_000, 8, 7]

  remove(second, "Buyer 3")
  expect names(first) == ["Buyer 1", "Buyer 2"] and first.value("Felling, per tree") == "100,000"
}

test "in Indonesian a buyer is Pembeli, and two can't look alike" {
  tab = open_small(1)
  tab.click("Bahasa Indonesia")
  tab.click("Harga")
  tab.click("Tambah pembeli")
  tab.type("Nama pembeli", names(tab)[0])
  expect read(tab, ".prices .field-error")
    == ["Nama ini sudah dipakai pembeli lain. Sementara itu, yang dipakai Pembeli 2."]
  expect names(tab) == ["Pembeli 1", "Pembeli 2"]
}

test "four buyers with long names fit a phone" {
  tab = open_small(4)
  tab.resize(360, 740)
  tab.type(name_field, "Penggergajian".repeat(5))
  tab.click("Only listed lengths")
  expect not tab.overflows_horizontally(css("html"))
  for box in tab.bounding_boxes(css(".buyers [role=tab]")) { expect box.x + box.width < 350.0 }
}

test "the advice follows when another tab removes the buyer that's picked, or that's in the hint" {
  var plot = three_buyers(5_000_000)
  _ = plot.buyers.remove(3)
  if each(false, true) { plot.buyers.pick(2) }
  first = open_with(plot)
  advice = read(first, ".hero, .advice")
  second = open_tab("/")
  remove(second, "Sawmill")
  expect not first.screen().contains("Sawmill")
    and read(first, ".opening strong") == ["Rp 5,650,000"]
  undo_removal(second, "Sawmill")
  expect read(first, ".hero, .advice") == advice
}

test "no clicking or typing at random among several buyers makes the page panic" {
  // 80 steps in Chromium can outlast a run's usual 30 s on a slow machine.
  set_time_limit(120s)

  open_small(3).run_random_steps(80)
}

test "a buyer can't have a name that reads as another's, in either language" {
  tab = open_small(3)
  tab.type(name_field, "Pak Darmo")
  look_at_buyer(tab, "Buyer 1")
  tab.type(name_field, each("Pak  Darmo", "Pembeli  2"))
  expect read(tab, ".naming .field-error")
    == ["Another buyer has this name. Until it's changed, Buyer 1 is used."]
  expect names(tab) == ["Buyer 1", "Buyer 2", "Pak Darmo"]
}

test "of two buyers that were saved with the same name, one that's removed can't come back" {
  saved = json.encode(with_dear_buyer(three_trees, 1_000_000))
  tab = open_saved(saved.replace("Buyer 1", "Pak Darmo").replace("Buyer 2", "Pak  Darmo"))
  tab.click(role(:tab, "Prices"))
  tab.click("Remove this buyer")
  undo_removal(tab, "Pak Darmo")
  expect tab.is_visible("Pak Darmo can't come back, since another buyer has that name.")
  expect saved_plot(tab).buyers.all.map(buyer => buyer.name) == ["Pak  Darmo"]
  expect read(tab, ".verdict p")
    == ["Asem: Rp 3,901,000 after cutting costs, which covers Rp 1,000,000."]
}
