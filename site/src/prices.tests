import random
import test_tabs { BrowserTab, css, open_tab }
import ./helpers { small_plot }
import ./market { Market }
import ./page { brings, of_grade, open_with, read, saved_plot, sum_field, undo_removal }

with test_tabs

// Cagak, whose one log is 90 litres of A2, is the tree to fell for any small sum.
fn open_prices() -> BrowserTab {
  tab = open_with(small_plot(10_000))
  tab.click("Prices")
  tab
}

fn enter(tab: BrowserTab, field: Str, text: Str) {
  tab.type(field, text)
  tab.press("enter")
}

test "each price and cost changes what the trees bring, and is there after a reload" {
  tab = open_prices()
  enter(tab, of_grade("A2", "Price per m³"), "4 juta")
  expect tab.value(of_grade("A2", "Price per m³")) == "4,000,000"
    and brings(tab, "Cagak", "233,000")
  enter(tab, "Felling, per tree", "50.000")
  expect brings(tab, "Cagak", "283,000")
  enter(tab, "Hauling, per m³", "0")
  expect brings(tab, "Cagak", "310,000")
  enter(tab, "Full price from", "2,5")
  expect brings(tab, "Cagak", "220,000")
  enter(tab, "Off for a shorter log", "50")
  expect brings(tab, "Cagak", "130,000")
  tab.reload()
  expect brings(tab, "Cagak", "130,000")
}

test "logs that are too short for the buyers bring nothing" {
  tab = open_prices()
  enter(tab, "Shortest log bought", "2.1")
  expect read(tab, ".verdict *") == [
    "You are Rp 10,000 short",
    "None of the trees that you would sell pays for its own cutting.",
  ]
}

test "the discount for blemishes comes off a knotty log" {
  tab = open_prices()
  enter(tab, "Off for knots or holes", "10")
  tab.click("Cagak: Fell")
  tab.click("Add a fault")
  tab.type(css(".faults select"), "knots")
  tab.type("From", "1")
  tab.type("To", "2")
  expect read(tab, ".preview td") == ["0.2–2.2 m", "24 cm", "A2, blemished", "0.090", "Rp 259,000"]
}

test "a price that's typed is saved by going straight to the advice" {
  tab = open_prices()
  tab.type("Felling, per tree", "0")
  tab.click("Advice")
  expect brings(tab, "Cagak", "261,000")
}

test "a number that can't be used stays in its field, and the page says what's used instead" {
  tab = open_prices()
  field = of_grade("A2", "Narrow end from")
  enter(tab, field, "30")
  expect read(tab, ".prices .field-error")
    == ["Give a number from 14 to 29. Until then, 20 is used."]
  expect tab.value(field) == "30" and brings(tab, "Cagak", "161,000")
  enter(tab, field, "24")
  expect read(tab, ".prices .field-error") == [] and tab.value(field) == "24"
  expect tab.value(of_grade("A1", "Narrow end from")) == "13"
}

test "a larger grade that pays less is pointed out" {
  tab = open_prices()
  expect read(tab, ".prices .warning") == []
  enter(tab, of_grade("A3", "Price per m³"), "550000")
  expect read(tab, "[aria-label=A3] .warning")
    == ["That's less than the smaller grade pays. Is a zero missing?"]
}

test "grades can be renamed, removed and added, but not left without a name" {
  tab = open_prices()
  enter(tab, of_grade("A2", "Grade"), "OD")
  enter(tab, of_grade("OD", "Grade"), " ")
  expect tab.value(of_grade("OD", "Grade")) == "OD"
  tab.click("Remove A4")
  tab.click("Remove A3")
  tab.click("Add a larger grade")
  expect tab.count(css(".grade")) == 3 and tab.value(of_grade("A3", "Price per m³")) == "3,200,000"
  tab.click("Advice")
  expect read(tab, ".to-fell .log") == ["OD"]
}

test "rubbing out a price goes back to the one from before, and not to its first digit" {
  tab = open_prices()
  field = of_grade("A2", "Price per m³")
  for text in ["3,200", "3", ""] { tab.type(field, text) }
  tab.click("How this is worked out")
  expect read(tab, ".prices .field-error")
    == ["Give a number from 0 to 10,000,000,000. Until then, 3,200,000 is used."]
  expect brings(tab, "Cagak", "161,000")
}

test "text that's refused doesn't bring back a cost that another tab has changed since" {
  set_time_limit(120s)
  first = open_prices()
  first.type("Felling, per tree", "?")
  first.press("tab")

  second = open_tab("/")
  second.click("Prices")
  enter(second, "Felling, per tree", "150.000")

  first.type("Felling, per tree", "??")
  expect brings(first, "Cagak", "111,000") and second.value("Felling, per tree") == "150,000"
}

test "a width that was refused can be entered once its neighbour has made room" {
  tab = open_prices()
  field = of_grade("A2", "Narrow end from")
  tab.type(field, "30")
  enter(tab, of_grade("A3", "Narrow end from"), "35")
  expect read(tab, ".prices .field-error")
    == ["That fits now, so enter it again. Until then, 20 is used."]

  // Cagak's log is 24 cm wide, so it's now A1, and doesn't pay as much.
  tab.press_in(field, "enter")
  expect read(tab, ".prices .field-error") == [] and brings(tab, "Cagak", "35,000")
}

fn widths_in_use(tab: BrowserTab) -> List<Int> {
  saved_plot(tab).buyers.all[0].market.grades.all.map(grade => Int(grade.from))
}

test "in whatever order the widths are typed, each field says truly what's used and why" {
  set_time_limit(120s)
  var rng = random.new(each(1, 2))
  tab = open_prices()
  for _ in 0..40 {
    tab.type(of_grade("A{1 + rng.below(4)}", "Narrow end from"), "{10 + rng.below(40)}")
    used = widths_in_use(tab)
    for rank, width in used {
      shown = tab.value(of_grade("A{rank + 1}", "Narrow end from")).to_int() else panic("no number")
      low = if rank == 0 { 1 } else { used[rank - 1] + 1 }
      high = if rank == 3 { 200 } else { used[rank + 1] - 1 }
      expected: List<Text> = if shown == width {
        []
      } else if low <= shown <= high {
        ["That fits now, so enter it again. Until then, {width} is used."]
      } else {
        ["Give a number from {low} to {high}. Until then, {width} is used."]
      }

      expect read(tab, ".grade[data-rank='{rank}'] .field-error") == expected
    }
  }
}

fn open_example_prices() -> BrowserTab {
  tab = open_tab("/")
  tab.click("Prices")
  tab
}

test "Undo brings a removed grade back, and the advice with it" {
  tab = open_example_prices()
  tab.type(sum_field, "6,000,000")
  before = saved_plot(tab)
  tab.click("Remove A4")
  expect tab.is_visible("Removed A4.") and read(tab, ".verdict h2") == ["Fell 3 trees"]
  expect tab.has_text(css(".verdict"), "6,515,000 after")

  tab.click("Advice")
  tab.click("Undo")
  expect read(tab, ".verdict h2") == ["Fell 6 trees"] and saved_plot(tab) == before
  expect tab.has_text(css(".verdict"), "6,036,000 after")
  tab.click("Prices")
  expect tab.value(of_grade("A4", "Narrow end from")) == "40"
  expect tab.value(of_grade("A4", "Price per m³")) == "8,000,000"
}

test "two removals can be undone in either order" {
  tab = open_example_prices()
  tab.click("Remove A4")
  tab.click("Remove A3")
  for name in each(["A4", "A3"], ["A3", "A4"]) { undo_removal(tab, name) }
  expect saved_plot(tab).buyers.all[0].market == Market.example()
  expect tab.value(of_grade("A3", "Price per m³")) == "5,500,000"
  expect tab.value(of_grade("A4", "Price per m³")) == "8,000,000"
}

test "Undo leaves the other grades as they now are, even after another tab's changes" {
  first = open_example_prices()
  second = open_example_prices()
  first.click("Remove A4")
  enter(second, of_grade("A3", "Narrow end from"), "45")
  enter(second, of_grade("A1", "Price per m³"), "2 juta")
  first.click("Undo")
  expect saved_plot(second).buyers.all[0].market.grades.all
      .map(it => "{it.name} {it.from} {it.price}")
    == ["A1 13 2000000", "A2 20 3200000", "A4 40 8000000", "A3 45 5500000"]
}

test "Undo changes nothing if a grade now has that width, and says so" {
  tab = open_example_prices()
  tab.click("Remove A4")
  tab.click("Add a larger grade")
  before = saved_plot(tab)
  tab.click("Undo")
  expect tab.is_visible("A4 can't come back, since a grade already starts at 40 cm.")
  expect saved_plot(tab) == before and tab.value(of_grade("A4", "Price per m³")) == "5,500,000"
}

test "Undo changes nothing if there are six grades, and says so" {
  tab = open_example_prices()
  tab.click("Remove A4")
  enter(tab, of_grade("A3", "Narrow end from"), "31")
  for _ in 0..3 { tab.click("Add a larger grade") }
  before = saved_plot(tab)
  tab.click("Undo")
  expect tab.is_visible("A4 can't come back, since there are already 6 grades.")
  expect saved_plot(tab) == before and widths_in_use(tab) == [13, 20, 31, 41, 51, 61]
}

test "a made-up price is still named when Undo brings its grade back in a lower place" {
  tab = open_prices()
  tab.click("Remove A4")
  tab.click("Remove A3")
  undo_removal(tab, "A4")
  expect tab.has_text(css(".example-prices"), "figures for A1, A2, A4, felling")
}

test "refused text stays with its own grade when Undo brings one back below it" {
  tab = open_example_prices()
  tab.click("Remove A4")
  enter(tab, of_grade("A3", "Narrow end from"), "45")
  tab.type(of_grade("A3", "Price per m³"), "6 jut")
  tab.click("Undo")
  expect tab.value(of_grade("A4", "Price per m³")) == "8,000,000"
  expect tab.value(of_grade("A3", "Price per m³")) == "6 jut"
  expect read(tab, "[aria-label=A4] .field-error") == []
}

test "a grade keeps its name if it's given one that can't be seen" {
  tab = open_with(small_plot(150_000))
  tab.click("Prices")
  tab.type(of_grade("A2", "Grade"), " \u{200b}")
  tab.press("tab")
  tab.click("Advice")
  expect read(tab, ".to-fell .log") == ["A2"]
}
