import random
import test_tabs { BrowserTab, css, open_tab }
import ./helpers { small_plot }
import ./market { Market }
import ./page {
  brings, enter, of_grade, open_small_prices, open_with, read, saved_plot, sum_field, undo_removal,
}

with test_tabs

test "a larger grade that pays less is pointed out" {
  tab = open_small_prices()
  expect read(tab, ".prices .warning") == []
  enter(tab, of_grade("A3", "Price per m³"), "550000")
  expect read(tab, "[aria-label=A3] .warning")
    == ["That's less than the smaller grade pays. Is a zero missing?"]
}

test "grades can be renamed, removed and added, but not left without a name" {
  tab = open_small_prices()
  enter(tab, of_grade("A2", "Grade"), "OD")
  enter(tab, of_grade("OD", "Grade"), " ")
  expect tab.value(of_grade("OD", "Grade")) == "OD"
  tab.click("Remove A4")
  tab.click("Remove A3")
  tab.click("Add a larger grade")
  expect tab.count(css(".grade")) == 3 and tab.value(of_grade("A3", "Price per m³")) == "3,200,000"
  tab.click("Advice")
  expect read(tab, ".to-fell .log") == ["OD"]
}

test "a width that was refused can be entered once its neighbour has made room" {
  tab = open_small_prices()
  field = of_grade("A2", "Narrow end from")
  tab.type(field, "30")
  enter(tab, of_grade("A3", "Narrow end from"), "35")
  expect read(tab, ".prices .field-error")
    == ["That fits now, so enter it again. Until then, 20 is used."]

  // Cagak's log is 24 cm wide, so it's now A1, and doesn't pay as much.
  tab.press_in(field, "enter")
  expect read(tab, ".prices .field-error") == [] and brings(tab, "Cagak", "35,000")
}

fn widths_in_use(tab: BrowserTab) -> List<Int> {
  saved_plot(tab).buyers.all[0].market.grades.all.map(grade => Int(grade.from))
}

test "in whatever order the widths are typed, each field says truly what's used and why" {
  // 40 rounds of reading every grade can outlast a run's usual 30 s on a slow machine.
  set_time_limit(120s)

  var rng = random.new(each(1, 2))
  tab = open_small_prices()
  for _ in 0..40 {
    tab.type(of_grade("A{1 + rng.below(4)}", "Narrow end from"), "{10 + rng.below(40)}")
    used = widths_in_use(tab)
    for rank, width in used {
      shown = tab.value(of_grade("A{rank + 1}", "Narrow end from")).to_int() else panic("no number")
      low = if rank == 0 { 1 } else { used[rank - 1] + 1 }
      high = if rank == 3 { 200 } else { used[rank + 1] - 1 }
      expected: List<Text> = if shown == width {
        []
      } else if low <= shown <= high {
        ["That fits now, so enter it again. Until then, {width} is used."]
      } else {
        ["Give a number from {low} to {high}. Until then, {width} is used."]
      }

      expect read(tab, ".grade[data-rank='{rank}'] .field-error") == expected
    }
  }
}

fn open_example_prices() -> BrowserTab {
  tab = open_tab("/")
  tab.click("Prices")
  tab
}

test "Undo brings a removed grade back, and the advice with it" {
  tab = open_example_prices()
  tab.type(sum_field, "6,000,000")
  before = saved_plot(tab)
  tab.click("Remove A4")
  expect tab.is_visible("Removed A4.") and read(tab, ".verdict h2") == ["Fell 3 trees"]
  expect tab.has_text(css(".verdict"), "6,515,000 after")

  tab.click("Advice")
  tab.click("Undo")
  expect read(tab, ".verdict h2") == ["Fell 6 trees"] and saved_plot(tab) == before
  expect tab.has_text(css(".verdict"), "6,036,000 after")
  tab.click("Prices")
  expect tab.value(of_grade("A4", "Narrow end from")) == "40"
  expect tab.value(of_grade("A4", "Price per m³")) == "8,000,000"
}

test "two removals can be undone in either order" {
  tab = open_example_prices()
  tab.click("Remove A4")
  tab.click("Remove A3")
  for name in each(["A4", "A3"], ["A3", "A4"]) { undo_removal(tab, name) }
  expect saved_plot(tab).buyers.all[0].market == Market.example()
  expect tab.value(of_grade("A3", "Price per m³")) == "5,500,000"
  expect tab.value(of_grade("A4", "Price per m³")) == "8,000,000"
}

test "Undo leaves the other grades as they now are, even after another tab's changes" {
  first = open_example_prices()
  second = open_example_prices()
  first.click("Remove A4")
  enter(second, of_grade("A3", "Narrow end from"), "45")
  enter(second, of_grade("A1", "Price per m³"), "2 juta")
  first.click("Undo")
  expect saved_plot(second).buyers.all[0].market.grades.all
      .map(it => "{it.name} {it.from} {it.price}")
    == ["A1 13 2000000", "A2 20 3200000", "A4 40 8000000", "A3 45 5500000"]
}

test "Undo changes nothing if a grade now has that width, and says so" {
  tab = open_example_prices()
  tab.click("Remove A4")
  tab.click("Add a larger grade")
  before = saved_plot(tab)
  tab.click("Undo")
  expect tab.is_visible("A4 can't come back, since a grade already starts at 40 cm.")
  expect saved_plot(tab) == before and tab.value(of_grade("A4", "Price per m³")) == "5,500,000"
}

test "Undo changes nothing if there are six grades, and says so" {
  tab = open_example_prices()
  tab.click("Remove A4")
  enter(tab, of_grade("A3", "Narrow end from"), "31")
  for _ in 0..3 { tab.click("Add a larger grade") }
  before = saved_plot(tab)
  tab.click("Undo")
  expect tab.is_visible("A4 can't come back, since there are already 6 grades.")
  expect saved_plot(tab) == before and widths_in_use(tab) == [13, 20, 31, 41, 51, 61]
}

test "a made-up price is still named when Undo brings its grade back in a lower place" {
  tab = open_small_prices()
  tab.click("Remove A4")
  tab.click("Remove A3")
  undo_removal(tab, "A4")
  expect tab.has_text(css(".example-prices"), "figures for A1, A2, A4, felling")
}

test "refused text stays with its own grade when Undo brings one back below it" {
  tab = open_example_prices()
  tab.click("Remove A4")
  enter(tab, of_grade("A3", "Narrow end from"), "45")
  tab.type(of_grade("A3", "Price per m³"), "6 jut")
  tab.click("Undo")
  expect tab.value(of_grade("A4", "Price per m³")) == "8,000,000"
  expect tab.value(of_grade("A3", "Price per m³")) == "6 jut"
  expect read(tab, "[aria-label=A4] .field-error") == []
}

test "a grade keeps its name if it's given one that can't be seen" {
  tab = open_with(small_plot(150_000))
  tab.click("Prices")
  tab.type(of_grade("A2", "Grade"), " \u{200b}")
  tab.press("tab")
  tab.click("Advice")
  expect read(tab, ".to-fell .log") == ["A2"]
}
