import test_tabs { css, open_tab }
import ./page { brings, enter, of_grade, open_small_prices, read }

with test_tabs

test "each price and cost changes what the trees bring, and is there after a reload" {
  tab = open_small_prices()
  enter(tab, of_grade("A2", "Price per m³"), "4 juta")
  expect tab.value(of_grade("A2", "Price per m³")) == "4,000,000"
    and brings(tab, "Cagak", "233,000")
  enter(tab, "Felling, per tree", "50.000")
  expect brings(tab, "Cagak", "283,000")
  enter(tab, "Hauling, per m³", "0")
  expect brings(tab, "Cagak", "310,000")
  enter(tab, "Full price from", "2,5")
  expect brings(tab, "Cagak", "220,000")
  enter(tab, "Off for a shorter log", "50")
  expect brings(tab, "Cagak", "130,000")
  tab.reload()
  expect brings(tab, "Cagak", "130,000")
}

test "logs that are too short for the buyers bring nothing" {
  tab = open_small_prices()
  enter(tab, "Shortest log bought", "2.1")
  expect read(tab, ".verdict *") == [
    "You are Rp 10,000 short",
    "None of the trees that you would sell pays for its own cutting.",
  ]
}

test "the discount for blemishes comes off a knotty log" {
  tab = open_small_prices()
  enter(tab, "Off for knots or holes", "10")
  tab.click("Cagak: Fell")
  tab.click("Add a fault")
  tab.type(css(".faults select"), "knots")
  tab.type("From", "1")
  tab.type("To", "2")
  expect read(tab, ".preview td") == ["0.2–2.2 m", "24 cm", "A2, blemished", "0.090", "Rp 259,000"]
}

test "a price that's typed is saved by going straight to the advice" {
  tab = open_small_prices()
  tab.type("Felling, per tree", "0")
  tab.click("Advice")
  expect brings(tab, "Cagak", "261,000")
}

test "a number that can't be used stays in its field, and the page says what's used instead" {
  tab = open_small_prices()
  field = of_grade("A2", "Narrow end from")
  enter(tab, field, "30")
  expect read(tab, ".prices .field-error")
    == ["Give a number from 14 to 29. Until then, 20 is used."]
  expect tab.value(field) == "30" and brings(tab, "Cagak", "161,000")
  enter(tab, field, "24")
  expect read(tab, ".prices .field-error") == [] and tab.value(field) == "24"
  expect tab.value(of_grade("A1", "Narrow end from")) == "13"
}

test "rubbing out a price goes back to the one from before, and not to its first digit" {
  tab = open_small_prices()
  field = of_grade("A2", "Price per m³")
  for text in ["3,200", "3", ""] { tab.type(field, text) }
  tab.click("How this is worked out")
  expect read(tab, ".prices .field-error")
    == ["Give a number from 0 to 10,000,000,000. Until then, 3,200,000 is used."]
  expect brings(tab, "Cagak", "161,000")
}

test "text that's refused doesn't bring back a cost that another tab has changed since" {
  first = open_small_prices()
  first.type("Felling, per tree", "?")
  first.press("tab")

  second = open_tab("/")
  second.click("Prices")
  enter(second, "Felling, per tree", "150.000")

  first.type("Felling, per tree", "??")
  expect brings(first, "Cagak", "111,000") and second.value("Felling, per tree") == "150,000"
}
