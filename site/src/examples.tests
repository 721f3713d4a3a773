import test_tabs { BrowserTab, css, open_tab, role }
import ./page { open_with, read, small_plot }

with test_tabs

fn add_tree(tab: BrowserTab, button: Str) {
  tab.click(button)
  tab.type("Girth", "110")
  tab.type("Straight height", "5.8")
  tab.click("Save")
}

fn set_price(tab: BrowserTab, grade: Str, price: Str) {
  tab.type(css("[aria-label={grade}] [aria-label='Price per m³']"), price)
}

fn made_up_for(grades: Str) -> Text {
  "This advice uses the example's made-up prices for {grades}. Enter your own before you cut anything."
}

test "a family goes from the example to advice on its own tree, at its own price" {
  tab = open_tab("/")
  expect tab.count(css(".grove li")) == 8 and tab.count(css(".example-prices")) == 0
  tab.click("Start with my own trees")
  expect tab.is_focused("How much do you need?") and tab.value("How much do you need?") == ""
  expect tab.count(css(".grove li")) == 0 and tab.count(css(".example-trees")) == 0

  tab.type("How much do you need?", "1 juta")
  add_tree(tab, "Measure your first tree")
  tab.click(role(:tab, "Advice"))
  tab.click("Enter local prices")
  set_price(tab, "A3", "6 juta")
  tab.click(role(:tab, "Advice"))
  expect read(tab, ".example-prices p") == [made_up_for("A1, A2, and A4")]

  // 254 litres of A3 and 114 of A2 bring 1,524,000 and 364,000, and cost 212,000 to cut.
  expect read(tab, ".verdict p")
    == ["Tree 1: Rp 1,676,000 after cutting costs, which covers Rp 1,000,000."]
}

test "clearing the example leaves the sum and the trees that the family has entered" {
  tab = open_tab("/")
  tab.type("How much do you need?", "1 juta")
  tab.click("Trees")
  add_tree(tab, "Add a tree")
  expect read(tab, ".example-trees p") == ["8 made-up trees are still counted along with yours."]
  tab.click("Remove the made-up trees")
  tab.reload()
  expect read(tab, ".grove .name") == ["Tree 9"]
  expect tab.value("How much do you need?") == "1,000,000"
}

test "a made-up tree that's only looked at, or marked to keep, goes with the example" {
  tab = open_tab("/")
  tab.click("Kandang: Fell")
  if each(false, true) { tab.click("Keep this tree, whatever it's worth") }
  tab.click("Save")
  tab.click(css(".example-trees button"))
  expect read(tab, ".grove .name") == []
}

test "a made-up tree that's been measured afresh stays as the family's own" {
  tab = open_tab("/")
  tab.click("Kandang: Fell")
  tab.type("Girth", "110")
  tab.click("Save")
  tab.click("Remove the made-up trees")
  expect read(tab, ".grove .name") == ["Kandang"]
}

test "a sum that the family typed outlasts the example, even if it's the example's" {
  tab = open_tab("/")
  tab.type("How much do you need?", "4,5 juta")
  tab.reload()
  tab.click("Start with my own trees")
  expect tab.value("How much do you need?") == "4,500,000"
}

test "entering one grade's price doesn't hide that the advice rests on made-up ones" {
  tab = open_with(small_plot(1_000_000))
  tab.click("Enter local prices")
  set_price(tab, "A1", "2 juta")
  tab.click(role(:tab, "Advice"))
  expect read(tab, ".to-fell .log") == ["A3", "A2"]
  expect read(tab, ".example-prices p") == [made_up_for("A2, A3, and A4")]
}

test "the warning goes with the last made-up price, even one that a new grade has copied" {
  tab = open_with(small_plot(1_000_000))
  tab.click("Enter local prices")
  tab.click("Add a larger grade")
  for (grade, price) in [("A1", "1jt"), ("A2", "2jt"), ("A3", "3jt"), ("A4", "4jt")] {
    set_price(tab, grade, price)
  }

  tab.click(role(:tab, "Advice"))
  expect read(tab, ".example-prices p") == [made_up_for("A5")]
  tab.click("Enter local prices")
  set_price(tab, "A5", "5jt")
  tab.click(role(:tab, "Advice"))
  expect read(tab, ".example-prices p") == []
}
