// The steps and questions that the page tests share. Their trees and plots are in helpers.tests.
import json
import test_tabs { BrowserTab, css, open_blank_tab, role }
import ./helpers { small_plot }
import ./plot { Plot }

pub const sum_field = "How much do you need?"

pub fn open_with(plot: Plot) -> BrowserTab { open_saved(json.encode(plot)) }

pub fn open_saved(saved: Str) -> BrowserTab { open_in(open_blank_tab(), saved) }

// A test can't fill `:unsent` before the page loads, so this uses the old area, `:local`.
pub fn open_in(blank: BrowserTab, saved: Str) -> BrowserTab {
  blank.store(:local, "plot", saved)
  blank.visit("/")
  blank
}

// The text of each element that matches, with ordinary spaces.
pub fn read(tab: BrowserTab, selector: Str) -> List<Text> {
  tab.texts(css(selector)).map(text => text.replace("\u{a0}", " "))
}

// The cells of one column, counting from 1, of the table that matches the selector.
pub fn column(tab: BrowserTab, selector: Str, number: Int) -> List<Text> {
  read(tab, "{selector} td:nth-child({number})")
}

// Whether the advice for a sum of Rp 10,000 is this one tree, for this amount.
pub fn brings(tab: BrowserTab, name: Str, amount: Str) -> Bool {
  read(tab, ".verdict p") == ["{name}: Rp {amount} after cutting costs, which covers Rp 10,000."]
}

pub fn look_at_buyer(tab: BrowserTab, name: Str) {
  tab.click(role(:tab, "Prices"))
  tab.click(role(:tab, name))
}

pub fn of_grade(name: Str, label: Str) -> Text {
  css("[aria-label='{name}'] [aria-label='{label}']")
}

pub fn saved_plot(tab: BrowserTab) -> Plot {
  json.decode<Plot>(tab.stored(:unsent, "plot") else panic("nothing is saved"))
}

pub fn undo_removal(tab: BrowserTab, name: Str) { undo(tab, "Removed {name}.") }

// Presses Undo on the toast that has this message.
pub fn undo(tab: BrowserTab, message: Str) {
  at = read(tab, ".toast").find_where(text => text.starts_with(message))
    else panic("there's no toast that says: {message}")
  tab.click(css(".toast:nth-child({at + 1} of .toast) button", text: "Undo"))
}

// Adds a tree of 110 cm and 5.8 m, starting from this button.
pub fn add_a_tree(tab: BrowserTab, button: Str) {
  tab.click(button)
  tab.type("Girth", "110")
  tab.type("Straight height", "5.8")
  tab.click("Save")
}

// Cagak, whose one log is 90 litres of A2, is the tree to fell for any small sum.
pub fn open_small_prices() -> BrowserTab {
  tab = open_with(small_plot(10_000))
  tab.click("Prices")
  tab
}

pub fn enter(tab: BrowserTab, field: Str, text: Str) {
  tab.type(field, text)
  tab.press("enter")
}
