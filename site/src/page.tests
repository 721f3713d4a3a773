// What the page tests share.
import json
import test_tabs { BrowserTab, css, open_blank_tab }
import ./plot { Plot }

pub fn open_with(plot: Plot) -> BrowserTab { open_saved(json.encode(plot)) }

// A test can't fill `:unsent` before the page loads, so this uses the old area, `:local`.
pub fn open_saved(saved: Str) -> BrowserTab {
  tab = open_blank_tab()
  tab.store(:local, "plot", saved)
  tab.visit("/")
  tab
}

// The text of each element that matches, with ordinary spaces.
pub fn read(tab: BrowserTab, selector: Str) -> List<Text> {
  tab.texts(css(selector)).map(text => text.replace("\u{a0}", " "))
}

pub fn of_grade(name: Str, label: Str) -> Text {
  css("[aria-label='{name}'] [aria-label='{label}']")
}

pub fn saved_plot(tab: BrowserTab) -> Plot {
  json.decode<Plot>(tab.stored(:unsent, "plot") else panic("nothing is saved"))
}

pub fn undo_removal(tab: BrowserTab, name: Str) { undo(tab, "Removed {name}.") }

// Presses Undo on the toast that has this message.
pub fn undo(tab: BrowserTab, message: Str) {
  at = read(tab, ".toast").find_where(text => text.starts_with(message))
    else panic("there's no toast that says: {message}")
  tab.click(css(".toast:nth-child({at + 1} of .toast) button", text: "Undo"))
}

// Adds a tree of 110 cm and 5.8 m, starting from this button.
pub fn add_a_tree(tab: BrowserTab, button: Str) {
  tab.click(button)
  tab.type("Girth", "110")
  tab.type("Straight height", "5.8")
  tab.click("Save")
}
