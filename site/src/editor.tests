import json
import test_tabs { BrowserTab, css, open_tab }
import ./helpers { asem, plot_of, small_plot }
import ./page { open_saved, open_with, read, saved_plot }
import ./trunk { Fault }

with test_tabs

fn start_adding(tab: BrowserTab) {
  tab.click("Trees")
  tab.click("Add a tree")
}

fn measure(tab: BrowserTab, girth: Str, height: Str) {
  tab.type("Girth", girth)
  tab.type("Straight height", height)
}

fn is_open(tab: BrowserTab) -> Bool { tab.count(css("dialog.editor")) == 1 }

test "a new tree is shown in logs as it's typed, and joins the advice once it's saved" {
  tab = open_with(small_plot(2_000_000))
  start_adding(tab)
  expect tab.is_focused("Girth") and read(tab, ".preview td") == []
  measure(tab, "98", "2,2")
  expect read(tab, ".preview td") == ["0.2–2.2 m", "28 cm", "A2", "0.123", "Rp 393,000"]
  expect read(tab, ".preview > p") == ["Left standing, it gains about Rp 476,000 in 5 years."]
  tab.click("Save")
  tab.reload()
  expect read(tab, ".grove .name") == ["Aren", "Beji", "Cagak", "Duren", "Tree 5"]
  expect read(tab, ".verdict h2") == ["You are Rp 429,000 short"]
}

test "a form with mistakes says what each is, and saves nothing" {
  tab = open_with(small_plot(0))
  start_adding(tab)
  tab.type("Name or painted number", " aren")
  measure(tab, "1.1", "650")
  tab.click("Add a fault")
  expect read(tab, ".editor .field-error") == []
  tab.click("Save")
  expect read(tab, ".editor .field-error") == [
    "Another tree has this name.",
    "Give whole centimetres, from 20 to 500.",
    "Give metres, such as 6.5, up to 30.",
    "Give its height in metres, such as 1.5, or remove it.",
  ]
  expect tab.is_focused("Name or painted number")

  measure(tab, "110", "6.5")
  tab.click("Remove fault 1")
  tab.click("Save")
  expect read(tab, ".editor .field-error") == ["Another tree has this name."]
  tab.click("Cancel")
  expect not is_open(tab) and tab.count(css(".grove li")) == 4
}

test "finding rot in a tree takes it off the list to fell" {
  tab = open_with(small_plot(150_000))
  tab.click("Cagak: Fell")
  expect (tab.value("Girth"), tab.value("Straight height")) == ("86", "2.2")
  tab.click("Add a fault")
  tab.type("From", "0")
  tab.type("To", "1")
  expect tab.is_visible("No part of this trunk makes a log that pays for its hauling.")
  tab.press_in("To", "enter")
  expect read(tab, ".grove .fate") == ["Wait", "Fell", "Leave", "Keep"]
}

test "a bend has only one height" {
  tab = open_with(small_plot(0))
  start_adding(tab)
  measure(tab, "110", "4.2")
  tab.click("Add a fault")
  tab.type(css(".faults select"), "bend")
  tab.type("At", "2.2")
  expect read(tab, ".preview figcaption span") == ["Bend or fork at 2.2 m"]
  expect read(tab, ".preview td:first-child") == ["0.2–2.2 m", "2.2–4.2 m"]
}

test "trees can be added one after another, and a second press doesn't add one twice" {
  tab = open_with(small_plot(0))
  start_adding(tab)
  measure(tab, "98", "5")
  tab.click("Save and add another")
  expect (tab.value("Name or painted number"), tab.value("Girth")) == ("Tree 6", "")
  expect tab.is_focused("Girth")
  tab.click("Save and add another")
  expect is_open(tab) and tab.count(css(".grove li")) == 5
}

test "Escape asks before it throws away what's been typed" {
  tab = open_with(small_plot(0))
  start_adding(tab)
  tab.press("escape")
  expect not is_open(tab)

  start_adding(tab)
  tab.type("Girth", "98")
  tab.press("escape")
  tab.click("Go back")
  expect tab.value("Girth") == "98"
  tab.press("escape")
  tab.click("Throw it away")
  expect not is_open(tab) and tab.count(css(".grove li")) == 4
}

test "a tree that's marked to keep in one tab stays kept when another saves its girth" {
  first = open_with(small_plot(150_000))
  second = open_tab("/")
  first.click("Cagak: Fell")
  first.type("Girth", "87")

  second.click("Cagak: Fell")
  second.click("Keep this tree, whatever it's worth")
  second.click("Save")

  first.click("Save")
  expect read(first, ".grove .fate") == ["Wait", "Fell", "Keep", "Keep"]
  second.click("Cagak: Keep")
  expect second.value("Girth") == "87"
}

test "rot that's found in one tab isn't rubbed out when another saves the tree's name" {
  first = open_with(small_plot(150_000))
  second = open_tab("/")
  first.click("Cagak: Fell")
  first.type("Name or painted number", "Cagak tua")

  second.click("Cagak: Fell")
  second.click("Add a fault")
  second.type("From", "0")
  second.type("To", "1")
  second.click("Save")

  first.click("Save")
  expect read(first, ".to-fell h3") == ["Beji"]
  second.click("Cagak tua: Leave")
  expect read(second, ".preview figcaption span") == ["Rot or hollow from 0.0 to 1.0 m"]
}

test "rot that runs past the top of the trunk isn't said to be where no logs are cut" {
  tab = open_with(small_plot(0))
  start_adding(tab)
  measure(tab, "110", "6.5")
  tab.click("Add a fault")
  tab.type("From", "2")
  tab.type("To", "8")
  tab.click("Save")
  expect read(tab, ".editor .field-error")
    == ["Part of that is in the straight trunk. End it at the trunk's top."]
}

test "the browser asks before a reload loses measurements, and only then" {
  tab = open_with(small_plot(0))
  start_adding(tab)
  tab.reload()
  start_adding(tab)
  measure(tab, "98", "5")
  tab.click("Save")
  tab.reload()
  expect tab.browser_messages() == []

  start_adding(tab)
  measure(tab, "98", "5")
  tab.reload()
  expect tab.browser_messages() == ["Leave site?"]
}

const kept_jati = Tree { id: 1, name: "Jati 1", girth: 165, height: 90, is_kept: true }

test "a new tree can't have a name that reads as a kept tree's" {
  tab = open_with(plot_of([kept_jati], 1_000_000))
  start_adding(tab)
  measure(tab, "115", "5")
  for name in ["Jati  1", "Jati\u{a0}1", "Jati 1\u{200b}"] {
    tab.type("Name or painted number", name)
    tab.click("Save")
    expect read(tab, ".editor .field-error") == ["Another tree has this name."]
  }

  different = each("Jati1", "Jati 11")
  tab.type("Name or painted number", different)
  tab.click("Save")
  expect read(tab, ".grove .name") == ["Jati 1", different]
}

test "the name that a new tree starts with doesn't read as another's" {
  tab = open_with(plot_of([Tree { ..kept_jati, name: each("Tree  2", "tree 2") }], 0))
  start_adding(tab)
  expect tab.value("Name or painted number") == "Tree 3"
}

test "a new tree's number is the first free one above the count of trees" {
  names = ["Asem", "Tree 3", "Tree 4", "TREE 5"]
  tab = open_with(plot_of(List.filled_by(4, id => Tree { ..asem, id, name: names[id] }), 1_000_000))
  start_adding(tab)
  expect tab.value("Name or painted number") == "Tree 6"

  tab.click("Cancel")
  tab.click("Bahasa Indonesia")
  tab.click("Pohon")
  tab.click("Tambah pohon")
  expect tab.value("Nama atau nomor cat") == "Pohon 5"
}

test "one of two trees that were saved with the same name has to be renamed before it's saved" {
  plot = plot_of([kept_jati, Tree { ..asem, id: 2 }], 1_000_000)
  tab = open_saved(json.encode(plot).replace("Asem", "Jati  1"))
  tab.click("Jati 1: Keep")
  tab.type("Girth", "166")
  tab.click("Save")
  expect read(tab, ".editor .field-error") == ["Another tree has this name."]
  tab.type("Name or painted number", "Jati tua")
  tab.click("Save")
  expect saved_plot(tab).trees.all
    == [Tree { ..kept_jati, name: "Jati tua", girth: 166 }, Tree { ..asem, id: 2, name: "Jati  1" }]
  expect read(tab, ".grove .fate") == ["Keep", "Fell"]
}

// Opens a tree with rot from 0 to 1.2 m in two tabs, and ends the rot at 3 m in the first.
fn open_rot_twice() -> (BrowserTab, BrowserTab) {
  rot = Fault { kind: :rot, from: 0, to: 12 }
  tree = Tree { id: 1, name: "Elo", girth: 115, height: 60, faults: [rot] }
  (first, second) = (open_with(plot_of([tree], 2_000_000)), open_tab("/"))
  for tab in [first, second] { tab.click("Elo: Fell") }
  first.type("To", "3")
  (first, second)
}

fn faults_and_verdict(tab: BrowserTab) -> List<Text> {
  read(tab, ".to-fell figcaption span") + read(tab, ".verdict h2")
}

type LaterChange = shorten | remove | girth

test "if two tabs change one fault the later save wins, unless it left the fault alone" {
  (first, second) = open_rot_twice()
  first.click("Save")
  expected: List<Text> = match each(LaterChange.shorten, :remove, :girth) {
    :shorten => {
      second.type("To", "0.5")
      ["Rot or hollow from 0.0 to 0.5 m", "You are Rp 165,000 short"]
    }
    :remove => {
      second.click("Remove fault 1")
      ["You are Rp 30,000 short"]
    }
    :girth => {
      second.type("Girth", "120")
      ["Rot or hollow from 0.0 to 3.0 m", "You are Rp 998,000 short"]
    }
  }

  second.click("Save")
  for tab in [first, second] { expect faults_and_verdict(tab) == expected }
}

test "a fault that the other tab added stays, beside the one that both changed" {
  (first, second) = open_rot_twice()
  first.click("Add a fault")
  first.type(css(".fault:last-of-type select"), "knots")
  first.type(css(".fault:last-of-type [aria-label=From]"), "4")
  first.type(css(".fault:last-of-type [aria-label=To]"), "5")
  first.click("Save")
  second.type("To", "0.5")
  second.click("Save")
  expect faults_and_verdict(first) == [
    "Rot or hollow from 0.0 to 0.5 m",
    "Big knots from 4.0 to 5.0 m",
    "You are Rp 420,000 short",
  ]
  expect first.has_text(css(".verdict p"), "1,580,000")
}
