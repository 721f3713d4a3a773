import test_tabs { BrowserTab }
import ./helpers { plot_of, sawo }
import ./page { brings, open_with, read }

with test_tabs

const field = "Add a length, in metres"

fn open_list() -> BrowserTab {
  tab = open_with(plot_of([sawo], 10_000))
  tab.click("Prices")
  tab.click("Only listed lengths")
  tab
}

fn add(tab: BrowserTab, lengths: [Str]) {
  for length in lengths {
    tab.type(field, length)
    tab.press("enter")
  }
}

fn listed(tab: BrowserTab) -> List<Text> {
  read(tab, ".chip").map(text => text.replace(" m ×", ""))
}

fn note(tab: BrowserTab) -> Text { read(tab, "#lengths-note").join("") }

test "listed lengths change the sawing, and are there after a reload" {
  tab = open_list()
  expect note(tab) == "Until one is listed, any length is used."
    and brings(tab, "Sawo", "2,545,000")
  add(tab, ["4", "2,5"])
  expect listed(tab) == ["2.5", "4.0"] and note(tab) == "" and brings(tab, "Sawo", "2,052,000")
  tab.reload()
  expect read(tab, ".to-fell td:nth-child(-n + 2)") == ["0.2–2.7 m", "34 cm", "2.7–5.2 m", "31 cm"]
}

test "a list takes the place of the shortest log, which comes back with any length" {
  tab = open_list()
  add(tab, ["0.8"])
  expect brings(tab, "Sawo", "1,828,000") and not tab.is_visible("Shortest log bought")
  tab.click("Any length")
  expect brings(tab, "Sawo", "2,545,000") and tab.value("Shortest log bought") == "1.0"
  tab.click("Only listed lengths")
  expect listed(tab) == ["0.8"] and brings(tab, "Sawo", "1,828,000")
}

test "a length that's out of range, between steps or no length at all is refused" {
  tab = open_list()
  add(tab, ["0.5"])
  for typed in ["2.25", "4.1", "0.4", "0", "2, 3", "dua"] {
    add(tab, [typed])
    expect listed(tab) == ["0.5"]
    expect note(tab) == "Give one length from 0.5 to 4.0 m, in steps of 10 cm."
  }
}

test "a length that's only typed is said not to be listed, and none is listed twice" {
  tab = open_list()
  add(tab, ["2", "2.0"])
  tab.type(field, "3")
  tab.press("tab")
  expect listed(tab) == ["2.0"] and note(tab) == "Press Enter to add it to the list."
}

test "a ninth length is refused" {
  tab = open_list()
  add(tab, ["1", "1.1", "1.2", "1.3", "1.4", "1.5", "1.6", "1.7", "1.8"])
  expect listed(tab) == ["1.0", "1.1", "1.2", "1.3", "1.4", "1.5", "1.6", "1.7"]
  expect note(tab) == "The list has room for 8 lengths. Remove one first."
}

test "a length can be removed, unless it's the last" {
  tab = open_list()
  add(tab, ["0.8", "3"])
  tab.click("Remove: 3.0 m")
  tab.click("Remove: 0.8 m")
  expect listed(tab) == ["0.8"] and brings(tab, "Sawo", "1,828,000")
  expect note(tab) == "The list needs a length. Add another first, or choose Any length."
}

test "lengths are listed in Indonesian, with a comma" {
  tab = open_list()
  tab.click("Bahasa Indonesia")
  tab.click("Harga")
  tab.click("Panjang tertentu saja")
  tab.type("Tambah panjang, dalam meter", "2,5")
  tab.press("enter")
  expect listed(tab) == ["2,5"] and tab.is_visible("Hapus: 2,5 m")
}
