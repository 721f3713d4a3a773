import test_tabs { BrowserTab, open_tab, role }
import ./helpers { asem, spare_plot }
import ./page { look_at_buyer, open_with, read, undo_removal }

with test_tabs

fn chosen(tab: BrowserTab) -> Text { read(tab, ".spare-field [aria-pressed=true]").join(", ") }

fn spare_of(tab: BrowserTab, name: Str) -> Text {
  look_at_buyer(tab, name)
  chosen(tab)
}

fn first_cells(tab: BrowserTab) -> List<Text> { read(tab, ".to-fell td:first-child") }

test "the three choices are in both languages, and the example's is none" {
  tab = open_tab("/")
  expect spare_of(tab, "Buyer 1") == "None"
  expect read(tab, "#spare, .spare-field button") == ["Spare on each log", "None", "10 cm", "20 cm"]
  tab.click("Bahasa Indonesia")
  tab.click("Harga")
  expect read(tab, "#spare, .spare-field button")
    == ["Lebihan tiap gelondong", "Tidak ada", "10 cm", "20 cm"]
}

test "choosing a spare moves the cut, in another tab too, and changes no warning" {
  tab = open_with(spare_plot(asem, 40, 0))
  other = open_tab("/")
  tab.click("Prices")
  warning = read(tab, ".example-prices p")
  expect warning.size == 1
  for (choice, cell) in [
    ("10 cm", "0.2–4.3 m paid as 4.0 m"),
    ("20 cm", "0.2–4.4 m paid as 4.0 m"),
    ("None", "0.2–4.2 m"),
  ] {
    tab.click(choice)
    expect chosen(tab) == choice and first_cells(other) == [cell]
    expect read(tab, ".example-prices p") == warning
  }
}

test "a spare is copied to a new buyer, is then its own, and outlasts a reload and an Undo" {
  tab = open_with(spare_plot(asem, 40, 1))
  tab.click("Prices")
  tab.click("Add a buyer")
  expect spare_of(tab, "Buyer 2") == "10 cm"
  tab.click("None")

  // Buyer 2 is on show under Prices, but the advice is for Buyer 1.
  tab.click(role(:tab, "Advice"))
  expect first_cells(tab) == ["0.2–4.3 m paid as 4.0 m"] and read(tab, ".spare").size == 1
  tab.click("Pick Buyer 2")
  for _ in 0..2 {
    expect read(tab, ".marked *") == ["Buyer 1", "Best", "Buyer 2", "Your pick"]
    expect read(tab, ".comparison td:nth-child(3)") == ["Rp 1,464,000", "Rp 1,464,000"]
    expect first_cells(tab) == ["0.2–4.2 m"] and read(tab, ".spare") == []
    expect spare_of(tab, "Buyer 1") == "10 cm" and spare_of(tab, "Buyer 2") == "None"
    tab.reload()
  }

  expect spare_of(tab, "Buyer 1") == "10 cm"
  tab.click("Remove this buyer")
  expect chosen(tab) == "None"
  undo_removal(tab, "Buyer 1")
  expect spare_of(tab, "Buyer 1") == "10 cm"
}
