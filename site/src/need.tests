import test_tabs { open_blank_tab, open_tab }
import ./helpers { asem, cilik, plot_of, small_plot }
import ./page { open_with, read, sum_field }
import ./plot { Plot }
import ./tree { Tree }
import ./trees { Trees }

with test_tabs

test "the answer follows the sum as it's typed" {
  tab = open_with(small_plot(0))
  expect read(tab, ".verdict h2") == ["Start with the sum"]
  tab.type(sum_field, "150 ribu")
  expect read(tab, ".verdict *")
    == ["Fell 1 tree", "Cagak: Rp 161,000 after cutting costs, which covers Rp 150,000."]
  tab.type(sum_field, "1.000.000")
  expect read(tab, ".verdict *") == [
    "Fell 2 trees",
    "Beji and Cagak: Rp 1,059,000 after cutting costs, which covers Rp 1,000,000.",
  ]
}

test "a shortfall is stated to the rupiah, and the kept tree isn't counted on" {
  tab = open_with(small_plot(1_315_000))
  expect read(tab, ".verdict h2") == ["Fell 3 trees"]
  tab.type(sum_field, "1315001")
  expect read(tab, ".verdict *") == [
    "You are Rp 1 short",
    "All 3 trees that can be sold bring Rp 1,315,000 after cutting costs.",
  ]
}

test "text that isn't a sum gets a hint and no advice, and stays to be mended" {
  tab = open_with(small_plot(150_000))
  tab.type(sum_field, "7.5")
  tab.press("tab")
  expect tab.value(sum_field) == "7.5"
  expect read(tab, "#need-problem") == ["Write a sum in rupiah, such as 4,500,000 or 4.5 juta."]
  expect read(tab, ".verdict h2") == ["Start with the sum"]

  tab.type("Slide to try another sum", "900000")
  expect tab.value(sum_field) == "900,000" and read(tab, "#need-problem") == [""]
  expect read(tab, ".verdict h2") == ["Fell 2 trees"]
}

test "the sum is written out once the field is left, and is there after a reload" {
  tab = open_tab("/")
  tab.type(sum_field, "2,5 jt")
  tab.press("tab")
  expect tab.value(sum_field) == "2,500,000"
  tab.reload()
  expect tab.value(sum_field) == "2,500,000"
}

test "with a sum and no trees, the page asks for trees" {
  tab = open_with(Plot { ..small_plot(150_000), trees: Trees.of([]) })
  expect read(tab, ".verdict h2") == ["Now measure your trees"]
}

test "the slider goes about a million past all that could be raised" {
  expect open_with(small_plot(0)).attribute("Slide to try another sum", "max") == "2300000"
}

test "a sum can be mended on a phone that's set to Indian English" {
  tab = open_blank_tab()
  tab.set_language("en-IN")
  tab.visit("/")
  tab.type(sum_field, tab.value(sum_field).replace("4", "3"))
  expect read(tab, "#need-problem") == [""]
}

test "if every tree is kept, the shortfall is put down to that, and not to the cost of cutting" {
  tab = open_with(plot_of([Tree { ..asem, is_kept: true }], 1_000_000))
  expect read(tab, ".verdict *") == ["You are Rp 1,000,000 short", "Every tree is marked to keep."]
  tab.click("Bahasa Indonesia")
  expect read(tab, ".verdict *")
    == ["Masih kurang Rp 1.000.000", "Semua pohon ditandai untuk dijaga."]
}

test "if the only tree that isn't kept doesn't pay for its cutting, the page says that" {
  expect read(open_with(plot_of([Tree { ..asem, is_kept: true }, cilik], 1_000_000)), ".verdict *")
    == [
      "You are Rp 1,000,000 short",
      "None of the trees that you would sell pays for its own cutting.",
    ]
}
