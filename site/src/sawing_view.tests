import test_tabs { css, open_tab }
import ./helpers { asem, spare_plot }
import ./page { open_with, read }
import ./tree { Tree }
import ./trunk { Fault }

with test_tabs

const line = "This buyer wants 10 cm spare on each log. The heights to saw at include it."
const knotty = Tree { ..asem, faults: [Fault { kind: :knots, from: 42, to: 46 }] }

test "the example has no spare, and no table gives a paid length" {
  tab = open_tab("/")
  expect read(tab, ".verdict p")
    == ["Kandang, Lereng, and Tegal: Rp 4,823,000 after cutting costs, which covers Rp 4,500,000."]
  expect read(tab, ".paid-as, .spare") == []
}

test "a log is shown where it's sawn and as it's paid, under Advice and in the tree's dialog" {
  tab = open_with(spare_plot(asem, 40, 1))
  expect read(tab, ".opening strong") == ["Rp 1,650,000"]
  tab.click("Asem: Fell")
  for part in [".to-fell", ".preview"] {
    expect read(tab, "{part} td")
      == ["0.2–4.3 m paid as 4.0 m", "31 cm", "A3", "0.301", "Rp 1,655,000"]
    expect read(tab, "{part} dd") == ["Rp 1,655,000", "Rp 191,000", "Rp 1,464,000"]
    expect read(tab, "{part} .spare") == [line]
    expect (tab.attribute(css("{part} .log"), "style") else "").starts_with("left: 4%; width: 82%;")
  }

  // In the picture of the trees, 10 cm is 2.5 units.
  log = css(".grove .log")
  expect (tab.attribute(log, "y"), tab.attribute(log, "height")) == ("-107.5", "102.5")
}

test "knots in the spare blemish the log" {
  tab = open_with(spare_plot(knotty, 40, 1))
  expect read(tab, ".to-fell td")
    == ["0.2–4.3 m paid as 4.0 m", "31 cm", "A3, blemished", "0.301", "Rp 1,158,000"]
  expect read(tab, ".to-fell dd").last() == "Rp 967,000"
}

test "with no spare, the same knots are above the log" {
  tab = open_with(spare_plot(knotty, 40, 0))
  expect read(tab, ".to-fell td") == ["0.2–4.2 m", "31 cm", "A3", "0.301", "Rp 1,655,000"]
}

test "the spare doesn't bring a short log up to the full price" {
  tab = open_with(spare_plot(Tree { id: 1, name: "Elo", girth: 114, height: 30 }, 19, 2))
  expect read(tab, ".to-fell td")
    == ["0.2–2.3 m paid as 1.9 m", "33 cm", "A3, short", "0.162", "Rp 668,000"]
  expect read(tab, ".to-fell dd").last() == "Rp 519,000"
  expect read(tab, ".spare") == [line.replace("10", "20")]
}

test "a trunk that's too short for the spare has no log, and its dialog names the spare" {
  tab = open_with(spare_plot(Tree { id: 1, name: "Elo", girth: 115, height: 42 }, 40, 1))
  tab.click("Elo: Leave")
  expect read(tab, ".preview .sawing p")
    == [line, "No part of this trunk makes a log that pays for its hauling."]
}

test "the spare and the paid length are printed" {
  tab = open_with(spare_plot(asem, 40, 1))
  tab.set_printing(true)
  expect tab.is_visible(line) and tab.is_visible("paid as 4.0 m")
}

test "the spare and the paid length are given in Indonesian" {
  tab = open_with(spare_plot(asem, 40, 1))
  tab.click("Bahasa Indonesia")
  expect read(tab, ".to-fell :is(.spare, td:first-child)") == [
    "Pembeli ini minta lebihan 10 cm pada tiap gelondong. Titik potongnya sudah termasuk lebihan itu.",
    "0,2–4,3 m dibayar 4,0 m",
  ]
}

// Its table is wide, with high cuts, long prices and a blemish.
const stout = Tree {
  id: 1,
  name: "Elo",
  girth: 250,
  height: 170,
  faults: [Fault { kind: :knots, from: 100, to: 115 }],
}

test "with a spare, the table fits a small phone, under Advice and in the dialog" {
  tab = open_with(spare_plot(stout, 40, 2))
  if each(false, true) { tab.click("Bahasa Indonesia") }
  tab.resize(360, 740)
  tab.click(css(".grove button"))
  expect not tab.overflows_horizontally(css("html"))
  for part in [".to-fell", ".preview"] {
    room = tab.bounding_box(css("{part} .sawing"))
    expect tab.count(css("{part} .paid-as")) == 4
    for box in tab.bounding_boxes(css("{part} :is(td, .paid-as, .spare)")) {
      expect box.x + box.width <= room.x + room.width + 0.5
    }
  }
}
