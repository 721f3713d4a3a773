import test_tabs { css, open_tab }
import ./example { example_plot }
import ./helpers { asem, spare_plot }
import ./page { open_with, read, saved_plot }
import ./tree { Tree }
import ./trunk { Fault }

with test_tabs

const line = "This buyer wants 10 cm spare on each log. The heights to saw at include it."
const knotty = Tree { ..asem, faults: [Fault { kind: :knots, from: 42, to: 46 }] }

// The example as it was saved before there was a spare.
const saved = `{"stet_version":2,"need":4500000,"has_given_need":false,"trees":{"all":[{"id":1,"name":"Sumur","girth":98,"height":70,"faults":[],"pace":"usual","is_kept":false,"is_example":true},{"id":2,"name":"Kandang","girth":122,"height":75,"faults":[{"kind":"rot","from":0,"to":12}],"pace":"slow","is_kept":false,"is_example":true},{"id":3,"name":"Pagar","girth":66,"height":55,"faults":[],"pace":"fast","is_kept":false,"is_example":true},{"id":4,"name":"Simbah","girth":165,"height":90,"faults":[],"pace":"slow","is_kept":true,"is_example":true},{"id":5,"name":"Lereng","girth":88,"height":65,"faults":[{"kind":"bend","from":35,"to":35}],"pace":"slow","is_kept":false,"is_example":true},{"id":6,"name":"Kali","girth":128,"height":85,"faults":[],"pace":"fast","is_kept":false,"is_example":true},{"id":7,"name":"Tegal","girth":114,"height":80,"faults":[{"kind":"knots","from":45,"to":65}],"pace":"usual","is_kept":false,"is_example":true},{"id":8,"name":"Pojok","girth":79,"height":60,"faults":[],"pace":"usual","is_kept":false,"is_example":true}]},"buyers":{"all":[{"id":1,"name":"Buyer 1","market":{"grades":{"all":[{"name":"A1","from":13,"price":1800000},{"name":"A2","from":20,"price":3200000},{"name":"A3","from":30,"price":5500000},{"name":"A4","from":40,"price":8000000}]},"shortest_log":10,"full_log":20,"short_discount":25,"blemish_discount":30,"felling_per_tree":100000,"hauling_per_cubic_metre":300000},"has_checked_figures":false}],"last_id":1},"horizon":5}`

test "the example has no spare, even if it was saved before, and no table gives a paid length" {
  tab = open_tab("/")
  if each(false, true) {
    tab.store(:unsent, "plot", saved)
    tab.reload()
    expect saved_plot(tab) == example_plot()
  }

  expect read(tab, ".verdict p")
    == ["Kandang, Lereng, and Tegal: Rp 4,823,000 after cutting costs, which covers Rp 4,500,000."]
  expect read(tab, ".paid-as, .spare") == []
}

test "a log is shown where it's sawn and as it's paid, under Advice and in the tree's dialog" {
  tab = open_with(spare_plot(asem, 40, 1))
  expect read(tab, ".opening strong") == ["Rp 1,650,000"]
  tab.click("Asem: Fell")
  for part in [".to-fell", ".preview"] {
    expect read(tab, "{part} td")
      == ["0.2–4.3 m paid as 4.0 m", "31 cm", "A3", "0.301", "Rp 1,655,000"]
    expect read(tab, "{part} dd") == ["Rp 1,655,000", "Rp 191,000", "Rp 1,464,000"]
    expect read(tab, "{part} .spare") == [line]
    expect (tab.attribute(css("{part} .log"), "style") else "").starts_with("left: 4%; width: 82%;")
  }

  // In the picture of the trees, 10 cm is 2.5 units.
  log = css(".grove .log")
  expect (tab.attribute(log, "y"), tab.attribute(log, "height")) == ("-107.5", "102.5")
}

test "knots in the spare blemish the log" {
  tab = open_with(spare_plot(knotty, 40, 1))
  expect read(tab, ".to-fell td")
    == ["0.2–4.3 m paid as 4.0 m", "31 cm", "A3, blemished", "0.301", "Rp 1,158,000"]
  expect read(tab, ".to-fell dd").last() == "Rp 967,000"
}

test "with no spare, the same knots are above the log" {
  tab = open_with(spare_plot(knotty, 40, 0))
  expect read(tab, ".to-fell td") == ["0.2–4.2 m", "31 cm", "A3", "0.301", "Rp 1,655,000"]
}

test "the spare doesn't bring a short log up to the full price" {
  tab = open_with(spare_plot(Tree { id: 1, name: "Elo", girth: 114, height: 30 }, 19, 2))
  expect read(tab, ".to-fell td")
    == ["0.2–2.3 m paid as 1.9 m", "33 cm", "A3, short", "0.162", "Rp 668,000"]
  expect read(tab, ".to-fell dd").last() == "Rp 519,000"
  expect read(tab, ".spare") == [line.replace("10", "20")]
}

test "a trunk that's too short for the spare has no log, and its dialog names the spare" {
  tab = open_with(spare_plot(Tree { id: 1, name: "Elo", girth: 115, height: 42 }, 40, 1))
  tab.click("Elo: Leave")
  expect read(tab, ".preview .sawing p")
    == [line, "No part of this trunk makes a log that pays for its hauling."]
}

test "the spare and the paid length are printed" {
  tab = open_with(spare_plot(asem, 40, 1))
  tab.set_printing(true)
  expect tab.is_visible(line) and tab.is_visible("paid as 4.0 m")
}

test "the spare and the paid length are given in Indonesian" {
  tab = open_with(spare_plot(asem, 40, 1))
  tab.click("Bahasa Indonesia")
  expect read(tab, ".to-fell :is(.spare, td:first-child)") == [
    "Pembeli ini minta lebihan 10 cm pada tiap gelondong. Titik potongnya sudah termasuk lebihan itu.",
    "0,2–4,3 m dibayar 4,0 m",
  ]
}

// Its table is wide, with high cuts, long prices and a blemish.
const stout = Tree {
  id: 1,
  name: "Elo",
  girth: 250,
  height: 170,
  faults: [Fault { kind: :knots, from: 100, to: 115 }],
}

test "with a spare, the table fits a small phone, under Advice and in the dialog" {
  set_time_limit(120s)
  tab = open_with(spare_plot(stout, 40, 2))
  if each(false, true) { tab.click("Bahasa Indonesia") }
  tab.resize(360, 740)
  tab.click(css(".grove button"))
  expect not tab.overflows_horizontally(css("html"))
  for part in [".to-fell", ".preview"] {
    room = tab.bounding_box(css("{part} .sawing"))
    expect tab.count(css("{part} .paid-as")) == 4
    for box in tab.bounding_boxes(css("{part} :is(td, .paid-as, .spare)")) {
      expect box.x + box.width <= room.x + room.width + 0.5
    }
  }
}
