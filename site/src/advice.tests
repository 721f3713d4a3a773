import test_tabs { css, role, wait }
import ./helpers { plot_of, small_plot, three_trees }
import ./page { open_with, read, sum_field, undo, undo_removal }
import ./tree { Tree }
import ./trunk { Fault }

with test_tabs

test "each tree to fell has its logs, its costs and the growth that it gives up" {
  tab = open_with(small_plot(1_000_000))
  expect read(tab, ".to-fell > hgroup p") == [
    "These would have gained Rp 141,000 in 5 years. No other choice covers your sum and gives up less.",
  ]
  expect read(tab, ".to-fell header h3, .to-fell header p")
    == ["Beji", "Gives up Rp 119,000 of growth", "Cagak", "Gives up Rp 22,000 of growth"]
  expect read(tab, ".to-fell td") == [
    "0.2–2.2 m", "35 cm", "A3", "0.192", "Rp 1,056,000",
    "0.2–2.2 m", "24 cm", "A2", "0.090", "Rp 288,000",
  ]
  expect read(tab, ".to-fell dd")
    == ["Rp 1,056,000", "Rp 158,000", "Rp 898,000", "Rp 288,000", "Rp 127,000", "Rp 161,000"]
}

test "trees that fall short aren't said to cover the sum" {
  tab = open_with(small_plot(9_000_000))
  expect read(tab, ".to-fell > hgroup p")
    == ["These don't cover your sum, and would have gained Rp 617,000 in 5 years."]
  tab.type(sum_field, "")
  expect read(tab, ".to-fell > hgroup p") == ["There's no tree to fell."]
}

test "a trunk is drawn with its logs and its faults where they are" {
  faults = [
    Fault { kind: :rot, from: 0, to: 10 },
    Fault { kind: :bend, from: 30, to: 30 },
    Fault { kind: :knots, from: 32, to: 38 },
  ]
  tree = Tree { id: 1, name: "Elo", girth: 108, height: 40, faults }
  tab = open_with(plot_of([tree], 1))

  // The upper log is 29 cm by 1 m, or 66 litres. That's Rp 211,200, less 25% and then 30%.
  expect read(tab, ".to-fell td") == [
    "1.0–3.0 m", "30 cm", "A3", "0.141", "Rp 775,000",
    "3.0–4.0 m", "29 cm", "A2, short, blemished", "0.066", "Rp 110,000",
  ]
  expect read(tab, ".trunk .log") == ["A3", "A2"]
  expect tab.attribute(css(".trunk .log", text: "A3"), "style")
    == "left: 25%; width: 50%; height: 82.5%;"
  expect tab.attribute(css(".trunk [data-kind=knots]"), "style") == "left: 80%; width: 15%;"
  expect read(tab, ".ruler span") == ["0 m", "1", "2", "3", "4"]
  expect read(tab, "figcaption span")
    == ["Rot or hollow from 0.0 to 1.0 m", "Bend or fork at 3.0 m", "Big knots from 3.2 to 3.8 m"]
}

test "keeping a proposed tree brings other advice, and Undo brings the first back" {
  tab = open_with(small_plot(150_000))
  tab.click("Keep it instead: Cagak")
  expect read(tab, ".to-fell h3") == ["Beji"]
  tab.click("Undo")
  expect read(tab, ".to-fell h3") == ["Cagak"]
}

const fell_waru = "Waru: Rp 3,491,000 after cutting costs, which covers Rp 1,000,000."

test "a keep mark's Undo neither brings back a tree that's been removed, nor lifts its mark" {
  tab = open_with(plot_of(three_trees, 1_000_000))
  tab.click("Keep it instead: Asem")
  expect read(tab, ".verdict p") == [fell_waru]
  tab.click(role(:tab, "Trees"))
  tab.click("Remove Asem")
  undo(tab, "Asem is marked to keep.")
  expect read(tab, ".tree-list strong") == ["Dukuh", "Waru"]
  undo_removal(tab, "Asem")
  expect read(tab, ".tree-list strong") == ["Dukuh", "Waru", "Asem"]
  expect tab.is_checked("Keep Asem") and read(tab, ".verdict p") == [fell_waru]
}

test "Undo is offered for ten seconds, and then the tree stays kept" {
  tab = open_with(plot_of(three_trees, 1_000_000))
  tab.click("Keep it instead: Asem")
  wait(9s)
  expect tab.is_visible("Undo")
  wait(3s)
  expect not tab.is_visible("Undo") and read(tab, ".grove [data-fate=keep] .name") == ["Asem"]
}
