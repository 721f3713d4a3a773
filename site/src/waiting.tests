import test_tabs { css }
import ./page { open_with, read, small_plot }

with test_tabs

const asem_reaches = "Reaches grade A3 in about 2 years, at 104 cm round. That's 6 cm more."

test "a tree that's close to a better grade is listed with when it gets there, and what it gains" {
  tab = open_with(small_plot(150_000))
  expect read(tab, ".waiting article header *") == ["Asem", "+Rp 376,000"]
  expect read(tab, ".waiting article p") == [asem_reaches]
  expect read(tab, ".waiting dd") == ["", "Rp 256,000", "", "Rp 632,000"]
  expect tab.attribute(css(".waiting .bar:not(.grown)"), "style") == "width: 40%;"
  expect read(tab, ".to-fell .alert") == []
}

test "if such a tree has to be felled, the family is told what it was close to" {
  tab = open_with(small_plot(1_300_000))
  expect read(tab, ".to-fell .alert") == ["This one is close to a better price. {asem_reaches}"]
  expect read(tab, ".waiting p")
    == ["None of the trees that you could still sell reaches a better size grade within 3 years."]
}
