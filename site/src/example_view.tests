import test_tabs { css, open_tab, role }
import ./page { add_a_tree, read, sum_field }

with test_tabs

test "clearing the example leaves the sum and the trees that the family has entered" {
  tab = open_tab("/")
  tab.type(sum_field, "1 juta")
  tab.click("Trees")
  add_a_tree(tab, "Add a tree")
  expect read(tab, ".example-trees p") == ["8 made-up trees are still counted along with yours."]
  tab.click("Remove the made-up trees")
  tab.reload()
  expect read(tab, ".grove .name") == ["Tree 9"]
  expect tab.value(sum_field) == "1,000,000"
}

test "a made-up tree that's only looked at, or marked to keep, goes with the example" {
  tab = open_tab("/")
  tab.click("Kandang: Fell")
  if each(false, true) { tab.click("Keep this tree, whatever it's worth") }
  tab.click("Save")
  tab.click(css(".example-trees button"))
  expect read(tab, ".grove .name") == []
}

test "a made-up tree that's been measured afresh stays as the family's own" {
  tab = open_tab("/")
  tab.click("Kandang: Fell")
  tab.type("Girth", "110")
  tab.click("Save")
  tab.click("Remove the made-up trees")
  expect read(tab, ".grove .name") == ["Kandang"]
}

test "a made-up tree isn't the family's for having its fault entered again, but is for a new pace" {
  tab = open_tab("/")
  tab.click("Kandang: Fell")
  tab.click("Remove fault 1")
  tab.click("Add a fault")
  tab.type("From", "0")
  tab.type("To", "1.2")
  tab.click("Save")
  expect tab.has_text(css(".example-trees"), "These are a made-up family's trees.")

  rot = "Rot or hollow from 0.0 to 1.2 m"
  tab.click("Kandang: Fell")
  expect read(tab, ".preview figcaption span") == [rot]
  tab.type(css(".measurements > label > select"), "fast")
  tab.click("Save")
  expect read(tab, ".example-trees p") == ["7 made-up trees are still counted along with yours."]

  tab.click("Remove the made-up trees")
  tab.type(sum_field, "1,000,000")
  tab.click(role(:tab, "Advice"))
  expect read(tab, ".verdict p")
    == ["Kandang: Rp 2,238,000 after cutting costs, which covers Rp 1,000,000."]
  expect read(tab, ".to-fell :is(header p, figcaption span)")
    == ["Gives up Rp 3,009,000 of growth", rot]
}

test "a sum that the family typed outlasts the example, even if it's the example's" {
  tab = open_tab("/")
  tab.type(sum_field, "4,5 juta")
  tab.reload()
  tab.click("Start with my own trees")
  expect tab.value(sum_field) == "4,500,000"
}
