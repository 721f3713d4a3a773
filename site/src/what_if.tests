import test_tabs { BrowserTab, css, open_tab }
import ./example { example_plot }
import ./helpers { small_plot, three_buyers }
import ./page { open_with, read, saved_plot, sum_field }

with test_tabs

const changed_since = "The sum has been changed since, so it stays as it is."

fn try_hint_in_example() -> BrowserTab {
  tab = open_tab("/")
  tab.type(sum_field, "5,200,000")
  tab.click("Try Rp\u{a0}4,823,000")
  tab
}

test "a sum that's just over what two trees bring gets a hint, which can be tried" {
  tab = open_with(small_plot(1_100_000))
  expect read(tab, ".to-fell h3") == ["Aren", "Beji"]
  expect read(tab, ".near-miss p") == [
    "If you can find Rp 41,000 elsewhere, you could fell Beji and Cagak instead, and save Rp 454,000 of growth.",
  ]
  tab.click(css(".near-miss button"))
  expect tab.value(sum_field) == "1,059,000"
  expect read(tab, ".to-fell h3") == ["Beji", "Cagak"] and read(tab, ".near-miss") == []
}

test "trying the hint says what the sum now is, and Undo puts back the one from before" {
  tab = try_hint_in_example()
  expect tab.value(sum_field) == "4,823,000"
    and tab.is_visible("Your sum is now Rp\u{a0}4,823,000.")
  expect read(tab, ".to-fell h3") == ["Kandang", "Lereng", "Tegal"]
  tab.click("Undo")
  expect tab.value(sum_field) == "5,200,000" and not tab.is_visible(changed_since)
  expect read(tab, ".verdict p") == [
    "Sumur, Kandang, Lereng, and Tegal: Rp 5,683,000 after cutting costs, which covers Rp 5,200,000.",
  ]
}

test "Undo leaves a sum that has been changed since, in this tab or another, and says so" {
  tab = try_hint_in_example()
  typist = if each(false, true) { open_tab("/") } else { tab }
  typist.type(sum_field, "4,000,000")
  tab.click("Undo")
  expect tab.value(sum_field) == "4,000,000" and tab.is_visible(changed_since)
}

test "Undo shows in the field, even if the hint's sum has just been typed there again" {
  tab = try_hint_in_example()
  tab.type(sum_field, "4823000")
  tab.click("Undo")
  expect tab.value(sum_field) == "5,200,000"
}

test "Undo is still offered on another step, and leaves what was changed there" {
  tab = try_hint_in_example()
  tab.click("Trees")
  tab.click("Keep Sumur")
  tab.click("Undo")
  expect tab.value(sum_field) == "5,200,000" and tab.is_checked("Keep Sumur")
}

test "after Undo the example's sum is the example's again, and one that was typed isn't" {
  // With these costs, the example's own sum gets a hint.
  var plot = example_plot()
  plot.buyers.change_market(1, (edit market) => market.felling_per_tree = 250_000)
  plot.has_given_need = each(false, true)
  tab = open_with(plot)
  tab.click(css(".near-miss button"))
  tab.click("Undo")
  expect saved_plot(tab) == plot
  tab.click("Start with my own trees")
  expect tab.value(sum_field) == if plot.has_given_need { "4,500,000" } else { "" }
}

test "growth is counted over the years that are chosen" {
  tab = open_with(small_plot(800_000))
  tab.click("3 years")
  expect read(tab, ".to-fell header p") == ["Gives up Rp 57,000 of growth"]
  tab.click("10 years")
  tab.reload()

  // At 132 cm round, Beji's log is 38 cm wide, and brings 1,243,000 - 68,000 - 100,000.
  expect read(tab, ".to-fell header p") == ["Gives up Rp 177,000 of growth"]
  expect tab.has_text(css(".to-fell > hgroup"), "in 10 years")
}

test "the hint names another buyer, and trying it gives just that advice" {
  tab = open_with(three_buyers(5_000_000))
  expect read(tab, ".verdict p") == [
    "Kandang, Lereng, Tegal, and Pojok: Rp 5,128,000 after cutting costs, which covers Rp 5,000,000.",
    "Sell to Buyer 1, the best buyer.",
  ]
  expect tab.has_text(css(".to-fell > hgroup"), "2,705,000 in 5 years")
  expect read(tab, ".near-miss p") == [
    "If you can find Rp 91,000 elsewhere, you could sell Kandang, Lereng, and Tegal to Sawmill instead, and save Rp 433,000 of growth.",
  ]
  tab.click("Try Rp\u{a0}4,909,000")
  expect read(tab, ".verdict p") == [
    "Kandang, Lereng, and Tegal: Rp 4,909,000 after cutting costs, which covers Rp 4,909,000.",
    "Sell to Sawmill, the best buyer.",
  ]
  expect tab.has_text(css(".to-fell > hgroup"), "2,272,000 in 5 years")
}

test "the hint keeps to the buyer that's picked" {
  tab = open_with(three_buyers(5_000_000))
  tab.click("Pick Buyer 1")
  expect read(tab, ".near-miss *") == [
    "If you can find Rp 177,000 elsewhere, you could fell Kandang, Lereng, and Tegal instead, and save Rp 347,000 of growth.",
    "Try Rp 4,823,000",
  ]
}
