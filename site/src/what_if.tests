import test_tabs { css }
import ./page { open_with, read, small_plot }

with test_tabs

test "a sum that's just over what two trees bring gets a hint, which can be tried" {
  tab = open_with(small_plot(1_100_000))
  expect read(tab, ".to-fell h3") == ["Asem", "Beji"]
  expect read(tab, ".near-miss p") == [
    "If you can find Rp 41,000 elsewhere, you could fell Beji and Cagak instead, and save Rp 454,000 of growth.",
  ]
  tab.click(css(".near-miss button"))
  expect tab.value("How much do you need?") == "1,059,000"
  expect read(tab, ".to-fell h3") == ["Beji", "Cagak"] and read(tab, ".near-miss") == []
}

test "growth is counted over the years that are chosen" {
  tab = open_with(small_plot(800_000))
  tab.click("3 years")
  expect read(tab, ".to-fell header p") == ["Gives up Rp 57,000 of growth"]
  tab.click("10 years")
  tab.reload()

  // At 132 cm round, Beji's log is 38 cm wide, and brings 1,243,000 - 68,000 - 100,000.
  expect read(tab, ".to-fell header p") == ["Gives up Rp 177,000 of growth"]
  expect tab.has_text(css(".to-fell > hgroup"), "in 10 years")
}
